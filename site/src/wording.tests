import random
import ./eye { average_miss, margin, measure }
import ./helpers { eye_with }
import ./round { Readings }
import ./scene { PerCue, Scene }
import ./survey { Results }

fn one_round(tenths: Int) -> Margin { Margin { tenths, squares: 32 * tenths * tenths, rounds: 1 } }

expect verdict(-1) == "The wagon rolls left."
expect verdict_detail(14) == "The track runs 1.4° downhill to the right. The goat noticed."

test verdict_detail {
  0   => "The track is dead level. The goat is impressed."
  3   => "The track runs 0.3° downhill to the right. That’s within a whisker."
  4   => "The track runs 0.4° downhill to the right. The goat barely noticed."
  -9  => "The track runs 0.9° downhill to the left. The goat barely noticed."
  10  => "The track runs 1.0° downhill to the right. The goat noticed."
  -24 => "The track runs 2.4° downhill to the left. The goat noticed."
  25  => "The track runs 2.5° downhill to the right. The goat would like a word."
}

expect finding(eye_with(0, 0, 0), one_round(1)) == "Nothing sways you."
expect finding(eye_with(1, 0, -4), one_round(1)) == "Neighboring tracks sway you most."
expect finding(eye_with(5, -5, 2), one_round(1)) == "Ridges and tree trunks sway you equally."
expect finding(eye_with(4, 4, 4), one_round(1)) == "All three sway you equally."

expect finding(eye_with(1, 0, -2), one_round(1)) == "Neighboring tracks may sway you most."
expect finding(eye_with(5, -5, 4), one_round(1)) == "Ridges and tree trunks may sway you equally."
expect finding(eye_with(3, 3, 3), one_round(1)) == "All three may sway you equally."

test "a finding says which way the pull goes, and how sure it is" {
  expect finding_detail(eye_with(-12, 3, 0), one_round(2))
    == "You tipped the track 1.2° against their lean."
  expect finding_detail(eye_with(5, -5, 2), one_round(1))
    == "Each of them moved your idea of level by 0.5°."
  expect finding_detail(eye_with(12, 3, -10), one_round(2))
    == "You tipped the track 1.2° along with their lean. Neighboring tracks were too close behind to be sure."
  expect finding_detail(eye_with(12, 0, 0), one_round(7))
    == "You tipped the track 1.2° along with their lean. That is small beside the margin of error, so it could be chance."
}

// The nearest whole share, with halves going away from zero.
fn plain_mean(values: [Int]) -> Int {
  (F64(values.sum()) / F64(values.size)).round().to_int_clamped()
}

fn plain_steady_tilt(results: [Readings]) -> Int {
  plain_mean(results.flat_map(readings => readings.map(slope => Int(slope))))
}

fn plain_pull(results: [Readings], cue: Cue) -> Int {
  plain_mean(results.flat_map(readings => Scene.all.map(scene => {
    slope = Int(readings[Int(scene)])
    if scene.lean(cue) == :left { -slope } else { slope }
  })))
}

fn plain_squares(results: [Readings]) -> Int {
  var squares = 0
  for readings in results {
    for scene in Scene.all {
      pulls = Cue.all.sum(cue => scene.lean(cue).sign * plain_pull(results, cue))
      squares += (readings[Int(scene)] - plain_steady_tilt([readings]) - pulls).pow(2)
    }
  }

  squares
}

// The variance of a pull is the squared strays over 8k(7k - 3), and this rounds its root without
// floats.
fn plain_margin(results: [Readings]) -> Int {
  (k, squares) = (results.size, plain_squares(results))
  var tenths = 1
  while 8 * k * (7 * k - 3) * (2 * tenths + 1).pow(2) <= 4 * squares { tenths += 1 }
  tenths
}

// A pull that's under this could be chance.
fn plain_bar(results: [Readings]) -> F64 {
  k = results.size
  if k == 1 { return 4.0 * F64(plain_margin(results)) }

  // The 3 goes under the root, so that a bar that's a whole number comes out exactly.
  max(3.0, (F64(9 * plain_squares(results)) / F64(8 * k * (7 * k - 3))).sqrt())
}

// A player with some pulls and some scatter, all small enough to land on each limit often. Each
// round is played on another screen.
fn drawn_results(seed: u32, rounds: Int) -> Results {
  var rng = random.new(seed)
  eye = eye_with(rng.between(-9, 9), rng.between(-9, 9), rng.between(-9, 9))
  scatter = rng.below(12 * min(rounds, 2))
  List.filled_by(rounds, _ => {
    tilt = rng.between(-20, 20)
    var readings: Readings = [0; 8]
    for scene in Scene.all {
      readings[Int(scene)] = eye.level_in(scene) + tilt + rng.between(-scatter, scatter)
    }

    readings
  })
}

test "the figures and both screens' words follow a plain model" (seed: u32, wild: Results) {
  for results in List.filled_by(5, i => drawn_results(seed, i + 1)) + [wild, wild[..1]] {
    (eye, found, tenths) = (measure(results), margin(results), plain_margin(results))
    expect Cue.all.all(cue => eye.pull.of(cue) == plain_pull(results, cue))
    expect eye.steady_tilt == plain_steady_tilt(results) and found.tenths == tenths
    expect found.squares == plain_squares(results)
    expect average_miss(results)
      == plain_mean(results.flat_map(readings => readings.map(slope => Int(slope).abs())))

    sways = [eye.pull.ridges.abs(), eye.pull.trunks.abs(), eye.pull.tracks.abs()].sorted()
    most = sways[2]
    is_chance = most > 0 and F64(most) < plain_bar(results)
    is_close = not is_chance and sways.any(sway => most - tenths <= sway < most)
    expect finding(eye, found).contains(" may sway ") == (is_chance or is_close)
    expect finding_detail(eye, found).contains("chance") == is_chance
    expect finding_detail(eye, found).contains("too close behind") == is_close

    has_hill = sways.sum() >= 2
    expect hill_title(eye, found) == match (has_hill, is_chance) {
      (false, _) => "You’re hard to fool."
      (true, true) => "Do they climb?"
      (true, false) => "Watch them climb."
    }

    expect hill_detail(eye, found).contains("only a guess") == (has_hill and is_chance)
    expect hill_detail(eye, found).contains("weakness") == (has_hill and not is_chance)
  }
}
