import random
import ./eye { margin, measure }
import ./scene { PerCue, Scene }
import ./round { Readings }

fn pulled(ridges: Slope, trunks: Slope, tracks: Slope) -> Eye {
  Eye { pull: PerCue { ridges, trunks, tracks }, offset: 0 }
}

expect verdict(-1) == "The wagon rolls left."
expect verdict_detail(14) == "The track runs 1.4° downhill to the right. The goat noticed."

expect finding(pulled(0, 0, 0), 1) == "Nothing sways you."
expect finding(pulled(1, 0, -4), 1) == "Neighboring tracks sway you most."
expect finding(pulled(5, -5, 2), 1) == "Ridges and tree trunks sway you equally."
expect finding(pulled(4, 4, 4), 1) == "All three sway you equally."

expect finding(pulled(1, 0, -2), 1) == "Neighboring tracks may sway you most."
expect finding(pulled(5, -5, 4), 1) == "Ridges and tree trunks may sway you equally."
expect finding(pulled(3, 3, 3), 1) == "All three may sway you equally."

test "a finding says which way the pull goes, and how sure it is" {
  expect finding_detail(pulled(-12, 3, 0), 2) == "You tipped the track 1.2° against their lean."
  expect finding_detail(pulled(5, -5, 2), 1) == "Each of them moved your idea of level by 0.5°."
  expect finding_detail(pulled(12, 3, -10), 2)
    == "You tipped the track 1.2° along with their lean. Neighboring tracks were too close behind to be sure."
  expect finding_detail(pulled(12, 0, 0), 7)
    == "You tipped the track 1.2° along with their lean. That is small beside the margin of error, so it could be chance."
}

// The variance of a pull is the squared strays over 32, and this rounds its root without floats.
fn plain_margin(readings: Readings) -> Int {
  eye = measure(readings)
  squares = Scene.all.sum(scene => (readings[Int(scene)] - eye.level_in(scene)).pow(2))
  var tenths = 1
  while 8 * (2 * tenths + 1).pow(2) <= squares { tenths += 1 }
  tenths
}

// A player with some pulls and some scatter, all small enough to land on each limit often.
fn drawn_readings(seed: u32) -> Readings {
  var rng = random.new(seed)
  eye = pulled(rng.between(-9, 9), rng.between(-9, 9), rng.between(-9, 9))
  scatter = rng.below(12)
  var readings: Readings = [0; 8]
  for scene in Scene.all {
    readings[Int(scene)] = eye.level_in(scene) + rng.between(-scatter, scatter)
  }

  readings
}

test "both screens' words follow a plain model of the warnings" (seed: u32, wild: Readings) {
  for readings in [drawn_readings(seed), wild] {
    (eye, tenths) = (measure(readings), plain_margin(readings))
    expect margin(readings) == tenths

    sways = [eye.pull.ridges.abs(), eye.pull.trunks.abs(), eye.pull.tracks.abs()].sorted()
    most = sways[2]
    is_chance = 0 < most < 4 * tenths
    is_close = not is_chance and sways.any(sway => most - tenths <= sway < most)
    expect finding(eye, tenths).contains(" may sway ") == (is_chance or is_close)
    expect finding_detail(eye, tenths).contains("chance") == is_chance
    expect finding_detail(eye, tenths).contains("too close behind") == is_close

    has_hill = sways.sum() >= 2
    expect hill_title(eye, tenths) == match (has_hill, is_chance) {
      (false, _) => "You’re hard to fool."
      (true, true) => "Do they climb?"
      (true, false) => "Watch them climb."
    }

    expect hill_detail(eye, tenths).contains("only a guess") == (has_hill and is_chance)
    expect hill_detail(eye, tenths).contains("weakness") == (has_hill and not is_chance)
  }
}
