// What a survey's finished rounds say about the player's eye.
import ./scene { Cue, PerCue, Scene, scene_count }
import ./slope { Side, Slope }
import ./round { Readings }
import ./survey { Results, most_rounds }

pub data Eye {
  // How far each cue drags the player's idea of level along with it. A pull is negative if they
  // tip the track against the cue.
  pull: PerCue<Slope>,
  // The tilt that's there whatever the scenery does, as from a crooked screen or a tilted head.
  steady_tilt: Slope,
}

// The slope that looks level to this eye in a scene, if the cues' effects simply add up.
pub fn Eye.level_in(self, scene: Scene) -> Int {
  @steady_tilt
    + @pull.ridges * scene.ridges.sign
    + @pull.trunks * scene.trunks.sign
    + @pull.tracks * scene.tracks.sign
}

spec fn total_when(readings: Readings, cue: Cue, side: Side) -> Int {
  Scene.all.sum(scene => if scene.lean(cue) == side { Int(readings[Int(scene)]) } else { 0 })
}

spec fn total_gap(results: [Readings], cue: Cue) -> Int {
  results.sum(readings => total_when(readings, cue, :right) - total_when(readings, cue, :left))
}

pub fn measure(results: Results) -> Eye {
  // To the nearest tenth, a pull is half the gap between the averages of two halves of the
  // readings, and the steady tilt is the average of them all.
  spec count = 8 * results.size
  claim every cue: Cue {
    (count * result.pull.of(cue) - total_gap(results, cue)).abs() <= count / 2
  }

  spec total = results.sum(readings => readings.sum(slope => Int(slope)))
  claim (count * result.steady_tilt - total).abs() <= count / 2

  Eye {
    pull: PerCue {
      ridges: pull_of(:ridges, results),
      trunks: pull_of(:trunks, results),
      tracks: pull_of(:tracks, results),
    },
    steady_tilt: average(results.sum(total_of), results.size),
  }
}

fn total_of(readings: Readings) -> Int { Scene.all.sum(scene => Int(readings[Int(scene)])) }

// Half the gap between the readings in which the cue leaned right and those in which it leaned
// left. Whatever the two groups have in common cancels out, round by round.
fn pull_of(cue: Cue, results: Results) -> Slope {
  claim (8 * results.size * result - total_gap(results, cue)).abs() <= 4 * results.size

  average(results.sum(readings => gap_in(readings, cue)), results.size)
}

fn gap_in(readings: Readings, cue: Cue) -> Int {
  claim result == total_when(readings, cue, :right) - total_when(readings, cue, :left)

  Scene.all.sum(scene => scene.lean(cue).sign * readings[Int(scene)])
}

// A total's share for each reading of so many rounds, to the nearest tenth. Halves round away from
// zero, so that left and right are treated alike.
fn average(total: Int, rounds: Int) -> Int {
  require 1 <= rounds <= most_rounds
  claim (result * scene_count * rounds - total).abs() <= scene_count * rounds / 2

  count = scene_count * rounds
  half = if total < 0 { -count / 2 } else { count / 2 }
  (total + half) / count
}

// A crooked screen adds the same tilt to every reading of a round. That changes no cue's pull and
// no margin, even if each round has a tilt of its own.
pub proof fn ignores_a_crooked_screen(straight: Results, crooked: Results, tilts: [Int]) {
  require crooked.size == straight.size and tilts.size == straight.size
  require every round in 0..straight.size {
    every i in 0..scene_count { crooked[round][i] == straight[round][i] + tilts[round] }
  }

  claim measure(crooked).pull == measure(straight).pull
  claim margin(crooked) == margin(straight)

  pull = measure(straight).pull
  prove every round in 0..straight.size {
    (every cue: Cue { gap_in(crooked[round], cue) == gap_in(straight[round], cue) })
      and squared_strays(crooked[round], pull) == squared_strays(straight[round], pull)
  } by {
    tilt_drops_out(straight[round], crooked[round], tilts[round], pull)
  }

  prove every cue: Cue {
    crooked.sum(readings => gap_in(readings, cue))
      == straight.sum(readings => gap_in(readings, cue))
  }

  prove measure(crooked).pull == pull
  prove crooked.sum(readings => squared_strays(readings, pull))
    == straight.sum(readings => squared_strays(readings, pull))
}

// A round's steady tilt follows the screen's, unless it's an exact half that now rounds the other
// way. It's then half a tenth out either way, which leaves the same squares.
proof fn tilt_drops_out(straight: Readings, crooked: Readings, tilt: Int, pull: PerCue<Slope>) {
  require every i in 0..scene_count { crooked[i] == straight[i] + tilt }
  claim every cue: Cue { gap_in(crooked, cue) == gap_in(straight, cue) }
  claim squared_strays(crooked, pull) == squared_strays(straight, pull)

  (was, now) = (measure([straight]).steady_tilt, measure([crooked]).steady_tilt)
  (before, after) = (Eye { pull, steady_tilt: was }, Eye { pull, steady_tilt: now })
  step = now - was - tilt
  prove step == 0 or (step.abs() == 1 and total_of(straight) == 8 * was + 4 * step)
  same_squares(strays(straight, before), strays(crooked, after), step)
}

// Moving eight strays from half a tenth over to half a tenth under keeps the sum of their squares.
proof fn same_squares(from: [Int], to: [Int], step: Int) {
  require from.size == 8 and to.size == 8
  require every i in 0..8 { to[i] == from[i] - step }
  require step == 0 or (step.abs() == 1 and from.sum() == 4 * step)
  claim to.sum(it => it * it) == from.sum(it => it * it)
}

// If someone's readings do come from three pulls and a steady tilt, the survey finds exactly those.
pub proof fn finds_the_true_eye(eye: Eye, results: Results) {
  require every readings in results {
    every scene in Scene.all { readings[Int(scene)] == eye.level_in(scene) }
  }

  claim measure(results) == eye

  prove every readings in results {
    total_of(readings) == 8 * eye.steady_tilt
      and (every cue: Cue { gap_in(readings, cue) == 8 * eye.pull.of(cue) })
  }

  prove results.sum(total_of) == results.size * 8 * eye.steady_tilt
  prove every cue: Cue {
    results.sum(readings => gap_in(readings, cue)) == results.size * 8 * eye.pull.of(cue)
  }

  prove measure(results).steady_tilt == eye.steady_tilt
  prove every cue: Cue { pull_of(cue, results) == eye.pull.of(cue) }
}

pub fn Eye.sway(self, cue: Cue) -> Int { @pull.of(cue).abs() }

// The cue that sways this eye most. There are several in a tie, and none if nothing sways it.
pub fn Eye.strongest(self) -> List<Cue> {
  claim every cue: Cue {
    result.has(cue)
      == (@pull.of(cue) != 0
        and (every other: Cue { @pull.of(other).abs() <= @pull.of(cue).abs() }))
  }

  most = max(@sway(:ridges), max(@sway(:trunks), @sway(:tracks)))
  Cue.all.filter(cue => most > 0 and @sway(cue) == most)
}

// A margin of error is never under a tenth, since readings are no finer. How far it can be trusted
// depends on how many rounds it comes from. `tenths` is the figure that's shown, and `squares` is
// the sum of the squared strays, which gives the margin before it's rounded.
pub data Margin { tenths: Int, squares: Int, rounds: Int }
  where tenths >= 1 and 1 <= rounds <= most_rounds

// The standard error of each pull, judged by how far the readings stray from what best explains
// them.
pub fn margin(results: Results) -> Margin {
  claim result.rounds == results.size

  pull = measure(results).pull
  squares = results.sum(readings => squared_strays(readings, pull))
  variance = F64(squares) / F64(variance_divisor(results.size))
  tenths = max(1, variance.sqrt().round().to_int_clamped())
  Margin { tenths, squares, rounds: results.size }
}

// Three pulls and each round's steady tilt were fitted, and the other readings are left to judge
// by.
fn variance_divisor(rounds: Int) -> Int {
  count = scene_count * rounds
  count * (count - 3 - rounds)
}

// Whether a pull is too large to put down to chance. With two rounds or more, that goes by the
// margin before it's rounded. Comparing their squares keeps it exact.
fn Margin.is_cleared_by(self, sway: Int) -> Bool {
  if @rounds == 1 { return sway >= 4 * @tenths }
  sway >= 3 and sway * sway * variance_divisor(@rounds) >= 9 * @squares
}

// A round is judged by its own steady tilt, since the screen may be crooked differently in each.
fn squared_strays(readings: Readings, pull: PerCue<Slope>) -> Int {
  eye = Eye { pull, steady_tilt: measure([readings]).steady_tilt }
  strays(readings, eye).sum(it => it * it)
}

fn strays(readings: Readings, eye: Eye) -> List<Int> {
  Scene.all.map(scene => readings[Int(scene)] - eye.level_in(scene))
}

// Why the strongest cue may not be what really sways the player most.
pub type Doubt = chance | close_behind(Cue)

// This is none for a clear finding, and when nothing sways the eye, since no cue is named then.
pub fn Eye.doubt(self, margin: Margin) -> Doubt? {
  spec is_swayed = any cue: Cue { @pull.of(cue) != 0 }
  spec stands_out = any cue: Cue { is_beyond_chance(@pull.of(cue).abs(), margin) }
  claim (result is some(:chance)) == (is_swayed and not stands_out)
  claim (result is some(:close_behind(_)))
    == (stands_out and (any cue: Cue { is_close_behind(self, cue, margin.tenths) }))
  claim if result is some(:close_behind(cue)) { is_close_behind(self, cue, margin.tenths) }

  strongest = @strongest()
  sway = @sway(try strongest.first())
  if not margin.is_cleared_by(sway) { return :chance }
  rival = try Cue.all.filter(cue => not strongest.has(cue)).max_by(cue => @sway(cue))
  if sway - @sway(rival) <= margin.tenths { :close_behind(rival) } else { none }
}

// With one round, that's four margins as shown. With k rounds, it's three times the root of the
// squares over 8k(7k - 3), and three times the floor of one tenth.
spec fn is_beyond_chance(sway: Int, margin: Margin) -> Bool {
  spec k = margin.rounds
  if k == 1 {
    sway >= 4 * margin.tenths
  } else {
    sway >= 3 * 1 and sway * sway * 8 * k * (7 * k - 3) >= 3 * 3 * margin.squares
  }
}

// Whether a cue's pull falls short of the strongest, but by no more than the margin.
spec fn is_close_behind(eye: Eye, cue: Cue, margin: Int) -> Bool {
  (any other: Cue { eye.pull.of(other).abs() > eye.pull.of(cue).abs() })
    and (every other: Cue { eye.pull.of(other).abs() <= eye.pull.of(cue).abs() + margin })
}

// How far from level the player left the track, on average.
pub fn average_miss(results: Results) -> Int {
  spec total = results.sum(readings => readings.sum(slope => slope.abs()))
  claim (8 * results.size * result - total).abs() <= 4 * results.size

  average(results.sum(readings => readings.sum(slope => slope.abs())), results.size)
}
