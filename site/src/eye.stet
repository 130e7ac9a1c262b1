// What a finished survey says about the player's eye.
import ./scene { Cue, PerCue, Scene, scene_count }
import ./slope { Side, Slope }
import ./round { Readings }

pub data Eye {
  // How far each cue drags the player's idea of level along with it. A pull is negative if they
  // tip the track against the cue.
  pull: PerCue<Slope>,
  // The tilt that's there whatever the scenery does, as from a crooked screen or a tilted head.
  offset: Slope,
}

// The slope that looks level to this eye in a scene, if the cues' effects simply add up.
pub fn Eye.level_in(self, scene: Scene) -> Int {
  @offset
    + @pull.ridges * scene.ridges.sign
    + @pull.trunks * scene.trunks.sign
    + @pull.tracks * scene.tracks.sign
}

spec fn total_when(readings: Readings, cue: Cue, side: Side) -> Int {
  Scene.all.sum(scene => if scene.lean(cue) == side { Int(readings[Int(scene)]) } else { 0 })
}

pub fn measure(readings: Readings) -> Eye {
  // To the nearest tenth, a pull is half the gap between two averages of four readings, and the
  // offset is the average of all eight.
  claim every cue: Cue {
    spec gap = total_when(readings, cue, :right) - total_when(readings, cue, :left)
    (8 * result.pull.of(cue) - gap).abs() <= 4
  }

  claim (8 * result.offset - readings.sum(slope => Int(slope))).abs() <= 4

  Eye {
    pull: PerCue {
      ridges: pull_of(:ridges, readings),
      trunks: pull_of(:trunks, readings),
      tracks: pull_of(:tracks, readings),
    },
    offset: average(Scene.all.sum(scene => Int(readings[Int(scene)]))),
  }
}

// Half the gap between the readings in which the cue leaned right and those in which it leaned
// left. Whatever the two groups have in common cancels out.
fn pull_of(cue: Cue, readings: Readings) -> Slope {
  average(Scene.all.sum(scene => scene.lean(cue).sign * readings[Int(scene)]))
}

// A total's share for each scene, to the nearest tenth. Halves round away from zero, so that left
// and right are treated alike.
fn average(total: Int) -> Int {
  claim (result * scene_count - total).abs() <= scene_count / 2

  half = if total < 0 { -scene_count / 2 } else { scene_count / 2 }
  (total + half) / scene_count
}

// A crooked screen adds the same tilt to every reading, and that changes no cue's pull.
pub proof fn ignores_a_crooked_screen(straight: Readings, crooked: Readings, tilt: Int) {
  claim if (every i in 0..scene_count { crooked[i] == straight[i] + tilt }) {
    measure(crooked).pull == measure(straight).pull
  }
}

// If someone's readings do come from three pulls and an offset, the survey finds exactly those.
pub proof fn finds_the_true_eye(eye: Eye, readings: Readings) {
  claim if (every scene in Scene.all { readings[Int(scene)] == eye.level_in(scene) }) {
    measure(readings) == eye
  }
}

pub fn Eye.sway(self, cue: Cue) -> Int { @pull.of(cue).abs() }

// The cue that sways this eye most. There are several in a tie, and none if nothing sways it.
pub fn Eye.strongest(self) -> List<Cue> {
  claim every cue: Cue {
    result.has(cue)
      == (@pull.of(cue) != 0
        and (every other: Cue { @pull.of(other).abs() <= @pull.of(cue).abs() }))
  }

  most = max(@sway(:ridges), max(@sway(:trunks), @sway(:tracks)))
  Cue.all.filter(cue => most > 0 and @sway(cue) == most)
}

// A margin of error is in tenths, and is never under one, since readings are no finer.
pub type Margin = Int where it >= 1

// The standard error of each pull, judged by how far the readings stray from the eye that best
// explains them.
pub fn margin(readings: Readings) -> Margin {
  eye = measure(readings)
  squares = Scene.all.sum(scene => (readings[Int(scene)] - eye.level_in(scene)).pow(2))

  // Three pulls and an offset were fitted to the readings, which leaves four to judge them by.
  variance = F64(squares) / F64(scene_count - 4)
  max(1, (variance / F64(scene_count)).sqrt().round().to_int_clamped())
}

// Why the strongest cue may not be what really sways the player most.
pub type Doubt = chance | close_behind(Cue)

// This is none for a clear finding, and when nothing sways the eye, since no cue is named then.
pub fn Eye.doubt(self, margin: Margin) -> Doubt? {
  spec is_swayed = any cue: Cue { @pull.of(cue) != 0 }
  spec stands_out = any cue: Cue { @pull.of(cue).abs() >= 4 * margin }
  claim (result is some(:chance)) == (is_swayed and not stands_out)
  claim (result is some(:close_behind(_)))
    == (stands_out and (any cue: Cue { is_close_behind(self, cue, margin) }))
  claim if result is some(:close_behind(cue)) { is_close_behind(self, cue, margin) }

  strongest = @strongest()
  sway = @sway(try strongest.first())
  if sway < 4 * margin { return :chance }
  rival = try Cue.all.filter(cue => not strongest.has(cue)).max_by(cue => @sway(cue))
  if sway - @sway(rival) <= margin { :close_behind(rival) } else { none }
}

// Whether a cue's pull falls short of the strongest, but by no more than the margin.
spec fn is_close_behind(eye: Eye, cue: Cue, margin: Int) -> Bool {
  (any other: Cue { eye.pull.of(other).abs() > eye.pull.of(cue).abs() })
    and (every other: Cue { eye.pull.of(other).abs() <= eye.pull.of(cue).abs() + margin })
}

// How far from level the player left the track, on average.
pub fn average_miss(readings: Readings) -> Int { average(readings.sum(slope => slope.abs())) }
