// Builds a hill on which, to one particular eye, wagons should seem to climb.
import ./eye { Eye }
import ./scene { Cue, PerCue, test_lean }
import ./slope { Side, Slope }

// The leans are in tenths of a degree, like the slope.
pub data Hill { slope: Slope, lean: PerCue<Int> }

// The strongest cue leans a little further than it did in the survey.
const boosted_lean = 190

// A whole slope has to fit between true level and what looks level, so they must be this far apart.
const least_sway = 2

pub fn total_sway(eye: Eye) -> Int { eye.sway(:ridges) + eye.sway(:trunks) + eye.sway(:tracks) }

// How far the scenery moves this eye's idea of level. It takes no credit for the boosted lean,
// since the survey never measured that.
spec fn drag(eye: Eye, lean: PerCue<Int>) -> Int {
  Cue.all.sum(cue => if lean.of(cue) > 0 { eye.pull.of(cue) } else { -eye.pull.of(cue) })
}

// The slope that a hill should seem to have, on a straight screen.
pub spec fn seeming_slope(eye: Eye, hill: Hill) -> Int { hill.slope - drag(eye, hill.lean) }

// This is none for an eye that's too steady to fool.
pub fn hill_for(eye: Eye) -> Hill? {
  claim (result is none) == (Cue.all.sum(cue => eye.pull.of(cue).abs()) < 2)

  if total_sway(eye) < least_sway { return none }

  // The hill falls to the side on which the player's steady tilt adds to the illusion.
  downhill = if eye.steady_tilt < 0 { Side.left } else { Side.right }
  Hill {
    // A third of the sway goes on the real descent, which leaves two thirds for the seeming climb.
    slope: downhill.sign * max(1, total_sway(eye) / 3),
    lean: PerCue {
      ridges: lean_for(eye, :ridges, downhill),
      trunks: lean_for(eye, :trunks, downhill),
      tracks: lean_for(eye, :tracks, downhill),
    },
  }
}

// Each cue leans whichever way drags the player's idea of level past the track's real slope.
fn lean_for(eye: Eye, cue: Cue, downhill: Side) -> Int {
  side = if eye.pull.of(cue) < 0 { downhill.opposite() } else { downhill }
  side.sign * if eye.strongest().has(cue) { boosted_lean } else { test_lean }
}

// By the survey's figures, the track seems to tip one way and really tips the other. That holds on
// the player's own screen, and also on a straight one.
pub proof fn seems_to_climb(eye: Eye) {
  claim if hill_for(eye) is some(hill) {
    spec seeming = seeming_slope(eye, hill)
    (hill.slope > 0 and seeming < 0 and seeming - eye.steady_tilt < 0)
      or (hill.slope < 0 and seeming > 0 and seeming - eye.steady_tilt > 0)
  }

  // No cue leans less than it did when its pull was measured, or so much further that the pull
  // would say nothing about it.
  claim if hill_for(eye) is some(hill) {
    every cue: Cue { test_lean <= hill.lean.of(cue).abs() <= test_lean + 50 }
  }
}

// How steep the climb should look on a straight screen, in tenths of a degree.
pub fn seeming_climb(eye: Eye, hill: Hill) -> Int {
  proved require hill_for(eye) == hill
  claim result == seeming_slope(eye, hill).abs()

  // The page never promises a climb of nothing, or one that's slighter than the real descent.
  claim result >= hill.slope.abs() >= 1

  total_sway(eye) - hill.slope.abs()
}

// These figures are a guess, for someone who hasn't been surveyed or can't be fooled.
pub const stock_eye = Eye { pull: PerCue { ridges: 4, trunks: 3, tracks: 3 }, steady_tilt: 0 }
pub const stock_hill = hill_for(stock_eye) else panic("the stock eye is swayed")
