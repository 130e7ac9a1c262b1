// A link to a hill carries the eye that it was built for, as in "?hill=3_12_-5_7". The hill is
// built again from that, so no link can describe one that breaks the rules.
import ./eye { Eye }
import ./hill { Hill, hill_for }
import ./scene { PerCue }
import ./slope { Slope }

pub fn code_for(eye: Eye) -> Text {
  "{eye.pull.ridges}_{eye.pull.trunks}_{eye.pull.tracks}_{eye.steady_tilt}"
}

pub fn hill_from(code: Str) -> Hill? {
  [ridges, trunks, tracks, steady_tilt] = code.split('_').list() else return none
  hill_for(Eye {
    pull: PerCue {
      ridges: try tenths(ridges),
      trunks: try tenths(trunks),
      tracks: try tenths(tracks),
    },
    steady_tilt: try tenths(steady_tilt),
  })
}

fn tenths(text: Str) -> Slope? { Slope.of(try text.to_int()) }

test "a link leads to the same hill" (eye: Eye) { expect hill_from(code_for(eye)) == hill_for(eye) }

test "a damaged link leads to no hill" {
  expect hill_from(each("", "3_12_-5", "3_12_-5_7_1", "3_81_0_0", "3_1.5_0_0", "a_b_c_d")) is none
}
