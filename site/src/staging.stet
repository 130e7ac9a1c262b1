// Turns the state of play into pictures.
import ./attempt { Attempt }
import ./draw/light { Light }
import ./draw/picture { Picture }
import ./draw/stretch { farthest_stop }
import ./draw/wagons { Wagon }
import ./draw/sight { Sight }
import ./eye { Eye }
import ./hill { Hill, hill_for, stock_hill }
import ./scene { PerCue, test_lean }
import ./slope { Slope }
import ./survey { Survey }
import ./wagon { whole_way }

fn stretch_picture(survey: Survey, stretch: Int, slope: Slope) -> Picture {
  scene = survey.order[stretch]
  Picture {
    seed: survey.seed +% u32(stretch),
    light: Light.all[stretch],
    lean: PerCue {
      ridges: scene.ridges.sign * test_lean,
      trunks: scene.trunks.sign * test_lean,
      tracks: scene.tracks.sign * test_lean,
    },
    slope,
  }
}

pub fn attempt_picture(survey: Survey, stretch: Int, attempt: Attempt) -> Picture {
  Picture {
    ..stretch_picture(survey, stretch, attempt.slope),
    wagons: [Wagon { x: farthest_stop * share(attempt.wagon_travel()), cargo: :goat }],
    plumb_time: attempt.plumb_time(),
  }
}

fn share(travel: Int) -> F64 { F64(travel) / F64(whole_way) }

fn hill_picture(hill: Hill) -> Picture {
  Picture { seed: 3, light: :golden, lean: hill.lean, slope: hill.slope }
}

pub fn survey_ring(survey: Survey, eye: Eye) -> Sight {
  around = List.filled_by(survey.slopes.size, i => stretch_picture(survey, i, survey.slopes[i]))
  :ring(around, hill_picture(hill_for(eye) else stock_hill))
}
