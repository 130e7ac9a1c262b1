// Turns the state of play into pictures.
import ./attempt { Attempt }
import ./draw/light { Light }
import ./draw/picture { Picture }
import ./draw/stretch { farthest_stop }
import ./draw/wagons { Wagon }
import ./scene { PerCue, test_lean }
import ./survey { Survey }
import ./wagon { whole_way }

pub fn attempt_picture(survey: Survey, stretch: Int, attempt: Attempt) -> Picture {
  scene = survey.order[stretch]
  Picture {
    seed: survey.seed +% u32(stretch),
    light: Light.all[stretch],
    lean: PerCue {
      ridges: scene.ridges.sign * test_lean,
      trunks: scene.trunks.sign * test_lean,
      tracks: scene.tracks.sign * test_lean,
    },
    slope: attempt.slope,
    wagons: [
      Wagon { x: farthest_stop * F64(attempt.wagon_travel()) / F64(whole_way), cargo: :goat },
    ],
    plumb_time: attempt.plumb_time(),
  }
}
