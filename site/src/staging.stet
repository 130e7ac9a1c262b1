// Turns the state of play into pictures.
import ./attempt { Attempt }
import ./draw/light { Light }
import ./draw/picture { Picture }
import ./draw/stretch { farthest_stop }
import ./draw/wagons { Cargo, Wagon, wagon_length }
import ./draw/sight { Sight }
import ./eye { Eye }
import ./hill { Hill, hill_for, stock_hill }
import ./ride { Ride, wagon_count }
import ./scene { Cue, PerCue, test_lean }
import ./slope { Slope }
import ./survey { Survey }
import ./wagon { whole_way }

// Every hill has the same mountains, which were picked for their looks.
const hill_seed = 3

fn stretch_picture(survey: Survey, stretch: Int, slope: Slope) -> Picture {
  scene = survey.order[stretch]
  Picture {
    seed: survey.seed +% u32(stretch),
    light: Light.all[stretch],
    lean: PerCue {
      ridges: scene.ridges.sign * test_lean,
      trunks: scene.trunks.sign * test_lean,
      tracks: scene.tracks.sign * test_lean,
    },
    slope,
  }
}

pub fn attempt_picture(survey: Survey, stretch: Int, attempt: Attempt) -> Picture {
  Picture {
    ..stretch_picture(survey, stretch, attempt.slope),
    wagons: [Wagon { x: farthest_stop * share(attempt.wagon_travel()), cargo: :goat }],
    plumb_time: attempt.plumb_time(),
  }
}

fn share(travel: Int) -> F64 { F64(travel) / F64(whole_way) }

// Only the scenery answers to the switches. The track keeps the hill's slope.
pub fn ride_picture(hill: Hill, ride: Ride) -> Picture {
  Picture {
    seed: hill_seed,
    light: :golden,
    lean: PerCue {
      ..hill.lean,
      ridges: eased_lean(hill, ride, :ridges),
      trunks: eased_lean(hill, ride, :trunks),
    },
    slope: hill.slope,
    tracks_opacity: ride.presence(:tracks),
    wagons: List.filled_by(wagon_count, wagon => hill_wagon(hill.slope, ride, wagon)),
    plumb_time: ride.plumb_time,
  }
}

fn eased_lean(hill: Hill, ride: Ride, cue: Cue) -> Int {
  (F64(hill.lean.of(cue)) * ride.presence(cue)).round().to_int_clamped()
}

// The wagons queue against the buffer at the high end, and end up queued at the low one.
fn hill_wagon(slope: Slope, ride: Ride, wagon: Int) -> Wagon {
  queue_length = wagon_length * F64(wagon_count - 1)
  start = queue_length - wagon_length * F64(wagon) - farthest_stop
  run = 2.0 * farthest_stop - queue_length
  Wagon {
    x: (if slope < 0 { -start } else { start }) + run * share(ride.wagon_travel(slope, wagon)),
    cargo: Cargo.all[wagon],
  }
}

pub fn survey_ring(survey: Survey, eye: Eye) -> Sight {
  around = List.filled_by(survey.slopes.size, i => stretch_picture(survey, i, survey.slopes[i]))
  :ring(around, ride_picture(hill_for(eye) else stock_hill, Ride()))
}
