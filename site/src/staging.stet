// Turns the state of play into pictures.
import ./draw/light { Light }
import ./draw/picture { Picture }
import ./draw/stretch { farthest_stop }
import ./draw/viaduct { train_place_above }
import ./draw/wagons { Cargo, Wagon, wagon_length }
import ./draw/sight { Sight }
import ./eye { Eye }
import ./hill { Hill, hill_for, stock_hill }
import ./play { Play }
import ./ride { Ride, all_under_way, keeps_going, plumb_fall, ride_time, wagon_count }
import ./scene { Cue, PerCue, Scene, test_lean }
import ./slope { Side, Slope, lower_end }
import ./round { Round }
import ./survey { Survey }
import ./wagon { longest_roll, never_climbs, whole_way }

// Every hill has the same mountains, which were picked for their looks.
const hill_seed = 3

const queue_length = wagon_length * F64(wagon_count - 1)
const hill_run = 2.0 * farthest_stop - queue_length

// Each cue leans the scene's way, and by the same 15° whichever way that is.
spec fn shows_scene(picture: Picture, scene: Scene) -> Bool {
  every cue: Cue {
    picture.lean.of(cue) == if scene.lean(cue) == :left { -150 } else { 150 }
  }
}

fn stretch_picture(round: Round, stretch: Int, slope: Slope) -> Picture {
  claim result.slope == slope and shows_scene(result, round.order[stretch])

  scene = round.order[stretch]
  Picture {
    seed: round.seed +% u32(stretch),
    light: Light.all[stretch],
    lean: PerCue {
      ridges: scene.ridges.sign * test_lean,
      trunks: scene.trunks.sign * test_lean,
      tracks: scene.tracks.sign * test_lean,
    },
    slope,
  }
}

// Whether one place along a track is lower than another.
spec fn is_lower(slope: Slope, x: F64, other: F64) -> Bool {
  (slope > 0 and x > other) or (slope < 0 and x < other)
}

// Where a wagon stands at one end of the track, with this many between it and the buffer.
spec fn parked(end: Side, ahead: Int) -> F64 {
  spec distance = farthest_stop - wagon_length * F64(ahead)
  if end == :left { -distance } else { distance }
}

pub fn attempt_picture(play: Play) -> Picture {
  claim result.slope == play.attempt.slope and result.wagons.size == 1
  claim shows_scene(result, play.scene())

  // The wagon stays on the pivot, or else rolls down to the buffer at the lower end.
  spec x = result.wagons[0].x
  claim if result.slope == 0 or not play.attempt.is_released { x == 0.0 }
  claim if result.slope != 0 and play.attempt.elapsed >= 100 { is_lower(result.slope, x, 0.0) }
  claim if lower_end(result.slope) is some(end) and play.attempt.elapsed == longest_roll {
    x == parked(end, 0)
  }

  // The plumb line would give level away.
  claim if not play.attempt.is_released { result.plumb_time == 0 }

  // It's in view with the verdict, and hangs still by the time that the frames stop.
  claim if play.attempt.has_verdict() { result.plumb_time > 0 }
  claim if play.attempt.elapsed == longest_roll { result.plumb_time >= plumb_fall }

  Picture {
    ..stretch_picture(play.survey.latest(), play.stretch, play.attempt.slope),
    wagons: [Wagon { x: rolled(farthest_stop, play.attempt.wagon_travel()), cargo: :goat }],
    plumb_time: play.attempt.plumb_time(),
  }
}

// The survey's wagon is never drawn higher than it was.
pub proof fn attempt_never_climbs(earlier: Play, later: Play) {
  require earlier.attempt.slope == later.attempt.slope
  require earlier.attempt.elapsed <= later.attempt.elapsed
  claim not is_lower(
    later.attempt.slope,
    attempt_picture(earlier).wagons[0].x,
    attempt_picture(later).wagons[0].x,
  )

  slope = later.attempt.slope
  never_climbs(slope, earlier.attempt.elapsed, later.attempt.elapsed)
  (from, to) = (earlier.attempt.wagon_travel(), later.attempt.wagon_travel())
  prove (if slope >= 0 { from <= to }) and (if slope <= 0 { from >= to })
  every_step_shows(farthest_stop, from, to)
}

// Unless it's taken back, the slope that a loose wagon is pictured on reaches the findings as its
// round's reading for the scene in that picture.
pub proof fn reading_is_what_was_shown(play: Play, later: Survey, scene: Scene) {
  require play.attempt.is_released and shows_scene(attempt_picture(play), scene)
  require later.continues(play.survey)

  spec round = play.survey.rounds.size - 1
  claim if later.results() is some(results) and round < results.size {
    results[round][Int(scene)] == attempt_picture(play).slope
  }
}

// How far a wagon has come, on a roll that's `run` long.
fn rolled(run: F64, travel: Int) -> F64 { run * (F64(travel) / F64(whole_way)) }

// Even the smallest step of a roll is too large to be lost in rounding.
proof fn every_step_shows(run: F64, from: Int, to: Int) {
  require 300.0 <= run <= 500.0 and from.abs() <= whole_way and to.abs() <= whole_way
  claim rolled(run, from).abs() <= 501.0 and rolled(run, to).abs() <= 501.0
  claim if from < to { rolled(run, from) + 0.01 < rolled(run, to) }
  claim if from > to { rolled(run, to) + 0.01 < rolled(run, from) }
}

// Only the scenery answers to the switches. The track keeps the hill's slope.
pub fn ride_picture(hill: Hill, ride: Ride) -> Picture {
  claim result.slope == hill.slope and result.wagons.size == wagon_count
  claim every i, wagon in result.wagons { identical(wagon, hill_wagon(result.slope, ride, i)) }

  // A cue that's all there has the lean that the hill was built with.
  claim every cue: Cue {
    if ride.presence(cue) == 1.0 and hill.lean.of(cue).abs() <= 900 {
      result.lean.of(cue) == hill.lean.of(cue)
    }
  }

  Picture {
    seed: hill_seed,
    light: :golden,
    lean: PerCue {
      ..hill.lean,
      ridges: eased_lean(hill, ride, :ridges),
      trunks: eased_lean(hill, ride, :trunks),
    },
    slope: hill.slope,
    tracks_opacity: ride.presence(:tracks),
    train_place: train_place_above((hill.lean.tracks - hill.slope).abs()),
    wagons: List.filled_by(wagon_count, wagon => hill_wagon(hill.slope, ride, wagon)),
    plumb_time: ride.plumb_time,
  }
}

fn eased_lean(hill: Hill, ride: Ride, cue: Cue) -> Int {
  scaled(hill.lean.of(cue), ride.presence(cue))
}

fn scaled(tenths: Int, share: F64) -> Int {
  claim if share == 1.0 and tenths.abs() <= 900 { result == tenths }

  (F64(tenths) * share).round().to_int_clamped()
}

// The wagons queue against the buffer at the high end, and end up queued at the low one.
fn hill_wagon(slope: Slope, ride: Ride, wagon: Int) -> Wagon {
  proved require 0 <= wagon < wagon_count
  spec top = parked(if slope < 0 { :right } else { :left }, wagon_count - 1 - wagon)
  claim if slope == 0 or ride.elapsed == 0 { result.x == top }
  claim if slope != 0 and ride.elapsed >= all_under_way { is_lower(slope, result.x, top) }
  claim if lower_end(slope) is some(end) and ride.elapsed == ride_time {
    result.x == parked(end, wagon)
  }

  claim -farthest_stop <= result.x <= farthest_stop

  start = queue_length - wagon_length * F64(wagon) - farthest_stop
  Wagon {
    x: (if slope < 0 { -start } else { start }) + rolled(hill_run, ride.wagon_travel(slope, wagon)),
    cargo: Cargo.all[wagon],
  }
}

// Nor is any of the hill's wagons, whatever has been switched on or off in between.
pub proof fn ride_never_climbs(slope: Slope, earlier: Ride, later: Ride, wagon: Int) {
  require earlier.elapsed <= later.elapsed and 0 <= wagon < wagon_count
  claim not is_lower(slope, hill_wagon(slope, earlier, wagon).x, hill_wagon(slope, later, wagon).x)

  keeps_going(slope, earlier, later, wagon, wagon)
  (from, to) = (earlier.wagon_travel(slope, wagon), later.wagon_travel(slope, wagon))
  prove (if slope >= 0 { from <= to }) and (if slope <= 0 { from >= to })
  (was, now) = (hill_wagon(slope, earlier, wagon).x, hill_wagon(slope, later, wagon).x)
  every_step_shows(hill_run, from, to)
  prove if from == to { identical(was, now) }
  prove if from < to { was < now }
  prove if from > to { was > now }
}

pub fn round_ring(round: Round, eye: Eye) -> Sight {
  claim result is :ring(pictures, _)
    and pictures.size == round.filed.size
    and (every i, shown in pictures {
      shown.slope == round.filed[i] and shows_scene(shown, round.order[i])
    })

  around = List.filled_by(round.filed.size, i => stretch_picture(round, i, round.filed[i]))
  :ring(around, ride_picture(hill_for(eye) else stock_hill, Ride()))
}
