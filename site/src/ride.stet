// What's moving on a hill: its wagons, the plumb line, and any scenery that's being taken away.
import ./scene { Cue }
import ./slope { Slope, height }
import ./wagon { longest_roll, never_climbs, travel, whole_way }

pub const wagon_count = 3

// These are in milliseconds.
const opening_pause = 700
const wagon_gap = 450
pub const ride_time = 7000
const fade_time = 900
pub const plumb_fall = 2200

// By now even the last wagon is on its way.
pub const all_under_way = 2000

// The hill's wagons run at two thirds of the survey's pace, so that there's time to doubt them.
claim (ride_time - opening_pause - (wagon_count - 1) * wagon_gap) * 2 / 3 >= longest_roll

// How present a cue is, on its way to being fully there or fully gone.
data Fade { is_on: Bool = true, time: Int = fade_time }

pub type Ride {
  pub readonly is_rolling: Bool = false,
  pub readonly elapsed: Int = 0,
  pub readonly has_plumb: Bool = false,
  pub readonly plumb_time: Int = 0,
  fades: [Fade; 3] = [Fade {}; 3],
}
  claim 0 <= @elapsed <= ride_time
  // No switch moves the wagons, or stops them.
  claim every method except [roll, advance] {
    @elapsed == old @elapsed and @is_rolling == old @is_rolling
  }

pub fn Ride.new() -> Ride { Ride {} }

// Puts the wagons back at the top, and lets them go.
pub fn Ride.roll(edit self) {
  claim @is_rolling and @elapsed == 0

  @is_rolling = true
  @elapsed = 0
}

pub fn Ride.set_plumb(edit self, is_on: Bool) {
  @has_plumb = is_on
  if not is_on { @plumb_time = 0 }
}

pub fn Ride.has_cue(self, cue: Cue) -> Bool { @fades[Int(cue)].is_on }

pub fn Ride.set_cue(edit self, cue: Cue, is_on: Bool) { @fades[Int(cue)].is_on = is_on }

pub fn Ride.is_moving(self) -> Bool {
  claim if @is_rolling { result }

  @is_rolling
    or (@has_plumb and @plumb_time < plumb_fall)
    or @fades.any(fade => fade.time != if fade.is_on { fade_time } else { 0 })
}

pub fn Ride.advance(edit self, milliseconds: Size) {
  // Once they're let go, the wagons' clock runs until the ride is over.
  claim if old @is_rolling {
    @elapsed == min(old @elapsed + milliseconds, ride_time)
      and @is_rolling == (@elapsed < ride_time)
  } else {
    @elapsed == old @elapsed and not @is_rolling
  }

  if @is_rolling { @elapsed = min(@elapsed + milliseconds, ride_time) }
  if @elapsed == ride_time { @is_rolling = false }
  if @has_plumb { @plumb_time = min(@plumb_time + milliseconds, plumb_fall) }
  for edit fade in @fades {
    fade.time = if fade.is_on {
      min(fade.time + milliseconds, fade_time)
    } else {
      max(fade.time - milliseconds, 0)
    }
  }
}

// This runs smoothly from 0 for a cue that's gone to 1 for one that's all there.
pub fn Ride.presence(self, cue: Cue) -> F64 {
  share = F64(@fades[Int(cue)].time) / F64(fade_time)
  share * share * (3.0 - 2.0 * share)
}

// The wagons obey the same rule as in the survey. Wagon 0 is in front, and leaves first.
pub fn Ride.wagon_travel(self, slope: Slope, wagon: Int) -> Int {
  proved require 0 <= wagon < wagon_count
  claim result * slope >= 0 and result.abs() <= whole_way
  claim if slope == 0 or @elapsed == 0 { result == 0 }
  claim if slope != 0 and @elapsed >= all_under_way { height(slope, result) < height(slope, 0) }
  claim if slope != 0 and @elapsed == ride_time { result.abs() == whole_way }

  travel(slope, @time_loose(wagon))
}

fn Ride.time_loose(self, wagon: Int) -> Int {
  (@elapsed - opening_pause - wagon * wagon_gap) * 2 / 3
}

// A wagon is no higher than it was, and has gone at least as far as any that's behind it.
pub proof fn keeps_going(slope: Slope, earlier: Ride, later: Ride, behind: Int, ahead: Int) {
  require earlier.elapsed <= later.elapsed and 0 <= ahead <= behind < wagon_count
  claim height(slope, later.wagon_travel(slope, ahead))
    <= height(slope, earlier.wagon_travel(slope, behind))

  never_climbs(slope, earlier.time_loose(behind), later.time_loose(ahead))
}

test "no wagon catches the one in front, and all of them arrive" (slope: Slope) {
  var ride = Ride()
  ride.roll()
  while ride.is_moving() {
    ride.advance(100)
    for wagon in 1..wagon_count {
      expect ride.wagon_travel(slope, wagon).abs() <= ride.wagon_travel(slope, wagon - 1).abs()
    }
  }

  expect ride.wagon_travel(slope, wagon_count - 1).abs() == if slope == 0 { 0 } else { 10_000 }
}

test "a cue that's switched back on halfway returns from where it was" {
  var ride = Ride()
  ride.set_cue(:trunks, false)
  ride.advance(450)
  ride.set_cue(:trunks, true)
  expect ride.presence(:trunks) == 0.5 and ride.presence(:ridges) == 1.0
  ride.advance(450)
  expect ride.presence(:trunks) == 1.0 and not ride.is_moving()
}
