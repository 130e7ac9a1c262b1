// Readings are in the order of `Scene.all`: all left, all right, and then the ridges, the trunks
// and the tracks each leaning left and right against the other two.
import random

fn pulled(ridges: Slope, trunks: Slope, tracks: Slope) -> Eye {
  Eye { pull: PerCue { ridges, trunks, tracks }, offset: 0 }
}

test "a perfect survey finds nothing" {
  eye = measure([0; 8])
  expect eye == pulled(0, 0, 0)
  expect eye.strongest().is_empty()
}

test "a crooked screen alone sways nobody" {
  eye = measure([23; 8])
  expect eye == Eye { ..pulled(0, 0, 0), offset: 23 }
  expect eye.strongest().is_empty() and margin([23; 8]) == 1
}

test "each cue's pull is told apart from the others and from the screen" {
  // The ridges pull by 3, the trunks by 12 and the tracks by -5, on a screen that's off by 7.
  readings: Readings = [-3, 17, 11, 3, -7, 21, 27, -13]
  expect measure(readings) == Eye { ..pulled(3, 12, -5), offset: 7 }
  expect measure(readings).strongest() == [:trunks]
  expect margin(readings) == 1
  expect average_miss(readings) == 13
}

test "stopping short on the starting side is scatter, and not a cue's pull" {
  readings: Readings = [-20, 20, -20, 20, -20, 20, -20, 20]
  expect measure(readings) == pulled(0, 0, 0)
  expect margin(readings) == 10
}

test "tipping against a cue is being swayed by it too" {
  expect pulled(4, -9, 8).strongest() == [:trunks]
}

test "a tie names every cue that's in it" {
  expect pulled(6, 2, -6).strongest() == [:ridges, :tracks]
}

test "mirroring the readings mirrors the findings" (readings: Readings) {
  var mirrored = readings
  for edit slope in mirrored { slope = -slope }
  (eye, other) = (measure(readings), measure(mirrored))
  expect other.offset == -eye.offset
  for cue in Cue.all { expect other.pull.of(cue) == -eye.pull.of(cue) }
}

test "a pull could be chance until it's four margins, whichever way it goes" {
  sign = each(1, -1)
  expect pulled(0, 7 * sign, 0).doubt(2) == :chance
  expect pulled(0, 8 * sign, 0).doubt(2) is none
  expect pulled(0, 0, 0).doubt(2) is none
}

test "a cue is too close behind within one margin, unless the finding could be chance anyway" {
  expect pulled(8, -6, 0).doubt(2) == :close_behind(:trunks)
  expect pulled(8, -5, 0).doubt(2) is none
  expect pulled(8, 6, 7).doubt(2) == :close_behind(:tracks)
  expect pulled(6, 8, -8).doubt(2) == :close_behind(:ridges)
  expect pulled(8, 8, 8).doubt(2) is none
  expect pulled(7, -6, 0).doubt(2) == :chance
}

test "a player whom nothing sways gets a winner with no warning about one time in twenty" {
  // This is the standard deviation of the player's random error, in tenths.
  error = each(5.0, 10.0, 20.0)
  var rng = random.new(1)
  var unwarned = 0
  for _ in 0..4000 {
    var readings: Readings = [0; 8]
    for edit slope in readings {
      slope = (error * rng.normal()).round().to_int_clamped(-80, 80)
    }

    eye = measure(readings)
    if not eye.strongest().is_empty() and eye.doubt(margin(readings)) is none { unwarned += 1 }
  }

  expect 4000 / 30 <= unwarned <= 4000 / 15
}
