// Readings are in the order of `Scene.all`: all left, all right, and then the ridges, the trunks
// and the tracks each leaning left and right against the other two.

fn pulled(ridges: Slope, trunks: Slope, tracks: Slope) -> Eye {
  Eye { pull: PerCue { ridges, trunks, tracks }, offset: 0 }
}

test "a perfect survey finds nothing" {
  eye = measure([0; 8])
  expect eye == pulled(0, 0, 0)
  expect eye.strongest().is_empty()
}

test "a crooked screen alone sways nobody" {
  eye = measure([23; 8])
  expect eye == Eye { ..pulled(0, 0, 0), offset: 23 }
  expect eye.strongest().is_empty() and margin([23; 8]) == 0
}

test "each cue's pull is told apart from the others and from the screen" {
  // The ridges pull by 3, the trunks by 12 and the tracks by -5, on a screen that's off by 7.
  readings: Readings = [-3, 17, 11, 3, -7, 21, 27, -13]
  expect measure(readings) == Eye { ..pulled(3, 12, -5), offset: 7 }
  expect measure(readings).strongest() == [:trunks]
  expect margin(readings) == 0
  expect average_miss(readings) == 13
}

test "stopping short on the starting side is scatter, and not a cue's pull" {
  readings: Readings = [-20, 20, -20, 20, -20, 20, -20, 20]
  expect measure(readings) == pulled(0, 0, 0)
  expect margin(readings) == 10
}

test "tipping against a cue is being swayed by it too" {
  expect pulled(4, -9, 8).strongest() == [:trunks]
}

test "a tie names every cue that's in it" {
  expect pulled(6, 2, -6).strongest() == [:ridges, :tracks]
}

test "mirroring the readings mirrors the findings" (readings: Readings) {
  var mirrored = readings
  for edit slope in mirrored { slope = -slope }
  (eye, other) = (measure(readings), measure(mirrored))
  expect other.offset == -eye.offset
  for cue in Cue.all { expect other.pull.of(cue) == -eye.pull.of(cue) }
}
