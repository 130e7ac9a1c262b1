import ./helpers { eye_with }

test "the strongest cue leans furthest, and one that repels leans the other way" {
  eye = eye_with(3, 12, -5, steady_tilt: 7)
  hill = Hill { slope: 6, lean: PerCue { ridges: 150, trunks: 190, tracks: -150 } }
  expect hill_for(eye) == hill
  expect seeming_climb(eye, hill) == 14
}

test "the hill is mirrored for a screen that tips left" {
  expect hill_for(eye_with(3, 12, -5, steady_tilt: -1))
    == Hill { slope: -6, lean: PerCue { ridges: -150, trunks: -190, tracks: 150 } }
}

test "two tenths of sway are enough for a hill, and one isn't" {
  expect hill_for(eye_with(1, 0, -1))?.slope == 1
  expect hill_for(eye_with(0, 1, 0, steady_tilt: 40)) is none
}

test "the most swayed eye gets a hill that the pivot can reach" {
  expect hill_for(eye_with(80, -80, 80))?.slope == 80
}
