// Readings are in the order of `Scene.all`: all left, all right, and then the ridges, the trunks
// and the tracks each leaning left and right against the other two.
import random
import ./helpers { doubtful_readings, eye_with, sample_readings, tilted }

const two_tenths = Margin { tenths: 2, squares: 128, rounds: 1 }

test "a perfect survey finds nothing" {
  eye = measure([[0; 8]])
  expect eye == eye_with(0, 0, 0)
  expect eye.strongest().is_empty()
}

test "a crooked screen alone sways nobody" {
  eye = measure([[23; 8]])
  expect eye == eye_with(0, 0, 0, steady_tilt: 23)
  expect eye.strongest().is_empty() and margin([[23; 8]]).tenths == 1
}

test "each cue's pull is told apart from the others and from the screen" {
  expect measure([sample_readings]) == eye_with(3, 12, -5, steady_tilt: 7)
  expect measure([sample_readings]).strongest() == [:trunks]
  expect margin([sample_readings]).tenths == 1
  expect average_miss([sample_readings]) == 13
}

test "stopping short on the starting side is scatter, and not a cue's pull" {
  readings: Readings = [-20, 20, -20, 20, -20, 20, -20, 20]
  expect measure([readings]) == eye_with(0, 0, 0)
  expect margin([readings]).tenths == 10
}

test "tipping against a cue is being swayed by it too" {
  expect eye_with(4, -9, 8).strongest() == [:trunks]
}

test "a tie names every cue that's in it" {
  expect eye_with(6, 2, -6).strongest() == [:ridges, :tracks]
}

test "mirroring the readings mirrors the findings" (results: Results) {
  mirrored = results.map(readings => {
    var flipped = readings
    for edit slope in flipped { slope = -slope }
    flipped
  })

  (eye, other) = (measure(results), measure(mirrored))
  expect other.steady_tilt == -eye.steady_tilt
  for cue in Cue.all { expect other.pull.of(cue) == -eye.pull.of(cue) }
}

test "a pull could be chance until it's four margins, whichever way it goes" {
  sign = each(1, -1)
  expect eye_with(0, 7 * sign, 0).doubt(two_tenths) == :chance
  expect eye_with(0, 8 * sign, 0).doubt(two_tenths) is none
  expect eye_with(0, 0, 0).doubt(two_tenths) is none
}

test "with two rounds or more, three margins are enough" {
  // These squares give exactly two tenths.
  (rounds, squares) = each((2, 704), (3, 1728), (4, 3200), (5, 5120))
  margin_of_rounds = Margin { tenths: 2, squares, rounds }
  expect eye_with(0, 0, -5).doubt(margin_of_rounds) == :chance
  expect eye_with(0, 0, -6).doubt(margin_of_rounds) is none
  expect eye_with(4, 0, -6).doubt(margin_of_rounds) == :close_behind(:ridges)

  // The least bit more is too much, though it's shown as the same margin.
  expect eye_with(0, 0, -6).doubt(Margin { ..margin_of_rounds, squares: squares + 1 }) == :chance
}

test "one round, and a cue that's close behind, go by the margin as it's shown" {
  // Both margins are rounded up from about 0.15°.
  expect eye_with(7, 0, 0).doubt(Margin { tenths: 2, squares: 73, rounds: 1 }) == :chance
  expect eye_with(5, 3, 0).doubt(Margin { tenths: 2, squares: 400, rounds: 2 })
    == :close_behind(:trunks)
}

test "rounds count together" {
  (a, b) = (doubtful_readings, sample_readings)
  expect measure([a, b]) == eye_with(5, 7, -3, steady_tilt: 4)
  expect margin([a, b]).tenths == 2 and average_miss([a, b]) == 10
  expect measure([a, a, b, b, b]) == eye_with(5, 8, -3, steady_tilt: 4)
  expect margin([a, a, b, b, b]).tenths == 1
}

test "the figures are rounded once, and not round by round" {
  // Alone, this round's figures are all half a tenth, and round up.
  slight: Readings = [0, 4, 0, 0, 0, 0, 0, 0]
  expect measure([slight]) == eye_with(1, 1, 1, steady_tilt: 1) and average_miss([slight]) == 1
  expect measure([slight, [0; 8]]) == eye_with(0, 0, 0) and average_miss([slight, [0; 8]]) == 0
}

test "a screen that's crooked differently in each round changes no pull and no margin" (seed: u32) {
  var rng = random.new(seed)
  straight = List.filled_by(rng.between(1, 5), _ => unswayed_readings(edit rng, 4.0))
  crooked = straight.map(readings => tilted(readings, rng.between(-40, 40)))
  expect measure(crooked).pull == measure(straight).pull and margin(crooked) == margin(straight)
}

test "a cue is too close behind within one margin, unless the finding could be chance anyway" {
  expect eye_with(8, -6, 0).doubt(two_tenths) == :close_behind(:trunks)
  expect eye_with(8, -5, 0).doubt(two_tenths) is none
  expect eye_with(8, 6, 7).doubt(two_tenths) == :close_behind(:tracks)
  expect eye_with(6, 8, -8).doubt(two_tenths) == :close_behind(:ridges)
  expect eye_with(8, 8, 8).doubt(two_tenths) is none
  expect eye_with(7, -6, 0).doubt(two_tenths) == :chance
}

// `error` is the standard deviation of the player's random error, in tenths.
fn unswayed_readings(edit rng: random.Rng, error: F64) -> Readings {
  var readings: Readings = [0; 8]
  for edit slope in readings {
    slope = (error * rng.normal()).round().to_int_clamped(-80, 80)
  }

  readings
}

fn has_unwarned_winner(results: Results) -> Bool {
  eye = measure(results)
  not eye.strongest().is_empty() and eye.doubt(margin(results)) is none
}

test "a player whom nothing sways gets a winner with no warning about one time in twenty" {
  error = each(5.0, 10.0, 20.0)
  var rng = random.new(1)
  var unwarned = 0
  for _ in 0..4000 {
    if has_unwarned_winner([unswayed_readings(edit rng, error)]) { unwarned += 1 }
  }

  expect 4000 / 30 <= unwarned <= 4000 / 15
}

// The percentage of unswayed players who get an unwarned winner after each of five rounds, and then
// of those who get one after any.
fn false_winners(error: F64, players: Int) -> List<F64> {
  var rng = random.new(1)
  var counts = List.filled(6, 0)
  for _ in 0..players {
    rounds = List.filled_by(5, _ => unswayed_readings(edit rng, error))
    wins = List.filled_by(5, round => has_unwarned_winner(rounds[..=round]))
    for i, has_won in wins + [wins.has(true)] {
      if has_won { counts[i] += 1 }
    }
  }

  counts.map(count => 100.0 * F64(count) / F64(players))
}

test "an unswayed player gets an unwarned winner as often as README.md's table says" {
  (error, percents): (F64, List<F64>) = each(
    (5.0, [5.0, 2.0, 2.0, 1.0, 0.4, 8.0]),
    (8.0, [5.0, 3.0, 2.0, 2.0, 1.0, 10.0]),
    (10.0, [5.0, 3.0, 2.0, 2.0, 1.0, 9.0]),
    (20.0, [4.0, 3.0, 2.0, 2.0, 1.0, 9.0]),
  )
  for i, found in false_winners(error, 20_000) { expect (found - percents[i]).abs() < 1.0 }
}
