import ./helpers { doubtful_readings, sample_readings, survey_after, survey_of }

test "a round is added only after a finished one, and never a sixth" (seed: u32) {
  var survey = Survey(seed)
  for round in 1..=5 {
    for stretch in 0..8 {
      expect not survey.add_round() and survey.rounds.size == round
      survey.record(stretch, round)
    }

    expect not survey.add_round()
    survey.finish_round()
    expect survey.add_round() == (round < 5)
  }

  expect survey.results() == some([[1; 8], [2; 8], [3; 8], [4; 8], [5; 8]])
}

test "an unfinished round counts toward nothing" {
  expect Survey(7).results() is none
  var survey = survey_of([doubtful_readings])
  expect survey.add_round()
  for stretch in 0..8 {
    expect survey.results() == some([doubtful_readings])
    survey.record(stretch, 80)
  }

  expect survey.results() == some([doubtful_readings])
  survey.finish_round()
  expect survey.results() == some([doubtful_readings, [80; 8]])
}

test "each round has an order and starting slopes of its own" {
  rounds = survey_of(List.filled(5, sample_readings)).rounds
  expect Set.of(rounds.map(round => round.order)).size == 5
  starts = rounds.map(round => List.filled_by(8, stretch => round.starting_slope(stretch).abs()))
  expect Set.of(starts).size == 5
}

test "no survey has six rounds, or an unfinished round before its last" {
  (whole, short) = (survey_after(8).latest(), survey_after(7).latest())
  expect Survey.from_rounds([whole, whole, whole, whole, short]) is not none
  expect Survey.from_rounds([whole, whole, whole, whole, whole, short]) is none
  expect Survey.from_rounds([short, whole]) is none
  expect Survey.from_rounds([whole, short, short]) is none
  expect Survey.from_rounds([]) is none
}

test "two copies of a survey are compared by each reading's round, stretch and slope" {
  (shorter, longer) = (survey_of([], begun: [5]), survey_of([], begun: [5, 9]))
  expect longer.has_readings_beyond([shorter]) and not shorter.has_readings_beyond([longer])
  expect not longer.has_readings_beyond([shorter, survey_of([], begun: [0, 9])])
  expect longer.has_last_reading_of(shorter) and not shorter.has_last_reading_of(longer)

  var another = Survey(8)
  another.record(0, 5)
  for other in [another, survey_of([], begun: [6, 5])] {
    expect shorter.has_readings_beyond([other]) and not other.has_last_reading_of(shorter)
  }
}
