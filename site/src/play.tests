import ./helpers { sample_readings, survey_of }
import ./scene { PerCue }
import ./staging { attempt_picture }

test "the findings get each slope under the scene that was in its picture" (seed: u32) {
  var play = Play(Survey(seed))
  for _ in 0..8 {
    play.finish_or_go_on()

    // This player leaves the track at a slope that spells out the three leans.
    PerCue { ridges, trunks, tracks } = attempt_picture(play).lean
    play.tip((4 * ridges + 2 * trunks + tracks) / 150 - play.attempt.slope)
    expect play.release() and not play.release()
  }

  play.finish_or_go_on()
  expect play.survey.results() == some([[-7, 7, -1, 1, 3, -3, 5, -5]])
}

test "no reading is taken from the first screen, and there's no hill before the findings" {
  var play = Play(Survey(7))
  play.tip(5)
  play.visit_hill()
  expect not play.release() and play.screen == :welcome
}

fn reach_verdict(edit play: Play, slope: Int) {
  play.tip(1)
  play.tip(slope - play.attempt.slope)
  expect play.release()
  play.advance(1600)
}

test "a slip on any stretch brings back its picture, and leaves no trace in the results" (
  seed: u32,
  round: u8,
  stretch: u8,
) {
  slip_at = Int(round % 5) * 8 + Int(stretch % 8)
  var steady = Play(Survey(seed)), shaky = Play(Survey(seed))
  for turn in 0..40 {
    _ = steady.add_round()
    _ = shaky.add_round()
    if turn == slip_at {
      reach_verdict(edit shaky, 80)
      expect shaky.take_back() and not shaky.take_back()
      expect attempt_picture(shaky) == attempt_picture(steady) and shaky.attempt == steady.attempt
      expect shaky.survey.results() == steady.survey.results()
    }

    reach_verdict(edit steady, turn)
    reach_verdict(edit shaky, turn)
    expect steady.can_take_back()
    expect shaky.can_take_back() == (turn < slip_at or turn / 8 > slip_at / 8)
    steady.finish_or_go_on()
    shaky.finish_or_go_on()
    expect shaky.survey.results() == steady.survey.results()
  }
}

test "there's no slip before the verdict, or once it has been left" {
  var play = Play(survey_of([sample_readings], begun: List.filled(each(2, 7), 5)))
  play.finish_or_go_on()
  play.tip(1)
  expect not play.take_back() and play.release()
  play.advance(1599)
  expect not play.take_back()
  play.advance(1)
  expect play.can_take_back()

  slopes = play.survey.latest().slopes()
  match each("next", "findings", "reload") {
    "next" => play.finish_or_go_on()
    "findings" => play.show_findings()
    else => play = Play(play.survey)
  }

  play.advance(5000)
  expect not play.take_back() and play.survey.latest().slopes() == slopes
}

test "a last stretch goes through its stages, here and in another tab" {
  var play = Play(survey_of([], begun: List.filled(7, 5)))
  play.finish_or_go_on()
  var other = copy play
  play.tip(1)
  expect play.stage() == :tipping and play.release() and play.stage() == :rolling
  other.adopt(play.survey)
  expect other.stage() == :waiting

  play.advance(1600)
  expect play.stage() == :verdict(true)
  other.finish_or_go_on()
  play.adopt(other.survey)
  expect play.stage() == :verdict(false)
}
