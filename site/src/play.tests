import ./scene { PerCue }
import ./staging { attempt_picture }

test "the findings get each slope under the scene that was in its picture" (seed: u32) {
  var play = Play(Survey(seed))
  for _ in 0..8 {
    play.resume()

    // This player leaves the track at a slope that spells out the three leans.
    PerCue { ridges, trunks, tracks } = attempt_picture(play).lean
    play.tip((4 * ridges + 2 * trunks + tracks) / 150 - play.attempt.slope)
    expect play.release() and not play.release()
  }

  expect play.survey.results() == some([[-7, 7, -1, 1, 3, -3, 5, -5]])
}

test "no reading is taken from the first screen, and there's no hill before the findings" {
  var play = Play(Survey(7))
  play.tip(5)
  play.visit_hill()
  expect not play.release() and play.screen == :welcome
}
