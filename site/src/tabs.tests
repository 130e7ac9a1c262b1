// Two tabs that share a survey, and a tab that has fallen behind.
import test_tabs
import ./helpers {
  doubtful_readings, findings_shown, main_button, misses, open_page, open_saved, open_survey,
  play_stretch, release_wagon, sample_readings, saved_survey, saved_text, survey_after, survey_of,
}

with test_tabs

test "two tabs share one survey" {
  set_time_limit(120s)
  first = open_survey()
  second = open_survey()
  second.click("Tip left 1.0°")
  release_wagon(first, at: 5)
  expect second.is_visible("Stretch 2 of 8") and second.is_disabled("Release the wagon")

  release_wagon(second, at: -20)
  expect first.is_visible("Stretch 3 of 8") and misses(first) == ["0.5° right", "2.0° left"]
}

test "two tabs that release on one stretch at the same moment both keep the later reading" {
  tab = open_saved(survey_after(2))
  tab.press("left")
  tab.press("r")

  // The other tab looked at storage before this one's save had reached it.
  tab.store(:local, "survey", saved_text(survey_after(3)))
  expect tab.is_visible("Stretch 4 of 8")
    and misses(tab) == ["2.7° right", "0.3° left", "1.1° right"]
  expect tab.stored(:local, "survey") == saved_text(survey_after(3))
}

test "a tab on the first screen stays there while another one plays" {
  waiting = open_page()
  playing = open_survey()
  playing.click("Tip left 0.1°")
  playing.click("Release the wagon")
  waiting.click("Continue your survey")
  expect waiting.is_visible("Stretch 2 of 8")
}

test "a tab that missed another's saves catches up, and replaces none of its readings" {
  tab = open_saved(survey_after(1))
  newer = saved_text(survey_after(5))
  tab.store(:local, "survey", newer, is_heard: false)
  tab.click("Tip left 0.1°")
  tab.click("Release the wagon")
  expect tab.stored(:local, "survey") == newer
  expect tab.is_visible("Stretch 6 of 8") and tab.is_disabled("Release the wagon")
}

test "adding a round in a tab that has fallen behind goes on from what's saved" {
  a = doubtful_readings
  (newer, goal) = each(
    (survey_of([a], begun: [5, -20]), "Round 2, stretch 3 of 8"),
    (survey_of([a, a, a, a], begun: []), "Round 5, stretch 1 of 8"),
    (survey_of([a, a, a, a, a]), "Your survey is complete."),
    (Survey(8), "Stretch 1 of 8"),
  )
  tab = open_saved(survey_of([a]))
  tab.store(:local, "survey", saved_text(newer), is_heard: false)
  tab.click("Add a round")
  expect tab.is_visible(goal) and saved_survey(tab) == newer
}

test "a tab that missed a whole round adds the one after it" {
  finished = [doubtful_readings, sample_readings]
  tab = open_saved(survey_of([doubtful_readings]))
  tab.store(:local, "survey", saved_text(survey_of(finished)), is_heard: false)
  tab.click("Add a round")
  expect tab.is_visible("Round 3, stretch 1 of 8")
  expect saved_survey(tab) == survey_of(finished, begun: [])
}

test "the findings and the hill stay put while another tab plays, until its round is finished" {
  set_time_limit(120s)
  playing = open_saved(survey_of([doubtful_readings]))
  (reading, riding) = (open_page(), open_page())
  alone = findings_shown(reading)
  riding.set_reduced_motion(true)
  riding.click("Visit your hill")
  playing.click("Add a round")
  for _ in 0..7 { play_stretch(playing) }
  expect findings_shown(reading) == alone and main_button(reading) == ["Continue round 2"]
  expect riding.is_visible("Do they climb?")

  play_stretch(playing)
  expect [playing, reading, riding].all(tab => tab.is_visible("Your findings, from 2 rounds"))
}

test "starting over replaces only the survey that the player was asked about" {
  (stretches, goal) = each((5, "Stretch 6 of 8"), (8, "Nothing sways you."))
  is_heard = each(true, false)
  var newer = Survey(8)
  for stretch in 0..stretches { newer.record(stretch, 5) }
  newer.finish_round()

  tab = open_saved(survey_after(8))
  tab.click("Survey again")
  tab.store(:local, "survey", saved_text(newer), is_heard: is_heard)
  tab.click("Start over")
  expect tab.stored(:local, "survey") == saved_text(newer) and tab.is_visible(goal)
  expect tab.is_visible("Your survey has changed in another tab, so it wasn’t replaced.")
}
