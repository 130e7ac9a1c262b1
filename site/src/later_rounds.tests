// Adding rounds to a survey, leaving them and taking them up again, in one tab.
import test_tabs { css }
import ./helpers {
  confirm_new_survey, doubtful_readings, findings_shown, link_given, main_button, misses,
  open_saved, open_stored, play_stretch, sample_readings, saved_survey, survey_after, survey_of,
}

with test_tabs

// This is the very text that the page saved before there were rounds.
const old_save = `{"survey":{"seed":7,"order":["tracks_left","all_left","ridges_left","ridges_right","trunks_left","tracks_right","all_right","trunks_right"],"slopes":[4,-12,-10,10,2,-4,12,-2]}}`

test "an old save is round 1, and a second round settles its doubt" {
  set_time_limit(120s)
  tab = open_stored(old_save)
  expect tab.is_visible("Your findings") and tab.is_visible("Ridges may sway you most.")
  expect tab.has_text(css(".message"), "could be chance") and main_button(tab) == ["Add a round"]
  expect tab.texts(css(".figures dd"))[0] == "0.2°"

  tab.click("Add a round")
  round = saved_survey(tab).rounds[1]
  for stretch, scene in round.order {
    expect tab.is_visible("Round 2, stretch {stretch + 1} of 8")
    play_stretch(tab, at: doubtful_readings[Int(scene)])
  }

  expect tab.is_visible("Your findings, from 2 rounds") and main_button(tab) == ["Visit your hill"]
  expect tab.texts(css(".message > *"))
    == ["Ridges sway you most.", "You tipped the track 0.7° along with their lean."]
  expect tab.texts(css(".pulls b")) == ["0.7° along", "0.1° along", "no pull"]
  expect tab.texts(css(".figures dd"))[0] == "0.1°" and tab.is_visible("Add a round")
  expect saved_survey(tab).rounds[0] == survey_of([doubtful_readings]).latest()

  tab.click("Visit your hill")
  expect tab.is_visible("Watch them climb.") and tab.has_text(css(".message"), "about 0.6°")
}

test "a round can be left and taken up again, and counts toward nothing meanwhile" {
  set_time_limit(120s)
  tab = open_stored(old_save)
  alone = findings_shown(tab)
  tab.click("Add a round")
  for _ in 0..3 { play_stretch(tab, at: 80) }
  tab.click("Back to findings")
  expect findings_shown(tab) == alone and not tab.is_visible("Add a round")
  expect main_button(tab) == ["Continue round 2"]

  tab.click("Visit your hill")
  expect link_given(tab) == "?hill=7_1_0_0" and tab.is_visible("Do they climb?")
  tab.click("Back to findings")
  tab.click("Continue round 2")
  expect tab.is_visible("Round 2, stretch 4 of 8")
  tab.reload()
  expect tab.is_visible("Round 2, stretch 4 of 8") and misses(tab) == List.filled(3, "8.0° right")
}

test "a round is saved as it's added, and leaving while its wagon rolls keeps that reading" {
  tab = open_saved(survey_after(8))
  tab.click("Add a round")
  tab.reload()
  expect tab.is_visible("Round 2, stretch 1 of 8") and misses(tab).is_empty()
  tab.press("left")
  tab.press("r")
  tab.click("Back to findings")
  tab.click("Continue round 2")
  expect tab.is_visible("Round 2, stretch 2 of 8") and misses(tab).size == 1
}

test "five rounds are a complete survey, and starting over replaces them all" {
  (a, b) = (doubtful_readings, sample_readings)
  tab = open_saved(survey_of([a, a, b, b, b]))
  expect tab.is_visible("Tree trunks sway you most.") and tab.is_visible("Your survey is complete.")
  expect tab.texts(css(".pulls b")) == ["0.5° along", "0.8° along", "0.3° against"]
  expect tab.texts(css(".figures dd"))[0] == "0.1°"
  expect tab.texts(css(".panel button")) == ["Visit your hill", "Survey again"]

  expect link_given(tab) == "?hill=5_8_-3_4"
  confirm_new_survey(tab)
  expect tab.is_visible("Stretch 1 of 8") and not tab.is_visible("Back to findings")
  expect saved_survey(tab).rounds.size == 1 and saved_survey(tab).is_blank()
}
