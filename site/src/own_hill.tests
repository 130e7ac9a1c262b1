import test_tabs { BrowserTab, css, wait }
import ./helpers {
  close_readings, doubtful_readings, just_sure_readings, link_given, open_saved, sample_readings,
  shows_plumb, shows_queue, shows_track, slight_readings, slight_tie_readings, survey_after,
  survey_of, tilted,
}
import ./round { Readings }

with test_tabs

fn open_hill(readings: Readings) -> BrowserTab {
  tab = open_saved(survey_of([readings]))
  tab.click("Visit your hill")
  tab
}

test "the hill's wagons roll from its high end to its low one, as the plumb line then shows" {
  tab = open_hill(sample_readings)
  expect tab.texts(css(".message p")) == [
    "This hill plays on your weakness for tree trunks. By your survey, the wagons should seem to go up a slope of about 1.4°.",
  ]
  expect shows_track(tab, 6) and not shows_track(tab, -6) and shows_queue(tab, 6, -1.0)
  wait(7s)
  expect shows_queue(tab, 6, 1.0) and not shows_plumb(tab)

  tab.click("Plumb line")
  wait(3s)
  expect shows_plumb(tab) and tab.has_text(css(".message"), "0.6° downhill to the right")
  tab.click("Plumb line")
  tab.click("Roll the wagons")
  expect not shows_plumb(tab) and shows_queue(tab, 6, -1.0)
}

test "on a screen that tips left, the wagons roll left, with or without the scenery" {
  // The ridges pull by 30, on a screen that's off by -4.
  tab = open_hill([-34, 26, -34, 26, 26, -34, 26, -34])
  for cue in Cue.all { tab.click(switch_label(cue)) }
  expect shows_queue(tab, -10, 1.0)
  wait(7s)
  expect shows_track(tab, -10) and shows_queue(tab, -10, -1.0)
}

test "someone who wasn't swayed is told that the hill isn't their own" {
  tab = open_hill([0; 8])
  expect tab.is_visible("You’re hard to fool.") and shows_track(tab, 3)
  tab.click("Back to findings")
  expect tab.is_visible("Nothing sways you.")
}

test "a finding that could be chance gets its hill and its link, as a guess" {
  (readings, climb, slope, code): (Readings, Str, Int, Str) =
    each((doubtful_readings, "0.6°", 2, "7_1_0_0"), (slight_tie_readings, "0.1°", 1, "1_1_0_0"))
  tab = open_hill(readings)
  expect tab.texts(css(".message > *")) == [
    "Do they climb?",
    "Your findings could be chance, so this hill is only a guess. If they’re right, the wagons should seem to go up a slope of about {climb}.",
  ]
  expect shows_track(tab, slope)
  expect link_given(tab) == "?hill={code}"
}

test "a pull of four margins is a weakness, even with another cue close behind" {
  (readings, climb): (Readings, Str) = each((just_sure_readings, "0.6°"), (close_readings, "1.0°"))
  expect open_hill(readings).texts(css(".message > *")) == [
    "Watch them climb.",
    "This hill plays on your weakness for ridges. By your survey, the wagons should seem to go up a slope of about {climb}.",
  ]
}

test "two cues that tie are both named, in the findings and on the hill" {
  tab = open_saved(survey_of([[-10, 10, 2, -2, 2, -2, 6, -6]]))
  expect tab.is_visible("Ridges and tree trunks sway you equally.")
  tab.click("Visit your hill")
  expect tab.texts(css(".message p")) == [
    "This hill plays on your weakness for ridges and tree trunks. By your survey, the wagons should seem to go up a slope of about 0.7°.",
  ]
}

test "three cues that tie give a hill that plays on them all" {
  tab = open_saved(survey_of([[-15, 15, 5, -5, 5, -5, 5, -5]]))
  expect tab.is_visible("All three sway you equally.")
  tab.click("Visit your hill")
  expect tab.texts(css(".message p")) == [
    "This hill plays on your weakness for all three cues. By your survey, the wagons should seem to go up a slope of about 1.0°.",
  ]
  expect link_given(tab) == "?hill=5_5_5_0"
}

test "a chance finding that's too slight for a hill gets the stock hill's screen" {
  tab = open_hill(slight_readings)
  expect tab.texts(css(".message > *")) == [
    "You’re hard to fool.",
    "The scenery hardly moved you, so there’s no hill to build from it. Here is our stock one, to try on a friend.",
  ]
  expect shows_track(tab, 3) and not tab.is_visible("Copy a link")
}

test "the hill and its link follow from all the rounds" {
  tab = open_saved(survey_of([doubtful_readings, tilted(doubtful_readings, -20)]))
  tab.click("Visit your hill")
  expect tab.is_visible("Watch them climb.") and shows_track(tab, -2)
  expect link_given(tab) == "?hill=7_1_0_-10"
}

test "with reduced motion, the wagons wait to be asked" {
  tab = open_saved(survey_after(8))
  tab.set_reduced_motion(true)
  tab.click("Visit your hill")
  wait(7s)
  expect shows_queue(tab, 6, -1.0)
}
