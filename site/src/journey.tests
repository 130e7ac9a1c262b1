import test_tabs { BrowserTab, css, wait }
import ./helpers {
  open_survey, open_saved, let_roll, saved_text, set_slope, shows_plumb, survey_after,
}

with test_tabs

fn misses(tab: BrowserTab) -> List<Text> {
  tab.texts(css(".progress li")).filter(text => not text.is_empty())
}

test "a reading is listed only after its verdict, and the next stretch starts afresh" {
  tab = open_survey()
  set_slope(tab, -12)
  tab.click("Release the wagon")
  wait(1s)
  expect misses(tab).is_empty() and not tab.is_visible("Next stretch")
  wait(1s)
  expect misses(tab) == ["1.2°"] and tab.is_focused("Next stretch")

  tab.double_click("Next stretch")
  wait(4s)
  expect tab.is_visible("Stretch 2 of 8") and tab.is_disabled("Release the wagon")
  expect misses(tab) == ["1.2°"] and not shows_plumb(tab)
}

test "a reload while the wagon rolls keeps the reading, in whole tenths" {
  tab = open_survey()
  set_slope(tab, -12)
  tab.click("Release the wagon")
  tab.reload()
  expect tab.is_visible("Stretch 2 of 8") and misses(tab) == ["1.2°"]
  expect (tab.stored(:local, "survey") else "").contains(`"slopes":[-12]`)
}

test "the last stretch leads to the findings" {
  tab = open_saved(survey_after(7))
  set_slope(tab, survey_after(8).slopes[7])
  let_roll(tab)
  tab.click("See what sways you")
  expect tab.is_visible("Tree trunks sway you most.")
}

test "a whole survey, played with the keys, finds the cue that was followed" {
  set_time_limit(120s)
  planned = survey_after(0)
  tab = open_saved(planned)
  tab.click("Start the survey")
  for i, scene in planned.order {
    // This player follows the tracks by 2°, on a screen that's off by 1° to the left.
    steps = 20 * scene.tracks.sign - 10 - planned.starting_slope(i)
    key = if steps < 0 { "left" } else { "right" }
    for _ in 0..steps.abs() / 10 { tab.press("shift+{key}") }
    for _ in 0..steps.abs() % 10 { tab.press(key) }
    tab.press("r")
    wait(2s)
    tab.press("enter")
  }

  expect tab.is_visible("Neighboring tracks sway you most.")
  expect tab.texts(css(".pulls b")) == ["no pull", "no pull", "2.0° along"]
  expect tab.texts(css(".figures dd")) == ["0.0°", "2.0°", "1.0° left"]
}

test "two tabs share one survey" {
  set_time_limit(120s)
  first = open_survey()
  second = open_survey()
  second.click("Tip left 1.0°")
  set_slope(first, 5)
  let_roll(first)
  expect second.is_visible("Stretch 2 of 8") and second.is_disabled("Release the wagon")

  set_slope(second, -20)
  let_roll(second)
  expect first.is_visible("Stretch 3 of 8") and misses(first) == ["0.5°", "2.0°"]
}

test "a tab on the first screen stays there while another one plays" {
  waiting = helpers.open_page()
  playing = open_survey()
  playing.click("Tip left 0.1°")
  playing.click("Release the wagon")
  waiting.click("Continue your survey")
  expect waiting.is_visible("Stretch 2 of 8")
}

test "a tab that missed another's saves catches up, and replaces none of its readings" {
  tab = open_saved(survey_after(1))
  newer = saved_text(survey_after(5))
  tab.store(:local, "survey", newer, is_heard: false)
  tab.click("Tip left 0.1°")
  tab.click("Release the wagon")
  expect tab.stored(:local, "survey") == newer
  expect tab.is_visible("Stretch 6 of 8") and tab.is_disabled("Release the wagon")
}

test "a damaged save starts a new survey" {
  tab = open_saved(survey_after(3))
  expect tab.is_visible("Stretch 4 of 8")
  tab.store(:local, "survey", `{"survey":{"seed":1,"order":[],"slopes":[4]}}`)
  tab.reload()
  tab.click("Start the survey")
  expect tab.is_visible("Stretch 1 of 8")
}

test "play goes on when nothing can be saved" {
  tab = open_survey()
  tab.set_storage_full(true)
  set_slope(tab, 5)
  let_roll(tab)
  tab.click("Next stretch")
  expect tab.is_visible("Stretch 2 of 8") and misses(tab) == ["0.5°"]
}

test "an older save doesn't undo readings that couldn't be saved" {
  (stretches, goal) = each((2, "Stretch 5 of 8"), (8, "Stretch 3 of 8"))
  tab = open_saved(survey_after(stretches))
  tab.set_storage_full(true)
  if stretches == 8 {
    tab.click("Survey again")
    tab.click("Start over")
  }

  for _ in 0..2 {
    tab.click("Tip left 0.1°")
    let_roll(tab)
    tab.click("Next stretch")
  }

  expect tab.is_visible(goal)
}

test "a tab whose save failed still follows another, and replaces none of its readings" {
  is_heard = each(true, false)
  tab = open_saved(survey_after(2))
  tab.set_storage_full(true)
  tab.click("Tip left 0.1°")
  let_roll(tab)
  tab.click("Next stretch")
  tab.set_storage_full(false)

  newer = saved_text(survey_after(7))
  tab.store(:local, "survey", newer, is_heard: is_heard)
  if not is_heard {
    tab.click("Tip left 0.1°")
    tab.click("Release the wagon")
  }

  expect tab.stored(:local, "survey") == newer
  expect tab.is_visible("Stretch 8 of 8") and tab.is_disabled("Release the wagon")
}
