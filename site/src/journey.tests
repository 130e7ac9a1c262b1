// Ordinary play: one round, in one tab that can save.
import test_tabs { css, wait }
import ./helpers {
  misses, open_saved, open_survey, play_stretch, release_wagon, sample_as_played, set_slope,
  shows_plumb, survey_after, survey_of,
}

with test_tabs

test "a reading is listed only after its verdict, and the next stretch starts afresh" {
  tab = open_survey()
  set_slope(tab, -12)
  tab.click("Release the wagon")
  wait(1s)
  expect misses(tab).is_empty() and not tab.is_visible("Next stretch")
  wait(1s)
  expect misses(tab) == ["1.2° left"] and tab.is_focused("Next stretch")

  tab.double_click("Next stretch")
  wait(4s)
  expect tab.is_visible("Stretch 2 of 8") and tab.is_disabled("Release the wagon")
  expect misses(tab) == ["1.2° left"] and not shows_plumb(tab)
}

test "a miss is listed with its side, and a level reading with none" {
  tab = open_saved(survey_of([], begun: [-1, 0, 80]))
  expect misses(tab) == ["0.1° left", "0.0°", "8.0° right"]
}

test "a reload while the wagon rolls keeps the reading, in whole tenths" {
  tab = open_survey()
  set_slope(tab, -12)
  tab.click("Release the wagon")
  tab.reload()
  expect tab.is_visible("Stretch 2 of 8") and misses(tab) == ["1.2° left"]
  expect (tab.stored(:local, "survey") else "").contains(`"slopes":[-12]`)
}

test "the last stretch leads to the findings" {
  tab = open_saved(survey_after(7))
  release_wagon(tab, at: sample_as_played[7])
  tab.click("See what sways you")
  expect tab.is_visible("Tree trunks sway you most.")
}

test "a whole survey, played with the keys, finds the cue that was followed" {
  set_time_limit(120s)
  planned = survey_after(0).latest()
  tab = open_saved(survey_after(0))
  tab.click("Start the survey")
  for scene in planned.order {
    // This player follows the tracks by 2°, on a screen that's off by 1° to the left.
    play_stretch(tab, at: 20 * scene.tracks.sign - 10)
  }

  expect tab.is_visible("Neighboring tracks sway you most.")
  expect tab.texts(css(".pulls b")) == ["no pull", "no pull", "2.0° along"]
  expect tab.texts(css(".figures dd")) == ["0.1°", "2.0°", "1.0° left"]
}

// This is README.md's first example.
test "a player who tips every track right until it stops is swayed by nothing" {
  set_time_limit(120s)
  tab = open_survey()

  // This is well past the stop at 8°.
  for _ in 0..8 { play_stretch(tab, at: 100) }

  expect tab.is_visible("Nothing sways you.")
  expect tab.texts(css(".pulls b")) == ["no pull", "no pull", "no pull"]
  expect tab.texts(css(".figures dd")) == ["0.1°", "8.0°", "8.0° right"]
  tab.click("Visit your hill")
  expect tab.is_visible("You’re hard to fool.") and not tab.is_visible("Copy a link")
}
