// Taking back a reading, once in each round. pending.tests has what's special to an eighth one.
import test_tabs { BrowserTab, css, wait }
import ./helpers {
  confirm_new_survey, findings_shown, is_at_findings, link_given, main_button, misses, open_page,
  open_saved, open_stored, open_survey, played_on, release_wagon, sample_as_played, sample_in_words,
  saved_survey, saved_text, set_slope, shows_plumb, shows_track, shows_wagon, slip, survey_after,
  survey_of, with_slip_used,
}
import ./pixels { Pixels }
import ./round { Round }
import ./survey { Survey }

with test_tabs

// The canvas's color at points all over it.
fn picture_shown(tab: BrowserTab) -> List<Int?> {
  pixels = Pixels(tab)
  List.filled_by(144, i => pixels.color((F64(i % 12 * 70 - 385), F64(i / 12 * 70 - 385))))
}

test "a slip comes with the verdict, and begins its stretch again" {
  set_time_limit(120s)
  tab = open_saved(survey_of([], begun: [-3, 11]))
  start = saved_survey(tab).latest().starting_slope(2)
  began = picture_shown(tab)
  set_slope(tab, 40)
  expect not tab.is_visible(slip)
  tab.click("Release the wagon")
  wait(1s)
  expect tab.is_visible("Brakes off…") and not tab.is_visible(slip)
  wait(1s)
  expect tab.is_visible("The wagon rolls right.") and tab.is_visible(slip)
  expect tab.is_focused("Next stretch") and main_button(tab) == ["Next stretch"]
  expect picture_shown(tab) != began

  // The wagon is still rolling.
  tab.click(slip)
  wait(2s)
  expect tab.is_visible("Stretch 3 of 8") and tab.is_visible("Make it look level.")
  expect picture_shown(tab) == began and shows_track(tab, start)
  expect shows_wagon(tab, start, 0.0) and not shows_plumb(tab)
  expect tab.is_disabled("Release the wagon") and misses(tab) == ["0.3° left", "1.1° right"]
  tab.press("right")
  expect shows_track(tab, start + 1) and tab.is_enabled("Release the wagon")

  tab.reload()
  expect tab.is_visible("Stretch 3 of 8") and misses(tab) == ["0.3° left", "1.1° right"]
}

test "a double click on the slip doesn't press the button that takes its place" {
  tab = open_saved(survey_after(2))
  release_wagon(tab, at: 0)
  tab.point_at(slip, 30.0, 20.0)
  tab.double_click(slip)
  expect tab.is_visible("Make it look level.") and tab.is_disabled("Release the wagon")
}

test "a slip counts toward nothing, and each round and each survey has just one" {
  set_time_limit(120s)
  tab = open_saved(survey_after(0))
  tab.click("Start the survey")
  release_wagon(tab, at: -40)
  tab.click(slip)
  for stretch, slope in sample_as_played {
    if stretch == 4 { tab.reload() }
    release_wagon(tab, at: slope)
    expect tab.has_text(css(".message"), "The wagon rolls") and not tab.is_visible(slip)
    tab.press("enter")
  }

  found = findings_shown(tab)
  expect tab.is_visible("Tree trunks sway you most.")
  expect tab.texts(css(".pulls b")) == ["0.3° along", "1.2° along", "0.5° against"]
  expect tab.texts(css(".figures dd")) == ["0.1°", "1.3°", "0.7° right"]
  expect tab.name_of(css("canvas")).ends_with(": {sample_in_words}")
  expect link_given(tab) == "?hill=3_12_-5_7"
  tab.click("Add a round")
  release_wagon(tab, at: 80)
  tab.click(slip)
  expect tab.is_visible("Round 2, stretch 1 of 8")
  tab.click("Back to findings")
  expect findings_shown(tab) == found and tab.is_visible("Continue round 2")

  confirm_new_survey(tab)
  release_wagon(tab, at: 0)
  expect tab.is_visible(slip)
}

test "a slip on the very first stretch stays used after a reload" {
  tab = open_survey()
  release_wagon(tab)
  tab.click(slip)
  tab.reload()
  tab.click("Start the survey")
  release_wagon(tab)
  expect tab.is_visible("Next stretch") and not tab.is_visible(slip)
}

// This is the very text that the page saved before there were slips.
const save_without_slips = `{"survey":{"seed":7,"order":["tracks_left","all_left","ridges_left","ridges_right","trunks_left","tracks_right","all_right","trunks_right"],"slopes":[4,-12,-10,10,2,-4,12,-2]},"later_rounds":[{"seed":15,"order":["ridges_right","tracks_right","trunks_left","tracks_left","all_left","all_right","ridges_left","trunks_right"],"slopes":[3,-11,0]}]}`

test "an older save has its slip, and leaving a verdict keeps both that and the reading" {
  tab = open_stored(save_without_slips)
  release_wagon(tab, at: 80)
  expect tab.is_visible(slip)
  match each("reload", "next", "findings") {
    "reload" => tab.reload()
    "next" => tab.click("Next stretch")
    else => {
      tab.click("Back to findings")
      tab.click("Continue round 2")
    }
  }

  expect tab.is_visible("Round 2, stretch 5 of 8") and not tab.is_visible(slip)
  expect misses(tab) == ["0.3° right", "1.1° left", "0.0°", "8.0° right"]
  release_wagon(tab, at: 0)
  expect tab.is_visible(slip)
}

test "a tab that's hidden for a while keeps its verdict and its slip" {
  tab = open_saved(survey_after(2))
  tab.set_storage_full(each(true, false))
  release_wagon(tab, at: 40)
  tab.hide()
  tab.show()
  expect tab.is_visible("The wagon rolls right.") and tab.is_visible(slip)
}

test "two tabs share a round's slip" {
  first = open_saved(survey_of([], begun: [-3, 11]))
  second = open_page()
  release_wagon(first, at: 40)
  expect second.is_visible("Stretch 4 of 8") and not second.is_visible(slip)
  first.click(slip)
  for tab in [first, second] {
    expect tab.is_visible("Stretch 3 of 8") and misses(tab) == ["0.3° left", "1.1° right"]
  }

  release_wagon(second, at: 5)
  expect second.is_visible("The wagon rolls right.") and not second.is_visible(slip)
}

test "a slip in a tab that has fallen behind drops no reading" {
  (stretches, goal) = each((1, "Stretch 8 of 8"), (7, "Round 2, stretch 6 of 8"))
  tab = open_saved(survey_after(stretches))
  release_wagon(tab, at: 40)
  newer = saved_text(played_on(saved_survey(tab), 5))
  tab.store(:local, "survey", newer, is_heard: false)
  tab.click(slip)
  expect tab.stored(:local, "survey") == newer and tab.is_visible(goal)
}

test "a save that knows nothing of a tab's slip doesn't give it back" {
  is_full = each(true, false)
  tab = open_stored(save_without_slips)
  tab.set_storage_full(is_full)
  release_wagon(tab, at: 80)
  tab.click(slip)
  tab.set_storage_full(false)

  // A tab that still has the older page takes the fourth reading.
  tab.store(:local, "survey", save_without_slips.replace("[3,-11,0]", "[3,-11,0,5]"))
  release_wagon(tab, at: 80)
  expect tab.is_visible("Next stretch") and not tab.is_visible(slip)
  expect saved_survey(tab).latest().filed == [3, -11, 0, 5, 80]
  expect saved_survey(tab).latest().is_slip_used
}

test "another tab's new survey has its own slip" {
  tab = open_saved(survey_after(2))
  release_wagon(tab, at: 40)
  tab.click(slip)
  tab.store(:local, "survey", saved_text(Survey(8)))
  release_wagon(tab, at: 40)
  expect tab.is_visible(slip)
}

// Only a tab with an older page can take back a reading that has been saved as finished.
test "a tab that was frozen during a slip drops it from its findings as it comes back" {
  tab = open_saved(survey_after(8))
  slipped = with_slip_used(survey_after(7))
  tab.hide()
  tab.store(:local, "survey", saved_text(slipped), is_heard: false)
  expect is_at_findings(tab)
  tab.show()
  expect tab.is_visible("Stretch 8 of 8")
}
