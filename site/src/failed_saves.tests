// Play in a browser that refuses some saves, or all of them.
import test_tabs { BrowserTab, css, wait }
import ./helpers {
  all_slopes, dismiss_warning, is_at_findings, link_given, misses, open_page, open_saved,
  open_survey, play_stretch, readings_gone, release_wagon, sample_as_played, sample_readings,
  saved_survey, saved_text, seven_level, slip, survey_after, survey_of,
}

with test_tabs

test "play goes on when nothing can be saved" {
  tab = open_survey()
  tab.set_storage_full(true)
  release_wagon(tab, at: 5)
  tab.click("Next stretch")
  expect tab.is_visible("Stretch 2 of 8") and misses(tab) == ["0.5° right"]
}

test "an older save doesn't undo readings that couldn't be saved" {
  (stretches, goal) = each((2, "Stretch 5 of 8"), (8, "Stretch 3 of 8"))
  tab = open_saved(survey_after(stretches))
  tab.set_storage_full(true)
  if stretches == 8 {
    tab.click("Survey again")
    tab.click("Start over")
  }

  for _ in 0..2 {
    release_wagon(tab)
    tab.click("Next stretch")
  }

  expect tab.is_visible(goal)
}

test "a tab whose save failed still follows another, and replaces none of its readings" {
  is_heard = each(true, false)
  tab = open_saved(survey_after(2))
  tab.set_storage_full(true)
  release_wagon(tab)
  tab.click("Next stretch")
  tab.set_storage_full(false)

  newer = saved_text(survey_after(7))
  tab.store(:local, "survey", newer, is_heard: is_heard)
  if not is_heard {
    tab.click("Tip left 0.1°")
    tab.click("Release the wagon")
  }

  expect tab.stored(:local, "survey") == newer
  expect tab.is_visible("Stretch 8 of 8") and tab.is_disabled("Release the wagon")
}

test "a tab that gives up readings which it couldn't save says so, until that's dismissed" {
  set_time_limit(120s)
  first = open_saved(survey_after(2))
  second = open_page()
  first.set_storage_full(true)
  for slope in sample_as_played[2..] { play_stretch(first, at: slope) }
  first.set_storage_full(false)
  expect first.is_visible("Tree trunks sway you most.")

  release_wagon(second, at: 5)
  expect first.is_visible("Stretch 4 of 8")
  expect misses(first) == ["2.7° right", "0.3° left", "0.5° right"]
  wait(1m)
  expect first.is_visible(readings_gone) and not second.is_visible(readings_gone)
  first.click(dismiss_warning)
  wait(1s)
  expect not first.is_visible(readings_gone)
}

test "a tab that can't save plays on past another's verdict, and gives that up at its slip" {
  set_time_limit(120s)
  first = open_saved(survey_after(2))
  second = open_page()
  release_wagon(first, at: 40)
  second.set_storage_full(true)
  for slope in sample_as_played[3..] { play_stretch(second, at: slope) }

  second.set_storage_full(false)
  expect second.is_visible("Tree trunks sway you most.")
  expect link_given(second) == "?hill=-1_16_-1_11"

  first.click(slip)
  expect second.is_visible("Stretch 3 of 8") and misses(second) == ["2.7° right", "0.3° left"]
  expect second.is_visible(readings_gone)
}

test "a tab that has lost no reading to a failed save catches up without a word" {
  how = each("saved later", "taken back", "the same in both tabs", "storage cleared")
  tab = open_saved(survey_after(2))
  tab.set_storage_full(how != "storage cleared")
  release_wagon(tab, at: if how == "the same in both tabs" { 11 } else { 40 })
  tab.click(if how == "taken back" { slip } else { "Next stretch" })
  tab.set_storage_full(false)
  if how == "saved later" { play_stretch(tab) }
  if how == "storage cleared" { tab.store(:local, "survey", none) }

  tab.store(:local, "survey", saved_text(survey_after(6)))
  expect tab.is_visible("Stretch 7 of 8") and not tab.is_visible(readings_gone)
}

const slip_refused = "That slip couldn’t be saved, so the reading stays."

test "a slip is refused while the browser won't drop its reading from the save" {
  saved = each(2, 7)
  tab = open_saved(survey_after(saved))
  release_wagon(tab, at: 40)
  tab.set_storage_full(true)
  tab.click(slip)
  expect tab.is_visible("The wagon rolls right.") and misses(tab)[saved] == "4.0° right"
  expect tab.is_visible(slip_refused)

  tab.set_storage_full(false)
  wait(1s)
  tab.click(slip)
  expect tab.is_visible("Make it look level.") and not tab.is_visible(slip_refused)
  tab.reload()
  expect tab.is_visible("Stretch {saved + 1} of 8") and misses(tab).size == saved
}

test "a reading that was never saved can be taken back while nothing can be saved" {
  saved = each(2, 7)
  tab = open_saved(survey_after(saved))
  tab.set_storage_full(true)
  release_wagon(tab, at: 40)
  tab.click(slip)
  expect tab.is_visible("Make it look level.") and misses(tab).size == saved
  expect not tab.is_visible(slip_refused)
}

const finish_refused = "The browser wouldn’t save that, so this round isn’t finished yet."

test "another tab can't finish a round without saving that, since its slip is still on offer" {
  is_new = each(false, true)
  playing = open_saved(survey_after(7))
  waiting = open_page()
  release_wagon(playing, at: 80)
  waiting.set_storage_full(true)
  other = if is_new { open_page() } else { waiting }
  if not is_new { other.click("See what sways you") }
  expect playing.is_visible(slip) and not is_at_findings(other)
  expect other.is_visible(finish_refused)

  other.set_storage_full(false)
  wait(1s)
  other.click("See what sways you")
  expect is_at_findings(other) and not playing.is_visible(slip)
}

test "leaving the last verdict finishes the round even if that can't be saved" {
  way = each("reload", "Back to findings", "See what sways you")
  tab = open_saved(survey_of([sample_readings], begun: seven_level))
  release_wagon(tab, at: 80)
  tab.set_storage_full(true)
  if way == "reload" { tab.reload() } else { tab.click(way) }
  expect tab.is_visible("Your findings, from 2 rounds") and not tab.is_visible(finish_refused)
}

// The first round's readings as a tab words them, in its progress circles or for its ring.
fn readings_in(tab: BrowserTab) -> Text {
  if is_at_findings(tab) { tab.name_of(css("canvas")) } else { misses(tab).join(", ") }
}

test "whichever saves the browser refuses, a slip that was taken back never counts" {
  set_time_limit(120s)
  saved = each(6, 7)
  playing = open_saved(survey_after(saved))
  other = open_page()
  playing.set_storage_full(each(false, true))
  release_wagon(playing, at: 40)

  (meanwhile, is_refused) = each(
    ("waits", false),
    ("goes on", false),
    ("goes on", true),
    ("reloads", false),
    ("reloads", true),
  )
  other.set_storage_full(is_refused)
  match meanwhile {
    "goes on" => {
      play_stretch(other)
      expect saved == 6 or is_refused or is_at_findings(other)
    }
    "reloads" => other.reload()
    else => {}
  }

  // No other reading is 4° right.
  for is_full in [true, false] {
    if not playing.is_visible(slip) { break }

    // An eighth reading doesn't count while it can be taken back.
    expect not (is_at_findings(other) and readings_in(other).ends_with("4.0° right"))
    must_stay = is_full and all_slopes(saved_survey(playing)).has(40)
    playing.set_storage_full(is_full)
    playing.click(slip)
    wait(1s)
    expect playing.is_visible("The wagon rolls right.") == must_stay
    if not must_stay {
      expect not all_slopes(saved_survey(playing)).has(40)
      expect [playing, other].all(tab => not readings_in(tab).contains("4.0° right"))
    }
  }
}
