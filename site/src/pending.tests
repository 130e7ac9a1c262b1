// A round's eighth reading, which counts in no tab while it can still be taken back.
import test_tabs { css }
import ./helpers {
  findings_shown, is_at_findings, link_given, main_button, misses, open_page, open_saved,
  play_stretch, release_wagon, sample_readings, saved_survey, saved_text, seven_level, shows_track,
  slip, survey_after, survey_of, with_slip_used,
}
import ./survey { Survey }

with test_tabs

test "a slip on a later round's last stretch never reaches another tab's findings, hill or link" {
  set_time_limit(120s)
  finished = each(1, 4)
  playing = open_saved(survey_of(List.filled(finished, sample_readings), begun: seven_level))
  (reading, riding) = (open_page(), open_page())
  riding.set_reduced_motion(true)
  for tab in [reading, riding] { tab.click("Back to findings") }
  riding.click("Visit your hill")
  (found, hill) = (findings_shown(reading), riding.screen())
  expect reading.is_visible("Tree trunks sway you most.")

  for is_taken_back in [false, true] {
    if is_taken_back { playing.click(slip) } else { release_wagon(playing, at: 80) }
    expect findings_shown(reading) == found and riding.screen() == hill
    expect link_given(reading) == "?hill=3_12_-5_7"
    expect reading.is_visible("Continue round {finished + 1}")
  }

  expect playing.is_visible("Round {finished + 1}, stretch 8 of 8")
  release_wagon(playing, at: 0)
  playing.click("See what sways you")
  for tab in [playing, reading, riding] {
    expect tab.is_visible("Your findings, from {finished + 1} rounds")
    if finished == 1 {
      expect tab.texts(css(".pulls b")) == ["0.2° along", "0.6° along", "0.3° against"]
      expect link_given(tab) == "?hill=2_6_-3_4"
    }
  }
}

test "leaving the last verdict finishes the round, and so does going on in another tab" {
  set_time_limit(120s)
  way = each("Continue round 2", "third tab", "reload", "Back to findings", "See what sways you")
  playing = open_saved(survey_of([sample_readings], begun: seven_level))
  reading = open_page()
  reading.click("Back to findings")
  release_wagon(playing, at: 80)
  expect playing.is_visible(slip) and reading.is_visible("Your findings")
  match way {
    "Continue round 2" => reading.click(way)
    "third tab" => expect open_page().is_visible("Your findings, from 2 rounds")
    "reload" => playing.reload()
    else => playing.click(way)
  }

  expect not playing.is_visible(slip)
  if way is "Continue round 2" | "third tab" {
    expect playing.is_visible("The wagon rolls right.") and misses(playing)[7] == "8.0° right"
    playing.click("See what sways you")
  }

  for tab in [playing, reading] {
    expect tab.is_visible("Your findings, from 2 rounds")
    expect tab.texts(css(".pulls b")) == ["0.4° against", "1.1° along", "0.8° against"]
  }

  expect link_given(reading) == "?hill=-4_11_-8_9"
}

test "another tab on the last stretch can't release a wagon until the reading is taken back" {
  set_time_limit(120s)
  round = survey_after(7).latest()
  playing = open_saved(survey_after(7))
  waiting = open_page()
  waiting.press("left")
  release_wagon(playing, at: 80)
  saved = saved_survey(playing)
  release_wagon(waiting, at: 0)
  expect saved_survey(waiting) == saved and shows_track(waiting, round.starting_slope(7))
  expect waiting.is_visible("Released in another tab.") and misses(waiting).size == 7
  expect main_button(waiting) == ["See what sways you"] and waiting.is_disabled("Tip left 0.1°")
  expect not is_at_findings(waiting) and not waiting.is_visible(slip)

  playing.click(slip)
  for tab in [playing, waiting] {
    expect tab.is_visible("Stretch 8 of 8") and tab.is_visible("Make it look level.")
  }

  play_stretch(playing, at: 21)
  for tab in [playing, waiting] {
    expect tab.is_visible("Tree trunks sway you most.") and link_given(tab) == "?hill=3_12_-5_7"
  }
}

test "another tab on the last stretch finishes the round by going on, and not by going back" {
  playing = open_saved(survey_of([sample_readings], begun: seven_level))
  (going_on, going_back) = (open_page(), open_page())
  release_wagon(playing, at: 80)
  going_back.click("Back to findings")
  expect going_back.is_visible("Your findings") and playing.is_visible(slip)
  going_on.click("See what sways you")
  expect [going_on, going_back].all(tab => tab.is_visible("Your findings, from 2 rounds"))
  expect playing.is_visible("The wagon rolls right.") and not playing.is_visible(slip)
}

test "a friend's link finishes no round, until the player goes on to their own findings" {
  playing = open_saved(survey_after(7))
  release_wagon(playing, at: 21)
  visiting = open_page(address: "/?hill=3_12_-5_7")
  expect playing.is_visible(slip)
  visiting.click("See your own findings")
  expect visiting.is_visible("Tree trunks sway you most.") and not playing.is_visible(slip)
}

// Round 1 of `sample_readings`, up to a last reading of 8° right that can still be taken back.
fn pending_survey() -> Survey {
  var released = survey_after(7)
  released.record(7, 80)
  released
}

test "a tab that missed a slip doesn't finish the round with it" {
  tab = open_saved(survey_after(7))
  tab.store(:local, "survey", saved_text(pending_survey()))
  slipped = with_slip_used(survey_after(7))
  tab.store(:local, "survey", saved_text(slipped), is_heard: false)
  tab.click("See what sways you")
  expect tab.is_visible("Make it look level.") and saved_survey(tab) == slipped
}

test "going back from an earlier verdict doesn't finish another tab's round" {
  tab = open_saved(survey_of([sample_readings], begun: seven_level[..6]))
  release_wagon(tab, at: 0)
  var newer = saved_survey(tab)
  newer.record(7, 80)
  tab.store(:local, "survey", saved_text(newer), is_heard: false)
  tab.click("Back to findings")
  expect tab.is_visible("Continue round 2") and saved_survey(tab) == newer
}

test "a tab that missed a finished round doesn't take back its last reading" {
  tab = open_saved(survey_after(7))
  release_wagon(tab, at: 21)
  tab.store(:local, "survey", saved_text(survey_after(8)), is_heard: false)
  tab.click(slip)
  expect saved_survey(tab) == survey_after(8) and not tab.is_visible(slip)
}

// This is the very text that the page saved when the eighth release finished a round.
const save_without_pending = `{"survey":{"seed":7,"order":["tracks_left","all_left","ridges_left","ridges_right","trunks_left","tracks_right","all_right","trunks_right"],"slopes":[27,-3,11,3,-7,-13,17,21],"is_slip_used":false},"later_rounds":[]}`

test "an older save's round of eight readings is finished" {
  tab = open_saved(survey_after(7))
  tab.store(:local, "survey", save_without_pending)
  expect tab.is_visible("Tree trunks sway you most.") and tab.is_visible("Add a round")
}
