import random
import test_tabs { BrowserTab, css, wait }
import ./helpers {
  all_slopes, confirm_new_survey, doubtful_readings, findings_shown, is_at_findings, let_roll,
  link_given, main_button, misses, open_page, open_saved, open_stored, open_survey, play_stretch,
  release_at, round_after, sample_readings, saved_survey, saved_text, set_slope, shows_plumb,
  shows_track, shows_wagon, slip, survey_after, survey_of, take_reading, with_slip_used,
}
import ./pixels { Pixels }
import ./round { Round }
import ./slope { Slope }

with test_tabs

test "a reading is listed only after its verdict, and the next stretch starts afresh" {
  tab = open_survey()
  set_slope(tab, -12)
  tab.click("Release the wagon")
  wait(1s)
  expect misses(tab).is_empty() and not tab.is_visible("Next stretch")
  wait(1s)
  expect misses(tab) == ["1.2° left"] and tab.is_focused("Next stretch")

  tab.double_click("Next stretch")
  wait(4s)
  expect tab.is_visible("Stretch 2 of 8") and tab.is_disabled("Release the wagon")
  expect misses(tab) == ["1.2° left"] and not shows_plumb(tab)
}

test "a miss is listed with its side, and a level reading with none" {
  tab = open_saved(survey_of([], begun: [-1, 0, 80]))
  expect misses(tab) == ["0.1° left", "0.0°", "8.0° right"]
}

test "a reload while the wagon rolls keeps the reading, in whole tenths" {
  tab = open_survey()
  set_slope(tab, -12)
  tab.click("Release the wagon")
  tab.reload()
  expect tab.is_visible("Stretch 2 of 8") and misses(tab) == ["1.2° left"]
  expect (tab.stored(:local, "survey") else "").contains(`"slopes":[-12]`)
}

test "the last stretch leads to the findings" {
  tab = open_saved(survey_after(7))
  set_slope(tab, round_after(8).slopes[7])
  let_roll(tab)
  tab.click("See what sways you")
  expect tab.is_visible("Tree trunks sway you most.")
}

test "a whole survey, played with the keys, finds the cue that was followed" {
  set_time_limit(120s)
  planned = round_after(0)
  tab = open_saved(survey_after(0))
  tab.click("Start the survey")
  for i, scene in planned.order {
    // This player follows the tracks by 2°, on a screen that's off by 1° to the left.
    play_stretch(tab, planned, i, 20 * scene.tracks.sign - 10)
  }

  expect tab.is_visible("Neighboring tracks sway you most.")
  expect tab.texts(css(".pulls b")) == ["no pull", "no pull", "2.0° along"]
  expect tab.texts(css(".figures dd")) == ["0.1°", "2.0°", "1.0° left"]
}

// This is README.md's first example.
test "a player who tips every track right until it stops is swayed by nothing" {
  set_time_limit(120s)
  tab = open_survey()
  for _ in 0..8 {
    for _ in 0..14 { tab.press("shift+right") }
    tab.press("r")
    wait(2s)
    tab.press("enter")
  }

  expect tab.is_visible("Nothing sways you.")
  expect tab.texts(css(".pulls b")) == ["no pull", "no pull", "no pull"]
  expect tab.texts(css(".figures dd")) == ["0.1°", "8.0°", "8.0° right"]
  tab.click("Visit your hill")
  expect tab.is_visible("You’re hard to fool.") and not tab.is_visible("Copy a link")
}

test "play goes on when nothing can be saved" {
  tab = open_survey()
  tab.set_storage_full(true)
  set_slope(tab, 5)
  let_roll(tab)
  tab.click("Next stretch")
  expect tab.is_visible("Stretch 2 of 8") and misses(tab) == ["0.5° right"]
}

test "an older save doesn't undo readings that couldn't be saved" {
  (stretches, goal) = each((2, "Stretch 5 of 8"), (8, "Stretch 3 of 8"))
  tab = open_saved(survey_after(stretches))
  tab.set_storage_full(true)
  if stretches == 8 {
    tab.click("Survey again")
    tab.click("Start over")
  }

  for _ in 0..2 {
    tab.click("Tip left 0.1°")
    let_roll(tab)
    tab.click("Next stretch")
  }

  expect tab.is_visible(goal)
}

test "a tab whose save failed still follows another, and replaces none of its readings" {
  is_heard = each(true, false)
  tab = open_saved(survey_after(2))
  tab.set_storage_full(true)
  tab.click("Tip left 0.1°")
  let_roll(tab)
  tab.click("Next stretch")
  tab.set_storage_full(false)

  newer = saved_text(survey_after(7))
  tab.store(:local, "survey", newer, is_heard: is_heard)
  if not is_heard {
    tab.click("Tip left 0.1°")
    tab.click("Release the wagon")
  }

  expect tab.stored(:local, "survey") == newer
  expect tab.is_visible("Stretch 8 of 8") and tab.is_disabled("Release the wagon")
}

const readings_gone =
  "Another tab has saved this survey, so the readings that couldn’t be saved here are gone."

const dismiss_warning = css("[data-kind=warning] button")

test "a tab that gives up readings which it couldn't save says so, until that's dismissed" {
  set_time_limit(120s)
  round = round_after(8)
  first = open_saved(survey_after(2))
  second = open_page()
  first.set_storage_full(true)
  for stretch in 2..8 { play_stretch(first, round, stretch, round.slopes[stretch]) }
  first.set_storage_full(false)
  expect first.is_visible("Tree trunks sway you most.")

  release_at(second, round, 2, 5)
  expect first.is_visible("Stretch 4 of 8")
  expect misses(first) == ["2.7° right", "0.3° left", "0.5° right"]
  wait(1m)
  expect first.is_visible(readings_gone) and not second.is_visible(readings_gone)
  first.click(dismiss_warning)
  wait(1s)
  expect not first.is_visible(readings_gone)
}

test "a tab that can't save plays on past another's verdict, and gives that up at its slip" {
  set_time_limit(120s)
  round = round_after(8)
  first = open_saved(survey_after(2))
  second = open_page()
  release_at(first, round, 2, 40)
  second.set_storage_full(true)
  for stretch in 3..8 { play_stretch(second, round, stretch, round.slopes[stretch]) }
  second.set_storage_full(false)
  expect second.is_visible("Tree trunks sway you most.")
  expect link_given(second) == "hill=-1_16_-1_11"

  first.click(slip)
  expect second.is_visible("Stretch 3 of 8") and misses(second) == ["2.7° right", "0.3° left"]
  expect second.is_visible(readings_gone)
}

test "a tab that has lost no reading to a failed save catches up without a word" {
  how = each("saved later", "taken back", "the same in both tabs", "storage cleared")
  round = round_after(8)
  tab = open_saved(survey_after(2))
  tab.set_storage_full(how != "storage cleared")
  release_at(tab, round, 2, if how == "the same in both tabs" { 11 } else { 40 })
  tab.click(if how == "taken back" { slip } else { "Next stretch" })
  tab.set_storage_full(false)
  if how == "saved later" { take_reading(tab) }
  if how == "storage cleared" { tab.store(:local, "survey", none) }

  tab.store(:local, "survey", saved_text(survey_after(6)))
  expect tab.is_visible("Stretch 7 of 8") and not tab.is_visible(readings_gone)
}

// The canvas's color at points all over it.
fn picture_shown(tab: BrowserTab) -> List<Int?> {
  pixels = Pixels(tab)
  List.filled_by(144, i => pixels.color((F64(i % 12 * 70 - 385), F64(i / 12 * 70 - 385))))
}

test "a slip comes with the verdict, and begins its stretch again" {
  set_time_limit(120s)
  tab = open_saved(survey_of([], begun: [-3, 11]))
  start = saved_survey(tab).latest().starting_slope(2)
  began = picture_shown(tab)
  set_slope(tab, 40)
  expect not tab.is_visible(slip)
  tab.click("Release the wagon")
  wait(1s)
  expect tab.is_visible("Brakes off…") and not tab.is_visible(slip)
  wait(1s)
  expect tab.is_visible("The wagon rolls right.") and tab.is_visible(slip)
  expect tab.is_focused("Next stretch") and main_button(tab) == ["Next stretch"]
  expect picture_shown(tab) != began

  // The wagon is still rolling.
  tab.click(slip)
  wait(2s)
  expect tab.is_visible("Stretch 3 of 8") and tab.is_visible("Make it look level.")
  expect picture_shown(tab) == began and shows_track(tab, start)
  expect shows_wagon(tab, start, 0.0) and not shows_plumb(tab)
  expect tab.is_disabled("Release the wagon") and misses(tab) == ["0.3° left", "1.1° right"]
  tab.press("right")
  expect shows_track(tab, start + 1) and tab.is_enabled("Release the wagon")

  tab.reload()
  expect tab.is_visible("Stretch 3 of 8") and misses(tab) == ["0.3° left", "1.1° right"]
}

test "a double click on the slip doesn't press the button that takes its place" {
  tab = open_saved(survey_after(2))
  release_at(tab, round_after(2), 2, 0)
  tab.point_at(slip, 30.0, 20.0)
  tab.double_click(slip)
  expect tab.is_visible("Make it look level.") and tab.is_disabled("Release the wagon")
}

test "a slip counts toward nothing, and each round and each survey has just one" {
  set_time_limit(120s)
  round = round_after(8)
  tab = open_saved(survey_after(0))
  tab.click("Start the survey")
  release_at(tab, round, 0, -40)
  tab.click(slip)
  for stretch, slope in round.slopes {
    if stretch == 4 { tab.reload() }
    release_at(tab, round, stretch, slope)
    expect tab.has_text(css(".message"), "The wagon rolls") and not tab.is_visible(slip)
    tab.press("enter")
  }

  found = findings_shown(tab)
  expect tab.is_visible("Tree trunks sway you most.")
  expect tab.texts(css(".pulls b")) == ["0.3° along", "1.2° along", "0.5° against"]
  expect tab.texts(css(".figures dd")) == ["0.1°", "1.3°", "0.7° right"]
  expect tab.name_of(css("canvas")).ends_with(
    ": 2.7° right, 0.3° left, 1.1° right, 0.3° right, 0.7° left, 1.3° left, 1.7° right, 2.1° right"
  )
  tab.click("Visit your hill")
  tab.click("Copy a link")
  expect tab.value("The link to your hill").ends_with("/?hill=3_12_-5_7")

  tab.click("Back to findings")
  tab.click("Add a round")
  release_at(tab, saved_survey(tab).latest(), 0, 80)
  tab.click(slip)
  expect tab.is_visible("Round 2, stretch 1 of 8")
  tab.click("Back to findings")
  expect findings_shown(tab) == found and tab.is_visible("Continue round 2")

  confirm_new_survey(tab)
  release_at(tab, saved_survey(tab).latest(), 0, 0)
  expect tab.is_visible(slip)
}

test "a slip on the very first stretch stays used after a reload" {
  tab = open_survey()
  tab.press("left")
  let_roll(tab)
  tab.click(slip)
  tab.reload()
  tab.click("Start the survey")
  tab.press("left")
  let_roll(tab)
  expect tab.is_visible("Next stretch") and not tab.is_visible(slip)
}

// This is the very text that the page saved before there were slips.
const save_without_slips = `{"survey":{"seed":7,"order":["tracks_left","all_left","ridges_left","ridges_right","trunks_left","tracks_right","all_right","trunks_right"],"slopes":[4,-12,-10,10,2,-4,12,-2]},"later_rounds":[{"seed":15,"order":["ridges_right","tracks_right","trunks_left","tracks_left","all_left","all_right","ridges_left","trunks_right"],"slopes":[3,-11,0]}]}`

test "an older save has its slip, and leaving a verdict keeps both that and the reading" {
  tab = open_stored(save_without_slips)
  round = saved_survey(tab).latest()
  release_at(tab, round, 3, 80)
  expect tab.is_visible(slip)
  match each("reload", "next", "findings") {
    "reload" => tab.reload()
    "next" => tab.click("Next stretch")
    else => {
      tab.click("Back to findings")
      tab.click("Continue round 2")
    }
  }

  expect tab.is_visible("Round 2, stretch 5 of 8") and not tab.is_visible(slip)
  expect misses(tab) == ["0.3° right", "1.1° left", "0.0°", "8.0° right"]
  release_at(tab, round, 4, 0)
  expect tab.is_visible(slip)
}

test "two tabs share a round's slip" {
  first = open_saved(survey_of([], begun: [-3, 11]))
  second = open_page()
  round = saved_survey(first).latest()
  release_at(first, round, 2, 40)
  expect second.is_visible("Stretch 4 of 8") and not second.is_visible(slip)
  first.click(slip)
  for tab in [first, second] {
    expect tab.is_visible("Stretch 3 of 8") and misses(tab) == ["0.3° left", "1.1° right"]
  }

  release_at(second, round, 2, 5)
  expect second.is_visible("The wagon rolls right.") and not second.is_visible(slip)
}

const seven_level: List<Slope> = [0, 0, 0, 0, 0, 0, 0]

test "a slip on a later round's last stretch never reaches another tab's findings, hill or link" {
  set_time_limit(120s)
  finished = each(1, 4)
  playing = open_saved(survey_of(List.filled(finished, sample_readings), begun: seven_level))
  round = saved_survey(playing).latest()
  (reading, riding) = (open_page(), open_page())
  riding.set_reduced_motion(true)
  for tab in [reading, riding] { tab.click("Back to findings") }
  riding.click("Visit your hill")
  (found, hill) = (findings_shown(reading), riding.screen())
  expect reading.is_visible("Tree trunks sway you most.")

  for is_taken_back in [false, true] {
    if is_taken_back { playing.click(slip) } else { release_at(playing, round, 7, 80) }
    expect findings_shown(reading) == found and riding.screen() == hill
    expect link_given(reading) == "hill=3_12_-5_7"
    expect reading.is_visible("Continue round {finished + 1}")
  }

  expect playing.is_visible("Round {finished + 1}, stretch 8 of 8")
  release_at(playing, round, 7, 0)
  playing.click("See what sways you")
  for tab in [playing, reading, riding] {
    expect tab.is_visible("Your findings, from {finished + 1} rounds")
    if finished == 1 {
      expect tab.texts(css(".pulls b")) == ["0.2° along", "0.6° along", "0.3° against"]
      expect link_given(tab) == "hill=2_6_-3_4"
    }
  }
}

test "leaving the last verdict finishes the round, and so does going on in another tab" {
  set_time_limit(120s)
  way = each("Continue round 2", "third tab", "reload", "Back to findings", "See what sways you")
  playing = open_saved(survey_of([sample_readings], begun: seven_level))
  reading = open_page()
  reading.click("Back to findings")
  release_at(playing, saved_survey(playing).latest(), 7, 80)
  expect playing.is_visible(slip) and reading.is_visible("Your findings")
  match way {
    "Continue round 2" => reading.click(way)
    "third tab" => expect open_page().is_visible("Your findings, from 2 rounds")
    "reload" => playing.reload()
    else => playing.click(way)
  }

  expect not playing.is_visible(slip)
  if way is "Continue round 2" | "third tab" {
    expect playing.is_visible("The wagon rolls right.") and misses(playing)[7] == "8.0° right"
    playing.click("See what sways you")
  }

  for tab in [playing, reading] {
    expect tab.is_visible("Your findings, from 2 rounds")
    expect tab.texts(css(".pulls b")) == ["0.4° against", "1.1° along", "0.8° against"]
  }

  expect link_given(reading) == "hill=-4_11_-8_9"
}

test "another tab on the last stretch can't release a wagon until the reading is taken back" {
  set_time_limit(120s)
  round = round_after(7)
  playing = open_saved(survey_after(7))
  waiting = open_page()
  waiting.press("left")
  release_at(playing, round, 7, 80)
  saved = saved_survey(playing)
  release_at(waiting, round, 7, 0)
  expect saved_survey(waiting) == saved and shows_track(waiting, round.starting_slope(7))
  expect waiting.is_visible("Released in another tab.") and misses(waiting).size == 7
  expect main_button(waiting) == ["See what sways you"] and waiting.is_disabled("Tip left 0.1°")
  expect not is_at_findings(waiting) and not waiting.is_visible(slip)

  playing.click(slip)
  for tab in [playing, waiting] {
    expect tab.is_visible("Stretch 8 of 8") and tab.is_visible("Make it look level.")
  }

  play_stretch(playing, round, 7, 21)
  for tab in [playing, waiting] {
    expect tab.is_visible("Tree trunks sway you most.") and link_given(tab) == "hill=3_12_-5_7"
  }
}

test "another tab on the last stretch finishes the round by going on, and not by going back" {
  playing = open_saved(survey_of([sample_readings], begun: seven_level))
  (going_on, going_back) = (open_page(), open_page())
  release_at(playing, saved_survey(playing).latest(), 7, 80)
  going_back.click("Back to findings")
  expect going_back.is_visible("Your findings") and playing.is_visible(slip)
  going_on.click("See what sways you")
  expect [going_on, going_back].all(tab => tab.is_visible("Your findings, from 2 rounds"))
  expect playing.is_visible("The wagon rolls right.") and not playing.is_visible(slip)
}

test "a friend's link finishes no round, until the player goes on to their own findings" {
  playing = open_saved(survey_after(7))
  release_at(playing, round_after(7), 7, 21)
  visiting = open_page(address: "/?hill=3_12_-5_7")
  expect playing.is_visible(slip)
  visiting.click("See your own findings")
  expect visiting.is_visible("Tree trunks sway you most.") and not playing.is_visible(slip)
}

// Round 1 of `sample_readings`, up to a last reading of 8° right that can still be taken back.
fn pending_survey() -> Survey {
  var released = survey_after(7)
  released.record(7, 80)
  released
}

test "a tab that missed a slip doesn't finish the round with it" {
  tab = open_saved(survey_after(7))
  tab.store(:local, "survey", saved_text(pending_survey()))
  slipped = with_slip_used(survey_after(7))
  tab.store(:local, "survey", saved_text(slipped), is_heard: false)
  tab.click("See what sways you")
  expect tab.is_visible("Make it look level.") and saved_survey(tab) == slipped
}

test "going back from an earlier verdict doesn't finish another tab's round" {
  tab = open_saved(survey_of([sample_readings], begun: seven_level[..6]))
  release_at(tab, saved_survey(tab).latest(), 6, 0)
  var newer = saved_survey(tab)
  newer.record(7, 80)
  tab.store(:local, "survey", saved_text(newer), is_heard: false)
  tab.click("Back to findings")
  expect tab.is_visible("Continue round 2") and saved_survey(tab) == newer
}

test "a tab that missed a finished round doesn't take back its last reading" {
  tab = open_saved(survey_after(7))
  release_at(tab, round_after(7), 7, 21)
  tab.store(:local, "survey", saved_text(survey_after(8)), is_heard: false)
  tab.click(slip)
  expect saved_survey(tab) == survey_after(8) and not tab.is_visible(slip)
}

// This is the very text that the page saved when the eighth release finished a round.
const save_without_pending = `{"survey":{"seed":7,"order":["tracks_left","all_left","ridges_left","ridges_right","trunks_left","tracks_right","all_right","trunks_right"],"slopes":[27,-3,11,3,-7,-13,17,21],"is_slip_used":false},"later_rounds":[]}`

test "an older save's round of eight readings is finished" {
  tab = open_saved(survey_after(7))
  tab.store(:local, "survey", save_without_pending)
  expect tab.is_visible("Tree trunks sway you most.") and tab.is_visible("Add a round")
}

// Only a tab with an older page can take back a reading that has been saved as finished.
test "a tab that was frozen during a slip drops it from its findings as it comes back" {
  tab = open_saved(survey_after(8))
  slipped = with_slip_used(survey_after(7))
  tab.hide()
  tab.store(:local, "survey", saved_text(slipped), is_heard: false)
  expect is_at_findings(tab)
  tab.show()
  expect tab.is_visible("Stretch 8 of 8")
}

test "a tab that's hidden for a while keeps its verdict and its slip" {
  tab = open_saved(survey_after(2))
  tab.set_storage_full(each(true, false))
  release_at(tab, round_after(2), 2, 40)
  tab.hide()
  tab.show()
  expect tab.is_visible("The wagon rolls right.") and tab.is_visible(slip)
}

test "a slip in a tab that has fallen behind drops no reading" {
  (stretches, goal) = each((1, "Stretch 8 of 8"), (7, "Round 2, stretch 6 of 8"))
  tab = open_saved(survey_after(stretches))
  release_at(tab, round_after(0), stretches, 40)
  newer = saved_text(played_on_in_rounds(saved_survey(tab)))
  tab.store(:local, "survey", newer, is_heard: false)
  tab.click(slip)
  expect tab.stored(:local, "survey") == newer and tab.is_visible(goal)
}

test "a save that knows nothing of a tab's slip doesn't give it back" {
  is_full = each(true, false)
  tab = open_stored(save_without_slips)
  round = saved_survey(tab).latest()
  tab.set_storage_full(is_full)
  release_at(tab, round, 3, 80)
  tab.click(slip)
  tab.set_storage_full(false)

  // A tab that still has the older page takes the fourth reading.
  tab.store(:local, "survey", save_without_slips.replace("[3,-11,0]", "[3,-11,0,5]"))
  release_at(tab, round, 4, 80)
  expect tab.is_visible("Next stretch") and not tab.is_visible(slip)
  expect saved_survey(tab).latest().slopes == [3, -11, 0, 5, 80]
  expect saved_survey(tab).latest().is_slip_used
}

test "another tab's new survey has its own slip" {
  tab = open_saved(survey_after(2))
  release_at(tab, round_after(2), 2, 40)
  tab.click(slip)
  tab.store(:local, "survey", saved_text(Survey(8)))
  release_at(tab, Round(8), 0, 40)
  expect tab.is_visible(slip)
}

const slip_refused = "That slip couldn’t be saved, so the reading stays."

test "a slip is refused while the browser won't drop its reading from the save" {
  saved = each(2, 7)
  tab = open_saved(survey_after(saved))
  release_at(tab, round_after(0), saved, 40)
  tab.set_storage_full(true)
  tab.click(slip)
  expect tab.is_visible("The wagon rolls right.") and misses(tab)[saved] == "4.0° right"
  expect tab.is_visible(slip_refused)

  tab.set_storage_full(false)
  wait(1s)
  tab.click(slip)
  expect tab.is_visible("Make it look level.") and not tab.is_visible(slip_refused)
  tab.reload()
  expect tab.is_visible("Stretch {saved + 1} of 8") and misses(tab).size == saved
}

test "a reading that was never saved can be taken back while nothing can be saved" {
  saved = each(2, 7)
  tab = open_saved(survey_after(saved))
  tab.set_storage_full(true)
  release_at(tab, round_after(0), saved, 40)
  tab.click(slip)
  expect tab.is_visible("Make it look level.") and misses(tab).size == saved
  expect not tab.is_visible(slip_refused)
}

const finish_refused = "The browser wouldn’t save that, so this round isn’t finished yet."

test "another tab can't finish a round without saving that, since its slip is still on offer" {
  is_new = each(false, true)
  playing = open_saved(survey_after(7))
  waiting = open_page()
  release_at(playing, round_after(7), 7, 80)
  waiting.set_storage_full(true)
  other = if is_new { open_page() } else { waiting }
  if not is_new { other.click("See what sways you") }
  expect playing.is_visible(slip) and not is_at_findings(other)
  expect other.is_visible(finish_refused)

  other.set_storage_full(false)
  wait(1s)
  other.click("See what sways you")
  expect is_at_findings(other) and not playing.is_visible(slip)
}

test "leaving the last verdict finishes the round even if that can't be saved" {
  way = each("reload", "Back to findings", "See what sways you")
  tab = open_saved(survey_of([sample_readings], begun: seven_level))
  release_at(tab, saved_survey(tab).latest(), 7, 80)
  tab.set_storage_full(true)
  if way == "reload" { tab.reload() } else { tab.click(way) }
  expect tab.is_visible("Your findings, from 2 rounds") and not tab.is_visible(finish_refused)
}

// What can happen between one tab, another that shares its storage, and the storage itself.
// To play is to take a reading, or to start over from the findings.
type Step = play(is_full: Bool) | other_tab_saves(is_heard: Bool) | reload

const every_step: List<Step> = [
  :play(false), :play(true), :other_tab_saves(false), :other_tab_saves(true), :reload,
]

// Each step is painted in Chromium, so the hundreds of runs that a parameter gets would be too
// slow.
fn drawn_steps(seed: u32) -> List<Step> {
  var rng = random.new(seed)
  var steps = List<Step>()
  for _ in 0..30 { steps.push(every_step[rng.below(every_step.size)]) }
  steps
}

fn has_readings_of(survey: Survey, earlier: Survey) -> Bool {
  (now, then) = (all_slopes(survey), all_slopes(earlier))
  survey.rounds.size >= earlier.rounds.size
    and survey.rounds[..earlier.rounds.size].map(it => it.seed) == earlier.rounds.map(it => it.seed)
    and now.size >= then.size
    and now[..then.size] == then
}

// A single round has no list.
fn rounds_counted(tab: BrowserTab) -> Int { max(1, tab.count(css(".rounds tbody tr"))) }

fn readings_shown(tab: BrowserTab) -> Int {
  if is_at_findings(tab) { 8 } else { misses(tab).size }
}

// The other tab takes two more readings, in a new survey if this one is finished.
fn played_on(survey: Survey) -> Survey {
  round = survey.latest()
  var next = if round.is_finished() { Survey(round.seed +% 1) } else { copy survey }
  for _ in 0..2 { next.record(next.latest().slopes.size, 5) }
  next.finish_round()
  next
}

// Whether the tab says that it has given up readings, which this then dismisses.
fn has_told_of_loss(tab: BrowserTab) -> Bool {
  if not tab.is_visible(readings_gone) { return false }
  tab.click(dismiss_warning)
  wait(1s)
  true
}

test "whatever two tabs and their storage do, no reading is lost unasked and untold" {
  set_time_limit(120s)
  tab = open_saved(survey_after(6))
  var has_missed_a_save = false
  var given_up: Survey? = none
  var has_unsaved = false
  for step in drawn_steps(each(1, 2, 3, 4, 5, 6)) {
    earlier = saved_survey(tab)
    var has_lost = false
    match step {
      :play(is_full) => {
        is_starting_over = is_at_findings(tab)
        goal = if is_starting_over { 0 } else { readings_shown(tab) + 1 }
        tab.set_storage_full(is_full)
        if is_starting_over { confirm_new_survey(tab) } else { take_reading(tab) }
        tab.set_storage_full(false)
        if is_starting_over and not has_missed_a_save { given_up = earlier }

        // The tab either catches up or does as it's told, and saves that if there's room.
        expect readings_shown(tab)
          == if has_missed_a_save { all_slopes(earlier).size } else { goal }
        expect is_full or all_slopes(saved_survey(tab)).size == readings_shown(tab)
        expect given_up == earlier or has_readings_of(saved_survey(tab), earlier)
        has_lost = has_unsaved and has_missed_a_save
        has_unsaved = is_full and not has_missed_a_save and not is_starting_over
        has_missed_a_save = false
      }
      :other_tab_saves(is_heard) => {
        tab.store(:local, "survey", saved_text(played_on(earlier)), is_heard: is_heard)
        expect not is_heard or readings_shown(tab) == all_slopes(saved_survey(tab)).size
        has_missed_a_save = not is_heard
        if is_heard { (has_lost, has_unsaved) = (has_unsaved, false) }
      }
      :reload => {
        tab.reload()
        if earlier.is_blank() { tab.click("Start the survey") }
        expect saved_survey(tab) == earlier and readings_shown(tab) == all_slopes(earlier).size
        has_missed_a_save = false
        (given_up, has_unsaved) = (none, false)
      }
    }

    expect has_told_of_loss(tab) == has_lost
  }
}

// A plain model of how far a survey has got.
data Reached { rounds: Int, readings: Int }

fn reached(survey: Survey) -> Reached {
  Reached { rounds: survey.rounds.size, readings: all_slopes(survey).size }
}

fn Reached.is_between_rounds(self) -> Bool { @readings == 8 * @rounds }

fn Reached.label(self, is_reading_findings: Bool) -> Text {
  if not is_reading_findings { return "Round {@rounds}, stretch {@readings % 8 + 1} of 8" }
  if @readings < 16 { "Your findings" } else { "Your findings, from {@readings / 8} rounds" }
}

// The other tab takes up to five more readings, in a new round if this one is finished.
fn played_on_in_rounds(survey: Survey) -> Survey {
  var next = copy survey
  next.finish_round()
  _ = next.add_round()
  for _ in 0..5 { next.record(next.latest().slopes.size, 5) }
  next.finish_round()
  next
}

test "whatever two tabs and their storage do over five rounds, no saved reading changes" {
  set_time_limit(120s)
  seed: u32 = each(1, 2, 3, 4)
  var rng = random.new(seed + 100)
  tab = open_saved(survey_of([doubtful_readings]))
  var mine = reached(saved_survey(tab)), is_reading = true, has_missed_a_save = false
  var has_unsaved = false
  for step in drawn_steps(seed) {
    earlier = saved_survey(tab)
    var stored = reached(earlier)
    had_missed_a_save = has_missed_a_save
    match step {
      :play(_) if mine.readings == 40 => {}
      :play(_) if is_reading and not mine.is_between_rounds() => {
        tab.click("Continue round {mine.rounds}")
        if has_missed_a_save { mine = stored }
        (is_reading, has_missed_a_save) = (mine.is_between_rounds(), false)
      }
      :play(is_full) => {
        tab.set_storage_full(is_full)
        if is_reading { tab.click("Add a round") } else { take_reading(tab) }
        tab.set_storage_full(false)
        if has_missed_a_save { mine = stored }
        from = mine
        if is_reading and mine.is_between_rounds() and mine.rounds < 5 { mine.rounds += 1 }
        if not is_reading and not has_missed_a_save { mine.readings += 1 }
        if mine != from and not is_full { stored = mine }
        if not had_missed_a_save { has_unsaved = mine.readings > stored.readings }
        (is_reading, has_missed_a_save) = (mine.is_between_rounds(), false)
      }
      :other_tab_saves(_) if stored.readings == 40 => {}
      :other_tab_saves(is_heard) => {
        newer = played_on_in_rounds(earlier)
        tab.store(:local, "survey", saved_text(newer), is_heard: is_heard)
        (stored, has_missed_a_save) = (reached(newer), not is_heard)
        if is_heard {
          (mine, is_reading) = (stored, is_reading or stored.is_between_rounds())
        }
      }
      :reload => {
        tab.reload()
        (mine, is_reading, has_missed_a_save) = (stored, stored.is_between_rounds(), false)
        has_unsaved = false
      }
    }

    if not is_reading and rng.below(4) == 0 {
      tab.click("Back to findings")
      if has_missed_a_save { mine = stored }
      (is_reading, has_missed_a_save) = (true, false)
    }

    has_caught_up = not has_missed_a_save
      and (had_missed_a_save or step is :other_tab_saves(_) and stored != reached(earlier))
    expect has_told_of_loss(tab) == (has_caught_up and has_unsaved)
    if has_caught_up { has_unsaved = false }

    expect tab.is_visible(mine.label(is_reading)) and reached(saved_survey(tab)) == stored
    expect has_readings_of(saved_survey(tab), earlier)
  }
}

test "whatever two tabs release, take back and reload, a round gives one slip and keeps the rest" {
  set_time_limit(120s)
  seed: u32 = each(1, 2, 3, 4)
  var rng = random.new(seed)
  tabs = [open_saved(survey_of([], begun: List.filled(5, 0))), open_page()]

  // This is a plain model. Only the tab that took the latest reading can be at a verdict.
  var slopes = List.filled(5, 0), slipped_rounds = List<Int>(), at_verdict: Int? = none
  var is_pending = false
  for step in 0..30 {
    who = rng.below(2)
    tab = tabs[who]
    if rng.below(6) == 0 {
      tab.reload()
      is_pending = false
      if at_verdict == who { at_verdict = none }
    } else if at_verdict == who {
      is_overdue = step > 15 and slipped_rounds.is_empty()
      if tab.is_visible(slip) and (rng.below(3) == 0 or is_overdue) {
        tab.click(slip)
        slipped_rounds.push((slopes.size - 1) / 8)
        _ = slopes.pop()
      } else {
        tab.click(css(".primary"))
      }

      (at_verdict, is_pending) = (none, false)
    } else if tab.is_visible("Add a round") {
      tab.click("Add a round")
      at_verdict = none
    } else if tab.is_visible("See what sways you") {
      tab.click("See what sways you")
      is_pending = false
    } else if is_at_findings(tab) {
      tab.click("Continue round {(slopes.size - Int(is_pending)) / 8 + 1}")
      is_pending = false
    } else {
      slopes.push(saved_survey(tab).latest().starting_slope(slopes.size % 8) - 1)
      tab.press("left")
      tab.press("r")
      wait(2s)
      at_verdict = who
      is_pending = slopes.size % 8 == 0 and not slipped_rounds.has(slopes.size / 8 - 1)
    }

    expect all_slopes(saved_survey(tab)) == slopes
    for i, each_tab in tabs {
      is_open = is_pending or slopes.size % 8 != 0
      expect each_tab.is_visible(slip)
        == (at_verdict == i and is_open and not slipped_rounds.has((slopes.size - 1) / 8))
      expect not is_at_findings(each_tab)
        or rounds_counted(each_tab) == (slopes.size - Int(is_pending)) / 8
    }
  }

  expect not slipped_rounds.is_empty()
}

// The first round's readings as a tab words them, in its progress circles or for its ring.
fn readings_in(tab: BrowserTab) -> Text {
  if is_at_findings(tab) { tab.name_of(css("canvas")) } else { misses(tab).join(", ") }
}

test "whichever saves the browser refuses, a slip that was taken back never counts" {
  set_time_limit(120s)
  saved = each(6, 7)
  playing = open_saved(survey_after(saved))
  other = open_page()
  playing.set_storage_full(each(false, true))
  release_at(playing, round_after(0), saved, 40)

  (meanwhile, is_refused) = each(
    ("waits", false),
    ("goes on", false),
    ("goes on", true),
    ("reloads", false),
    ("reloads", true),
  )
  other.set_storage_full(is_refused)
  match meanwhile {
    "goes on" => take_reading(other)
    "reloads" => other.reload()
    else => {}
  }

  // No other reading is 4° right.
  for is_full in [true, false] {
    if not playing.is_visible(slip) { break }

    // An eighth reading doesn't count while it can be taken back.
    expect not (is_at_findings(other) and readings_in(other).ends_with("4.0° right"))
    must_stay = is_full and all_slopes(saved_survey(playing)).has(40)
    playing.set_storage_full(is_full)
    playing.click(slip)
    wait(1s)
    expect playing.is_visible("The wagon rolls right.") == must_stay
    if not must_stay {
      expect not all_slopes(saved_survey(playing)).has(40)
      expect [playing, other].all(tab => not readings_in(tab).contains("4.0° right"))
    }
  }
}
