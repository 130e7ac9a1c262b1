import random
import test_tabs { BrowserTab, css, wait }
import ./helpers {
  all_slopes, confirm_new_survey, doubtful_readings, is_at_findings, let_roll, link_given, misses,
  open_page, open_saved, open_survey, play_stretch, played_on_in_rounds, release_at, round_after,
  sample_readings, saved_survey, saved_text, set_slope, seven_level, shows_plumb, slip,
  survey_after, survey_of, take_reading,
}

with test_tabs

test "a reading is listed only after its verdict, and the next stretch starts afresh" {
  tab = open_survey()
  set_slope(tab, -12)
  tab.click("Release the wagon")
  wait(1s)
  expect misses(tab).is_empty() and not tab.is_visible("Next stretch")
  wait(1s)
  expect misses(tab) == ["1.2° left"] and tab.is_focused("Next stretch")

  tab.double_click("Next stretch")
  wait(4s)
  expect tab.is_visible("Stretch 2 of 8") and tab.is_disabled("Release the wagon")
  expect misses(tab) == ["1.2° left"] and not shows_plumb(tab)
}

test "a miss is listed with its side, and a level reading with none" {
  tab = open_saved(survey_of([], begun: [-1, 0, 80]))
  expect misses(tab) == ["0.1° left", "0.0°", "8.0° right"]
}

test "a reload while the wagon rolls keeps the reading, in whole tenths" {
  tab = open_survey()
  set_slope(tab, -12)
  tab.click("Release the wagon")
  tab.reload()
  expect tab.is_visible("Stretch 2 of 8") and misses(tab) == ["1.2° left"]
  expect (tab.stored(:local, "survey") else "").contains(`"slopes":[-12]`)
}

test "the last stretch leads to the findings" {
  tab = open_saved(survey_after(7))
  set_slope(tab, round_after(8).slopes[7])
  let_roll(tab)
  tab.click("See what sways you")
  expect tab.is_visible("Tree trunks sway you most.")
}

test "a whole survey, played with the keys, finds the cue that was followed" {
  set_time_limit(120s)
  planned = round_after(0)
  tab = open_saved(survey_after(0))
  tab.click("Start the survey")
  for i, scene in planned.order {
    // This player follows the tracks by 2°, on a screen that's off by 1° to the left.
    play_stretch(tab, planned, i, 20 * scene.tracks.sign - 10)
  }

  expect tab.is_visible("Neighboring tracks sway you most.")
  expect tab.texts(css(".pulls b")) == ["no pull", "no pull", "2.0° along"]
  expect tab.texts(css(".figures dd")) == ["0.1°", "2.0°", "1.0° left"]
}

// This is README.md's first example.
test "a player who tips every track right until it stops is swayed by nothing" {
  set_time_limit(120s)
  tab = open_survey()
  for _ in 0..8 {
    for _ in 0..14 { tab.press("shift+right") }
    tab.press("r")
    wait(2s)
    tab.press("enter")
  }

  expect tab.is_visible("Nothing sways you.")
  expect tab.texts(css(".pulls b")) == ["no pull", "no pull", "no pull"]
  expect tab.texts(css(".figures dd")) == ["0.1°", "8.0°", "8.0° right"]
  tab.click("Visit your hill")
  expect tab.is_visible("You’re hard to fool.") and not tab.is_visible("Copy a link")
}

test "play goes on when nothing can be saved" {
  tab = open_survey()
  tab.set_storage_full(true)
  set_slope(tab, 5)
  let_roll(tab)
  tab.click("Next stretch")
  expect tab.is_visible("Stretch 2 of 8") and misses(tab) == ["0.5° right"]
}

test "an older save doesn't undo readings that couldn't be saved" {
  (stretches, goal) = each((2, "Stretch 5 of 8"), (8, "Stretch 3 of 8"))
  tab = open_saved(survey_after(stretches))
  tab.set_storage_full(true)
  if stretches == 8 {
    tab.click("Survey again")
    tab.click("Start over")
  }

  for _ in 0..2 {
    tab.click("Tip left 0.1°")
    let_roll(tab)
    tab.click("Next stretch")
  }

  expect tab.is_visible(goal)
}

test "a tab whose save failed still follows another, and replaces none of its readings" {
  is_heard = each(true, false)
  tab = open_saved(survey_after(2))
  tab.set_storage_full(true)
  tab.click("Tip left 0.1°")
  let_roll(tab)
  tab.click("Next stretch")
  tab.set_storage_full(false)

  newer = saved_text(survey_after(7))
  tab.store(:local, "survey", newer, is_heard: is_heard)
  if not is_heard {
    tab.click("Tip left 0.1°")
    tab.click("Release the wagon")
  }

  expect tab.stored(:local, "survey") == newer
  expect tab.is_visible("Stretch 8 of 8") and tab.is_disabled("Release the wagon")
}

const readings_gone =
  "Another tab has saved this survey, so the readings that couldn’t be saved here are gone."

const dismiss_warning = css("[data-kind=warning] button")

test "a tab that gives up readings which it couldn't save says so, until that's dismissed" {
  set_time_limit(120s)
  round = round_after(8)
  first = open_saved(survey_after(2))
  second = open_page()
  first.set_storage_full(true)
  for stretch in 2..8 { play_stretch(first, round, stretch, round.slopes[stretch]) }
  first.set_storage_full(false)
  expect first.is_visible("Tree trunks sway you most.")

  release_at(second, round, 2, 5)
  expect first.is_visible("Stretch 4 of 8")
  expect misses(first) == ["2.7° right", "0.3° left", "0.5° right"]
  wait(1m)
  expect first.is_visible(readings_gone) and not second.is_visible(readings_gone)
  first.click(dismiss_warning)
  wait(1s)
  expect not first.is_visible(readings_gone)
}

test "a tab that can't save plays on past another's verdict, and gives that up at its slip" {
  set_time_limit(120s)
  round = round_after(8)
  first = open_saved(survey_after(2))
  second = open_page()
  release_at(first, round, 2, 40)
  second.set_storage_full(true)
  for stretch in 3..8 { play_stretch(second, round, stretch, round.slopes[stretch]) }
  second.set_storage_full(false)
  expect second.is_visible("Tree trunks sway you most.")
  expect link_given(second) == "hill=-1_16_-1_11"

  first.click(slip)
  expect second.is_visible("Stretch 3 of 8") and misses(second) == ["2.7° right", "0.3° left"]
  expect second.is_visible(readings_gone)
}

test "a tab that has lost no reading to a failed save catches up without a word" {
  how = each("saved later", "taken back", "the same in both tabs", "storage cleared")
  round = round_after(8)
  tab = open_saved(survey_after(2))
  tab.set_storage_full(how != "storage cleared")
  release_at(tab, round, 2, if how == "the same in both tabs" { 11 } else { 40 })
  tab.click(if how == "taken back" { slip } else { "Next stretch" })
  tab.set_storage_full(false)
  if how == "saved later" { take_reading(tab) }
  if how == "storage cleared" { tab.store(:local, "survey", none) }

  tab.store(:local, "survey", saved_text(survey_after(6)))
  expect tab.is_visible("Stretch 7 of 8") and not tab.is_visible(readings_gone)
}

const slip_refused = "That slip couldn’t be saved, so the reading stays."

test "a slip is refused while the browser won't drop its reading from the save" {
  saved = each(2, 7)
  tab = open_saved(survey_after(saved))
  release_at(tab, round_after(0), saved, 40)
  tab.set_storage_full(true)
  tab.click(slip)
  expect tab.is_visible("The wagon rolls right.") and misses(tab)[saved] == "4.0° right"
  expect tab.is_visible(slip_refused)

  tab.set_storage_full(false)
  wait(1s)
  tab.click(slip)
  expect tab.is_visible("Make it look level.") and not tab.is_visible(slip_refused)
  tab.reload()
  expect tab.is_visible("Stretch {saved + 1} of 8") and misses(tab).size == saved
}

test "a reading that was never saved can be taken back while nothing can be saved" {
  saved = each(2, 7)
  tab = open_saved(survey_after(saved))
  tab.set_storage_full(true)
  release_at(tab, round_after(0), saved, 40)
  tab.click(slip)
  expect tab.is_visible("Make it look level.") and misses(tab).size == saved
  expect not tab.is_visible(slip_refused)
}

const finish_refused = "The browser wouldn’t save that, so this round isn’t finished yet."

test "another tab can't finish a round without saving that, since its slip is still on offer" {
  is_new = each(false, true)
  playing = open_saved(survey_after(7))
  waiting = open_page()
  release_at(playing, round_after(7), 7, 80)
  waiting.set_storage_full(true)
  other = if is_new { open_page() } else { waiting }
  if not is_new { other.click("See what sways you") }
  expect playing.is_visible(slip) and not is_at_findings(other)
  expect other.is_visible(finish_refused)

  other.set_storage_full(false)
  wait(1s)
  other.click("See what sways you")
  expect is_at_findings(other) and not playing.is_visible(slip)
}

test "leaving the last verdict finishes the round even if that can't be saved" {
  way = each("reload", "Back to findings", "See what sways you")
  tab = open_saved(survey_of([sample_readings], begun: seven_level))
  release_at(tab, saved_survey(tab).latest(), 7, 80)
  tab.set_storage_full(true)
  if way == "reload" { tab.reload() } else { tab.click(way) }
  expect tab.is_visible("Your findings, from 2 rounds") and not tab.is_visible(finish_refused)
}

// What can happen between one tab, another that shares its storage, and the storage itself.
// To play is to take a reading, or to start over from the findings.
type Step = play(is_full: Bool) | other_tab_saves(is_heard: Bool) | reload

const every_step: List<Step> = [
  :play(false), :play(true), :other_tab_saves(false), :other_tab_saves(true), :reload,
]

// Each step is painted in Chromium, so the hundreds of runs that a parameter gets would be too
// slow.
fn drawn_steps(seed: u32) -> List<Step> {
  var rng = random.new(seed)
  var steps = List<Step>()
  for _ in 0..30 { steps.push(every_step[rng.below(every_step.size)]) }
  steps
}

fn has_readings_of(survey: Survey, earlier: Survey) -> Bool {
  (now, then) = (all_slopes(survey), all_slopes(earlier))
  survey.rounds.size >= earlier.rounds.size
    and survey.rounds[..earlier.rounds.size].map(it => it.seed) == earlier.rounds.map(it => it.seed)
    and now.size >= then.size
    and now[..then.size] == then
}

// A single round has no list.
fn rounds_counted(tab: BrowserTab) -> Int { max(1, tab.count(css(".rounds tbody tr"))) }

fn readings_shown(tab: BrowserTab) -> Int {
  if is_at_findings(tab) { 8 } else { misses(tab).size }
}

// The other tab takes two more readings, in a new survey if this one is finished.
fn played_on(survey: Survey) -> Survey {
  round = survey.latest()
  var next = if round.is_finished() { Survey(round.seed +% 1) } else { copy survey }
  for _ in 0..2 { next.record(next.latest().slopes.size, 5) }
  next.finish_round()
  next
}

// Whether the tab says that it has given up readings, which this then dismisses.
fn has_told_of_loss(tab: BrowserTab) -> Bool {
  if not tab.is_visible(readings_gone) { return false }
  tab.click(dismiss_warning)
  wait(1s)
  true
}

test "whatever two tabs and their storage do, no reading is lost unasked and untold" {
  set_time_limit(120s)
  tab = open_saved(survey_after(6))
  var has_missed_a_save = false
  var given_up: Survey? = none
  var has_unsaved = false
  for step in drawn_steps(each(1, 2, 3, 4, 5, 6)) {
    earlier = saved_survey(tab)
    var has_lost = false
    match step {
      :play(is_full) => {
        is_starting_over = is_at_findings(tab)
        goal = if is_starting_over { 0 } else { readings_shown(tab) + 1 }
        tab.set_storage_full(is_full)
        if is_starting_over { confirm_new_survey(tab) } else { take_reading(tab) }
        tab.set_storage_full(false)
        if is_starting_over and not has_missed_a_save { given_up = earlier }

        // The tab either catches up or does as it's told, and saves that if there's room.
        expect readings_shown(tab)
          == if has_missed_a_save { all_slopes(earlier).size } else { goal }
        expect is_full or all_slopes(saved_survey(tab)).size == readings_shown(tab)
        expect given_up == earlier or has_readings_of(saved_survey(tab), earlier)
        has_lost = has_unsaved and has_missed_a_save
        has_unsaved = is_full and not has_missed_a_save and not is_starting_over
        has_missed_a_save = false
      }
      :other_tab_saves(is_heard) => {
        tab.store(:local, "survey", saved_text(played_on(earlier)), is_heard: is_heard)
        expect not is_heard or readings_shown(tab) == all_slopes(saved_survey(tab)).size
        has_missed_a_save = not is_heard
        if is_heard { (has_lost, has_unsaved) = (has_unsaved, false) }
      }
      :reload => {
        tab.reload()
        if earlier.is_blank() { tab.click("Start the survey") }
        expect saved_survey(tab) == earlier and readings_shown(tab) == all_slopes(earlier).size
        has_missed_a_save = false
        (given_up, has_unsaved) = (none, false)
      }
    }

    expect has_told_of_loss(tab) == has_lost
  }
}

// A plain model of how far a survey has got.
data Reached { rounds: Int, readings: Int }

fn reached(survey: Survey) -> Reached {
  Reached { rounds: survey.rounds.size, readings: all_slopes(survey).size }
}

fn Reached.is_between_rounds(self) -> Bool { @readings == 8 * @rounds }

fn Reached.label(self, is_reading_findings: Bool) -> Text {
  if not is_reading_findings { return "Round {@rounds}, stretch {@readings % 8 + 1} of 8" }
  if @readings < 16 { "Your findings" } else { "Your findings, from {@readings / 8} rounds" }
}

test "whatever two tabs and their storage do over five rounds, no saved reading changes" {
  set_time_limit(120s)
  seed: u32 = each(1, 2, 3, 4)
  var rng = random.new(seed + 100)
  tab = open_saved(survey_of([doubtful_readings]))
  var mine = reached(saved_survey(tab)), is_reading = true, has_missed_a_save = false
  var has_unsaved = false
  for step in drawn_steps(seed) {
    earlier = saved_survey(tab)
    var stored = reached(earlier)
    had_missed_a_save = has_missed_a_save
    match step {
      :play(_) if mine.readings == 40 => {}
      :play(_) if is_reading and not mine.is_between_rounds() => {
        tab.click("Continue round {mine.rounds}")
        if has_missed_a_save { mine = stored }
        (is_reading, has_missed_a_save) = (mine.is_between_rounds(), false)
      }
      :play(is_full) => {
        tab.set_storage_full(is_full)
        if is_reading { tab.click("Add a round") } else { take_reading(tab) }
        tab.set_storage_full(false)
        if has_missed_a_save { mine = stored }
        from = mine
        if is_reading and mine.is_between_rounds() and mine.rounds < 5 { mine.rounds += 1 }
        if not is_reading and not has_missed_a_save { mine.readings += 1 }
        if mine != from and not is_full { stored = mine }
        if not had_missed_a_save { has_unsaved = mine.readings > stored.readings }
        (is_reading, has_missed_a_save) = (mine.is_between_rounds(), false)
      }
      :other_tab_saves(_) if stored.readings == 40 => {}
      :other_tab_saves(is_heard) => {
        newer = played_on_in_rounds(earlier)
        tab.store(:local, "survey", saved_text(newer), is_heard: is_heard)
        (stored, has_missed_a_save) = (reached(newer), not is_heard)
        if is_heard {
          (mine, is_reading) = (stored, is_reading or stored.is_between_rounds())
        }
      }
      :reload => {
        tab.reload()
        (mine, is_reading, has_missed_a_save) = (stored, stored.is_between_rounds(), false)
        has_unsaved = false
      }
    }

    if not is_reading and rng.below(4) == 0 {
      tab.click("Back to findings")
      if has_missed_a_save { mine = stored }
      (is_reading, has_missed_a_save) = (true, false)
    }

    has_caught_up = not has_missed_a_save
      and (had_missed_a_save or step is :other_tab_saves(_) and stored != reached(earlier))
    expect has_told_of_loss(tab) == (has_caught_up and has_unsaved)
    if has_caught_up { has_unsaved = false }

    expect tab.is_visible(mine.label(is_reading)) and reached(saved_survey(tab)) == stored
    expect has_readings_of(saved_survey(tab), earlier)
  }
}

test "whatever two tabs release, take back and reload, a round gives one slip and keeps the rest" {
  set_time_limit(120s)
  seed: u32 = each(1, 2, 3, 4)
  var rng = random.new(seed)
  tabs = [open_saved(survey_of([], begun: List.filled(5, 0))), open_page()]

  // This is a plain model. Only the tab that took the latest reading can be at a verdict.
  var slopes = List.filled(5, 0), slipped_rounds = List<Int>(), at_verdict: Int? = none
  var is_pending = false
  for step in 0..30 {
    who = rng.below(2)
    tab = tabs[who]
    if rng.below(6) == 0 {
      tab.reload()
      is_pending = false
      if at_verdict == who { at_verdict = none }
    } else if at_verdict == who {
      is_overdue = step > 15 and slipped_rounds.is_empty()
      if tab.is_visible(slip) and (rng.below(3) == 0 or is_overdue) {
        tab.click(slip)
        slipped_rounds.push((slopes.size - 1) / 8)
        _ = slopes.pop()
      } else {
        tab.click(css(".primary"))
      }

      (at_verdict, is_pending) = (none, false)
    } else if tab.is_visible("Add a round") {
      tab.click("Add a round")
      at_verdict = none
    } else if tab.is_visible("See what sways you") {
      tab.click("See what sways you")
      is_pending = false
    } else if is_at_findings(tab) {
      tab.click("Continue round {(slopes.size - Int(is_pending)) / 8 + 1}")
      is_pending = false
    } else {
      slopes.push(saved_survey(tab).latest().starting_slope(slopes.size % 8) - 1)
      tab.press("left")
      tab.press("r")
      wait(2s)
      at_verdict = who
      is_pending = slopes.size % 8 == 0 and not slipped_rounds.has(slopes.size / 8 - 1)
    }

    expect all_slopes(saved_survey(tab)) == slopes
    for i, each_tab in tabs {
      is_open = is_pending or slopes.size % 8 != 0
      expect each_tab.is_visible(slip)
        == (at_verdict == i and is_open and not slipped_rounds.has((slopes.size - 1) / 8))
      expect not is_at_findings(each_tab)
        or rounds_counted(each_tab) == (slopes.size - Int(is_pending)) / 8
    }
  }

  expect not slipped_rounds.is_empty()
}

// The first round's readings as a tab words them, in its progress circles or for its ring.
fn readings_in(tab: BrowserTab) -> Text {
  if is_at_findings(tab) { tab.name_of(css("canvas")) } else { misses(tab).join(", ") }
}

test "whichever saves the browser refuses, a slip that was taken back never counts" {
  set_time_limit(120s)
  saved = each(6, 7)
  playing = open_saved(survey_after(saved))
  other = open_page()
  playing.set_storage_full(each(false, true))
  release_at(playing, round_after(0), saved, 40)

  (meanwhile, is_refused) = each(
    ("waits", false),
    ("goes on", false),
    ("goes on", true),
    ("reloads", false),
    ("reloads", true),
  )
  other.set_storage_full(is_refused)
  match meanwhile {
    "goes on" => take_reading(other)
    "reloads" => other.reload()
    else => {}
  }

  // No other reading is 4° right.
  for is_full in [true, false] {
    if not playing.is_visible(slip) { break }

    // An eighth reading doesn't count while it can be taken back.
    expect not (is_at_findings(other) and readings_in(other).ends_with("4.0° right"))
    must_stay = is_full and all_slopes(saved_survey(playing)).has(40)
    playing.set_storage_full(is_full)
    playing.click(slip)
    wait(1s)
    expect playing.is_visible("The wagon rolls right.") == must_stay
    if not must_stay {
      expect not all_slopes(saved_survey(playing)).has(40)
      expect [playing, other].all(tab => not readings_in(tab).contains("4.0° right"))
    }
  }
}
