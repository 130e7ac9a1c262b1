// Long runs of play in two tabs, drawn at random and compared with plain models.
import random
import test_tabs { BrowserTab, css, wait }
import ./helpers {
  all_slopes, confirm_new_survey, dismiss_warning, doubtful_readings, is_at_findings, misses,
  open_page, open_saved, played_on_in_rounds, readings_gone, saved_survey, saved_text, slip,
  survey_after, survey_of, take_reading,
}
import ./survey { Survey }

with test_tabs

// What can happen between one tab, another that shares its storage, and the storage itself.
// To play is to take a reading, or to start over from the findings.
type Step = play(is_full: Bool) | other_tab_saves(is_heard: Bool) | reload

const every_step: List<Step> = [
  :play(false), :play(true), :other_tab_saves(false), :other_tab_saves(true), :reload,
]

// Each step is painted in Chromium, so the hundreds of runs that a parameter gets would be too
// slow.
fn drawn_steps(seed: u32) -> List<Step> {
  var rng = random.new(seed)
  var steps = List<Step>()
  for _ in 0..30 { steps.push(every_step[rng.below(every_step.size)]) }
  steps
}

fn has_readings_of(survey: Survey, earlier: Survey) -> Bool {
  (now, then) = (all_slopes(survey), all_slopes(earlier))
  survey.rounds.size >= earlier.rounds.size
    and survey.rounds[..earlier.rounds.size].map(it => it.seed) == earlier.rounds.map(it => it.seed)
    and now.size >= then.size
    and now[..then.size] == then
}

// A single round has no list.
fn rounds_counted(tab: BrowserTab) -> Int { max(1, tab.count(css(".rounds tbody tr"))) }

fn readings_shown(tab: BrowserTab) -> Int {
  if is_at_findings(tab) { 8 } else { misses(tab).size }
}

// The other tab takes two more readings, in a new survey if this one is finished.
fn played_on(survey: Survey) -> Survey {
  round = survey.latest()
  var next = if round.is_finished() { Survey(round.seed +% 1) } else { copy survey }
  for _ in 0..2 { next.record(next.latest().slopes.size, 5) }
  next.finish_round()
  next
}

// Whether the tab says that it has given up readings, which this then dismisses.
fn has_told_of_loss(tab: BrowserTab) -> Bool {
  if not tab.is_visible(readings_gone) { return false }
  tab.click(dismiss_warning)
  wait(1s)
  true
}

test "whatever two tabs and their storage do, no reading is lost unasked and untold" {
  set_time_limit(120s)
  tab = open_saved(survey_after(6))
  var has_missed_a_save = false
  var given_up: Survey? = none
  var has_unsaved = false
  for step in drawn_steps(each(1, 2, 3, 4, 5, 6)) {
    earlier = saved_survey(tab)
    var has_lost = false
    match step {
      :play(is_full) => {
        is_starting_over = is_at_findings(tab)
        goal = if is_starting_over { 0 } else { readings_shown(tab) + 1 }
        tab.set_storage_full(is_full)
        if is_starting_over { confirm_new_survey(tab) } else { take_reading(tab) }
        tab.set_storage_full(false)
        if is_starting_over and not has_missed_a_save { given_up = earlier }

        // The tab either catches up or does as it's told, and saves that if there's room.
        expect readings_shown(tab)
          == if has_missed_a_save { all_slopes(earlier).size } else { goal }
        expect is_full or all_slopes(saved_survey(tab)).size == readings_shown(tab)
        expect given_up == earlier or has_readings_of(saved_survey(tab), earlier)
        has_lost = has_unsaved and has_missed_a_save
        has_unsaved = is_full and not has_missed_a_save and not is_starting_over
        has_missed_a_save = false
      }
      :other_tab_saves(is_heard) => {
        tab.store(:local, "survey", saved_text(played_on(earlier)), is_heard: is_heard)
        expect not is_heard or readings_shown(tab) == all_slopes(saved_survey(tab)).size
        has_missed_a_save = not is_heard
        if is_heard { (has_lost, has_unsaved) = (has_unsaved, false) }
      }
      :reload => {
        tab.reload()
        if earlier.is_blank() { tab.click("Start the survey") }
        expect saved_survey(tab) == earlier and readings_shown(tab) == all_slopes(earlier).size
        has_missed_a_save = false
        (given_up, has_unsaved) = (none, false)
      }
    }

    expect has_told_of_loss(tab) == has_lost
  }
}

// A plain model of how far a survey has got.
data Reached { rounds: Int, readings: Int }

fn reached(survey: Survey) -> Reached {
  Reached { rounds: survey.rounds.size, readings: all_slopes(survey).size }
}

fn Reached.is_between_rounds(self) -> Bool { @readings == 8 * @rounds }

fn Reached.label(self, is_reading_findings: Bool) -> Text {
  if not is_reading_findings { return "Round {@rounds}, stretch {@readings % 8 + 1} of 8" }
  if @readings < 16 { "Your findings" } else { "Your findings, from {@readings / 8} rounds" }
}

test "whatever two tabs and their storage do over five rounds, no saved reading changes" {
  set_time_limit(120s)
  seed: u32 = each(1, 2, 3, 4)
  var rng = random.new(seed + 100)
  tab = open_saved(survey_of([doubtful_readings]))
  var mine = reached(saved_survey(tab)), is_reading = true, has_missed_a_save = false
  var has_unsaved = false
  for step in drawn_steps(seed) {
    earlier = saved_survey(tab)
    var stored = reached(earlier)
    had_missed_a_save = has_missed_a_save
    match step {
      :play(_) if mine.readings == 40 => {}
      :play(_) if is_reading and not mine.is_between_rounds() => {
        tab.click("Continue round {mine.rounds}")
        if has_missed_a_save { mine = stored }
        (is_reading, has_missed_a_save) = (mine.is_between_rounds(), false)
      }
      :play(is_full) => {
        tab.set_storage_full(is_full)
        if is_reading { tab.click("Add a round") } else { take_reading(tab) }
        tab.set_storage_full(false)
        if has_missed_a_save { mine = stored }
        from = mine
        if is_reading and mine.is_between_rounds() and mine.rounds < 5 { mine.rounds += 1 }
        if not is_reading and not has_missed_a_save { mine.readings += 1 }
        if mine != from and not is_full { stored = mine }
        if not had_missed_a_save { has_unsaved = mine.readings > stored.readings }
        (is_reading, has_missed_a_save) = (mine.is_between_rounds(), false)
      }
      :other_tab_saves(_) if stored.readings == 40 => {}
      :other_tab_saves(is_heard) => {
        newer = played_on_in_rounds(earlier)
        tab.store(:local, "survey", saved_text(newer), is_heard: is_heard)
        (stored, has_missed_a_save) = (reached(newer), not is_heard)
        if is_heard {
          (mine, is_reading) = (stored, is_reading or stored.is_between_rounds())
        }
      }
      :reload => {
        tab.reload()
        (mine, is_reading, has_missed_a_save) = (stored, stored.is_between_rounds(), false)
        has_unsaved = false
      }
    }

    if not is_reading and rng.below(4) == 0 {
      tab.click("Back to findings")
      if has_missed_a_save { mine = stored }
      (is_reading, has_missed_a_save) = (true, false)
    }

    has_caught_up = not has_missed_a_save
      and (had_missed_a_save or step is :other_tab_saves(_) and stored != reached(earlier))
    expect has_told_of_loss(tab) == (has_caught_up and has_unsaved)
    if has_caught_up { has_unsaved = false }

    expect tab.is_visible(mine.label(is_reading)) and reached(saved_survey(tab)) == stored
    expect has_readings_of(saved_survey(tab), earlier)
  }
}

test "whatever two tabs release, take back and reload, a round gives one slip and keeps the rest" {
  set_time_limit(120s)
  seed: u32 = each(1, 2, 3, 4)
  var rng = random.new(seed)
  tabs = [open_saved(survey_of([], begun: List.filled(5, 0))), open_page()]

  // This is a plain model. Only the tab that took the latest reading can be at a verdict.
  var slopes = List.filled(5, 0), slipped_rounds = List<Int>(), at_verdict: Int? = none
  var is_pending = false
  for step in 0..30 {
    who = rng.below(2)
    tab = tabs[who]
    if rng.below(6) == 0 {
      tab.reload()
      is_pending = false
      if at_verdict == who { at_verdict = none }
    } else if at_verdict == who {
      is_overdue = step > 15 and slipped_rounds.is_empty()
      if tab.is_visible(slip) and (rng.below(3) == 0 or is_overdue) {
        tab.click(slip)
        slipped_rounds.push((slopes.size - 1) / 8)
        _ = slopes.pop()
      } else {
        tab.click(css(".primary"))
      }

      (at_verdict, is_pending) = (none, false)
    } else if tab.is_visible("Add a round") {
      tab.click("Add a round")
      at_verdict = none
    } else if tab.is_visible("See what sways you") {
      tab.click("See what sways you")
      is_pending = false
    } else if is_at_findings(tab) {
      tab.click("Continue round {(slopes.size - Int(is_pending)) / 8 + 1}")
      is_pending = false
    } else {
      slopes.push(saved_survey(tab).latest().starting_slope(slopes.size % 8) - 1)
      tab.press("left")
      tab.press("r")
      wait(2s)
      at_verdict = who
      is_pending = slopes.size % 8 == 0 and not slipped_rounds.has(slopes.size / 8 - 1)
    }

    expect all_slopes(saved_survey(tab)) == slopes
    for i, each_tab in tabs {
      is_open = is_pending or slopes.size % 8 != 0
      expect each_tab.is_visible(slip)
        == (at_verdict == i and is_open and not slipped_rounds.has((slopes.size - 1) / 8))
      expect not is_at_findings(each_tab)
        or rounds_counted(each_tab) == (slopes.size - Int(is_pending)) / 8
    }
  }

  expect not slipped_rounds.is_empty()
}
