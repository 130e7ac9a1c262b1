// Long runs of play in two tabs, drawn at random and compared with plain models.
import random
import test_tabs { BrowserTab, css, wait }
import ./helpers {
  all_slopes, confirm_new_survey, dismiss_warning, doubtful_readings, is_at_findings, misses,
  open_page, open_saved, play_stretch, played_on, readings_gone, release_wagon, saved_survey,
  saved_text, slip, survey_after, survey_of,
}
import ./survey { Survey }

with test_tabs

// What can happen between one tab, another that shares its storage, and the storage itself.
// To play is to take a reading, or from the findings, to go on to more.
type Step = play(is_full: Bool) | other_tab_saves(is_heard: Bool) | reload

const every_step: List<Step> = [
  :play(false), :play(true), :other_tab_saves(false), :other_tab_saves(true), :reload,
]

// Each step is painted in Chromium, so the hundreds of runs that a parameter gets would be too
// slow.
fn drawn_steps(seed: u32) -> List<Step> {
  var rng = random.new(seed)
  var steps = List<Step>()
  for _ in 0..30 { steps.push(every_step[rng.below(every_step.size)]) }
  steps
}

fn has_readings_of(survey: Survey, earlier: Survey) -> Bool {
  (now, then) = (all_slopes(survey), all_slopes(earlier))
  survey.rounds.size >= earlier.rounds.size
    and survey.rounds[..earlier.rounds.size].map(it => it.seed) == earlier.rounds.map(it => it.seed)
    and now.size >= then.size
    and now[..then.size] == then
}

// A single round has no list.
fn rounds_counted(tab: BrowserTab) -> Int { max(1, tab.count(css(".rounds tbody tr"))) }

fn readings_shown(tab: BrowserTab) -> Int {
  if is_at_findings(tab) { 8 } else { misses(tab).size }
}

// A plain model of one rule: a tab says that it has lost readings exactly when it catches up with
// another tab's save while it has some that it couldn't save.
data Standing {
  // Another tab has saved, and this one hasn't heard.
  is_behind: Bool = false,
  has_unsaved_readings: Bool = false,
  owes_notice: Bool = false,
}

fn Standing.catch_up(edit self) {
  if @is_behind { self = Standing { owes_notice: @has_unsaved_readings } }
}

// Compares the page with the model, and dismisses any notice so that the next can be seen.
fn Standing.check_notice(edit self, tab: BrowserTab) {
  expect tab.is_visible(readings_gone) == @owes_notice
  if @owes_notice {
    tab.click(dismiss_warning)
    wait(1s)
  }

  @owes_notice = false
}

// Here both tabs start over once a round is finished.
test "whatever two tabs and their storage do, no reading is lost unasked and untold" {
  set_time_limit(120s)
  tab = open_saved(survey_after(6))
  var standing = Standing {}
  var given_up: Survey? = none
  for step in drawn_steps(each(1, 2, 3, 4, 5, 6)) {
    earlier = saved_survey(tab)
    match step {
      :play(is_full) => {
        is_starting_over = is_at_findings(tab)
        goal = if is_starting_over { 0 } else { readings_shown(tab) + 1 }
        tab.set_storage_full(is_full)
        if is_starting_over { confirm_new_survey(tab) } else { play_stretch(tab) }
        tab.set_storage_full(false)

        // The tab either catches up or does as it's told, and saves that if there's room.
        if standing.is_behind {
          standing.catch_up()
          expect readings_shown(tab) == all_slopes(earlier).size
        } else {
          standing.has_unsaved_readings = is_full and not is_starting_over
          if is_starting_over { given_up = earlier }
          expect readings_shown(tab) == goal
        }

        expect is_full or all_slopes(saved_survey(tab)).size == readings_shown(tab)
        expect given_up == earlier or has_readings_of(saved_survey(tab), earlier)
      }
      :other_tab_saves(is_heard) => {
        round = earlier.latest()
        theirs = if round.is_finished() { Survey(round.seed +% 1) } else { earlier }
        tab.store(:local, "survey", saved_text(played_on(theirs, 2)), is_heard: is_heard)
        standing.is_behind = true
        if is_heard {
          standing.catch_up()
          expect readings_shown(tab) == all_slopes(saved_survey(tab)).size
        }
      }
      :reload => {
        tab.reload()
        if earlier.is_blank() { tab.click("Start the survey") }
        expect saved_survey(tab) == earlier and readings_shown(tab) == all_slopes(earlier).size
        (standing, given_up) = (Standing {}, none)
      }
    }

    standing.check_notice(tab)
  }
}

// A plain model of how far a survey has got.
data Reached { rounds: Int, readings: Int }

fn reached(survey: Survey) -> Reached {
  Reached { rounds: survey.rounds.size, readings: all_slopes(survey).size }
}

fn Reached.is_between_rounds(self) -> Bool { @readings == 8 * @rounds }

// A plain model of a tab that plays round after round, and of the save.
data Model { in_tab: Reached, saved: Reached, is_at_findings: Bool, standing: Standing }

fn Model.reloaded(saved: Reached) -> Model {
  Model { in_tab: saved, saved, is_at_findings: saved.is_between_rounds(), standing: Standing {} }
}

fn Model.catch_up(edit self) {
  if @standing.is_behind { @in_tab = @saved }
  @standing.catch_up()
}

fn Model.save(edit self, is_full: Bool) {
  if not is_full { @saved = @in_tab }
  @standing.has_unsaved_readings = @in_tab.readings > @saved.readings
}

fn Model.continue_round(edit self) {
  @catch_up()
  @is_at_findings = @in_tab.is_between_rounds()
}

fn Model.add_round(edit self, is_full: Bool) {
  @catch_up()
  if @in_tab.is_between_rounds() and @in_tab.rounds < 5 {
    @in_tab.rounds += 1
    @save(is_full)
  }

  @continue_round()
}

// A tab that's behind catches up in place of taking the reading.
fn Model.take_reading(edit self, is_full: Bool) {
  if not @standing.is_behind {
    @in_tab.readings += 1
    @save(is_full)
  }

  @continue_round()
}

fn Model.other_tab_saves(edit self, saved: Reached, is_heard: Bool) {
  @saved = saved
  @standing.is_behind = true
  if is_heard {
    @catch_up()
    @is_at_findings = @is_at_findings or saved.is_between_rounds()
  }
}

fn Model.label(self) -> Text {
  Reached { rounds, readings } = @in_tab
  if not @is_at_findings { return "Round {rounds}, stretch {readings % 8 + 1} of 8" }
  if readings < 16 { "Your findings" } else { "Your findings, from {readings / 8} rounds" }
}

test "whatever two tabs and their storage do over five rounds, no saved reading changes" {
  set_time_limit(120s)
  seed: u32 = each(1, 2, 3, 4)
  var rng = random.new(seed + 100)
  tab = open_saved(survey_of([doubtful_readings]))
  var model = Model.reloaded(reached(saved_survey(tab)))
  for step in drawn_steps(seed) {
    earlier = saved_survey(tab)
    match step {
      :play(_) if model.in_tab.readings == 40 => {}
      :play(_) if model.is_at_findings and not model.in_tab.is_between_rounds() => {
        tab.click("Continue round {model.in_tab.rounds}")
        model.continue_round()
      }
      :play(is_full) => {
        tab.set_storage_full(is_full)
        if model.is_at_findings {
          tab.click("Add a round")
          model.add_round(is_full)
        } else {
          play_stretch(tab)
          model.take_reading(is_full)
        }

        tab.set_storage_full(false)
      }
      :other_tab_saves(_) if model.saved.readings == 40 => {}
      :other_tab_saves(is_heard) => {
        newer = played_on(earlier, 5)
        tab.store(:local, "survey", saved_text(newer), is_heard: is_heard)
        model.other_tab_saves(reached(newer), is_heard)
      }
      :reload => {
        tab.reload()
        model = Model.reloaded(model.saved)
      }
    }

    if not model.is_at_findings and rng.below(4) == 0 {
      tab.click("Back to findings")
      model.catch_up()
      model.is_at_findings = true
    }

    model.standing.check_notice(tab)
    expect tab.is_visible(model.label()) and reached(saved_survey(tab)) == model.saved
    expect has_readings_of(saved_survey(tab), earlier)
  }
}

test "whatever two tabs release, take back and reload, a round gives one slip and keeps the rest" {
  set_time_limit(120s)
  seed: u32 = each(1, 2, 3, 4)
  var rng = random.new(seed)
  tabs = [open_saved(survey_of([], begun: List.filled(5, 0))), open_page()]

  // This is a plain model. Only the tab that took the latest reading can be at a verdict.
  var slopes = List.filled(5, 0), slipped_rounds = List<Int>(), at_verdict: Int? = none
  var is_pending = false
  for step in 0..30 {
    who = rng.below(2)
    tab = tabs[who]
    if rng.below(6) == 0 {
      tab.reload()
      is_pending = false
      if at_verdict == who { at_verdict = none }
    } else if at_verdict == who {
      is_overdue = step > 15 and slipped_rounds.is_empty()
      if tab.is_visible(slip) and (rng.below(3) == 0 or is_overdue) {
        tab.click(slip)
        slipped_rounds.push((slopes.size - 1) / 8)
        _ = slopes.pop()
      } else {
        tab.click(css(".primary"))
      }

      (at_verdict, is_pending) = (none, false)
    } else if tab.is_visible("Add a round") {
      tab.click("Add a round")
      at_verdict = none
    } else if tab.is_visible("See what sways you") {
      tab.click("See what sways you")
      is_pending = false
    } else if is_at_findings(tab) {
      tab.click("Continue round {(slopes.size - Int(is_pending)) / 8 + 1}")
      is_pending = false
    } else {
      slopes.push(saved_survey(tab).latest().starting_slope(slopes.size % 8) - 1)
      release_wagon(tab)
      at_verdict = who
      is_pending = slopes.size % 8 == 0 and not slipped_rounds.has(slopes.size / 8 - 1)
    }

    expect all_slopes(saved_survey(tab)) == slopes
    for i, each_tab in tabs {
      is_open = is_pending or slopes.size % 8 != 0
      expect each_tab.is_visible(slip)
        == (at_verdict == i and is_open and not slipped_rounds.has((slopes.size - 1) / 8))
      expect not is_at_findings(each_tab)
        or rounds_counted(each_tab) == (slopes.size - Int(is_pending)) / 8
    }
  }

  expect not slipped_rounds.is_empty()
}
