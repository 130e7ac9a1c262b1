// The state of play, and each step that the player can take in it.
import storage
import ./frames { each_frame }
import ./notices
import ./play { Play }
import ./sharing
import ./survey { Survey }
import ./tabs

// Play goes on from this copy, even in a browser that can't save it.
pub var play = Play(tabs.last_seen)

pub live survey = @play.survey
pub live screen = @play.screen
pub live stretch = @play.stretch
pub live attempt = @play.attempt

// This is for the first screen. A tab that read the survey before it was damaged has lost nothing.
pub live has_lost_survey = tabs.is_unreadable and @survey.is_blank()

live other_tabs = storage.watch(tabs.storage_key, on.outside_change: follow_other_tab())

// Someone who has been here before goes on from where they were, unless they came to see a hill.
task begin {
  if not @survey.is_blank() and not sharing.has_link() { finish_or_go_on() }
}

// A tab that was frozen may have missed another's saves.
task catch_up {
  loop {
    await Window.wait_for(["visibilitychange"])
    follow_other_tab()
  }
}

task roll {
  run while @attempt.is_moving()

  await each_frame(milliseconds => @play.advance(milliseconds))
}

// If so, no other tab can take back the pending reading.
fn is_own_verdict() -> Bool {
  @play.is_judging() or tabs.had_verdict_of(@play.survey.latest())
}

// A step is `refused` if it was on offer, but couldn't be saved and mustn't be taken without that.
pub type Outcome = taken | not_offered | refused

// Saves a step before it's taken, and refuses it if what the browser then holds would undo it.
fn save_then_take(next: Play, would_undo: fn(Survey?) -> Bool) -> Outcome {
  tabs.save(next.survey)
  if would_undo(tabs.stored_survey()) { return :refused }
  @play = next
  :taken
}

pub fn finish_or_go_on() {
  claim before tabs.save(_) { follow_other_tab called }

  // Another tab may have taken back the reading that this would finish the round with.
  follow_other_tab()
  var next = @play
  next.finish_or_go_on()
  if next.survey == @play.survey {
    @play = next
    return
  }

  // The tab with the verdict goes on offering its slip until it hears that the round is finished.
  if save_then_take(next, stored => stored != next.survey and not is_own_verdict()) == :refused {
    notices.warn_of_unfinished_round()
    @play.show_latest_round()
  }
}

pub fn show_findings() {
  // Leaving a verdict may finish its round, unless another tab has played on.
  follow_other_tab()
  if @play.is_judging() { finish_or_go_on() }
  @play.show_findings()
}

pub fn visit_hill() { @play.visit_hill() }

// The player has only agreed to give up the survey that they were asked about. This returns false
// if another tab has saved a different one since, which is kept.
pub fn start_over(asked_about: Survey) -> Bool {
  claim before tabs.save(_) { follow_other_tab called }

  follow_other_tab()
  if @play.survey != asked_about { return false }
  @play.adopt(Survey.at_random())
  tabs.save(@play.survey)
  true
}

pub fn add_round() {
  claim before tabs.save(_) { follow_other_tab called }

  // Another tab may already have added one.
  follow_other_tab()
  if @play.add_round() { tabs.save(@play.survey) }
}

pub fn tip(tenths: Int) { @play.tip(tenths) }

// The reading is saved before the wagon moves, so a reload can't take back a bad one.
pub fn release() {
  claim before tabs.save(_) { follow_other_tab called }

  // A tab that was frozen hasn't heard of the readings that were saved meanwhile.
  follow_other_tab()
  if @play.release() { tabs.save(@play.survey) }
}

pub fn take_back() -> Outcome {
  claim before tabs.save(_) { follow_other_tab called }

  // If another tab has played on, the verdict is over and its reading stays.
  follow_other_tab()
  var next = copy @play
  if not next.take_back() { return :not_offered }

  // A reload would bring back a reading that's still in the save.
  save_then_take(
    next,
    stored => stored is some(survey) and survey.has_last_reading_of(@play.survey),
  )
}

// Takes up whatever another tab has saved, so that neither saves over the other's readings.
fn follow_other_tab() {
  news = tabs.take_news(@play.survey) else return
  if news.costs_readings { notices.warn_of_lost_readings() }

  // The other tab may not know of this one's slip, if that couldn't be saved or its page is older.
  var other = copy news.survey
  other.keep_used_slip(@play.survey)
  if other != @play.survey { @play.adopt(other) }
}
