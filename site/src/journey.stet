// The state of play, and how it's kept from one visit to the next and between tabs.
import storage
import widgets/toasts
import ./frames { each_frame }
import ./play { Play }
import ./save_layout { Found, Saved, laid_out, survey_in, whole_survey }
import ./sharing
import ./survey { Survey }

const storage_key = "survey"

// The tab that saves a pending reading notes its round's seed here, to know it after a reload.
const verdict_key = "verdict"

// The survey is never read from the slot. Once a save has failed, it holds on to that value and
// stops hearing other tabs, so it can't say what's really stored.
live slot = storage.slot(storage_key, Saved {})
live other_tabs = storage.watch(storage_key, on.outside_change: follow_other_tab())

// The survey that this tab began with, or last read or saved. Any other in storage is another tab's
// doing, and any other reading in this tab is one that couldn't be saved.
var last_seen = find_survey()?.survey else new_survey()

// How many rounds this tab took from a damaged save, until that's replaced.
pub var rounds_kept = if find_survey() is some(found) { rounds_before_damage(found) } else { none }

// Play goes on from this copy, even in a browser that can't save it.
pub var play = Play(@last_seen)

pub live survey = @play.survey
pub live screen = @play.screen
pub live stretch = @play.stretch
pub live attempt = @play.attempt

// This is for the first screen, which comes before any save, so the slot is still to be trusted.
// A tab that read the survey before it was damaged has lost nothing.
pub live has_lost_survey = @slot.is_unreadable and @survey.is_blank()

// Someone who has been here before goes on from where they were, unless they came to see a hill.
task begin {
  if not @survey.is_blank() and not sharing.has_link() { resume() }
}

// A tab that was frozen may have missed another's saves.
task catch_up {
  loop {
    await Window.wait_for(["visibilitychange"])
    follow_other_tab()
  }
}

task roll {
  run while @attempt.is_moving()

  await each_frame(milliseconds => @play.advance(milliseconds))
}

fn new_survey() -> Survey { Survey(u32(Random.below(1 << 32))) }

fn find_survey() -> Found? { survey_in(try Storage.get(:local, storage_key)) }

// This is none unless the save can be read whole.
fn stored_survey() -> Survey? { whole_survey(try Storage.get(:local, storage_key)) }

fn rounds_before_damage(found: Found) -> Int? {
  if found.is_damaged { found.survey.rounds.size } else { none }
}

fn save(changed: Survey) {
  @slot.set(laid_out(changed))
  if not @slot.has_failed {
    @last_seen = changed
    @rounds_kept = none
  }

  if changed.latest().pending is not none {
    _ = Storage.set(:session, verdict_key, "{changed.latest().seed}")
  }
}

// If so, no other tab can take back the pending reading.
fn is_own_verdict() -> Bool {
  @play.is_judging() or Storage.get(:session, verdict_key) == "{@play.survey.latest().seed}"
}

pub fn resume() {
  claim before save(_) { follow_other_tab called }

  // Another tab may have taken back the reading that this would finish the round with.
  follow_other_tab()
  var next = @play
  next.resume()
  if next.survey != @play.survey {
    save(next.survey)

    // The tab with the verdict goes on offering its slip until it hears that the round is finished.
    if @slot.has_failed and not is_own_verdict() {
      toasts.show(
        "The browser wouldn’t save that, so this round isn’t finished yet.",
        kind: :warning,
      )
      return @play.rejoin()
    }
  }

  @play = next
}

pub fn show_findings() {
  // Leaving a verdict may finish its round, unless another tab has played on.
  follow_other_tab()
  if @play.is_judging() { resume() }
  @play.show_findings()
}

pub fn visit_hill() { @play.visit_hill() }

// The player has only agreed to give up the survey that they were asked about. This returns false
// if another tab has saved a different one since, which is kept.
pub fn start_over(asked_about: Survey) -> Bool {
  claim before save(_) { follow_other_tab called }

  follow_other_tab()
  if @play.survey != asked_about { return false }
  @play.adopt(new_survey())
  save(@play.survey)
  true
}

pub fn add_round() {
  claim before save(_) { follow_other_tab called }

  // Another tab may already have added one.
  follow_other_tab()
  if @play.add_round() { save(@play.survey) }
}

pub fn tip(tenths: Int) { @play.tip(tenths) }

// The reading is saved before the wagon moves, so a reload can't take back a bad one.
pub fn release() {
  claim before save(_) { follow_other_tab called }

  // A tab that was frozen hasn't heard of the readings that were saved meanwhile.
  follow_other_tab()
  if @play.release() { save(@play.survey) }
}

// Returns false if the slip is refused because it couldn't be saved.
pub fn take_back() -> Bool {
  claim before save(_) { follow_other_tab called }

  // If another tab has played on, the verdict is over and its reading stays.
  follow_other_tab()
  var next = @play
  if not next.take_back() { return true }
  save(next.survey)

  // A reload would bring back a reading that's still in the save.
  reading = @play.survey.entries().last() else panic("a verdict has a reading")
  if stored_survey() is some(stored) and stored.entries().has(reading) { return false }
  @play = next
  true
}

// Two tabs share one survey, so that neither saves over the other's readings. What another tab has
// saved wins over any readings that this one couldn't save.
fn follow_other_tab() {
  found = find_survey() else return
  seen = @last_seen.entries()
  var other = copy found.survey

  // A tab that read those rounds before the save was damaged has lost nothing.
  if found.is_damaged and other.entries().all(reading => seen.has(reading)) { return }
  @rounds_kept = rounds_before_damage(found)
  if other == @last_seen { return }
  saved = seen + other.entries()
  @last_seen = other
  if @play.survey.entries().any(reading => not saved.has(reading)) {
    toasts.show(
      "Another tab has saved this survey, so the readings that couldn’t be saved here are gone.",
      kind: :warning,
      duration: 0s,
    )
  }

  // The other tab may not know of this one's slip, if that couldn't be saved or its page is older.
  other.keep_used_slip(@play.survey)
  if other != @play.survey { @play.adopt(other) }
}
