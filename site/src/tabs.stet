// The save that all tabs share, and what this tab has seen of it.
import storage
import ./round { Round }
import ./save_layout { Found, Saved, laid_out, survey_in, whole_survey }
import ./survey { Survey }

pub const storage_key = "survey"

// The tab that saves a pending reading notes its round's seed here, to know it after a reload.
const verdict_key = "verdict"

// The survey is never read from the slot. Once a save has failed, it holds on to that value and
// stops hearing other tabs, so it can't say what's really stored.
live slot = storage.slot(storage_key, Saved {})

// This is only to be trusted before the tab's first save.
pub live is_unreadable = @slot.is_unreadable

// The survey that this tab began with, or last read or saved. Any other in storage is another tab's
// doing, and any other reading in this tab is one that couldn't be saved.
pub var last_seen = find_survey()?.survey else Survey.at_random()

// How many rounds this tab took from a damaged save, until that's replaced.
pub var rounds_kept = if find_survey() is some(found) { rounds_before_damage(found) } else { none }

fn find_survey() -> Found? { survey_in(try Storage.get(:local, storage_key)) }

fn rounds_before_damage(found: Found) -> Int? {
  if found.is_damaged { found.survey.rounds.size } else { none }
}

// What the browser really holds. This is none unless that can be read whole.
pub fn stored_survey() -> Survey? { whole_survey(try Storage.get(:local, storage_key)) }

pub fn save(survey: Survey) {
  @slot.set(laid_out(survey))
  if not @slot.has_failed {
    @last_seen = survey
    @rounds_kept = none
  }

  if survey.latest().pending is not none {
    _ = Storage.set(:session, verdict_key, "{survey.latest().seed}")
  }
}

// Whether this is the tab that released the round's last wagon, even if it has been reloaded since.
pub fn had_verdict_of(round: Round) -> Bool { Storage.get(:session, verdict_key) == "{round.seed}" }

// What another tab has saved wins over any readings that this one couldn't save.
pub data News { survey: Survey, costs_readings: Bool }

// Gives each of the other tabs' saves once, and is none if there's been no new one. `own` is the
// survey that this tab is playing.
pub fn take_news(own: Survey) -> News? {
  found = try find_survey()

  // A tab that read those rounds before the save was damaged has lost nothing.
  if found.is_damaged and not found.survey.has_readings_beyond([@last_seen]) { return none }
  @rounds_kept = rounds_before_damage(found)
  if found.survey == @last_seen { return none }

  costs_readings = own.has_readings_beyond([@last_seen, found.survey])
  @last_seen = found.survey
  News { survey: found.survey, costs_readings }
}
