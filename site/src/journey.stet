// The state of play, and how it's kept from one visit to the next and between tabs.
import json { Json }
import storage
import ./frames { each_frame }
import ./play { Play }
import ./sharing
import ./survey { Survey }

data Saved { survey: Survey? = none }
Saved is Json

live saved = storage.slot("survey", Saved {}, on.outside_change: follow_other_tab())

// Play goes on from this copy, even in a browser that can't save it.
pub var play = Play(@saved.value.survey else new_survey())

pub live survey = @play.survey
pub live screen = @play.screen
pub live stretch = @play.stretch
pub live attempt = @play.attempt

// Someone who has been here before goes on from where they were, unless they came to see a hill.
task begin {
  if not @survey.slopes.is_empty() and not sharing.has_link() { resume() }
}

task roll {
  run while @attempt.is_moving()

  await each_frame(milliseconds => @play.advance(milliseconds))
}

fn new_survey() -> Survey { Survey(u32(Random.below(1 << 32))) }

fn save() { @saved.set(Saved { survey: @play.survey }) }

pub fn resume() { @play.resume() }

pub fn visit_hill() { @play.visit_hill() }

pub fn start_over() {
  @play.adopt(new_survey())
  save()
}

pub fn tip(tenths: Int) { @play.tip(tenths) }

// The reading is saved before the wagon moves, so a reload can't take back a bad one.
pub fn release() {
  // A tab that was frozen hasn't heard of the readings that were saved meanwhile.
  @saved.read_again()
  follow_other_tab()
  if @play.release() { save() }
}

// Two tabs share one survey, so that neither saves over the other's readings.
fn follow_other_tab() {
  other = @saved.value.survey else return
  if other != @play.survey { @play.adopt(other) }
}
