// The state of play: the screen that shows, the survey, and the stretch that the player is on.
import json { Json }
import storage
import ./attempt { Attempt }
import ./frames { each_frame }
import ./sharing
import ./survey { Survey }

pub type Screen = welcome | leveling | findings | own_hill

data Saved { survey: Survey? = none }
Saved is Json

live saved = storage.slot("survey", Saved {}, on.outside_change: follow_other_tab())

// Play goes on from this copy, even in a browser that can't save it.
pub var survey = @saved.value.survey else new_survey()

pub var screen = Screen.welcome
pub var stretch = 0
pub var attempt = Attempt(0)

// Someone who has been here before goes on from where they were, unless they came to see a hill.
task begin {
  if not @survey.slopes.is_empty() and not sharing.has_link() { resume() }
}

task roll {
  run while @attempt.is_moving()

  await each_frame(milliseconds => @attempt.advance(milliseconds))
}

fn new_survey() -> Survey { Survey(u32(Random.below(1 << 32))) }

// Goes to the first stretch that has no reading, or to the findings if there's none left.
pub fn resume() {
  if @survey.is_finished() {
    @screen = :findings
    return
  }

  @stretch = @survey.slopes.size
  @attempt = Attempt(@survey.starting_slope(@stretch))
  @screen = :leveling
}

pub fn visit_hill() { @screen = :own_hill }

pub fn start_over() {
  @survey = new_survey()
  @saved.set(Saved { survey: @survey })
  resume()
}

pub fn tip(tenths: Int) { @attempt.tip(tenths) }

// The reading is saved before the wagon moves, so a reload can't take back a bad one.
pub fn release() {
  if not @attempt.can_release() { return }
  @attempt.release()
  @survey.record(@stretch, @attempt.slope)
  @saved.set(Saved { survey: @survey })
}

// Two tabs share one survey, so that neither saves over the other's readings.
fn follow_other_tab() {
  other = @saved.value.survey else return
  if other == @survey { return }
  @survey = other
  if @screen != :welcome { resume() }
}
