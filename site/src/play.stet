// Where the player has got to. It's all in one record, so that its parts can't disagree.
import ./attempt { Attempt }
import ./scene { Scene, scene_count }
import ./slope { tipped }
import ./survey { Survey }
import ./wagon { longest_roll }

pub type Screen = welcome | leveling | findings | own_hill

pub type Play {
  pub readonly survey: Survey,
  pub readonly screen: Screen = :welcome,
  // This is a stretch of the latest round.
  pub readonly stretch: Int = 0,
  pub readonly attempt: Attempt = Attempt(0),
}
  claim 0 <= @stretch < scene_count
  // The stretch that's being leveled is the first that has no reading, or whose reading is pending.
  claim if @screen == :leveling and not @attempt.is_released {
    @survey.latest().filed.size == @stretch
  }
  // A wagon that another tab has released can't be released here too.
  claim if @is_waiting() { not @attempt.is_touched }
  // Once its wagon is loose, its reading is the slope that the wagon is on.
  claim if @attempt.is_released {
    @survey.latest().slopes().size == @stretch + 1
      and @survey.latest().slopes()[@stretch] == @attempt.slope
  }
  claim if @screen is :findings | :own_hill { @survey.finished_count() >= 1 }
  // In this tab, only a release, a slip, or finishing or adding a round changes the survey, and
  // only a slip drops a reading.
  claim every method except [release, take_back, finish_or_go_on, add_round, adopt] {
    @survey == old @survey
  }
  claim every method except [take_back, adopt] { @survey.continues(old @survey) }
  // The findings change only when a round is finished.
  claim every method except [adopt] {
    @survey.results() == old @survey.results()
      or @survey.finished_count() > old @survey.finished_count()
  }
  // Only a release leads to a verdict, so there's no way back to one that has been left.
  claim every method except [release] {
    if @is_judging() {
      old @is_judging() and (@survey == old @survey or @survey.is_finished_copy_of(old @survey))
    }
  }

// From a wagon's release until its verdict is left.
pub fn Play.is_judging(self) -> Bool { @screen == :leveling and @attempt.is_released }

// On a last stretch whose wagon was released in another tab, which may still take that back.
fn Play.is_waiting(self) -> Bool {
  @screen == :leveling and not @attempt.is_released and @survey.latest().pending is not none
}

// How far the stretch in view has got. It's `waiting` for a wagon that another tab has released.
pub type Stage = tipping | waiting | rolling | verdict(has_slip: Bool)

pub fn Play.stage(self) -> Stage {
  if @attempt.has_verdict() { return :verdict(@can_take_back()) }
  if @attempt.is_released { return :rolling }
  if @is_waiting() { :waiting } else { :tipping }
}

pub fn Play.new(survey: Survey) -> Play {
  claim result.survey == survey and not result.is_judging()

  Play { survey }
}

pub fn Play.scene(self) -> Scene { @survey.latest().order[@stretch] }

// Goes to the first stretch that has no reading. If there's none left, this finishes the round and
// goes to its findings.
pub fn Play.finish_or_go_on(edit self) {
  claim @screen == if old @survey.latest().slopes().size == 8 { :findings } else { :leveling }
  claim if old @survey.latest().pending is none {
    @survey == old @survey
  } else {
    @survey.is_finished_copy_of(old @survey)
  }

  claim if @screen == :leveling {
    not @attempt.is_touched and not @is_locked() and @attempt.slope * @scene().start.sign >= 30
  }

  var survey = @survey
  survey.finish_round()
  self = Play(survey)
  @show_latest_round()
}

// Goes to where the latest round has got to, and leaves a pending reading as it is.
pub fn Play.show_latest_round(edit self) {
  claim @screen == if @survey.latest().filed.size == scene_count { :findings } else { :leveling }
  claim if @screen == :leveling {
    not @attempt.is_touched
      and not @attempt.is_released
      and @attempt.slope * @scene().start.sign >= 30
  }

  if @survey.latest().is_finished() {
    @screen = :findings
    return
  }

  @stretch = @survey.latest().filed.size
  @attempt = Attempt(@survey.latest().starting_slope(@stretch))
  @screen = :leveling
}

// This leaves any round that's under way, and keeps its readings.
pub fn Play.show_findings(edit self) {
  claim if @survey.finished_count() > 0 { @screen == :findings }

  if @survey.finished_count() > 0 { self = Play { survey: @survey, screen: :findings } }
}

// Returns false if no round can be added. Play then goes on with the one that's under way, if any.
pub fn Play.add_round(edit self) -> Bool {
  claim result == old @survey.can_add_round()
  claim if result {
    @survey.rounds.size == old @survey.rounds.size + 1 and @screen == :leveling and @stretch == 0
  } else {
    @survey == old @survey
  }

  var survey = @survey
  is_added = survey.add_round()
  self = Play(survey)
  @show_latest_round()
  is_added
}

pub fn Play.visit_hill(edit self) {
  if @survey.finished_count() > 0 { @screen = :own_hill }
}

// Takes up another survey: a new one, or one that another tab has saved.
pub fn Play.adopt(edit self, survey: Survey) {
  claim @survey == survey

  // Apart from a verdict that stays, a track that was leveled is never carried into another survey.
  claim if old @is_judging() and survey.is_finished_copy_of(old @survey) {
    self == Play { ..old self, survey } and not @can_take_back()
  } else {
    not @attempt.is_touched
  }

  // Until a round is finished, the findings and the hill stay in view.
  claim if old @screen is :findings | :own_hill and survey.results() == old @survey.results() {
    @screen == old @screen
  }

  // The player stays on their screen wherever the other survey allows it. So a round that's being
  // played elsewhere takes nobody away from their findings or their hill.
  match @screen {
    :welcome => self = Play(survey)
    :own_hill if survey.results() == @survey.results() => self = Play { survey, screen: :own_hill }
    :findings | :own_hill if survey.finished_count() > 0 => self = Play {
      survey,
      screen: :findings,
    }
    :leveling if @keeps_verdict_in(survey) => @survey = survey
    else => {
      self = Play(survey)
      @show_latest_round()
    }
  }
}

// A verdict stays when all that another tab has done is to finish its round.
fn Play.keeps_verdict_in(self, other: Survey) -> Bool {
  var finished = copy @survey
  finished.finish_round()
  @is_judging() and other != @survey and other == finished
}

// A track is locked once its wagon is loose, here or in another tab.
pub fn Play.is_locked(self) -> Bool {
  claim result
    == (@attempt.is_released or (@screen == :leveling and @survey.latest().pending is not none))

  @attempt.is_released or @is_waiting()
}

pub fn Play.tip(edit self, tenths: Int) {
  claim self == Play { ..old self, attempt: @attempt }
  claim if old @is_locked() {
    self == old self
  } else {
    @attempt.slope == tipped(old @attempt.slope, tenths)
  }

  // Any move of the track is enough for the wagon to be released.
  claim if not old @is_locked() and tenths != 0 { @attempt.can_release() }

  if not @is_locked() { @attempt.tip(tenths) }
}

pub fn Play.advance(edit self, milliseconds: Size) {
  claim self == Play { ..old self, attempt: @attempt }
  claim if old @attempt.is_released {
    @attempt.elapsed == min(old @attempt.elapsed + milliseconds, longest_roll)
  }

  @attempt.advance(milliseconds)
}

// Lets the wagon go and records the reading, or returns false if there's none to take.
pub fn Play.release(edit self) -> Bool {
  claim result == old (@screen == :leveling and @attempt.is_touched and not @attempt.is_released)
  claim if result {
    @attempt.is_released
      and @stretch == old @stretch
      and @survey.latest().slopes() == old @survey.latest().slopes() + [old @attempt.slope]
  } else {
    self == old self
  }

  claim @survey.continues(old @survey) and @survey.rounds.size == old @survey.rounds.size

  if @screen != :leveling or not @attempt.can_release() { return false }
  @attempt.release()
  @survey.record(@stretch, @attempt.slope)
  true
}

pub fn Play.can_take_back(self) -> Bool {
  claim if result { @is_judging() }

  // A reading that may yet be taken back counts toward nothing.
  claim if result { @survey.finished_count() < @survey.rounds.size }

  round = @survey.latest()
  @screen == :leveling
    and @attempt.has_verdict()
    and not round.is_slip_used
    and not round.is_finished()
}

// Drops the reading that the verdict is about and begins its stretch again, or returns false if
// that's not on offer.
pub fn Play.take_back(edit self) -> Bool {
  spec round = old @survey.latest()
  claim result
    == (old (@screen == :leveling and @attempt.has_verdict())
      and not round.is_slip_used
      and round.filed.size < 8)
  claim if result { @survey.has_taken_back(old @survey) } else { self == old self }
  claim if result {
    @screen == :leveling
      and @stretch == old @stretch
      and @attempt == Attempt(old @survey.latest().starting_slope(@stretch))
  }

  if not @can_take_back() { return false }
  var survey = @survey
  survey.take_back()
  self = Play(survey)
  @show_latest_round()
  true
}

// Taking back a release leaves every other reading, and the results, as they were before it.
pub proof fn slip_leaves_no_trace(before: Play, milliseconds: Size) {
  spec after = slipped(before, milliseconds)
  claim if after is some(play) {
    play.survey.continues(before.survey)
      and play.survey.rounds.size == before.survey.rounds.size
      and play.survey.latest().slopes() == before.survey.latest().slopes()
      and play.survey.results() == before.survey.results()
  }
}

// Releases the wagon, watches it for a while, and takes that back. This is none if either is
// refused.
spec fn slipped(before: Play, milliseconds: Size) -> Play? {
  var play = before
  if not play.release() { return none }
  play.advance(milliseconds)
  if play.take_back() { play } else { none }
}

// Holding the last reading back costs no stretch its slip.
pub proof fn every_stretch_has_a_slip(before: Play) {
  require before.screen == :leveling and before.attempt.can_release()
  claim (slipped(before, 1600) is none) == before.survey.latest().is_slip_used
}

// However a round goes on after its slip, in whichever tab, it doesn't offer another.
pub proof fn one_slip_in_a_round(before: Survey, after: Survey, later: Play) {
  require after.has_taken_back(before) and later.survey.continues(after)
  claim if later.survey.rounds.size == after.rounds.size { not later.can_take_back() }
}
