// A survey is up to five rounds, which count together.
import ./round { Readings, Round }
import ./scene { scene_count }
import ./slope { Slope }

pub const most_rounds = 5

// The readings of each finished round, in the order of play.
pub type Results = List<Readings> where 1 <= it.size <= most_rounds

pub type Survey { pub readonly rounds: List<Round> }
  claim 1 <= @rounds.size <= most_rounds
  // Only the latest round can be unfinished.
  claim every i in 0..@rounds.size - 1 { @rounds[i].filed.size == scene_count }
  // No round is ever dropped, and apart from a slip, none of its readings is replaced.
  claim every method except [take_back] { @continues(old self) }
  // The results change only when a round is finished.
  claim every method {
    @results() == old @results() or @finished_count() > old @finished_count()
  }

pub fn Survey.new(seed: u32) -> Survey {
  claim result.rounds.size == 1 and result.is_blank() and not result.latest().is_slip_used

  Survey { rounds: [Round(seed)] }
}

pub fn Survey.at_random() -> Survey { Survey(u32(Random.below(1 << 32))) }

// This is none if no survey could have these rounds.
pub fn Survey.from_rounds(take rounds: List<Round>) -> Survey? {
  claim (result is not none)
    == (1 <= rounds.size <= 5 and (every i in 0..rounds.size - 1 { rounds[i].filed.size == 8 }))
  claim if result is some(survey) { survey.rounds == rounds }

  if rounds.is_empty() or rounds.size > most_rounds { return none }
  if rounds[..rounds.size - 1].any(round => not round.is_finished()) { return none }
  Survey { rounds }
}

// Keeps the rounds from the first on, so long as each was read and is finished, and five at most.
pub fn Survey.from_first_finished(rounds: [Round?]) -> Survey? {
  spec kept = if result is some(survey) { survey.rounds.size } else { 0 }
  claim kept <= rounds.size
  claim if result is some(survey) {
    every i, round in survey.rounds { rounds[i] == round and round.filed.size == 8 }
  }

  // No round is given up that could have been kept.
  claim if kept < 5 and rounds.get(kept) is some(some(next)) { next.filed.size < 8 }

  var finished = List<Round>()
  for found in rounds {
    round = found else break
    if not round.is_finished() or finished.size == most_rounds { break }
    finished.push(round)
  }

  Survey.from_rounds(finished)
}

// Whether this is the same survey, with all the readings that it had then and perhaps more.
pub spec fn Survey.continues(self, earlier: Survey) -> Bool {
  @rounds.size >= earlier.rounds.size
    and (every i, round in earlier.rounds { @rounds[i].continues(round) })
}

pub fn Survey.latest(self) -> read Round {
  claim @rounds.last() == result

  @rounds[@rounds.size - 1]
}

pub fn Survey.is_blank(self) -> Bool { @rounds[0].filed.is_empty() }

// A reading with the stretch that it's of, for comparing two copies of a survey. A round is known
// by its seed.
data PlacedSlope { seed: u32, stretch: Int, slope: Slope }

fn Survey.placed_slopes(self) -> List<PlacedSlope> {
  @rounds.flat_map(round => {
    slopes = round.slopes()
    List.filled_by(slopes.size, stretch => PlacedSlope {
      seed: round.seed,
      stretch,
      slope: slopes[stretch],
    })
  })
}

// Whether this has a reading that none of these other copies has.
pub fn Survey.has_readings_beyond(self, others: [Survey]) -> Bool {
  known = others.flat_map(other => other.placed_slopes())
  @placed_slopes().any(placed => not known.has(placed))
}

pub fn Survey.has_last_reading_of(self, other: Survey) -> Bool {
  other.placed_slopes().last() is some(placed) and @placed_slopes().has(placed)
}

pub fn Survey.finished_count(self) -> Int {
  claim every i, round in @rounds { (i < result) == (round.filed.size == scene_count) }

  if @latest().is_finished() { @rounds.size } else { @rounds.size - 1 }
}

pub fn Survey.can_add_round(self) -> Bool { @latest().is_finished() and @rounds.size < most_rounds }

// Returns false if a round is under way, or the survey is complete.
pub fn Survey.add_round(edit self) -> Bool {
  claim result == old (@latest().filed.size == 8 and @rounds.size < 5)
  claim if result {
    @rounds.size == old @rounds.size + 1
      and @latest().filed.is_empty()
      and not @latest().is_slip_used
  } else {
    self == old self
  }

  claim @results() == old @results()

  if not @can_add_round() { return false }

  // A round's mountains use one seed for each stretch, so this is the first that's unused. Two tabs
  // that add a round at the same moment also add the same one.
  @rounds.push(Round(@latest().seed +% scene_count))
  true
}

// Records a stretch of the latest round, if it's the next one.
pub fn Survey.record(edit self, stretch: Int, slope: Slope) {
  spec earlier = old @latest().slopes()
  spec is_next = stretch == earlier.size and stretch < scene_count
  claim @rounds.size == old @rounds.size
  claim if is_next {
    @latest().slopes() == earlier + [slope]
  } else {
    @latest().slopes() == earlier
  }

  // Only a last reading that can't be taken back changes the results.
  spec is_final = is_next and stretch == scene_count - 1 and old @latest().is_slip_used
  claim if is_final { @latest().is_finished() } else { @results() == old @results() }

  @rounds[@rounds.size - 1].record(stretch, slope)
}

// Finishes the latest round, if its last reading is pending.
pub fn Survey.finish_round(edit self) {
  claim if old @latest().pending is none {
    self == old self
  } else {
    @is_finished_copy_of(old self)
  }

  @rounds[@rounds.size - 1].finish()
}

// Whether this is the same survey, except that its pending reading now counts.
pub spec fn Survey.is_finished_copy_of(self, earlier: Survey) -> Bool {
  spec last = earlier.rounds.size - 1
  spec was = earlier.rounds[last]
  @rounds.size == earlier.rounds.size
    and (every i in 0..last { @rounds[i] == earlier.rounds[i] })
    and was.pending is not none
    and @rounds[last].seed == was.seed
    and @rounds[last].order == was.order
    and @rounds[last].filed == was.slopes()
    and @rounds[last].is_slip_used == was.is_slip_used
}

// Drops the latest round's latest reading, which uses up that round's slip.
pub fn Survey.take_back(edit self) {
  proved require not @latest().is_slip_used and not @latest().filed.is_empty()
  proved require not @latest().is_finished()
  claim @has_taken_back(old self) and @results() == old @results()

  @rounds[@rounds.size - 1].take_back()
}

// Whether this is the same survey without its very last reading, in a round that had its slip to
// use and now hasn't.
pub spec fn Survey.has_taken_back(self, earlier: Survey) -> Bool {
  spec last = earlier.rounds.size - 1
  spec was = earlier.rounds[last]
  @rounds.size == earlier.rounds.size
    and (every i in 0..last { @rounds[i] == earlier.rounds[i] })
    and @rounds[last].seed == was.seed
    and @rounds[last].order == was.order
    and @rounds[last].pending is none
    and @rounds[last].filed.size == was.slopes().size - 1
    and was.slopes()[..was.slopes().size - 1] == @rounds[last].filed
    and @rounds[last].is_slip_used
    and not was.is_slip_used
}

// Only the latest round can still offer a slip, and it doesn't if `known` has seen that one used.
pub fn Survey.keep_used_slip(edit self, known: Survey) {
  claim @rounds.size == old @rounds.size and @latest().slopes() == old @latest().slopes()
  claim @latest().is_slip_used
    == (old @latest().is_slip_used
      or (any round in known.rounds { round.seed == @latest().seed and round.is_slip_used }))

  @rounds[@rounds.size - 1].keep_used_slip(known.rounds)
}

// An unfinished round counts toward nothing, so this is none until the first one is finished.
pub fn Survey.results(self) -> Results? {
  claim (result is none) == (@finished_count() == 0)
  claim if result is some(results) {
    results.size == @finished_count()
      and (every i, readings in results { @rounds[i].by_scene() == readings })
  }

  if @finished_count() == 0 { return none }
  List.filled_by(@finished_count(), i => @rounds[i].by_scene() else panic("the round is finished"))
}
