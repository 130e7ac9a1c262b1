// A survey is up to five rounds, which count together.
import ./round { Readings }

pub const most_rounds = 5

// The readings of each finished round, in the order of play.
pub type Results = List<Readings> where 1 <= it.size <= most_rounds
