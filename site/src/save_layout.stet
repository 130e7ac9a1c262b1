// How a survey is laid out in the browser's storage, and what a saved text turns out to hold.
import json { Json }
import ./damage { readable_part }
import ./round { Round }
import ./survey { Survey }

// The first round is where the whole survey was before there were rounds. So an old save opens, and
// a tab that still has the old page can read a new one.
pub data Saved { survey: Round? = none, later_rounds: List<Round> = [] }
  where survey is not some(first) or Survey.from_rounds([first] + later_rounds) is not none

pub Saved is Json

pub fn laid_out(survey: Survey) -> Saved {
  Saved { survey: survey.rounds[0], later_rounds: survey.rounds[1..] }
}

// This is none if the text is damaged, or has no survey in it.
pub fn whole_survey(text: Str) -> Survey? {
  saved = try json.try_decode<Saved>(text)
  Survey.from_rounds([try saved.survey] + saved.later_rounds)
}

// The survey that a text holds. Of a damaged one, that's just the rounds before the damage.
pub data Found { survey: Survey, is_damaged: Bool }

// This is none if the text has no round that can be kept.
pub fn survey_in(text: Str) -> Found? {
  if whole_survey(text) is some(survey) { return Found { survey, is_damaged: false } }
  Found { survey: try readable_part(text), is_damaged: true }
}
