// What can be kept of a save that can't be read whole.
import json { Json, RawJson }
import ./round { Round }
import ./survey { Survey }

// A save with its rounds left unread, so that each can be tried by itself.
data Unread { survey: RawJson, later_rounds: RawJson? = none }

Unread is Json

// This is none if the text isn't JSON, as when it's cut short, or if no round can be kept.
pub fn readable_part(text: Str) -> Survey? {
  saved = try json.try_decode<Unread>(text)
  var rounds: List<RawJson> = [saved.survey]
  if saved.later_rounds is some(list)
      and json.try_decode<List<RawJson>>(list.text()) is some(later) {
    rounds.extend(later)
  }

  Survey.from_first_finished(rounds.map(round => json.try_decode<Round>(round.text())))
}
