// What the player is told when the save is damaged, or can't keep up with their play.
import widgets/toasts
import ./tabs

// Every screen gives this while only the first rounds of the save can be read.
pub view DamageNotice() {
  if tabs.rounds_kept is some(round) {
    <p class="alert warning" role="alert">
      "Part of your saved survey couldn’t be read, so it now ends after round {round}."
    </p>
  }
}

pub fn warn_of_unfinished_round() {
  toasts.show("The browser wouldn’t save that, so this round isn’t finished yet.", kind: :warning)
}

// This stays until it's dismissed.
pub fn warn_of_lost_readings() {
  toasts.show(
    "Another tab has saved this survey, so the readings that couldn’t be saved here are gone.",
    kind: :warning,
    duration: 0s,
  )
}
