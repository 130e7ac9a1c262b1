// The notice that every screen gives while only the first rounds of the save can be read.
import ./journey

pub view DamageNotice() {
  if journey.rounds_kept is some(round) {
    <p class="alert warning" role="alert">
      "Part of your saved survey couldn’t be read, so it now ends after round {round}."
    </p>
  }
}
