// The sentences that report a result.
import ./eye { Eye, Margin }
import ./hill { hill_for, seeming_climb, seeming_slope }
import ./scene { Cue }
import ./slope { Slope, degrees, lower_end }
import ./wagon { longest_roll, travel }

pub fn verdict(slope: Slope) -> Text {
  spec stop = travel(slope, longest_roll)
  claim if stop == 0 { result == "The wagon stays put." }
  claim if stop < 0 { result == "The wagon rolls left." }
  claim if stop > 0 { result == "The wagon rolls right." }

  end = lower_end(slope) else return "The wagon stays put."
  "The wagon rolls {end.name}."
}

pub fn descent(slope: Slope) -> Text {
  claim if slope == 0 { result == "The track is dead level." }
  claim if slope < 0 {
    result == "The track runs {degrees(slope)} downhill to the left."
  }

  claim if slope > 0 {
    result == "The track runs {degrees(slope)} downhill to the right."
  }

  end = lower_end(slope) else return "The track is dead level."
  "The track runs {degrees(slope)} downhill to the {end.name}."
}

pub fn verdict_detail(slope: Slope) -> Text { "{descent(slope)} {remark(slope.abs())}" }

table remark(miss: Int) -> Str {
  0       => "The goat is impressed."
  1..=3   => "That’s within a whisker."
  4..=9   => "The goat barely noticed."
  10..=24 => "The goat noticed."
  else    => "The goat would like a word."
}

pub fn pull(tenths: Int) -> Text {
  if tenths == 0 { return "no pull" }
  "{degrees(tenths)} {if tenths > 0 { "along" } else { "against" }}"
}

pub fn finding(eye: Eye, margin: Margin) -> Text {
  claim if eye.doubt(margin) is not none {
    result.ends_with(" may sway you most.") or result.ends_with(" may sway you equally.")
  }

  sway = if eye.doubt(margin) is none { "sway" } else { "may sway" }
  match eye.strongest() {
    [] => "Nothing sways you."
    [cue] => "{cue.title} {sway} you most."
    [first, second] => "{first.title} and {second.title.lower_ascii()} {sway} you equally."
    else => "All three {sway} you equally."
  }
}

// The readings are few, so this says when the finding could be chance.
pub fn finding_detail(eye: Eye, margin: Margin) -> Text {
  claim match eye.doubt(margin) {
    some(:chance) => result.ends_with(" so it could be chance.")
    some(:close_behind(cue)) => result.ends_with(" {cue.title} were too close behind to be sure.")
    none => result.ends_with(" their lean.")
      or result.ends_with("°.")
      or result.ends_with(" of a degree.")
  }

  strongest = eye.strongest()
  leader =
    strongest.first() else return "On average, no cue moved you by as much as a tenth of a degree."
  sway = eye.sway(leader)
  effect = match strongest {
    [_] if eye.pull.of(leader) < 0 => "You tipped the track {degrees(sway)} against their lean."
    [_] => "You tipped the track {degrees(sway)} along with their lean."
    else => "Each of them moved your idea of level by {degrees(sway)}."
  }

  match eye.doubt(margin) {
    some(:chance) => "{effect} That is small beside the margin of error, so it could be chance."
    some(:close_behind(cue)) => "{effect} {cue.title} were too close behind to be sure."
    none => effect
  }
}

pub fn hill_title(eye: Eye, margin: Margin) -> Text {
  if hill_for(eye) is none { return "You’re hard to fool." }
  if eye.doubt(margin) == :chance { "Do they climb?" } else { "Watch them climb." }
}

pub fn hill_detail(eye: Eye, margin: Margin) -> Text {
  claim if hill_for(eye) is some(built) {
    result.ends_with(" go up a slope of about {degrees(seeming_slope(eye, built).abs())}.")
  }

  hill = hill_for(eye)
    else return "The scenery hardly moved you, so there’s no hill to build from it. Here is our stock one, to try on a friend."
  climb = "the wagons should seem to go up a slope of about {degrees(seeming_climb(eye, hill))}."
  if eye.doubt(margin) == :chance {
    return "Your findings could be chance, so this hill is only a guess. If they’re right, {climb}"
  }

  weakness = match eye.strongest() {
    [cue] => cue.title.lower_ascii()
    [first, second] => "{first.title.lower_ascii()} and {second.title.lower_ascii()}"
    else => "all three cues"
  }

  "This hill plays on your weakness for {weakness}. By your survey, {climb}"
}

// A player who is told that their finding could be chance is told the same on their own hill, and
// nobody else is. The stock hill's screen says nothing of the finding either way.
pub proof fn screens_agree(eye: Eye, margin: Margin) {
  spec said = finding_detail(eye, margin)
  spec is_warned = said.ends_with(" so it could be chance.")
  spec has_hill = hill_for(eye) is not none
  spec detail = hill_detail(eye, margin)
  claim (hill_title(eye, margin) == "Do they climb?") == (has_hill and is_warned)
  claim detail.starts_with("Your findings could be chance") == (has_hill and is_warned)
  claim detail.starts_with("This hill plays on your weakness") == (has_hill and not is_warned)

  // Nobody is told for sure that a cue sways them, and then that they're hard to fool.
  claim if not has_hill { is_warned or finding(eye, margin) == "Nothing sways you." }

  // One letter is enough to tell each of these sentences from the others.
  prove if is_warned { said[said.size - 3] == 'c' }

  // No other ending has a c there.
  prove if eye.doubt(margin) != :chance { said[said.size - 3] != 'c' }
  prove is_warned == (eye.doubt(margin) == :chance)
  prove if detail.starts_with("This hill plays on your weakness") { detail[2] == 'i' }
}
