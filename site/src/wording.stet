// The sentences that report a result.
import ./eye { Eye }
import ./scene { Cue }
import ./slope { Slope, degrees, lower_end }

pub fn verdict(slope: Slope) -> Text {
  end = lower_end(slope) else return "The wagon stays put."
  "The wagon rolls {end.name}."
}

pub fn verdict_detail(slope: Slope) -> Text {
  end = lower_end(slope) else return "Dead level, to a tenth of a degree."
  "The track runs {degrees(slope)} downhill to the {end.name}. {remark(slope.abs())}"
}

table remark(miss: Int) -> Str {
  1..=3   => "That's within a whisker."
  4..=9   => "The goat barely noticed."
  10..=24 => "The goat noticed."
  else    => "The goat would like a word."
}

pub fn pull(tenths: Int) -> Text {
  if tenths == 0 { return "no pull" }
  "{degrees(tenths)} {if tenths > 0 { "along" } else { "against" }}"
}

pub fn finding(eye: Eye) -> Text {
  match eye.strongest() {
    [] => "Nothing sways you."
    [cue] => "{cue.title} sway you most."
    [first, second] => "{first.title} and {second.title.lower_ascii()} sway you equally."
    else => "All three sway you equally."
  }
}

// Eight readings are few, so this says when the finding could be chance.
pub fn finding_detail(eye: Eye, margin: Int) -> Text {
  strongest = eye.strongest()
  leader = strongest.first()
    else return "Whichever way the scenery leaned, it moved you by less than a tenth of a degree."
  sway = eye.sway(leader)
  effect = match strongest {
    [_] if eye.pull.of(leader) < 0 => "You tipped the track {degrees(sway)} against their lean."
    [_] => "You tipped the track {degrees(sway)} along with their lean."
    else => "Each of them moved your idea of level by {degrees(sway)}."
  }

  if sway < 2 * margin {
    return "{effect} Your readings were scattered, so that could be chance."
  }

  rival = Cue.all.filter(cue => not strongest.has(cue)).max_by(cue => eye.sway(cue))
  if rival is some(cue) and sway - eye.sway(cue) <= margin {
    return "{effect} {cue.title} were too close behind to be sure."
  }

  effect
}
