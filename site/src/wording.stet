// The sentences that report a result.
import ./slope { Slope, degrees, lower_end }

pub fn verdict(slope: Slope) -> Text {
  end = lower_end(slope) else return "The wagon stays put."
  "The wagon rolls {end.name}."
}

pub fn verdict_detail(slope: Slope) -> Text {
  end = lower_end(slope) else return "Dead level, to a tenth of a degree."
  "The track runs {degrees(slope)} downhill to the {end.name}. {remark(slope.abs())}"
}

table remark(miss: Int) -> Str {
  1..=3   => "That's within a whisker."
  4..=9   => "The goat barely noticed."
  10..=24 => "The goat noticed."
  else    => "The goat would like a word."
}

expect verdict(-1) == "The wagon rolls left."
expect verdict_detail(14) == "The track runs 1.4° downhill to the right. The goat noticed."
