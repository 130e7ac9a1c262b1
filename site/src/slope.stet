// Slopes, and the one sign convention that the whole program shares.
import json { Json }

// Something tips to the right when it's turned clockwise: a track's right end is then the lower
// one, and a tree's top leans to the right.
pub table Side | sign: Int {
  left         | -1
  right        | 1
}

pub Side is Json

pub fn Side.opposite(self) -> Side {
  if self == :left { :right } else { :left }
}

// The track's pivot stops at eight degrees.
pub const steepest = 80

// A slope is a whole number of tenths of a degree, and is positive if it tips to the right.
pub type Slope = Int where -steepest <= it <= steepest

// How far above the pivot the track is at `place`, which counts rightward from the pivot. Only
// comparisons of heights mean anything, since this has no unit.
pub spec fn height(slope: Int, place: Int) -> Int { -slope * place }

// This is none for a level track.
pub fn lower_end(slope: Int) -> Side? {
  claim (result is none) == (height(slope, -1) == height(slope, 1))
  claim if result is some(end) { height(slope, end.sign) < height(slope, -end.sign) }

  if slope < 0 { :left } else if slope > 0 { :right } else { none }
}

// Tips a track by some tenths of a degree, as far as its pivot allows.
pub fn tipped(slope: Slope, tenths: Int) -> Slope {
  claim if -steepest <= slope + tenths <= steepest { result == slope + tenths }
  claim if slope + tenths > steepest { result == steepest }
  claim if slope + tenths < -steepest { result == -steepest }

  slope + tenths.clamp(-steepest - slope, steepest - slope)
}

// The size of an angle without its direction, such as "1.4°".
pub fn degrees(tenths: Int) -> Text {
  claim every whole: Size {
    every digit in 0..10 {
      if tenths.abs() == 10 * whole + digit { result == "{whole}.{digit}°" }
    }
  }

  "{tenths.abs() / 10}.{tenths.abs() % 10}°"
}

// An angle with its direction, such as "1.4° left".
pub fn directed(tenths: Int) -> Text {
  end = lower_end(tenths) else return degrees(0)
  "{degrees(tenths)} {end.name}"
}

expect directed(-14) == "1.4° left" and directed(3) == "0.3° right" and directed(0) == "0.0°"
expect degrees(0) == "0.0°"
expect degrees(-7) == "0.7°"
expect degrees(150) == "15.0°"
expect lower_end(1) == :right and lower_end(-1) == :left and lower_end(0) is none
expect tipped(75, 10) == 80 and tipped(-3, 1) == -2
