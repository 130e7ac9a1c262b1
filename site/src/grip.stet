// A pointer's hold on one end of the track.
import ./slope { Side }

// A drag across the whole view tips the track by this many tenths of a degree. That's geared down,
// so that a single tenth can be picked with a mouse.
const tenths_per_view = 320.0

// Positions are fractions of the view's width, from its top left corner.
pub type Grip { pub readonly pointer: Int, end: Side, start_y: F64, tenths_so_far: Int = 0 }

pub fn Grip.new(pointer: Int, x: F64, y: F64) -> Grip {
  Grip { pointer, end: if x < 0.5 { :left } else { :right }, start_y: y }
}

// Returns how much further the track tips. Moves too small for a tenth add up until they make one.
pub fn Grip.move_to(edit self, y: F64) -> Int {
  tenths = @end.sign * ((y - @start_y) * tenths_per_view).round().to_int_clamped(-10_000, 10_000)
  tenths - replace(edit @tenths_so_far, tenths)
}

test "pulling an end down tips the track to that side" {
  var right = Grip(1, 0.8, 0.5), left = Grip(1, 0.2, 0.5)
  expect right.move_to(0.6) == 32 and left.move_to(0.6) == -32
  expect right.move_to(0.45) == -48
}

test "a slow drag goes as far as a quick one" {
  var grip = Grip(1, 0.8, 0.0), total = 0
  for step in 1..=100 { total += grip.move_to(F64(step) / 1000.0) }
  expect total == 32
}
