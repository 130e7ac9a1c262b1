// Colors that can be mixed, for mist and distance.

// A color is written as it is in CSS, such as 0xffd166.
pub type Color = Int where 0 <= it <= 0xffffff

// The stretch's ironwork and the wagons' share this.
pub const iron = 0x22222b

// This gives `from` at 0 and `to` at 1.
pub fn mix(from: Color, to: Color, share: F64) -> Color {
  var mixed = 0
  for place in [0x10000, 0x100, 1] {
    (a, b) = (F64(from / place % 256), F64(to / place % 256))
    mixed += (a + (b - a) * share).round().to_int_clamped(0, 255) * place
  }

  mixed
}

pub fn css(color: Color, opacity: F64 = 1.0) -> Text {
  "#{color.hex(6)}{(opacity * 255.0).round().to_int_clamped(0, 255).hex(2)}"
}

expect mix(0x000000, 0xff8040, 0.5) == 0x804020
expect css(0x0a0b0c, 0.5) == "#0a0b0c80"
