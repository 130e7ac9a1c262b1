// The red girder that the player tilts. Everything here is drawn with the origin at the pivot, on
// top of the rail.
import math { tau }
import ./wagons { wagon_length }
import ./color { css, iron }
import ./pen { Pen, Point, box, disc, line, polygon }

// The buffers are this far from the pivot, and the neighboring tracks join a little inside them.
pub const half_length = 385.0
pub const junction = 300.0

// A wagon that's this far from the pivot is touching a buffer.
pub const farthest_stop = half_length - 15.0 - wagon_length / 2.0

pub const girder_red = 0xe0432f
const dark_red = 0x8f2420
const cream = 0xfff6e0

pub fn paint_stretch(pen: Pen) {
  paint_truss(pen)
  for x in -378..=378 by 14 { box(pen, (F64(x) - 4.0, 2.0), (8.0, 6.0), css(iron)) }
  line(pen, wavering(13.0), 12.0, css(girder_red))
  line(pen, wavering(1.5), 3.5, css(cream))
  for end in [-1.0, 1.0] { paint_buffer(pen, end) }
  paint_gear(pen)
}

// A ruled line would be crisp only when it's exactly level, and the pixels would give that away.
// This one wavers by less than the eye notices, and the same on both sides of the pivot.
fn wavering(y: F64) -> List<Point> {
  List.filled_by(71, i => {
    x = F64(i - 35) / 35.0 * half_length
    (x, y + 0.3 * (x * 0.085).cos())
  })
}

// The truss hangs in a curve, so that the rail is the stretch's only straight line.
fn paint_truss(pen: Pen) {
  var chord = List<Point>(), braces = List<Point>()
  for i in -10..=10 {
    x = F64(i) / 10.0 * (half_length - 6.0)
    under = (x, 18.0 + 34.0 * (1.0 - F64(i * i) / 100.0))
    chord.push(under)
    braces.push(if i % 2 == 0 { under } else { (x, 16.0) })
  }

  line(pen, braces, 4.0, css(dark_red))
  line(pen, chord, 5.5, css(dark_red))
}

fn paint_buffer(pen: Pen, end: F64) {
  x = end * half_length
  polygon(
    pen,
    [(x + end * 6.0, 14.0), (x - end * 8.0, 14.0), (x - end * 8.0, -26.0), (x - end * 2.0, -26.0)],
    css(dark_red),
  )
  disc(pen, (x - end * 7.0, -22.0), 8.0, css(cream))
  disc(pen, (x - end * 7.0, -22.0), 4.5, css(girder_red))
}

// Seven teeth never line up as a cross would.
fn paint_gear(pen: Pen) {
  for tooth in 0..7 {
    angle = 0.3 + F64(tooth) * tau / 7.0
    disc(pen, (21.0 * angle.cos(), 40.0 + 21.0 * angle.sin()), 5.5, css(iron))
  }

  disc(pen, (0.0, 40.0), 21.0, css(iron))
  disc(pen, (0.0, 40.0), 12.0, css(girder_red))
  disc(pen, (0.0, 40.0), 5.0, css(cream))
}
