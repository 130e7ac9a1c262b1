// What the round view can show: one picture, or a ring of small ones about a middle one.
import browser
import math { tau }
import ./color { css }
import ./pen { Pen, Point, disc, placed, view_radius }
import ./picture { Picture }
import ./plumb { paint_reading }

pub type Sight = whole(Picture) | ring(around: List<Picture>, middle: Picture)

const ring_radius = 360.0
const small_radius = 128.0
const middle_radius = 214.0

pub fn Sight.paint(self, pen: Pen) {
  // Each tag in the ring is about the picture that it's painted on.
  claim before paint_reading(_, _, slope) {
    last paint_inset(_, inset, _, _) returned _ and inset.slope == slope
  }

  // The hill is painted first, and then each small picture in turn, just as it was given.
  claim if self is :ring(around, _) { paint_inset.calls.size == 1 + around.size }
  claim before paint_inset(_, inset, _, _) {
    self is :ring(around, middle) and identical(inset, ([middle] + around)[paint_inset.calls.size])
  }

  match self {
    :whole(picture) => picture.paint(pen)
    :ring(around, middle) => {
      paint_inset(pen, middle, (0.0, 0.0), middle_radius)

      // The ring runs clockwise from the top, in the order of play.
      for i, picture in around {
        angle = F64(i) * tau / F64(around.size)
        (x, y) = (ring_radius * angle.sin(), -ring_radius * angle.cos())
        paint_inset(pen, picture, (x, y), small_radius)
        paint_reading(pen, (x, y + 76.0), picture.slope)
      }
    }
  }
}

fn paint_inset(pen: Pen, picture: Picture, center: Point, radius: F64) {
  claim Picture.paint.calls.size == 1
  claim before Picture.paint(painted, _) { identical(painted, picture) }

  disc(pen, center, radius + 2.5, css(0xb98c36))
  placed(pen, center, 0.0, () => {
    pen.scale(radius / view_radius, radius / view_radius)
    picture.paint(pen)
  })
}
