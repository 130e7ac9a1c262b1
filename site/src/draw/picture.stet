// A description of one view of the railway, and how to paint it.
import browser
import math { tau }
import ../scene { PerCue }
import ./landscape { Landscape }
import ./light { Light }
import ./pen { Pen, radians, view_radius }

pub data Picture {
  seed: u32,
  light: Light,
  // These are in tenths of a degree.
  lean: PerCue<Int>,
}

// The view is round, because the edges of a rectangle would show what's level.
pub fn Picture.paint(self, pen: Pen) {
  landscape = Landscape {
    seed: @seed,
    light: @light,
    ridge_angle: radians(F64(@lean.ridges)),
    trunk_angle: radians(F64(@lean.trunks)),
  }

  pen.save()
  pen.begin_path()
  pen.arc(0, 0, view_radius, 0, tau)
  pen.clip()
  landscape.paint_background(pen)
  landscape.paint_foreground(pen)
  pen.restore()
}
