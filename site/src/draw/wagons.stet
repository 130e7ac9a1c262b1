// The loose wagons. Each is drawn with the origin on the rail beneath its middle.
import math { tau }
import ./color { css, iron }
import ./pen { Pen, box, disc, line, placed, polygon }

pub type Cargo = goat | churns | hay

// `x` is how far along the stretch the wagon stands, rightward from the pivot.
pub data Wagon { x: F64, cargo: Cargo }

pub const wagon_length = 88.0
pub const wagon_yellow = 0xffc233

const wheel_radius = 11.0
const wood = 0xb9741a
const white = 0xfffcf2

pub fn Wagon.paint(self, pen: Pen) {
  claim any placed(_, at, angle) returned _ { identical(at, (@x, 0.0)) and angle == 0.0 }

  placed(pen, (@x, 0.0), 0.0, () => {
    match @cargo {
      :goat => paint_goat(pen)
      :churns => for x in [-23.0, 0.0, 23.0] { paint_churn(pen, x) }
      :hay => paint_hay(pen)
    }

    box(pen, (-wagon_length / 2.0, -24.0), (wagon_length, 6.0), css(iron), rounding: 3.0)
    polygon(pen, [(-41.0, -52.0), (41.0, -52.0), (35.0, -22.0), (-35.0, -22.0)], css(wagon_yellow))
    line(pen, [(-41.0, -52.0), (41.0, -52.0)], 4.0, css(wood))
    for x in [-1.0, 1.0] {
      line(pen, [(x * 26.0, -50.0), (x * 23.0, -24.0)], 3.0, css(wood))
      placed(pen, (x * 23.0, -wheel_radius), @x / wheel_radius, () => paint_wheel(pen))
    }
  })
}

fn paint_wheel(pen: Pen) {
  disc(pen, (0.0, 0.0), wheel_radius, css(iron))
  for spoke in 0..5 {
    angle = F64(spoke) * tau / 5.0
    line(pen, [(0.0, 0.0), (7.5 * angle.cos(), 7.5 * angle.sin())], 1.8, css(white))
  }
}

fn paint_goat(pen: Pen) {
  line(pen, [(-24.0, -66.0), (-30.0, -75.0)], 5.0, css(white))
  box(pen, (-27.0, -71.0), (44.0, 26.0), css(white), rounding: 11.0)
  line(pen, [(9.0, -62.0), (15.0, -84.0)], 13.0, css(white))
  line(pen, [(15.0, -91.0), (11.0, -100.0), (4.0, -103.0), (-2.0, -100.0)], 3.5, css(wood))
  line(pen, [(16.0, -86.0), (28.0, -81.0)], 11.0, css(white))
  line(pen, [(11.0, -87.0), (2.0, -85.0)], 4.5, css(white))
  polygon(pen, [(23.0, -77.0), (30.0, -76.0), (25.0, -66.0)], css(white))
  line(pen, [(5.5, -72.0), (17.5, -68.0)], 3.0, css(0x8f2420))
  disc(pen, (20.0, -86.0), 1.7, css(iron))
  disc(pen, (32.0, -81.0), 1.7, css(iron))
}

fn paint_churn(pen: Pen, x: F64) {
  tin = css(0xe4edf0)
  polygon(
    pen,
    [
      (x - 9.5, -50.0),
      (x - 9.5, -67.0),
      (x - 5.0, -74.0),
      (x + 5.0, -74.0),
      (x + 9.5, -67.0),
      (x + 9.5, -50.0),
    ],
    tin,
  )
  box(pen, (x - 7.0, -80.0), (14.0, 6.0), tin, rounding: 2.0)
  line(pen, [(x - 8.5, -64.0), (x + 8.5, -64.0)], 2.0, css(0x8fa3ad))
}

fn paint_hay(pen: Pen) {
  for (x, y) in [(-21.0, -55.0), (21.0, -55.0), (0.0, -62.0)] {
    disc(pen, (x, y), 17.0, css(0xf2dc8d))
    line(pen, [(x - 6.0, y - 5.0), (x - 1.0, y - 11.0), (x + 6.0, y - 8.0)], 1.8, css(wood, 0.7))
  }
}
