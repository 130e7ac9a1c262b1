// The zigzag's other two legs. Each is drawn running right from the origin, where it meets the
// stretch. Its piers lean with it, and so does the mist that they sink into.
import browser
import math { pi, tau }
import ./color { Color, css, mix }
import ./light { Light }
import ./pen { Pen, box, disc, fade, line, placed, radians }

const span = 74.0
const spans = 16
const pier_width = 15.0
const pier_height = 172.0

// `distance` is 0 for a viaduct that's close, and grows toward 1 as the mist takes it.
pub fn stone_color(light: Light, distance: F64) -> Color {
  mix(mix(0xf3e2c2, light.mist, 0.35), light.far, distance)
}

pub fn paint_viaduct(pen: Pen, light: Light, distance: F64) {
  stone = stone_color(light, distance)
  shade = mix(light.near, light.far, distance)
  length = span * F64(spans)

  trace_arches(pen)
  pen.fill_style = fade(pen, 40.0, pier_height, css(stone), css(mix(stone, shade, 0.3)))
  pen.fill()
  for i in 0..spans {
    pen.begin_path()
    pen.arc((F64(i) + 0.5) * span, 56.0, (span - pier_width) / 2.0 + 2.0, pi, 0)
    pen.line_width = 4.0
    pen.stroke_style = css(shade, 0.22)
    pen.stroke()
  }

  line(pen, [(0.0, 16.0), (length, 16.0)], 3.0, css(shade, 0.25))
  for i in 0..spans * 6 { box(pen, (F64(i) * span / 6.0, 2.0), (7.0, 6.0), css(shade)) }
  line(pen, [(0.0, 1.5), (length, 1.5)], 3.5, css(shade))
  paint_mist(pen, light, distance)
}

pub fn mist_color(light: Light, distance: F64) -> Color {
  mix(mix(light.mist, 0xffffff, 0.3), light.far, 0.1 + distance * 0.6)
}

// A bank of billows that runs along the leg, since one that lay level would give the horizon away.
// It's thick where the piers end, and thins out below them so that the trunks still show.
fn paint_mist(pen: Pen, light: Light, distance: F64) {
  color = mist_color(light, distance)
  trace_billows(pen, 0.4, 1.2)
  pen.fill_style =
    fade(pen, pier_height - 20.0, pier_height + 45.0, css(color, 0.45), css(color, 0.0))
  pen.fill()
  trace_billows(pen, 0.0, 1.0)
  pen.fill_style = fade(pen, pier_height + 2.0, pier_height + 30.0, css(color), css(color, 0.0))
  pen.fill()
}

// Every pier has a billow at its foot, and there's another between each two. Their sizes never
// repeat.
fn trace_billows(pen: Pen, shift: F64, scale: F64) {
  pen.begin_path()
  for i in -1..=2 * spans {
    step = F64(i) + shift
    radius = scale
      * if i < 0 { 16.0 } else { 30.0 + 7.0 * (step * 2.4).sin() + 5.0 * (step * 0.9).cos() }
    (x, y) = (step * span / 2.0, pier_height + 8.0)
    pen.move_to(x + radius * 1.4, y)
    pen.ellipse(x, y, radius * 1.4, radius, 0, 0, tau)
  }
}

fn trace_arches(pen: Pen) {
  pen.begin_path()
  pen.move_to(span * F64(spans), 8.0)
  pen.line_to(-pier_width / 2.0, 8.0)
  pen.line_to(-pier_width / 2.0, pier_height)
  radius = (span - pier_width) / 2.0
  for i in 0..spans {
    middle = (F64(i) + 0.5) * span
    pen.line_to(middle - radius, pier_height)
    pen.arc(middle, 56.0, radius, pi, 0)
    pen.line_to(middle + radius, pier_height)
  }
}

// This far along the upper leg, the train's tail is well above the goat's horns.
pub const usual_train_place = 620.0
pub const train_length = 104.0
pub const train_window = 0xffe9ad

// A steep hill's wagons wait close under the upper leg, so its train stands further on, where the
// leg has climbed clear of them. `climb` is the angle between the two, in tenths of a degree.
pub fn train_place_above(climb: Int) -> F64 {
  max(usual_train_place, 135.0 / radians(F64(climb)).sin())
}

// `place` is how far along the leg the train's tail is.
pub fn paint_train(pen: Pen, light: Light, place: F64) {
  placed(pen, (place, 0.0), 0.0, () => {
    pen.scale(train_length / 130.0, train_length / 130.0)
    pen.translate(70, 0)
    paint_engine_and_carriage(pen, light)
  })
}

// These run from -70 to 60, with the rail at the origin.
fn paint_engine_and_carriage(pen: Pen, light: Light) {
  // The tall pines stand behind the train, so it needs a color of its own.
  body = mix(0x3f74c4, light.far, 0.15)
  paint_car(pen, -66.0, 60.0, body)
  box(pen, (-66.0, -36.0), (60.0, 26.0), css(body), rounding: 5.0)
  for x in [-60.0, -47.0, -34.0, -21.0] {
    box(pen, (x, -30.0), (9.0, 10.0), css(train_window), rounding: 2.0)
  }

  paint_car(pen, 0.0, 58.0, body)
  box(pen, (0.0, -40.0), (21.0, 30.0), css(body), rounding: 3.0)
  box(pen, (6.0, -34.0), (9.0, 10.0), css(train_window), rounding: 2.0)
  box(pen, (16.0, -29.0), (41.0, 19.0), css(body), rounding: 8.0)
  box(pen, (43.0, -42.0), (8.0, 16.0), css(body), rounding: 1.0)
  for i in 0..4 {
    puff = F64(i)
    disc(
      pen,
      (44.0 - puff * puff * 3.0 - puff * 8.0, -51.0 - puff * 8.0),
      6.0 + puff * 2.5,
      css(0xffffff, 0.8 - puff * 0.17),
    )
  }
}

fn paint_car(pen: Pen, x: F64, length: F64, color: Color) {
  box(pen, (x - 4.0, -13.0), (length + 6.0, 4.0), css(color))
  for wheel in [x + 12.0, x + length - 12.0] { disc(pen, (wheel, -6.0), 6.0, css(color)) }
}
