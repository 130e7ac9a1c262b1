// A few strokes that the canvas lacks. All drawing is in a circle around the origin, with y
// pointing down, so a positive angle turns things clockwise, as a positive slope does.
import browser
import math { tau }
import ./color { Color, css }

pub type Pen = CanvasRenderingContext2D
pub type Point = (F64, F64)

pub const view_radius = 500.0

pub fn radians(tenths: F64) -> F64 { (tenths / 10.0).to_radians() }

// Whether an angle in radians is this many tenths of a degree, apart from rounding. Nothing in the
// view leans past a right angle.
pub spec fn is_turn(angle: F64, tenths: Int) -> Bool {
  if -900 <= tenths <= 900 { (angle - F64(tenths) * 0.0017453292519943).abs() < 1e-9 }
}

// Draws with the origin moved to `at` and turned, and then puts the pen back as it was.
pub fn placed(pen: Pen, at: Point, angle: F64, draw: fn()) {
  pen.save()
  pen.translate(at.0, at.1)
  pen.rotate(angle)
  draw()
  pen.restore()
}

pub fn trace_path(pen: Pen, points: [Point]) {
  pen.begin_path()
  for (x, y) in points { pen.line_to(x, y) }
}

pub fn polygon(pen: Pen, points: [Point], fill: Str) {
  trace_path(pen, points)
  pen.fill_style = fill
  pen.fill()
}

pub fn line(pen: Pen, points: [Point], width: F64, stroke: Str) {
  trace_path(pen, points)
  pen.line_width = width
  pen.stroke_style = stroke
  pen.stroke()
}

pub fn disc(pen: Pen, center: Point, radius: F64, fill: Str) {
  pen.begin_path()
  pen.arc(center.0, center.1, radius, 0, tau)
  pen.fill_style = fill
  pen.fill()
}

// A box is given by its top left corner and its size.
pub fn box(pen: Pen, corner: Point, size: Point, fill: Str, rounding: F64 = 0.0) {
  pen.begin_path()
  pen.round_rect(corner.0, corner.1, size.0, size.1, rounding)
  pen.fill_style = fill
  pen.fill()
}

// Text goes through here, since a claim can't name the canvas's own methods.
pub fn lettering(pen: Pen, at: Point, text: Str, fill: Str) {
  pen.fill_style = fill
  pen.fill_text(text, at.0, at.1)
}

// A fill that changes from one color to another between two heights.
pub fn fade(pen: Pen, top: F64, bottom: F64, from: Str, to: Str) -> CanvasGradient {
  gradient = pen.create_linear_gradient(0, top, 0, bottom)
  gradient.add_color_stop(0, from)
  gradient.add_color_stop(1, to)
  gradient
}

pub fn glow(pen: Pen, center: Point, radius: F64, color: Color, opacity: F64) {
  (x, y) = center
  gradient = pen.create_radial_gradient(x, y, 0, x, y, radius)
  gradient.add_color_stop(0, css(color, opacity))
  gradient.add_color_stop(1, css(color, 0.0))
  pen.fill_style = gradient
  pen.fill_rect(x - radius, y - radius, 2.0 * radius, 2.0 * radius)
}
