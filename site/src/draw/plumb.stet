// The plumb line and the level line, which are the only honest things in the view.
import browser
import ../ride { plumb_fall }
import ../slope { Slope, degrees, directed, lower_end }
import ./color { css }
import ./pen { Pen, Point, box, disc, lettering, line, placed, polygon, radians, view_radius }

pub const brass = 0xf0b73f
pub const tag_cream = 0xf6eeda
const chalk = 0xffffff
const level_blue = 0x8ff0ff
const ink = 0x0e1a20
const cord_length = 690.0

// This goes from 0 to 1 between two times, and slows down as it arrives.
fn eased(time: Int, from: Int, to: Int) -> F64 {
  1.0 - (1.0 - (F64(time - from) / F64(to - from)).clamp(0.0, 1.0)).powi(3)
}

// Dims the scenery, and shades the gap between the rail and true level. It goes behind the stretch.
pub fn paint_gap(pen: Pen, time: Int, slope: Slope) {
  disc(pen, (0.0, 0.0), view_radius, css(ink, 0.42 * eased(time, 0, 700)))
  reach = view_radius * eased(time, 300, 1100)
  drop = reach * radians(F64(slope)).tan()
  polygon(pen, [(-reach, 0.0), (reach, 0.0), (reach, drop), (-reach, -drop)], css(level_blue, 0.4))
}

pub fn paint_plumb(pen: Pen, time: Int, slope: Slope) {
  // There's one tag. It says how far down the track runs, on the side that's lower.
  claim paint_tag.calls.size == 1
  claim before paint_tag(_, center, text) {
    text == (if slope == 0 { "Level" } else { "{degrees(slope)} down" })
      and (if slope < 0 { center.0 < 0.0 })
      and (if slope > 0 { center.0 > 0.0 })
  }

  reach = view_radius * eased(time, 300, 1100)
  if reach > 0.0 {
    pen.set_line_dash([12.0, 9.0])
    for end in [-reach, reach] { line(pen, [(0.0, 0.0), (end, 0.0)], 2.5, css(level_blue)) }
    pen.set_line_dash(List<F64>())
  }

  placed(
    pen,
    (0.0, -view_radius),
    swing(time),
    () => paint_bob(pen, cord_length * eased(time, 0, 700) - 60.0),
  )
  pen.global_alpha = eased(time, 700, 1100)
  if lower_end(slope) is some(end) {
    paint_tag(pen, (F64(end.sign) * 305.0, 131.0), "{degrees(slope)} down")
  } else {
    paint_tag(pen, (305.0, 131.0), "Level")
  }

  pen.global_alpha = 1
}

// The swing dies away to exactly nothing.
fn swing(time: Int) -> F64 {
  0.09 * (1.0 - eased(time, 0, plumb_fall)) * (F64(time) / 150.0).cos()
}

fn paint_bob(pen: Pen, y: F64) {
  line(pen, [(0.0, 0.0), (0.0, y)], 2.5, css(chalk))
  box(pen, (-6.0, y - 2.0), (12.0, 12.0), css(brass), rounding: 3.0)
  polygon(
    pen,
    [(-9.0, y + 8.0), (9.0, y + 8.0), (20.0, y + 22.0), (0.0, y + 70.0), (-20.0, y + 22.0)],
    css(brass),
  )
  polygon(
    pen,
    [(5.0, y + 8.0), (9.0, y + 8.0), (20.0, y + 22.0), (0.0, y + 70.0), (9.0, y + 22.0)],
    css(0xa8741c),
  )
}

// A small label for a stretch that has been judged.
pub fn paint_reading(pen: Pen, center: Point, slope: Slope) {
  claim paint_tag.calls.size == 1
  claim before paint_tag(_, _, text) {
    (if slope == 0 { text == "Level" })
      and (if slope < 0 { text == "{degrees(slope)} left" })
      and (if slope > 0 { text == "{degrees(slope)} right" })
  }

  placed(pen, center, 0.0, () => {
    pen.scale(0.8, 0.8)
    paint_tag(pen, (0.0, 0.0), if slope == 0 { "Level" } else { directed(slope) })
  })
}

fn paint_tag(pen: Pen, center: Point, text: Str) {
  claim lettering.calls.size == 1
  claim before lettering(_, _, painted, _) { painted == text }

  (x, y) = center
  pen.font = "600 32px system-ui, sans-serif"
  pen.text_align = :center
  pen.text_baseline = :middle
  width = pen.measure_text(text).width + 44.0
  box(pen, (x - width / 2.0, y - 27.0), (width, 54.0), css(tag_cream), rounding: 27.0)
  lettering(pen, (x, y + 1.0), text, css(ink))
}

expect swing(plumb_fall) == 0.0
