// Measures what's on the canvas, a pixel at a time.
import test_tabs { BrowserTab, css }
import ./draw/color { Color, iron }
import ./draw/pen { Point }
import ./draw/plumb { tag_cream }
import ./slope { Side }
import ./draw/stretch { girder_red }

// Turns a point clockwise about the pivot.
pub fn turned(x: F64, y: F64, tenths: Int) -> Point {
  angle = (F64(tenths) / 10.0).to_radians()
  (x * angle.cos() - y * angle.sin(), x * angle.sin() + y * angle.cos())
}

fn tenths_of(gradient: F64) -> F64 { gradient.atan().to_degrees() * 10.0 }

// Points are in the drawing's units, which run from -500 to 500. A pixel is `step` of those across.
pub type Pixels {
  tab: BrowserTab,
  width: F64,
  step: F64,
  // Where the picture is on the whole view, and how large.
  center: Point = (0.0, 0.0),
  pub readonly scale: F64 = 1.0,
}

pub fn Pixels.new(tab: BrowserTab) -> Pixels {
  across = tab.attribute(css("canvas"), "width")?.to_int() else panic("the canvas has a width")
  Pixels { tab, width: tab.bounding_box(css("canvas")).width, step: 1000.0 / F64(across) }
}

// A smaller picture within the view, in that picture's own units.
fn Pixels.inset(self, center: Point, radius: F64) -> Pixels {
  scale = radius / 500.0
  Pixels { ..self, step: @step / scale, center, scale }
}

// The ring's stretches go clockwise from the top. These figures are the tests' own, so that a
// change in the drawing's is noticed.
fn ring_place(stretch: Int) -> Point { turned(0.0, -360.0, 450 * stretch) }

pub fn Pixels.ring_stretch(self, stretch: Int) -> Pixels { @inset(ring_place(stretch), 128.0) }

pub fn Pixels.ring_hill(self) -> Pixels { @inset((0.0, 0.0), 214.0) }

pub fn ring_tag_place(stretch: Int) -> Point {
  (x, y) = ring_place(stretch)
  (x, y + 76.0)
}

pub const ring_tag_scale = 0.8

// This is none outside the round picture.
pub fn Pixels.color(self, point: Point) -> Color? {
  if point.0.hypot(point.1) >= 500.0 { return none }
  (x, y) = (@center.0 + @scale * point.0, @center.1 + @scale * point.1)
  pixel = @tab.color_at(css("canvas"), (x + 500.0) / 1000.0 * @width, (y + 500.0) / 1000.0 * @width)
  pixel.r * 0x10000 + pixel.g * 0x100 + pixel.b
}

// The middle of the pixel that a point is in.
fn Pixels.middle(self, point: Point) -> Point {
  (left, top) = ((-500.0 - @center.0) / @scale, (-500.0 - @center.1) / @scale)
  (
    left + (((point.0 - left) / @step).floor() + 0.5) * @step,
    top + (((point.1 - top) / @step).floor() + 0.5) * @step,
  )
}

fn red_in(color: Color) -> F64 { F64(color / 0x10000) }

// Climbs from a point in the girder to the sleeper above it. The pixels on the edge are a blend of
// the two, which places that edge to a fraction of a pixel. This is none if anything's in the way.
fn Pixels.girder_top(self, start: Point) -> Point? {
  (x, y) = @middle(start)
  if @color((x, y)) != girder_red { return none }
  var red_pixels = 0.5
  for row in 1..8 {
    color = try @color((x, y - F64(row) * @step))
    if color == iron { return (x, y - red_pixels * @step) }

    // No blend of those two is this blue, but the level line is.
    if color % 0x100 > 0x30 { return none }
    red_pixels += (red_in(color) - red_in(iron)) / (red_in(girder_red) - red_in(iron))
  }

  none
}

// The slope at which the track is painted, in tenths of a degree, from the sleepers that mirror
// each other about the pivot. `near` only says where to look, and this is none if it isn't there.
fn Pixels.track_slope(self, near: Int) -> F64? {
  var drop = 0.0, run = 0.0
  for along in 70..=364 by 14 {
    left = @girder_top(turned(-F64(along), 10.5, near)) else continue
    right = @girder_top(turned(F64(along), 10.5, near)) else continue
    drop += right.1 - left.1
    run += right.0 - left.0
  }

  if run < 1000.0 { none } else { tenths_of(drop / run) }
}

// This is right to within 0.03°, so it tells any slope from the next.
pub fn Pixels.has_slope(self, slope: Int) -> Bool {
  @track_slope(slope) is some(painted) and (painted - F64(slope)).abs() < 0.3
}

// Where a color ends on a path, between a place that has it and one that doesn't.
pub fn Pixels.edge(self, color: Color, inside: F64, outside: F64, path: fn(F64) -> Point) -> F64? {
  if @color(path(inside)) != color or (try @color(path(outside))) == color { return none }
  var within = inside, beyond = outside
  while (beyond - within).abs() > @step / 2.0 {
    between = (within + beyond) / 2.0
    if @color(path(between)) == color { within = between } else { beyond = between }
  }

  (within + beyond) / 2.0
}

// The angle that some parallel lines of points share, in tenths of a degree. Trees and piers can
// spoil most of the points, but not in the same way, so it's the angle that most pairs agree on.
// It's none if too few do. A smaller picture has fewer pixels, so its pairs agree less closely.
pub fn Pixels.shared_angle(self, lines: [List<Point>]) -> F64? {
  var angles = List<F64>()
  for points in lines {
    for from in points {
      for to in points {
        if to.0 - from.0 >= 120.0 { angles.push(tenths_of((to.1 - from.1) / (to.0 - from.0))) }
      }
    }
  }

  groups = angles.map(angle => angles.filter(other => (other - angle).abs() < 1.0 / @scale))
  largest = try groups.max_by(group => group.size)
  if largest.size < 5 { none } else { largest.sum(angle => angle) / F64(largest.size) }
}

// Whether there's a tag here with dark lettering on it. Its figures are left to the claims in
// draw/plumb.stet, since their shapes depend on the machine's fonts.
pub fn Pixels.has_tag(self, center: Point, scale: F64 = 1.0) -> Bool {
  (x, y) = center
  @color((x, y - 22.0 * scale)) == tag_cream
    and List
      .filled_by(40, i => x + F64(i - 20) * scale)
      .any(along => @color((along, y)) is some(color) and red_in(color) < 128.0)
}

// Where the ink is on three lines through a tag. It can't be read, but it can be compared.
pub fn Pixels.lettering(self, center: Point) -> List<Bool> {
  [-8.0, 0.0, 8.0].flat_map(y => List.filled_by(90, i => {
    @color((center.0 + 2.0 * F64(i - 45), center.1 + y)) is some(color) and red_in(color) < 128.0
  }))
}

// How far below a tag's middle its ink reaches, between two places along it.
fn Pixels.ink_depth(self, from: Int, to: Int) -> Int? {
  for y in reverse 0..=22 {
    for x in from..to by 2 {
      if @color((F64(x), F64(y))) is some(color) and red_in(color) < 128.0 { return y }
    }
  }

  none
}

// Which side a tag such as "0.3° left" names. In any font, "left" stands on the same line as the
// figures, and the g of "right" hangs below it.
pub fn Pixels.side_on_tag(self, center: Point, scale: F64) -> Side? {
  tag = @inset(center, 500.0 * scale)
  var reach = 0
  while tag.color((F64(reach), -24.0)) == tag_cream { reach += 1 }

  match (try tag.ink_depth(0, reach)) - (try tag.ink_depth(-reach, -reach / 3)) {
    -1..=1 => :left
    4..=10 => :right
    else => none
  }
}
