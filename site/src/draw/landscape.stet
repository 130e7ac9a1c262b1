// The sky, the ridges and the trees. Nothing here is truly level or upright: even the sky's colors
// tilt with the ridges, or they'd give the horizon away.
import browser
import random { Rng }
import ./color { Color, css, mix }
import ./light { Light }
import ./pen { Pen, Point, box, disc, fade, glow, placed, polygon, trace_path, view_radius }
import ./terrain { crest, ground_at, weathered }

// `depth` runs from 0 for the farthest ridge to 1 for the nearest.
pub table Ridge | base: F64 | roughness: F64 | depth: F64 | trees: Int | tree_height: F64 {
  far           | -165.0    | 20.0           | 0.16       | 0          | 0.0
  middle        | -75.0     | 12.0           | 0.32       | 26         | 58.0
  behind        | 75.0      | 10.0           | 0.5        | 15         | 105.0
  below         | 250.0     | 10.0           | 0.74       | 10         | 165.0
  front         | 385.0     | 9.0            | 1.0        | 7          | 190.0
}

pub fn Ridge.color(self, light: Light) -> Color { mix(light.far, light.near, @depth) }

// Four pines on the ridge below the railway tower over the rest, and frame the stretch.
pub const tall_pines = [-395.0, -300.0, 320.0, 405.0]

// The angles are in radians.
pub data Landscape { seed: u32, light: Light, ridge_angle: F64, trunk_angle: F64 }

// Everything that's behind the railway.
pub fn Landscape.paint_background(self, pen: Pen) {
  placed(pen, (0.0, 0.0), @ridge_angle, () => {
    var rng = random.new(@seed)
    @paint_sky(pen, edit rng)
    @paint_peaks(pen, edit rng)
    for ridge in Ridge.all.filter(it => it != :front) { @paint_ridge(pen, ridge) }
  })
}

pub fn Landscape.paint_foreground(self, pen: Pen) {
  placed(pen, (0.0, 0.0), @ridge_angle, () => @paint_ridge(pen, :front))
}

fn Landscape.paint_sky(self, pen: Pen, edit rng: Rng) {
  pen.fill_style = fade(pen, -view_radius, -220.0, css(@light.sky), css(@light.mist))
  pen.fill_rect(-view_radius, -view_radius, 2.0 * view_radius, 2.0 * view_radius)
  if @light == :moonlight {
    for _ in 0..70 {
      star = (900.0 * rng.float() - 450.0, -view_radius + 230.0 * rng.float())
      disc(pen, star, 0.7 + 1.3 * rng.float(), css(0xffffff, 0.85))
    }
  }

  // The sun crosses the sky as the day goes on.
  sun = (F64(Int(@light)) * 60.0 - 210.0, -@light.sun_height)
  glow(pen, sun, 210.0, 0xfff4d6, 0.6)
  disc(pen, sun, 36.0, css(0xfffaea))
  for i in 0..4 {
    (x, y) = (520.0 * rng.float() - 360.0, -440.0 + 36.0 * F64(i))
    length = 110.0 + 120.0 * rng.float()
    cloud = css(mix(@light.mist, 0xffffff, 0.5), 0.4)
    box(pen, (x, y), (length, 11.0), cloud, rounding: 6.0)
    box(pen, (x + length * 0.3, y + 11.0), (length * 0.9, 7.0), cloud, rounding: 4.0)
  }
}

fn Landscape.paint_peaks(self, pen: Pen, edit rng: Rng) {
  summits = crest(edit rng, -262.0, 58.0, 12)
  outline = weathered(edit rng, summits)
  snow = mix(@light.mist, 0xffffff, 0.75)
  pen.save()
  fill_below(pen, outline, fade(pen, -300.0, -190.0, css(snow), css(@light.far)))
  pen.clip()

  // Each summit has a shaded face, with a crooked edge down its middle.
  for i in 1..summits.size by 2 {
    ((x, y), saddle) = (summits[i], summits[i + 1])
    face = [
      (x, y - 30.0), (x, y), (x - 12.0, y + 30.0), (x + 14.0, y + 56.0), (x - 4.0, y + 92.0),
      (x + 30.0, -120.0), (saddle.0 + 60.0, -120.0), saddle, (saddle.0, y - 30.0),
    ]
    polygon(pen, face, css(mix(@light.far, @light.sky, 0.4), 0.7))
  }

  pen.restore()
  fill_below(pen, outline, fade(pen, -245.0, -150.0, css(@light.mist, 0.0), css(@light.mist, 0.85)))
}

fn Landscape.paint_ridge(self, pen: Pen, ridge: Ridge) {
  var rng = random.stream(@seed, Int(ridge))
  outline = weathered(edit rng, crest(edit rng, ridge.base, ridge.roughness, 10))
  color = ridge.color(@light)
  for i in 0..ridge.trees {
    x = (F64(i) + 0.1 + 0.8 * rng.float()) / F64(ridge.trees) * 2.0 * view_radius - view_radius
    @paint_tree(
      pen,
      (x, ground_at(outline, x)),
      ridge.tree_height * (0.7 + 0.5 * rng.float()),
      color,
    )
  }

  if ridge == :below {
    for x in tall_pines {
      @paint_tree(pen, (x, ground_at(outline, x)), 420.0 + 130.0 * rng.float(), color)
    }
  }

  valley = mix(color, @light.mist, 0.75 * (1.0 - ridge.depth * ridge.depth))
  fill_below(pen, outline, fade(pen, ridge.base, ridge.base + 150.0, css(color), css(valley)))
}

// A pine with a long bare trunk, since it's the trunk that the eye takes for upright.
fn Landscape.paint_tree(self, pen: Pen, foot: Point, height: F64, color: Color) {
  // The pen is already turned by the ridges' angle.
  placed(pen, foot, @trunk_angle - @ridge_angle, () => {
    girth = 0.8 + height * 0.016
    trunk = [
      (-girth, 14.0),
      (-girth * 0.4, -height * 0.9),
      (girth * 0.4, -height * 0.9),
      (girth, 14.0),
    ]
    polygon(pen, trunk, css(color))
    tiers = if height > 300.0 { 8 } else { 5 }
    spread = 4.0 + min(height, 330.0) * 0.14
    drop = height * 0.55 / F64(tiers + 1)
    for tier in 0..tiers {
      top = F64(tier) * drop - height
      half = spread * F64(tier + 2) / F64(tiers + 1)
      hem = top + 2.0 * drop
      polygon(pen, [(0.0, top), (half, hem), (0.0, hem - 0.35 * drop), (-half, hem)], css(color))
    }
  })
}

fn fill_below(pen: Pen, outline: [Point], fill: CanvasGradient) {
  trace_path(pen, outline)
  pen.line_to(view_radius + 20.0, view_radius)
  pen.line_to(-view_radius - 20.0, view_radius)
  pen.fill_style = fill
  pen.fill()
}
