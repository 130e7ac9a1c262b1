// The shapes of the ridges, before they're tilted.
import random { Rng }
import ./pen { Point }

// A ridge reaches this far to each side, which covers the view at any tilt.
const reach = 520.0

// A line of points from left to right, about the height `base`.
pub fn crest(edit rng: Rng, base: F64, roughness: F64, segments: Int) -> List<Point> {
  step = 2.0 * reach / F64(segments)
  var points = List<Point>()
  for i in 0..=segments {
    // Peaks and saddles take turns.
    rise = roughness * (0.15 + 0.85 * rng.float()) * if i % 2 == 0 { 1.0 } else { -1.0 }
    shift = if 0 < i < segments { step * 0.5 * (rng.float() - 0.5) } else { 0.0 }
    points.push((F64(i) * step - reach + shift, rise))
  }

  // A ridge that happened to slope would be a fourth cue, which nothing measures.
  drift = trend(points)
  points.map(((x, y)) => (x, base + y - drift * x))
}

// The slope of the straight line that fits the points best.
fn trend(points: [Point]) -> F64 {
  middle = points.sum(point => point.0) / F64(points.size)
  points.sum(((x, y)) => (x - middle) * y) / points.sum(((x, _)) => (x - middle) * (x - middle))
}

// Breaks each straight edge of a crest in two, so that it looks like rock.
pub fn weathered(edit rng: Rng, points: [Point]) -> List<Point> {
  var rough = List<Point>()
  for i, (x, y) in points {
    rough.push((x, y))
    (next_x, next_y) = points.get(i + 1) else break
    jolt = (next_x - x) * 0.22 * (rng.float() - 0.5)
    rough.push(((x + next_x) / 2.0, (y + next_y) / 2.0 + jolt))
  }

  rough
}

// The height of a crest at `x`, which has to be within its reach.
pub fn ground_at(points: [Point], x: F64) -> F64 {
  after = points.partition_point(point => point.0 <= x)
  ((left_x, left_y), (right_x, right_y)) = (points[after - 1], points[after])
  left_y + (right_y - left_y) * (x - left_x) / (right_x - left_x)
}

test "a crest has no slope of its own" (seed: u32) {
  var rng = random.new(seed)
  expect trend(crest(edit rng, 100.0, 60.0, 12)).abs() < 0.000001
}

expect ground_at([(-10.0, 0.0), (0.0, 4.0), (10.0, 2.0)], 5.0) == 3.0
