// How a loose wagon moves. It's told the true slope and the time, and nothing about the scenery.
import ./slope { Slope, height, lower_end }

// A roll is measured in ten-thousandths of the way from where it starts to the buffer.
pub const whole_way = 10_000

// Even on the gentlest slope, a wagon has reached the buffer after this many milliseconds.
pub const longest_roll = 3200

// A real wagon would stick on a tenth of a degree, or take a minute. This much is added to every
// slope but a level one, so that the smallest error is still plain to see.
const head_start = 9

// Where a wagon is, this many milliseconds after its release. To the right is positive.
pub fn travel(slope: Slope, elapsed: Int) -> Int {
  claim -whole_way <= result <= whole_way

  // It stays put on a level track, and on any track until it's released.
  claim if slope == 0 or elapsed <= 0 { result == 0 }

  // On any other track it's soon lower than it began, and it ends up against the buffer.
  claim if slope != 0 and elapsed >= 100 { height(slope, result) < height(slope, 0) }
  claim if slope != 0 and elapsed >= longest_roll { result.abs() == whole_way }

  end = lower_end(slope) else return 0
  end.sign * distance(head_start + slope.abs(), elapsed.clamp(0, longest_roll))
}

fn distance(acceleration: Int, time: Int) -> Int {
  min(whole_way, acceleration * time * time / 10_000)
}

// A wagon never gains height, not even by bouncing off the buffer.
pub proof fn never_climbs(slope: Slope, earlier: Int, later: Int) {
  claim if earlier <= later {
    height(slope, travel(slope, later)) <= height(slope, travel(slope, earlier))
  }

  if earlier <= later {
    (from, to) = (earlier.clamp(0, longest_roll), later.clamp(0, longest_roll))
    acceleration = head_start + slope.abs()

    // The distance only grows with time.
    prove acceleration * from * from <= acceleration * to * to

    // It's always toward the right on a track that tips right.
    prove if slope > 0 { travel(slope, earlier) <= travel(slope, later) }

    // It's always toward the left on one that tips left.
    prove if slope < 0 { travel(slope, earlier) >= travel(slope, later) }
  }
}

expect travel(1, 1000) == 1000
expect travel(-1, 2000) == -4000
expect travel(31, 1000) == 4000
expect travel(-80, 60_000) == -10_000
expect travel(0, 60_000) == 0
