// A round takes the player through every scene once, and keeps the slope that they left in each.
import json { Json }
import random
import ./scene { Scene, scene_count }
import ./slope { Slope }

pub type Round {
  // This decides the shapes of the mountains, and how far from level each track starts.
  pub readonly seed: u32,
  pub readonly order: List<Scene>,
  // Each reading is either filed here, in the order of play, or pending. `slopes()` gives them all.
  pub readonly filed: List<Slope>,
  // Each round allows one slip, so that nobody can retry until they're level.
  pub readonly is_slip_used: Bool = false,
  // The last reading waits here while it can still be taken back, so that it counts toward nothing.
  pub readonly pending: Slope? = none,
}
  claim @order.size == scene_count and @filed.size <= scene_count
  claim if @pending is not none { @filed.size == scene_count - 1 }
  // No scene is left out, and none comes twice.
  claim every scene in Scene.all { @order.has(scene) }
  // allow(slow-guard): the first claim has already limited the order to eight scenes.
  claim every later in 0..@order.size {
    every earlier in 0..later { @order[earlier] != @order[later] }
  }
  // Apart from a slip, no reading is ever replaced, or put under another scene.
  claim every method except [take_back] { @continues(old self) }

pub Round is Json { filed as "slopes" }

// The slope that looked level in each scene, in the order of `Scene.all`.
pub type Readings = [Slope; scene_count]

pub fn Round.new(seed: u32) -> Round {
  claim result.slopes().is_empty() and not result.is_slip_used

  // The order is shuffled, so that practice doesn't always help with the same scenes.
  var order: List<Scene> = Scene.all
  var rng = random.new(seed)
  rng.shuffle(edit order)
  Round { seed, order, filed: [] }
}

pub fn Round.is_finished(self) -> Bool {
  claim result == (@filed.size == @order.size)

  @filed.size == scene_count
}

// Every reading so far in the order of play, with any that's pending.
pub fn Round.slopes(self) -> List<Slope> {
  if @pending is some(slope) { @filed + [slope] } else { @filed }
}

pub fn Round.has_every_reading(self) -> Bool {
  claim result == (@slopes().size == scene_count)

  @is_finished() or @pending is not none
}

// Whether this is the same round, with all the readings that it had then and perhaps more, and
// hasn't been given its slip back.
pub spec fn Round.continues(self, earlier: Round) -> Bool {
  @seed == earlier.seed
    and @order == earlier.order
    and @filed.size >= earlier.filed.size
    and @filed[..earlier.filed.size] == earlier.filed
    and (earlier.pending is none or @slopes() == earlier.slopes())
    and (@is_slip_used or not earlier.is_slip_used)
}

// Where the track stands before the player touches it. Stretches are counted from 0.
pub fn Round.starting_slope(self, stretch: Int) -> Slope {
  require 0 <= stretch < scene_count
  claim 30 <= result * @order[stretch].start.sign <= 55

  var rng = random.stream(@seed, stretch)
  @order[stretch].start.sign * rng.between(30, 55)
}

// Only the next stretch can be recorded, so a reading is never replaced or counted twice.
pub fn Round.record(edit self, stretch: Int, slope: Slope) {
  spec is_next = stretch == (old self).slopes().size and stretch < scene_count
  claim if is_next { @slopes() == (old self).slopes() + [slope] } else { self == old self }
  claim if is_next {
    @is_finished() == (stretch == scene_count - 1 and @is_slip_used)
  }

  claim self == Round { ..old self, filed: @filed, pending: @pending }

  if stretch != @filed.size or @has_every_reading() { return }
  if stretch == scene_count - 1 and not @is_slip_used {
    @pending = slope
  } else {
    @filed.push(slope)
  }
}

// Files a pending reading, so that the round counts. After that it can't be taken back.
pub fn Round.finish(edit self) {
  claim self == Round { ..old self, filed: (old self).slopes(), pending: none }

  self = Round { ..self, filed: @slopes(), pending: none }
}

// Drops the latest reading, which uses up the round's slip.
pub fn Round.take_back(edit self) {
  spec was = (old self).slopes()
  proved require not @is_slip_used and not @filed.is_empty() and not @is_finished()
  claim @is_slip_used and @pending is none and @filed == was[..was.size - 1]
  claim @order == old @order and @seed == old @seed

  if @pending is none { _ = @filed.pop() }
  @pending = none
  @is_slip_used = true
}

// A copy of this round may know that its slip has been used.
pub fn Round.keep_used_slip(edit self, known: [Round]) {
  claim self == Round { ..old self, is_slip_used: @is_slip_used }
  claim @is_slip_used
    == (old @is_slip_used or (any other in known { other.seed == @seed and other.is_slip_used }))

  seed = @seed
  if known.any(other => other.seed == seed and other.is_slip_used) { @is_slip_used = true }
}

// This is none until the round is finished, since the leans balance only over every scene.
pub fn Round.by_scene(self) -> Readings? {
  claim (result is none) == (@filed.size < scene_count)
  claim if result is some(readings) {
    every stretch in 0..scene_count { readings[Int(@order[stretch])] == @filed[stretch] }
  }

  if not @is_finished() { return none }
  var readings: Readings = [0; scene_count]
  for stretch, scene in @order { readings[Int(scene)] = @filed[stretch] }

  readings
}
