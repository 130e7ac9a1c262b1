// One try at leveling a stretch: the player tilts it, releases the wagon, and watches.
import ./slope { Slope, tipped }
import ./wagon { longest_roll, travel }

// These are in milliseconds after the release.
pub const plumb_delay = 900
pub const verdict_delay = 1600

pub type Attempt {
  pub readonly slope: Slope,
  pub readonly is_touched: Bool = false,
  pub readonly is_released: Bool = false,
  pub readonly elapsed: Int = 0,
}
  claim 0 <= @elapsed <= longest_roll
  claim @is_released or @elapsed == 0
  // Nothing moves the track under a loose wagon, calls the wagon back, or turns back its clock.
  claim every method {
    if old @is_released {
      @is_released and @slope == old @slope and @elapsed >= old @elapsed
    }
  }

pub fn Attempt.new(slope: Slope) -> Attempt { Attempt { slope } }

// The track is locked once the wagon is loose, so the wagon judges the slope that was recorded.
pub fn Attempt.tip(edit self, tenths: Int) {
  claim if old @is_released { self == old self } else { @slope == tipped(old @slope, tenths) }
  claim if not old @is_released { @is_touched == (old @is_touched or tenths != 0) }

  if @is_released or tenths == 0 { return }
  @slope = tipped(@slope, tenths)
  @is_touched = true
}

// A track that hasn't been touched says nothing about the player's eye. Refusing it also keeps a
// double click on "Next stretch" from spoiling a reading.
pub fn Attempt.can_release(self) -> Bool { @is_touched and not @is_released }

pub fn Attempt.release(edit self) {
  claim @slope == old @slope
  claim @is_released == (old @is_released or old @is_touched)

  if @can_release() { @is_released = true }
}

pub fn Attempt.is_moving(self) -> Bool {
  // The frames go on until the wagon has arrived.
  claim if @is_released and not result { @elapsed == longest_roll }

  @is_released and @elapsed < longest_roll
}

pub fn Attempt.advance(edit self, milliseconds: Size) {
  claim @slope == old @slope and @elapsed >= old @elapsed
  claim if @is_released { @elapsed == min(old @elapsed + milliseconds, longest_roll) }

  if @is_released { @elapsed = min(@elapsed + milliseconds, longest_roll) }
}

pub fn Attempt.wagon_travel(self) -> Int {
  claim if not @is_released or @slope == 0 { result == 0 }
  claim if @has_verdict() and @slope != 0 { result * @slope > 0 }

  travel(@slope, @elapsed)
}

// How long the plumb line has been falling. It's 0 until the wagon has had its say.
pub fn Attempt.plumb_time(self) -> Int { max(0, @elapsed - plumb_delay) }

pub fn Attempt.has_verdict(self) -> Bool { @elapsed >= verdict_delay }

test "the wagon waits for a touch and a release, and then the track is locked" {
  var attempt = Attempt(40)
  attempt.release()
  attempt.advance(5000)
  expect not attempt.is_released and attempt.wagon_travel() == 0

  attempt.tip(-41)
  attempt.release()
  attempt.tip(30)
  attempt.advance(1000)
  expect attempt.slope == -1 and attempt.wagon_travel() == -1000
  expect attempt.plumb_time() == 100 and not attempt.has_verdict()

  attempt.advance(5000)
  expect attempt.has_verdict() and not attempt.is_moving()
}
