// The clock for everything that moves.

// A hidden tab gets no frames, so a longer gap than this counts as this long.
const longest_frame = 250

// Calls `step` on every frame with the milliseconds that have passed, until its task is stopped.
pub fn each_frame(step: fn(Size)) {
  var last = (await Window.next_frame()).round()
  loop {
    now = (await Window.next_frame()).round()
    step((now - last).to_int_clamped(0, longest_frame))
    last = now
  }
}
