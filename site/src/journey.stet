// The state of play: the survey, and the stretch that the player is on.
import ./attempt { Attempt }
import ./frames { each_frame }
import ./survey { Survey }

pub var survey = Survey(u32(Random.below(1 << 32)))
pub var stretch = 0
pub var attempt = Attempt(@survey.starting_slope(0))

task roll {
  run while @attempt.is_moving()

  await each_frame(milliseconds => @attempt.advance(milliseconds))
}

pub fn tip(tenths: Int) { @attempt.tip(tenths) }

pub fn release() {
  if not @attempt.can_release() { return }
  @attempt.release()
  @survey.record(@stretch, @attempt.slope)
}
