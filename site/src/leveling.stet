// The screen on which the player levels a stretch.
import icons { Icon }
import ./journey
import ./scene { scene_count }
import ./scope { Scope }
import ./slope { Side, degrees }
import ./staging { attempt_picture }
import ./wording

pub view Leveling() {
  <div class="scope">
    <Scope
      picture={attempt_picture(journey.survey, journey.stretch, journey.attempt)}
      label="A red stretch of zigzag railway, among tilted ridges and leaning trees"
    />
  </div>
  <div class="panel">
    <p class="eyebrow">"Stretch {journey.stretch + 1} of {scene_count}"</p>
    <div class="message" role="status">
      if journey.attempt.has_verdict() {
        <h2>{wording.verdict(journey.attempt.slope)}</h2>
        <p>{wording.verdict_detail(journey.attempt.slope)}</p>
      } else if journey.attempt.is_released {
        <h2>"Brakes off…"</h2>
      } else {
        <h2>"Make it look level."</h2>
        <p>"Drag either end of the red track up or down, and finish with the buttons."</p>
      }
    </div>
    <div class="nudges">
      <Nudge side={:left} tenths={10}/>
      <Nudge side={:left} tenths={1}/>
      <Nudge side={:right} tenths={1}/>
      <Nudge side={:right} tenths={10}/>
    </div>
    <button
      class="primary"
      disabled={not journey.attempt.can_release()}
      on.click={journey.release()}
    >
      "Release the wagon"
    </button>
  </div>
}

view Nudge(side: Side, tenths: Int) {
  <button
    aria-label="Tip {side.name} {degrees(tenths)}"
    disabled={journey.attempt.is_released}
    on.click={journey.tip(side.sign * tenths)}
  >
    <Icon name={if side == :left { icons.rotate_ccw } else { icons.rotate_cw }}/>
    {degrees(tenths)}
  </button>
}
