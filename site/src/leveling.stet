// The screen on which the player levels a stretch.
import icons { Icon }
import ./grip { Grip }
import ./journey
import ./keys { KeyHints }
import ./notices { DamageNotice }
import ./scene { scene_count }
import ./scope { Scope }
import ./slope { Side, degrees, lower_end }
import ./staging { attempt_picture }
import ./wording

pub view Leveling() {
  live stage = journey.play.stage()

  <Track/>
  <div class="panel">
    <DamageNotice/>
    <Progress/>
    <div class="message" role="status">
      match @stage {
        :tipping => {
          <h2>"Make it look level."</h2>
          <p>"Drag either end of the red track up or down, and finish with the buttons."</p>
        }
        :waiting => {
          <h2>"Released in another tab."</h2>
          <p>"That was the round’s last wagon. If you go on, its reading stays."</p>
        }
        :rolling => <h2>"Brakes off…"</h2>
        :verdict(_) => {
          <h2>{wording.verdict(journey.attempt.slope)}</h2>
          <p>{wording.verdict_detail(journey.attempt.slope)}</p>
        }
      }
    </div>
    // The track is locked by now, so its buttons can lend their row, and nothing else has to move.
    if @stage is :verdict(has_slip) and has_slip {
      <SlipButton/>
    } else {
      <div class="nudges">
        <Nudge side={:left} tenths={10}/>
        <Nudge side={:left} tenths={1}/>
        <Nudge side={:right} tenths={1}/>
        <Nudge side={:right} tenths={10}/>
      </div>
    }
    if @stage is :verdict(_) | :waiting {
      <button class="primary" autofocus on.click={journey.finish_or_go_on()}>
        if journey.survey.latest().has_every_reading() {
          "See what sways you"
        } else {
          "Next stretch"
        }
      </button>
    } else {
      <button
        class="primary"
        disabled={not journey.attempt.can_release()}
        on.click={journey.release()}
      >
        "Release the wagon"
      </button>
    }
    if journey.survey.rounds.size > 1 {
      <button on.click={journey.show_findings()}>"Back to findings"</button>
    }
    <KeyHints/>
  </div>
}

// The view of the stretch, in which either end can be dragged.
view Track() {
  var grip: Grip? = none

  fn grab(event: PointerEvent) {
    if @grip is none and event.button == 0 {
      @grip = Grip(event.id, event.x / event.width, event.y / event.width)
    }
  }

  fn drag(event: PointerEvent) {
    if edit @grip is some(grip) and grip.pointer == event.id {
      journey.tip(grip.move_to(event.y / event.width))
    }
  }

  fn let_go(event: PointerEvent) {
    if @grip?.pointer == event.id { @grip = none }
  }

  <div
    class="scope"
    class.loose={not journey.play.is_locked()}
    on.pointerdown={grab(event)}
    on.pointermove={drag(event)}
    on.pointerup={let_go(event)}
    on.pointercancel={let_go(event)}
  >
    <Scope
      sight={:whole(attempt_picture(journey.play))}
      label="A red stretch of zigzag railway, among tilted ridges and leaning trees"
    />
  </div>
}

view SlipButton() {
  var is_refused = false

  if @is_refused {
    <p class="alert warning panel-top" role="alert">
      "That slip couldn’t be saved, so the reading stays."
    </p>
  }
  <button on.click={@is_refused = journey.take_back() == :refused}>"That was a slip"</button>
}

view Nudge(side: Side, tenths: Int) {
  <button
    aria-label="Tip {side.name} {degrees(tenths)}"
    disabled={journey.play.is_locked()}
    on.click={journey.tip(side.sign * tenths)}
  >
    <Icon name={if side == :left { icons.rotate_ccw } else { icons.rotate_cw }}/>
    {degrees(tenths)}
  </button>
}

// A reading shows here only once the wagon has given it away.
view Progress() {
  live round = journey.survey.rounds.size
  live known = journey.stretch + if journey.attempt.has_verdict() { 1 } else { 0 }

  <p class="eyebrow">
    {if @round == 1 { "Stretch" } else { "Round {@round}, stretch" }}
    " {journey.stretch + 1} of {scene_count}"
  </p>
  <ol class="progress" aria-label="How far from level you left each stretch">
    for stretch in 0..scene_count {
      <li aria-current={if stretch == journey.stretch { "step" }}>
        if stretch < @known {
          miss = journey.survey.latest().slopes()[stretch]
          {degrees(miss)}
          if lower_end(miss) is some(end) { <small>" {end.name}"</small> }
        }
      </li>
    }
  </ol>
}
