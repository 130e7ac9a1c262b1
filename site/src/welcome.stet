// The first screen, which shows the illusion before it explains anything.
import ./hill { stock_hill }
import ./hillside { Hillside }
import ./journey
import ./notices { DamageNotice }
import ./ride { Ride }
import ./scene { scene_count }
import ./sharing
import ./survey { Survey }
import ./wording

type Guess = uphill | down

fn instruction() -> Str {
  if sharing.linked_hill() is not none { return "This hill was built to fool a friend of yours." }
  if sharing.has_link() { return "That link was damaged, so this is our stock hill." }
  "Go by your eye alone."
}

fn start_label(survey: Survey) -> Str {
  if survey.is_blank() { return "Start the survey" }
  if survey.latest().has_every_reading() { "See your own findings" } else { "Continue your survey" }
}

fn start() {
  journey.finish_or_go_on()
  sharing.forget_link()
}

pub view Welcome() {
  var ride = Ride()
  var guess: Guess? = none
  live hill = sharing.linked_hill() else stock_hill

  fn answer(given: Guess) {
    @guess = given
    @ride.set_plumb(true)
    Window.focus("start")
  }

  <Hillside hill={@hill} ride={edit @ride}/>
  <div class="panel">
    <p class="eyebrow">
      {if sharing.linked_hill() is none { "A mountain illusion" } else { "A friend’s hill" }}
    </p>
    <div class="message tall" role="status">
      if @guess is some(guess) {
        <h2>
          if guess == :uphill { "They’re going down." } else { "Down it is." }
        </h2>
        <p>
          "{wording.descent(@hill.slope)} The horizon is hidden and the scenery leans, so only the plumb line can be trusted."
        </p>
      } else {
        <h2>"Are these wagons going uphill, or down?"</h2>
        <p>{instruction()}</p>
      }
    </div>
    <div class="choices">
      <button disabled={@guess is not none} on.click={answer(:uphill)}>"Uphill"</button>
      <button disabled={@guess is not none} on.click={answer(:down)}>"Down"</button>
      <button class="ghost" on.click={@ride.roll()}>"Roll again"</button>
    </div>
    if journey.has_lost_survey {
      <p class="alert warning" role="alert">
        "Your saved survey couldn’t be read, so you’ll be starting a new one."
      </p>
    }
    <DamageNotice/>
    <button id="start" class="primary" on.click={start()}>{start_label(journey.survey)}</button>
    <p class="hint">
      "Level {scene_count} stretches of railway by eye. You’ll learn whether ridges, trees or tracks fool you most, and get a hill of your own where wagons seem to climb."
    </p>
  </div>
}
