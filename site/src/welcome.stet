// The first screen, which shows the illusion before it explains anything.
import ./hill { Hill }
import ./hillside { Hillside }
import ./journey
import ./ride { Ride }
import ./scene { scene_count }
import ./wording

type Guess = uphill | down

pub view Welcome(hill: Hill) {
  var ride = Ride()
  var guess: Guess? = none

  fn answer(given: Guess) {
    @guess = given
    @ride.set_plumb(true)
    Window.focus("start")
  }

  <Hillside hill={hill} ride={edit @ride}/>
  <div class="panel">
    <p class="eyebrow">"A mountain illusion"</p>
    <div class="message tall" role="status">
      if @guess is some(guess) {
        <h2>
          if guess == :uphill { "They’re going down." } else { "Down it is." }
        </h2>
        <p>
          "{wording.descent(hill.slope)} The horizon is hidden and the scenery leans, so only the plumb line can be trusted."
        </p>
      } else {
        <h2>"Are these wagons going uphill, or down?"</h2>
        <p>"Go by your eye alone."</p>
      }
    </div>
    <div class="choices">
      <button disabled={@guess is not none} on.click={answer(:uphill)}>"Uphill"</button>
      <button disabled={@guess is not none} on.click={answer(:down)}>"Down"</button>
      <button class="ghost" on.click={@ride.roll()}>"Roll again"</button>
    </div>
    <p class="pitch">
      "Level {scene_count} stretches of railway by eye. You’ll learn whether ridges, trees or tracks fool you most, and get a hill of your own where wagons seem to climb."
    </p>
    <button id="start" class="primary" on.click={journey.resume()}>"Start the survey"</button>
  </div>
}
