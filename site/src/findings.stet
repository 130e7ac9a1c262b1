// The screen that tells the player what the survey found.
import widgets/dialog
import widgets/toasts
import ./eye { Eye, average_miss, margin, measure }
import ./journey
import ./notices { DamageNotice }
import ./round_list { RoundList }
import ./scene { Cue }
import ./scope { Scope }
import ./slope { degrees, directed }
import ./staging { round_ring }
import ./survey { Results, most_rounds }
import ./wording

pub view Findings(results: Results) {
  var chosen = results.size
  live eye = measure(results)
  live is_complete = results.size == most_rounds
  live needs_round = @eye.doubt(margin(results)) is not none and not @is_complete
  live shown = journey.survey.rounds[@chosen - 1]
  live stretches = if results.size == 1 {
    "The stretches"
  } else {
    "The stretches of round {@chosen}"
  }

  live listed = @shown.filed.map(slope => directed(slope)).join(", ")

  <div class="scope">
    <Scope
      sight={round_ring(@shown, @eye)}
      label="{@stretches} as you left them, in a ring around your hill: {@listed}"
    />
  </div>
  <div class="panel">
    <DamageNotice/>
    <p class="eyebrow">
      {
        if results.size == 1 {
          "Your findings"
        } else {
          "Your findings, from {results.size} rounds"
        }
      }
    </p>
    <div class="message">
      <h2 tabindex="-1" autofocus>{wording.finding(@eye, margin(results))}</h2>
      <p>{wording.finding_detail(@eye, margin(results))}</p>
    </div>
    <Pulls eye={@eye}/>
    <dl class="figures">
      <div><dt>"Each pull, give or take"</dt><dd>{degrees(margin(results).tenths)}</dd></div>
      <div><dt>"Average miss"</dt><dd>{degrees(average_miss(results))}</dd></div>
      <div><dt>"Steady tilt"</dt><dd>{directed(@eye.steady_tilt)}</dd></div>
    </dl>
    <p class="hint">
      "A steady tilt may be your screen or your head. Each cue leaned both ways, so it counts toward none of them."
    </p>
    if results.size > 1 { <RoundList results={results} chosen={edit @chosen}/> }
    if @needs_round { <RoundButton class="primary"/> } else { <HillButton class="primary"/> }
    <div class="choices">
      if @is_complete {
        <p class="complete">"Your survey is complete."</p>
      } else if @needs_round {
        <HillButton/>
      } else {
        <RoundButton/>
      }
      <button on.click={await ask_to_start_over()}>"Survey again"</button>
    </div>
  </div>
}

view HillButton(...button) {<button on.click={journey.visit_hill()} ...>"Visit your hill"</button>}

view RoundButton(...button) {
  live is_under_way = not journey.survey.latest().is_finished()

  <button
    on.click={if @is_under_way { journey.finish_or_go_on() } else { journey.add_round() }}
    ...
  >
    {if @is_under_way { "Continue round {journey.survey.rounds.size}" } else { "Add a round" }}
  </button>
}

fn ask_to_start_over() {
  asked_about = journey.survey
  is_sure = await dialog.confirm(
    "Start a new survey?",
    detail: "It will replace your readings and your hill.",
    accept: "Start over",
    is_destructive: true,
  )
  if is_sure and not journey.start_over(asked_about) {
    toasts.show("Your survey has changed in another tab, so it wasn’t replaced.")
  }
}

// Bars are drawn against a whole degree at least, so that a tiny pull doesn't look like a big one.
view Pulls(eye: Eye) {
  live longest = max(10, Cue.all.map(cue => eye.sway(cue)).max() else 0)

  <ul class="pulls">
    for cue in Cue.all {
      <li class.strongest={eye.strongest().has(cue)}>
        <span>{cue.title}</span>
        <b>{wording.pull(eye.pull.of(cue))}</b>
        <div class="bar"><div style.width="{100 * eye.sway(cue) / @longest}%"></div></div>
      </li>
    }
  </ul>
}
