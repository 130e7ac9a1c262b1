// The screen with the player's own hill, which they can take apart to see how it works.
import ./eye { margin, measure }
import ./hill { hill_for, stock_hill }
import ./hillside { Hillside }
import ./journey
import ./notices { DamageNotice }
import ./ride { Ride }
import ./scene { Cue }
import ./sharing { ShareButton }
import ./survey { Results }
import ./wording

table switch_label(cue: Cue) -> Str {
  :ridges => "Tilted ridges"
  :trunks => "Leaning trunks"
  :tracks => "Neighboring tracks"
}

pub view OwnHill(results: Results) {
  var ride = Ride()
  live eye = measure(results)
  live hill = hill_for(@eye) else stock_hill

  <Hillside hill={@hill} ride={edit @ride}/>
  <div class="panel">
    <DamageNotice/>
    <p class="eyebrow">"Your hill"</p>
    <div class="message tall" role="status">
      if @ride.has_plumb {
        <h2>"Downhill all along."</h2>
        <p>"{wording.descent(@hill.slope)} Nothing moved the track or pushed the wagons."</p>
      } else {
        <h2>{wording.hill_title(@eye, margin(results))}</h2>
        <p>{wording.hill_detail(@eye, margin(results))}</p>
      }
    </div>
    <fieldset class="switches">
      <legend class="hint">"Take the trick apart"</legend>
      for cue in Cue.all {
        <Switch
          label={switch_label(cue)}
          is_on={@ride.has_cue(cue)}
          on.flip={@ride.set_cue(cue, value)}
        />
      }
      <Switch label="Plumb line" is_on={@ride.has_plumb} on.flip={@ride.set_plumb(value)}/>
    </fieldset>
    <button class="primary" on.click={@ride.roll()}>"Roll the wagons"</button>
    <div class="choices">
      <button on.click={journey.show_findings()}>"Back to findings"</button>
      if hill_for(@eye) is not none { <ShareButton eye={@eye}/> }
    </div>
  </div>
}

view Switch(label: Str, is_on: Bool, on.flip: Bool) {
  <label>
    <input type="checkbox" role="switch" checked={is_on} on.change={on.flip(checked)}/>
    {label}
  </label>
}
