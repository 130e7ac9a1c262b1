// The screen that tells the player what the survey found.
import ./eye { margin, measure }
import ./survey { Readings }
import ./wording

pub view Findings(readings: Readings) {
  live eye = measure(readings)

  <div class="panel">
    <p class="eyebrow">"Your findings"</p>
    <div class="message">
      <h2>{wording.finding(@eye)}</h2>
      <p>{wording.finding_detail(@eye, margin(readings))}</p>
    </div>
  </div>
}
