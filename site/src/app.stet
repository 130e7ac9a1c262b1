import widgets/dialog
import ./findings { Findings }
import ./journey
import ./keys
import ./leveling { Leveling }

view Page() {
  <main
    class="dark"
    tabindex="-1"
    on.keydown={if journey.screen == :leveling { keys.press(event) }}
  >
    <h1>"Uphill or Down"</h1>
    match journey.screen {
      :leveling => <Leveling key={journey.stretch}/>
      :findings => if journey.survey.readings() is some(readings) {
        <Findings readings={readings}/>
      }
    }
    <dialog.ConfirmDialog/>
  </main>
}
