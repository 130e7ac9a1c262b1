import widgets/dialog
import ./welcome { Welcome }
import ./own_hill { OwnHill }
import ./eye { measure }
import ./findings { Findings }
import ./hill { stock_hill }
import ./journey
import ./keys
import ./leveling { Leveling }

view Page() {
  <main
    class="dark"
    tabindex="-1"
    on.keydown={if journey.screen == :leveling { keys.press(event) }}
  >
    <h1>"Uphill or Down"</h1>
    match (journey.screen, journey.survey.readings()) {
      (:welcome, _) => <Welcome hill={stock_hill}/>
      (:findings, some(readings)) => <Findings readings={readings}/>
      (:own_hill, some(readings)) => <OwnHill eye={measure(readings)}/>
      else => <Leveling key={journey.stretch}/>
    }
    <dialog.ConfirmDialog/>
  </main>
}
