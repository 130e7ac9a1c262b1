import site
import widgets/dialog
import widgets/toasts
import ./findings { Findings }
import ./journey
import ./keys
import ./leveling { Leveling }
import ./own_hill { OwnHill }
import ./tabs
import ./welcome { Welcome }

// The survey stays in the browser, where only one function writes anything.
claim never uses network
claim never uses Storage.set except [tabs.save]

// Only these five save it, and each claims that it first looks at what other tabs have saved.
claim never uses Storage.set except [
  journey.release,
  journey.take_back,
  journey.finish_or_go_on,
  journey.add_round,
  journey.start_over,
]

// Starting over needs a yes from the player.
claim before journey.start_over { dialog.confirm returned true }

// The site works from any folder.
const config = site.Config { base: "./" }

// On a phone, the button that leads to a screen can be a long way below its view.
task show_top {
  restart on journey.screen

  Window.scroll_into_view("title")
}

view Page() {
  <main
    class="dark"
    tabindex="-1"
    on.keydown={if journey.screen == :leveling { keys.press(event) }}
  >
    <h1 id="title">"Uphill or Down"</h1>
    match (journey.screen, journey.survey.results()) {
      (:welcome, _) => <Welcome/>
      (:findings, some(results)) => <Findings key={results.size} results={results}/>
      (:own_hill, some(results)) => <OwnHill results={results}/>
      else => <Leveling key={journey.stretch}/>
    }
    <dialog.ConfirmDialog/>
    <toasts.ToastList class="toasts"/>
  </main>
}
