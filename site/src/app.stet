import ./keys
import ./leveling { Leveling }

view Page() {
  <main class="dark" tabindex="-1" on.keydown={keys.press(event)}>
    <h1>"Uphill or Down"</h1>
    <Leveling/>
  </main>
}
