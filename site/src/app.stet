import ./leveling { Leveling }

view Page() {
  <main class="dark">
    <h1>"Uphill or Down"</h1>
    <Leveling/>
  </main>
}
