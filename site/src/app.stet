import browser
import ./draw/picture { Picture }
import ./hill { stock_hill }
import ./scope { Scope }

view Page() {
  <main class="dark">
    <div class="scope">
      <Scope
        picture={Picture { seed: 3, light: :golden, lean: stock_hill.lean }}
        label="Tilted ridges and leaning trees"
      />
    </div>
    <div class="panel"><h1>"Uphill or Down"</h1></div>
  </main>
}
