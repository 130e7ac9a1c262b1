import browser
import ./draw/picture { Picture }
import ./draw/wagons { Wagon }
import ./hill { stock_hill }
import ./scope { Scope }

view Page() {
  <main class="dark">
    <div class="scope">
      <Scope
        picture={Picture {
          seed: 3,
          light: :golden,
          lean: stock_hill.lean,
          slope: stock_hill.slope,
          wagons: [Wagon { x: 0.0, cargo: :goat }],
        }}
        label="Tilted ridges and leaning trees"
      />
    </div>
    <div class="panel"><h1>"Uphill or Down"</h1></div>
  </main>
}
