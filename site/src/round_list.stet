// The list of each round's own figures, in which the player chooses a round for the ring.
import fields
import extra/data_table
import ./eye { measure }
import ./round { Readings }
import ./slope { directed }
import ./survey { Results }
import ./wording

data RoundRow { round: Int, ridges: Text, trunks: Text, tracks: Text, steady_tilt: Text }
RoundRow is fields.Fields

const columns = [
  data_table.column("round", "Round", sortable: false),
  data_table.column("ridges", "Ridges", sortable: false),
  data_table.column("trunks", "Trunks", sortable: false),
  data_table.column("tracks", "Tracks", sortable: false),
  data_table.column("steady_tilt", "Steady tilt", sortable: false),
]

fn row_for(round: Int, readings: Readings) -> RoundRow {
  eye = measure([readings])
  RoundRow {
    round,
    ridges: wording.pull(eye.pull.ridges),
    trunks: wording.pull(eye.pull.trunks),
    tracks: wording.pull(eye.pull.tracks),
    steady_tilt: directed(eye.steady_tilt),
  }
}

// Rounds are counted from 1 here, as the player sees them.
pub view RoundList(results: Results, edit chosen: Int) {
  live rows = List.filled_by(results.size, i => row_for(i + 1, results[i]))
  live table = data_table.table(@rows, row => "{row.round}", columns)

  <data_table.Table table={@table} label="Each round’s own figures" cards={false} class="rounds">
    view cell(row, field) {
      if field == "round" {
        <label>
          <input
            type="radio"
            name="round"
            aria-label="Round {row.round}"
            checked={row.round == @chosen}
            on.change={@chosen = row.round}
          />
          "{row.round}"
        </label>
      } else {
        {@table.cell_text(row, field)}
      }
    }
  </data_table.Table>
}
