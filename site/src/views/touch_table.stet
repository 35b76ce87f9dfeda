import fields
import extra/data_table { column }
import ../game
import ../rules/dive { Dive }
import ../rules/wording

pub data TouchRow { number: Int, thing: Text, outcome: Text, ms: Int, depth: F64 }
pub TouchRow is fields.Fields

fn row_for(dive: Dive, number: Int) -> TouchRow {
  touch = dive.log.touches[number]
  outcome = if touch.thing is :fragile(_) { "Broken" } else { "Bumped" }
  TouchRow { number, thing: dive.label_of(touch.thing), outcome, ms: touch.ms, depth: touch.at.y }
}

pub view TouchTable(dive: Dive, ...div) {
  live rows = List.filled_by(dive.log.touches.size, number => row_for(dive, number))
  live columns = [
    column("thing", "Touched", width: 125),
    column("outcome", "Result", width: 75),
    column("ms", "Time", width: 60),
    column("depth", "Depth", width: 70),
  ]
  live touches =
    data_table.table(@rows, row => "{row.number}", @columns, default_sort: "ms", is_paged: false)

  <div ...>
    <p>"Choose a touch to see what led to it."</p>
    <data_table.Table table={@touches} label="Everything she touched" cards={false}>
      view cell(row, field) {
        match field {
          "thing" => <button class="link row-link" on.click={game.open_replay(row.ms)}>
            {row.thing}
          </button>
          "ms" => "{wording.clock(row.ms)}"
          "depth" => "{wording.meters(row.depth)}"
          else => "{@touches.cell_text(row, field)}"
        }
      }
    </data_table.Table>
  </div>
}
