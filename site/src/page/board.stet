// The dispatcher's board, which shows why each truck goes where it does.
import extra/data_table { column }
import widgets/dialog
import ./game
import ./words { status_text }

pub view Board(on.close) {
  live columns = [
    column("layer", "Shovel on", width: 150),
    column("share", "Share", width: 85, numeric: true),
    column("loaded", "Loaded", width: 90, numeric: true),
    column("coming", "Coming", width: 90, numeric: true),
    column("behind", "Behind", width: 90, numeric: true),
  ]
  live table =
    data_table.table(game.figures.shovels, shovel => "{shovel.id}", @columns, is_paged: false)

  <dialog.Sheet side={:right} class="board" aria-label="Dispatcher's board" on.close={on.close()}>
    <h2>"Dispatcher's board"</h2>
    <p>
      "Each empty truck that reaches the tower is sent to the shovel that's furthest behind its "
      "share, counting the trucks that are already coming. A shovel that's cut off gets none. "
      "Amounts are in tons."
    </p>
    <data_table.Table
      table={@table}
      label="Shovels"
      empty="There are no shovels. Click a layer to place one."
      cards={false}
    >
      view cell(shovel, field) {
        match field {
          "layer" => {
            "{shovel.layer}"
            if shovel.is_next { <span class="badge primary">"next"</span> }
          }
          "share" => if shovel.share > 0 {
            "{(shovel.share + 5) / 10}%"
          } else {
            {status_text(shovel.status)}
          }
          else => "{@table.cell_text(shovel, field)}"
        }
      }
    </data_table.Table>
    <footer><button on.click={on.close()}>"Close"</button></footer>
  </dialog.Sheet>
}
