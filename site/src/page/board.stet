// The dispatcher's board, which shows why each truck goes where it does.
import extra/data_table { column }
import widgets/dialog
import ./game
import ./words { share_text, status_text }

pub view Board(on.close) {
  live columns = [
    column("layer", "Shovel on"),
    column("share", "Share", numeric: true),
    column("loaded", "Loaded", numeric: true),
    column("coming", "Coming", numeric: true),
    column("behind", "Behind", numeric: true),
  ]

  // All the shovels fit on one page, and a paged table's columns fit what's in them.
  live table = data_table.table(game.figures.shovels, shovel => "{shovel.id}", @columns)

  <dialog.Dialog class="board" aria-label="Dispatcher's board" on.close={on.close()}>
    <h2>"Dispatcher's board"</h2>
    <p>
      "Each empty truck that reaches the tower is sent to the shovel that's furthest behind its "
      "share, counting the trucks that are already coming. A shovel that's cut off gets none. "
      "Amounts are in tons."
    </p>
    <data_table.Table
      table={@table}
      label="Shovels"
      empty="There are no shovels. Click a layer to place one."
      cards={false}
    >
      view cell(shovel, field) {
        match field {
          "layer" => {
            "{shovel.layer}"
            if shovel.is_next { <span class="badge primary">"next"</span> }
          }
          "share" => if shovel.share > 0 {
            {share_text(shovel.share)}
          } else {
            {status_text(shovel.status)}
          }
          "loaded" => "{shovel.loaded.with_commas()}"
          "coming" => "{shovel.coming.with_commas()}"
          else => "{shovel.behind.with_commas()}"
        }
      }
    </data_table.Table>
    <footer><button on.click={on.close()}>"Close"</button></footer>
  </dialog.Dialog>
}
