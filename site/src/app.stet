// The page: a picture of the mine, with its figures and controls underneath.
import icons { Icon }
import widgets/dialog
import widgets/shortcuts
import widgets/toasts
import widgets/tooltips
import ./page/board { Board }
import ./page/game
import ./page/help { Action, Help }
import ./page/panel { Panel }
import ./page/stage { Stage }

var listener = shortcuts.Listener()
var shows_board = false
var shows_help = false

fn run(chosen: Action) {
  match chosen {
    :work(key) => game.press_key(key)
    :give_up => game.give_up()
    :pause => game.toggle_pause()
    :slow => game.set_speed(1)
    :brisk => game.set_speed(3)
    :fast => game.set_speed(8)
    :ride => game.toggle_ride()
    :board => @shows_board = true
    :help => @shows_help = true
  }
}

fn press_key(event: KeyEvent) {
  chosen = @listener.press(event, help.commands) else return

  // Holding one of these down would undo what it had just done.
  if event.repeat and chosen is :work(:tap) | :work(:draw) | :work(:carry) { return }
  run(chosen)
}

view Page() {
  <main class="dark" on.keydown={press_key(event)}>
    <Stage>
      <button class="small" aria-pressed={game.focus is :truck(_)} on.click={run(:ride)}>
        <Icon name={icons.truck}/>"Ride along"
      </button>
      <button class="small" on.click={run(:board)}>
        <Icon name={icons.tower_control}/>"Dispatch"
      </button>
      <button
        class="small icon"
        aria-label="How to play"
        data-tip="How to play"
        on.click={run(:help)}
      >
        <Icon name={icons.circle_question_mark}/>
      </button>
    </Stage>
    <Panel/>
    if @shows_board { <Board on.close={@shows_board = false}/> }
    if @shows_help { <Help on.close={@shows_help = false}/> }
    <dialog.ConfirmDialog/>
    <toasts.ToastList/>
    <tooltips.Tooltips/>
  </main>
}
