// How to play, and the keys.
import widgets/dialog
import widgets/shortcuts { Command }
import ../play/hand { Key }

pub type Action = work(Key) | give_up | pause | slow | brisk | fast | ride | board | help

pub const commands: List<Command<Action>> = [
  Command { id: :work(:up), label: "Move the cursor up a layer", keys: "w" },
  Command { id: :work(:down), label: "Move it down a layer", keys: "s" },
  Command { id: :work(:counterclockwise), label: "Move it counterclockwise", keys: "a" },
  Command { id: :work(:clockwise), label: "Move it clockwise", keys: "d" },
  Command { id: :work(:tap), label: "Place a shovel, or take away what's there", keys: "e" },
  Command { id: :work(:draw), label: "Begin a ramp, or finish it", keys: "q" },
  Command { id: :work(:carry), label: "Pick up a shovel, or put it down", keys: "m" },
  Command { id: :give_up, label: "Give up a move, and put the cursor away", keys: "escape" },
  Command { id: :pause, label: "Pause, or go on", keys: "p" },
  Command { id: :slow, label: "Run at 1×", keys: "1" },
  Command { id: :brisk, label: "Run at 3×", keys: "2" },
  Command { id: :fast, label: "Run at 8×", keys: "3" },
  Command { id: :ride, label: "Ride along with a truck", keys: "r" },
  Command { id: :board, label: "Show the dispatcher's board", keys: "b" },
  Command { id: :help, label: "Show this help", keys: "?" },
]

pub view Help(on.close) {
  <dialog.Dialog aria-label="How to play" on.close={on.close()}>
    <h2 tabindex="-1" autofocus>"How to play"</h2>
    <p>
      "The crusher wants a steady blend of rich and poor ore. A wall can only be dug back where the "
      "one above has made room, so waste has to be dug too, and hauled to the heaps."
    </p>
    <p>
      <strong>"Stockpiles. "</strong>
      "A load spoils the blend if it would push the reading over 0.10 points from the target. Its "
      "truck tips it on that ore's stockpile instead, unless the Stockpiles switch is off or the pile "
      "would go over 10,000 tons. Every 2 seconds a belt feeds back up to 200 tons of whichever ore "
      "suits the blend best, if any does. Once the pit is dug out, all that's left is crushed."
    </p>
    <p>
      <strong>"Your score "</strong>
      "is the percent of the tons crushed that left the reading within 0.20 points of the "
      "target. You can move the target at any time."
    </p>
    <ul>
      <li>"Click a layer to place a shovel. Click a shovel or a ramp to take it away."</li>
      <li>"Drag a shovel to move it, and it keeps its Loaded tons. Escape gives up the move."</li>
      <li>
        "Drag along a wall to draw a ramp. A short one only leads down. The foreman's spiral is "
        "long, so see how much you can cut from the trip."
      </li>
      <li>"To go deeper, draw a ramp on the pit's floor, and put a shovel there."</li>
      <li>"Point at a stockpile to see its ore and its tons."</li>
      <li>"Scroll or pinch to zoom, and drag the plain to look around."</li>
      <li>"Switch off the foreman to run the whole mine yourself."</li>
    </ul>
    <shortcuts.Sheet commands={commands}/>
    <footer><button class="primary" on.click={on.close()}>"Close"</button></footer>
  </dialog.Dialog>
}
