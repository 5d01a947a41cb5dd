# Reviews

## 2027-01-09, after "Move a shovel by dragging it"

### What I tried
- In Chromium, by mouse, finger and keys: drags that leave the picture or end on the panel, Escape before and during a drag, a right click or the board during one, two fingers, double clicks, Undo, and Start over in the middle of a move.
- 24 whole mines, each with 100 to 560 random orders: taps, moves, ramps, keys, Undo, the target and the switch. All of them closed, with no panic. As they ran I checked the proved rules about the totals, the piles' limit, the reading, the trucks' ramps out, the walls and moves, and none was broken.
- README.md's table of scores, by 80 whole mines at 30 to 144 frames a second and all three speeds. It holds, to within 2 points where it says "about".

I found nothing wrong in the books. The four bugs are all in how the page takes an order.

### Bugs, worst first
Each starts from a mine that has just opened. The window is 1280 by 800 unless it says otherwise, and places are in pixels from its top left corner.

1. **Where two shovels overlap, a click or a drag on the front one takes the one behind.**
   - Input: pause, and click (205, 352), which places a second shovel on the azurite, just in front of the first. Then click the middle of the new one's body, at (235, 358). Or drag from there to the malachite, at (400, 160).
   - Right answer: the new shovel, with 0 tons loaded, is removed or moved. It's the one drawn under the pointer, and the ticket says that a drag that begins on a shovel picks it up.
   - What it did: the click removed the old shovel, and its 4,920 Loaded tons left the board, with no Undo. The drag moved the old one to the malachite. The minus sign does stand over the old one beforehand, but only for a mouse.
   - It can cross layers too. About 20 minutes into a mine that only the foreman ran, the middle of the rose marl's shovel gave the slate's for a moment. I saw that in a test of `World`, and not on the page.

2. **A short drag of a shovel by finger places another shovel.**
   - Input: on a touch screen of 390 by 800, pause. Put a finger on the middle of the azurite's shovel, at (75, 219), slide it 6 or 10 pixels to the left, and lift it. Sliding 8 pixels up does the same. That's about the width of a bench at this size.
   - Right answer: the touch began on a shovel, so it either moves that one or, as a tap, removes it. By the ticket, a move never changes how many shovels are out.
   - What it did: the shovel stayed, and a sixth was placed on the azurite. A slide of 3 pixels removes it, and one of 11 moves it.

3. **A message that appears under a resting mouse cancels what the keys are doing.**
   - Input: pause, and leave the mouse at (560, 35), where messages appear. Press E, S, D seven times, E, M, S, S, so that the hint offers to put the shovel on the azurite. Press 3, and touch nothing until "The foreman has drawn a ramp through the olivenite." appears, about 6 seconds later. Press M.
   - Right answer: the shovel goes to the azurite, as it does with the mouse left at (900, 560). README.md lists what gives up a move, and none of that happened. The mouse never moved.
   - What it did: the move was dropped without a word, and the cursor vanished. M only showed the cursor again, back on the sandstone, and the shovel stayed on the malachite. A ramp that's half drawn by Q is lost in the same way.

4. **M throws away a ramp that the mouse is drawing.**
   - Input: pause, and drag along the malachite from (330, 170) by (420, 160) to (560, 200). The hint says "A 112 m ramp, which loaded trucks can climb." Press M, and let go.
   - Right answer: the ramp is built. README.md says that M does nothing while a ramp is being drawn.
   - What it did: the ramp vanished and the keys' cursor appeared. Letting go built nothing, and gave no message.

### For the owner to decide
- **Escape doesn't cancel a press that isn't yet a drag.** Press on a shovel, move the mouse 3 pixels, press Escape and let go, and the shovel is removed with its Loaded tons. A ramp has an Undo, but a shovel has none.
- **A shovel is about 10 pixels across on a phone,** at the widest view. A touch that misses it by a few pixels draws a ramp, or places a shovel.
- **A second finger only gives up a move if it's on the picture.** With one on the panel, the move still goes through.
- **Nothing is saved,** as README.md says, so a reload loses a half-hour mine and its score.
