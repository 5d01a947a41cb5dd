# Reviews

Bugs 1, 2, 5, 6 and 7 below have been fixed. Bugs 3, 4 and 8 are still open.

## 2027-01-09, after "Move a shovel by dragging it"

### What I tried
- In Chromium, by mouse, finger and keys: drags that leave the picture or end on the panel, Escape before and during a drag, a right click or the board during one, two fingers, double clicks, Undo, and Start over in the middle of a move.
- 24 whole mines, each with 100 to 560 random orders: taps, moves, ramps, keys, Undo, the target and the switch. All of them closed, with no panic. As they ran I checked the proved rules about the totals, the piles' limit, the reading, the trucks' ramps out, the walls and moves, and none was broken.
- README.md's table of scores, by 80 whole mines at 30 to 144 frames a second and all three speeds. It holds, to within 2 points where it says "about".

I found nothing wrong in the books. The four bugs are all in how the page takes an order.

### Bugs, worst first
Each starts from a mine that has just opened. The window is 1280 by 800 unless it says otherwise, and places are in pixels from its top left corner.

1. **Where two shovels overlap, a click or a drag on the front one takes the one behind.**
   - Input: pause, and click (205, 352), which places a second shovel on the azurite, just in front of the first. Then click the middle of the new one's body, at (235, 358). Or drag from there to the malachite, at (400, 160).
   - Right answer: the new shovel, with 0 tons loaded, is removed or moved. It's the one drawn under the pointer, and the ticket says that a drag that begins on a shovel picks it up.
   - What it did: the click removed the old shovel, and its 4,920 Loaded tons left the board, with no Undo. The drag moved the old one to the malachite. The minus sign does stand over the old one beforehand, but only for a mouse.
   - It can cross layers too. About 20 minutes into a mine that only the foreman ran, the middle of the rose marl's shovel gave the slate's for a moment. I saw that in a test of `World`, and not on the page.

2. **A short drag of a shovel by finger places another shovel.**
   - Input: on a touch screen of 390 by 800, pause. Put a finger on the middle of the azurite's shovel, at (75, 219), slide it 6 or 10 pixels to the left, and lift it. Sliding 8 pixels up does the same. That's about the width of a bench at this size.
   - Right answer: the touch began on a shovel, so it either moves that one or, as a tap, removes it. By the ticket, a move never changes how many shovels are out.
   - What it did: the shovel stayed, and a sixth was placed on the azurite. A slide of 3 pixels removes it, and one of 11 moves it.

3. **A message that appears under a resting mouse cancels what the keys are doing.**
   - Input: pause, and leave the mouse at (560, 35), where messages appear. Press E, S, D seven times, E, M, S, S, so that the hint offers to put the shovel on the azurite. Press 3, and touch nothing until "The foreman has drawn a ramp through the olivenite." appears, about 6 seconds later. Press M.
   - Right answer: the shovel goes to the azurite, as it does with the mouse left at (900, 560). README.md lists what gives up a move, and none of that happened. The mouse never moved.
   - What it did: the move was dropped without a word, and the cursor vanished. M only showed the cursor again, back on the sandstone, and the shovel stayed on the malachite. A ramp that's half drawn by Q is lost in the same way.

4. **M throws away a ramp that the mouse is drawing.**
   - Input: pause, and drag along the malachite from (330, 170) by (420, 160) to (560, 200). The hint says "A 112 m ramp, which loaded trucks can climb." Press M, and let go.
   - Right answer: the ramp is built. README.md says that M does nothing while a ramp is being drawn.
   - What it did: the ramp vanished and the keys' cursor appeared. Letting go built nothing, and gave no message.

### For the owner to decide
- **Escape doesn't cancel a press that isn't yet a drag.** Press on a shovel, move the mouse 3 pixels, press Escape and let go, and the shovel is removed with its Loaded tons. A ramp has an Undo, but a shovel has none.
- **A shovel is about 10 pixels across on a phone,** at the widest view. A touch that misses it by a few pixels draws a ramp, or places a shovel.
- **A second finger only gives up a move if it's on the picture.** With one on the panel, the move still goes through.
- **Nothing is saved,** as README.md says, so a reload loses a half-hour mine and its score.

## 2027-01-09, a second look at the same code

### What I tried
I looked where the review above didn't. Its four bugs are still open, so these are numbered on from them.
- In Chromium: ten sizes of phone, tablet and small window, scrolling the panel by finger, each part of a shovel as it's drawn, held keys, keys after each control and under each dialog, sorting the board by each column, riding along, and Start over with every control changed.
- One whole mine in the built page. Its ledger added up at each minute, and it closed after 30 min 5 s with a score of 87%.
- 32 whole mines in a test of `World`. Sixteen were dug to a plan with no foreman, such as opening each floor at once, or finishing one layer at a time with all 14 shovels. Twelve had ramps drawn and closed at random, with up to 57 open, and four were left to the foreman. All of them closed, no truck was ever a meter off the ground, and nothing panicked, even in laying out the picture.

I found nothing wrong in the books either.

### Bugs, worst first
Each starts from a mine that has just opened, and places are given as above. The phones are Chromium's touch emulation.

5. **On a phone, scrolling the panel can change the target or the number of trucks.**
   - Input: on a touch screen of 390 by 664, where the panel has to be scrolled to see the layers, put a finger at (330, 496) and swipe 100 pixels straight up. That's on the target's track, far from its knob.
   - Right answer: the panel scrolls, and the target stays at 1.10%. The finger never moved along the slider.
   - What it did: the panel scrolled, and the target jumped to 1.95%. Two minutes of the mine's time later the score was 10%, where it's 100% without the swipe. The same swipe from (284, 580) set the trucks to 0. The target also jumped at 320 and 360 pixels wide, and at 844 by 390, where its track is most of the panel's width.

6. **A shovel's arm doesn't count as the shovel, so a drag from it builds a ramp, and a click on it can close one.**
   - Input: pause, and drag from the orange arm of the azurite's shovel, at (236, 333), by (260, 280) and (320, 220) to the malachite, at (400, 160).
   - Right answer: the shovel moves to the malachite, as it does from its body at (245, 350). The ticket says that a drag that begins on a shovel picks it up, and draws no ramp.
   - What it did: the shovel stayed, and a 75 m ramp was built on the azurite.
   - A click goes astray too. One on the elbow of the malachite's shovel, at (129, 357), closed the ramp behind it and cut off four layers. After four presses of Zoom in, the sandstone's elbow is 30 pixels across, and a click in its middle, at (783, 531), placed a sixth shovel, on the malachite. With a mouse, the hint does say beforehand what will happen.

7. **On a narrow phone, the zoom buttons cover How to play.**
   - Input: on a touch screen of 360 by 740, tap the middle of the How to play button, at (253, 355).
   - Right answer: the help opens. A phone has no other way to it.
   - What it did: the view zoomed in. Only the button's left third shows, without its question mark. At 344 and at 320 pixels wide the zoom buttons cover its whole width, and at 320 they cover the end of Dispatch too. At 384 and over, nothing overlaps.

8. **Holding P down pauses and goes on, over and over.**
   - Input: hold P until the key repeats.
   - Right answer: the mine pauses, and stays paused. One press is one order, as it is for E, Q and M.
   - What it did: each repeat switched between Pause and 1×, so after five the mine was running. R does the same with Ride along.

### For the owner to decide
- **On a phone, a message covers the pit.** At 390 by 664, "No truck will come…" hides its far half, and takes the touches there. Three of "Every shovel is out. Click one to remove it." hide nearly all of it.
- **The view doesn't follow the keys' cursor.** After four presses of Zoom in, E shows no cursor, since it's outside the window, and a second E places a shovel out of sight.
- **The mine can't be paused while the board is open.** P does nothing there, and a click on one of the panel's speeds only closes the board.
- **While riding along, a click still gives an order,** though the hint tells of the truck and not of what the click will do. Clicking the middle of the picture, where the truck is, placed a shovel. Zooming ends the ride.
- **A shovel that's moved to another layer can be Behind at once.** Paused, the azurite's shovel reads 390 as soon as it's on the malachite, and is next. That's its share of the trucks that were sent before the move, which a new shovel gets too. The ticket says both that it starts "as a new shovel does" and that "nothing from before the move counts".
