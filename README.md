# Trucks in the Striped Pit

This is an open copper mine that you can play, or just watch, in a browser. Trucks spiral out of a pit that cuts through nine colored layers. They take ore to the crusher, and waste to two heaps, which grow into the pit's stripes upside down. You place shovels and draw ramps, and you're scored on how steady you keep the crusher's blend of rich and poor ore. If you only watch, a foreman digs it all in about half an hour, and the pit fills with a lake.

To play, run `stet run`, and open http://127.0.0.1:8080 in a browser that has WebGPU.

## A first try
1. Press P to pause. Click Start over and then Start a new one, and leave the mouse still. The blend reads "1.13%" and "On target".
2. Press E, S, and then D seven times. The hint reads "Malachite, 0.50% copper. Press E for a shovel, or Q for a ramp."
3. Press E. The hint reads "A shovel on the malachite, with 0 trucks on the way. Press E to remove it, or M to move it."
4. Slide the target to 1.50%. The panel reads "Too poor", and names the ores that would help: "Azurite working, Bornite buried".

Press P again to set the trucks going.

## The controls
- Click a layer to place a shovel, and click a shovel or a ramp to take it away.
- Drag a shovel to move it, or drag along a wall to draw a ramp. A ramp and a shovel on the pit's floor open the next layer.
- W, A, S and D move a cursor over the walls. E does what a click does, Q begins and finishes a ramp, M picks up a shovel, and M or E puts it down.
- The panel sets the target, the number of trucks and the speed, and switches the foreman or the stockpiles off. P pauses, and goes on at the speed before the pause. Start over asks first.
- You can zoom in, ride along with a truck, or point at or tap a stockpile for its tons. Dispatch opens a board that shows why each truck goes where it does.

## The rules
Each rule is either proved for every input, or only tested. The proofs are about the mine's books, which are in whole numbers. They don't cover the picture, the figures as they're printed, or what a click lands on, and none says that the code never panics.

### The blend and the score
These are proved:
- The blend is the exact weighted mix of the loads crushed, both since the start and over the last 24. Each is rounded once, to a hundredth of a percent, and the second is called the *reading*. A mix can't be richer or poorer than every load in it.
- The blend is on target when the reading is within 0.20 points of the target, ends included. Otherwise it's too rich or too poor.
- The score is the percent, rounded down, of the tons crushed whose load left the blend on the target of that moment.

These are only tested:
- A mine opens with no score. Its closing message gives the score and how long it took, in the mine's own time.
- When the blend is off target, the panel names each ore on the other side of the target, with its state.
- Each shovel's share of the digging is set for you, from the target and from how much of its rock lies bare. The shares meet the target when both rich and poor ore can be had, and otherwise the trucks bring what there is.

All the ore is crushed in the end, and it averages 1.24%, so no other target can be held for a whole mine. The foreman gets these scores if the target is set as the mine opens:

| Target | With the stockpiles | With the switch off |
|-|-|-|
| 0.60% | About 54% | 33 to 39% |
| 1.10%, the usual | About 87%, and never off target until the end | About 76% |
| 1.25% | About 96% | About 92% |
| 1.50% | 80 to 86% | 31 to 49% |
| 2.20% | 9 to 19% | Under 5% |

### The stockpiles
A load *spoils* the blend if it would leave the reading over 0.10 points from the target, on its own ore's side of it. The *end* comes when the pit is dug out and no truck carries ore.

These are proved:
- Each of the four ores has a pile, which holds only that ore, and at most 10,000 tons.
- A truck's ore is crushed whole, unless it would spoil the blend, the Stockpiles switch is on and it all fits on its pile. Then it's turned away. At the pile it's all tipped if it still fits, and otherwise it's all sent back to be judged again.
- On their turn, whatever the switch says, the belts feed the crusher 200 tons from one pile, or all that it has. They take the load that leaves the reading nearest the target, and the poorest ore on a tie. Until the end they pass over any that would spoil the blend. They only wait if there's no load that they may feed.
- The mine doesn't close while a pile has ore.

These are only tested:
- A mine opens with empty piles and the switch on. The belts have a turn every 2 seconds of the mine's time.
- A truck is judged at the hopper. One that's turned away drives to its own pile, and the switch doesn't call it back.

### The rock, the trucks and the ramps
These are proved:
- Every ton dug from each layer is in a truck, a heap, a pile or the crusher, so the ledger adds up. No ore is ever on a heap, and no waste in the crusher. In SPEC.md's words, the piles count as heaps.
- No wall is undercut. Each stays 21 meters inside the one above.
- A truck is only sent to a shovel that it can reach and leave, and it keeps that route. It needs an open ramp down each wall, and an open one of at least 60 meters back up each, since a shorter one is too steep for a load. Ramps are measured on the walls as they are then, but a radius under 40 meters counts as 40.
- Of the shovels that have a share and such a route, an empty truck at the tower goes to the one that's furthest behind its share. That counts the tons really dug, and a full load for each truck that's coming. It only goes home if there's no such shovel, or it has been called in.
- A truck no longer counts as coming once its shovel has been removed or has changed layers. It isn't loaded if that shovel is gone, or is now on another layer.
- A shovel fills a truck to the size that it's told, unless its layer has no more rock that may be dug.
- A ramp stands for as long as a truck's trip needs it, even once it's closed. No ramp is built across one that stands.

These are only tested:
- A route is the shortest, which is checked on up to three walls. No truck is sent for rock that's promised to others.
- A truck drives its route, keeps to the ground, and is filled to its own size from its own shovel's layer. Whatever you do, it delivers its load and gets home.
- A closed ramp goes once its trucks are out. You can reopen it by Undo, or by drawing just the same ramp, unless another has taken its place.
- A ramp that loaded trucks may climb is drawn no steeper than 9 meters in 60, give or take 4%, so a new layer only gets its full depth at 40 meters in radius.
- The foreman waits 45 seconds of the mine's time after each order that you give a shovel or a ramp. If a layer needs a shovel and all 14 are out, he takes one from a layer that has several. He finishes the mine at any target, however you've left it.

### Moving a shovel
These are proved:
- Picking a shovel up and carrying it change nothing in the mine. It's put down on the layer that the hint names at that moment. If the hint names none, or the move is given up, nothing changes and the foreman doesn't wait.
- A move never changes how many shovels are out, any shovel's Loaded tons, or any ramp.
- Along its own layer, only the shovel's place changes. On another, no load dug before the move counts toward its Behind.

These are only tested:
- A marker shows where the shovel would go. On a ramp that's the ramp's layer, and on a shovel it's the layer which that one digs.
- It moves at once, paused or not, and gets the message that a new shovel would get there, but never "Every shovel is out".
- Trucks follow it along its own layer. If it leaves, they climb out empty, even if it comes back, and it's then dispatched as a new one would be.
- You give up a move by letting go off the layers or outside the picture, pressing Escape, putting a second finger on the picture, or moving the pointer while the keys carry it. It's also given up if the foreman retires the shovel.
- M picks up nothing where there's no shovel, or while the keys are drawing a ramp. Q does nothing while a shovel is carried, and nor do W, A, S, D, E and M while it's dragged.

### Presses and touches
These are proved:
- Once a press has landed on a shovel, a tap removes that one and changes nothing else in the mine.
- A drag picks that one up, unless the keys have brought out their cursor meanwhile.

These are only tested:
- A click does what the hint promised, and the keys can draw any ramp.
- A press is a tap until it has gone more than 10 pixels, or 4 with a mouse.
- A shovel is all that's drawn of it, and 1.5 pixels beyond, less what rock hides. Trucks in front make no difference. Where shovels overlap, the pointer and the cursor take the front one. Where none is drawn, the nearest has the ground within 9 meters of its middle.
- A press, its hint and its sign keep to their shovel, even if it crawls on or the view moves. If the foreman retires it, the press does nothing.
- A finger sets a slider when it's lifted, or once it has gone 20 pixels more across than up or down. One that scrolls the panel sets nothing.
- Nothing covers the picture's buttons. On a narrow phone the zoom buttons go up a row, and messages stop short of them and scroll, with the newest on top.

What the page shows is only tested too. Tests read its figures, look for each kind of thing in its picture, and check that no label is cut short and no heap hides a pile. Nothing checks how shadows and dust look.

## Known limits
- Nothing is saved, so a reload loses the mine.
- A message that appears under a resting mouse cancels what the keys are doing.
- Pressing M while the mouse is drawing a ramp drops the ramp.
- Holding P down pauses and goes on over and over, and holding R does the same with Ride along.
- A press on clear ground acts on what's under it when it's lifted, even a shovel that has crawled there.
- If the keys are used while a mouse button is held down, letting it go can finish their ramp or their move.
- Phones were only tried in Chromium's emulation.

## The code
It's all in site/src, and world.stet is the place to start. To check a change, run `stet prove --thorough`, and then `stet test --thorough --scripts`.

| Folder | What's in it |
|-|-|
| rules | The books, in whole numbers: the pit, the rock, the ramps, the blend, the shares and the dispatcher |
| mine | The trucks' rounds, the roster of shovels, the mill that feeds the crusher, and the foreman |
| land | The shape of the terraces and the ramps, which follows the books |
| picture | The drawing, in flat ribbons and cut-outs |
| play | What the pointer and the keys are doing, which is all in hand.stet, and where the view is |
| page | The page's state, its panel and its words |

The claims about tons, piles, standing ramps and walls are on types, so they cover any code that's added. The rest are on functions, so a new way to begin a trip, feed the crusher or give an order needs its own. Today's are in haulage.stet, works.stet, mill.stet, world.stet and `words.hint`.

Tests share the helpers in samples.tests for a world, visits.tests for the page and rules/trials.tests for the books. The page's tests are grouped by what the player does, such as pressing, moving or drawing. Spec functions and plain models are kept apart from the code that they check, even where they look like copies.

The page uses Stet's look, icons, dialogs, toasts, tooltips, shortcuts, data table and gestures. It takes just the buttons from extra/zoomable, since the canvas has to be redrawn to stay sharp. It leaves extra/sortable, since a shovel isn't an element, and widgets/range_slider, which has two thumbs. The shares are a bar chart and the totals a list, so they aren't data tables.
