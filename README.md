# Trucks in the Striped Pit

An open copper mine in the browser, drawn by WebGPU. Haul trucks spiral in and out of a pit that cuts through nine colored layers. Ore goes to the crusher, which wants a steady blend of rich and poor. What would spoil that waits on a stockpile, and you're scored on how well the blend holds. Waste goes to two heaps, where each kind has a tier, so they grow into the pit's stripes upside down. A foreman runs the mine if you only watch. In about half an hour he digs it all, and the pit fills with a lake.

    stet run    # serves it at http://127.0.0.1:8080, for a browser that has WebGPU

## What you can do
- **Click a layer** to place a shovel on it. Click a shovel or a ramp to take it away.
- **Drag a shovel** to move it, along its own layer or to another.
- **Drag along a wall** to draw a ramp. One under 60 meters is too steep for a loaded truck, and only leads down. A ramp and a shovel on the pit's floor open the next layer.
- **Or use the keys.** W, A, S and D move a cursor over the walls, E does what a click does, and Q begins and finishes a ramp. M picks up the shovel at the cursor, and M or E puts it down.
- **Set the crusher's target,** the number of trucks and the speed, or switch the foreman or the stockpiles off. P pauses, and goes on at the speed before the pause. A finger sets a slider when it's lifted, or once it has gone 20 pixels more across than up or down. One that scrolls the panel sets nothing.
- **Point at a stockpile,** or tap it, for its ore and its tons.
- **Zoom in,** ride along with a truck, or open the dispatcher's board to see why each truck goes where it does. On a narrow phone the zoom buttons go up a row. Messages stop short of the buttons, with the newest on top, and any that don't fit can be scrolled to.

A closed ramp gets no new trucks, but stands until those that were sent by it are out. Until then you can reopen it, by Undo or by drawing just the same ramp, but no other ramp can be drawn across it. The foreman waits 45 seconds of the mine's time before he undoes anything of yours. If a layer needs a shovel and all 14 are out, he takes one from a layer that has several. Start over asks first. Nothing is saved, so a reload loses the mine.

## Pressing a shovel
- **A shovel is all that's drawn of it** at that moment, with its arm and bucket, and 1.5 pixels beyond. What rock hides doesn't count, but a truck in front of it makes no difference. Where shovels overlap you get the one in front, and so does the keys' cursor.
- **Where no shovel is drawn,** the nearest one also has the ground within 9 meters of its middle.
- **A press on a shovel keeps to it,** even if it crawls on or the view moves, and so do the hint and the sign. If the foreman retires it meanwhile, the press does nothing.
- **A press is a tap until it has gone more than 10 pixels** from where it began, or 4 with a mouse. After that it's a drag. So a finger that slides up to 10 pixels removes the shovel, and one that slides further moves it.

## Moving a shovel
A shovel that's picked up works on where it stands, while a marker and the hint show where it would go. A move never changes how many shovels are out, any shovel's Loaded tons, or any ramp.

- **Picking up** by M does nothing where there's no shovel, or while the keys are drawing a ramp.
- **Putting it down** on any layer moves it at once, paused or not, to the layer that the hint named. On a ramp that's the ramp's layer, and on a shovel it's the layer which that one digs. It gets the message that a new shovel would get there, but for "Every shovel is out", and the foreman waits his 45 seconds.
- **Giving up** changes nothing, and the foreman doesn't wait. That's letting go off the layers or outside the picture, pressing Escape, putting a second finger on the picture, or moving the pointer while the keys carry it. So is putting down a shovel that the foreman has retired meanwhile.
- **While it's carried,** Q does nothing. While it's dragged, nor do W, A, S, D, E and M.
- **Along its own layer,** its row on the board stays as it was, and the trucks on their way follow it round the bench.
- **On another layer** it keeps its Loaded tons, and starts level as a new shovel does. The trucks that were on their way no longer count as coming, and climb out empty, as if it had been removed. That's so even if it's moved back before they arrive.

## The stockpiles and the score
Each of the four ores has a pile beyond the crusher, of at most 10,000 tons. A mine opens with them empty, and with the Stockpiles switch on. They count as heaps in the spec's rule about tons, but have their own line in the ledger.

- **The reading** is the page's figure for the last 24 loads, so it's rounded to a hundredth of a percent before it's compared with anything.
- **A load spoils the blend** if the reading with it would be over 0.10 points above the target and its ore is richer than the target, or over 0.10 below and its ore is poorer.
- **A truck** is judged at the hopper. If its load would spoil the blend, the switch is on and all of it fits on its ore's pile, it drives on and tips there. Otherwise it's all crushed. No room is kept for a truck on its way, so if another fills the pile first, it goes back to the hopper and is judged again. One that's already on its way isn't called back by the switch.
- **A belt** feeds one load every 2 seconds of the mine's time, whatever the switch says: 200 tons, or all that the pile has. Of the loads that wouldn't spoil the blend, it takes the one that leaves the reading nearest the target, and the poorest ore on a tie. If all would, nothing is fed that time.
- **The end** comes when the pit is dug out and no truck carries ore. The belts then choose among all the piles, and the mine only closes once those are empty.
- **The blend is on target** when the reading is within 0.20 points of the target, ends included. Otherwise the panel says "Too rich" or "Too poor", and names each ore on the other side of the target, with its state.
- **The score** is the percent, rounded down, of the tons crushed since the mine was first shown whose load left the blend on the target of that moment. The closing message gives it, with how long the mine took. That's in the mine's own time, so the speed doesn't change it.

## How steady the blend is
Each shovel's share is set for you, from the target and from how much of its rock lies bare. If only rich or only poor ore can be had, the trucks bring what there is, and the piles hold it back until they're full. All the ore is crushed in the end, and it averages 1.24%, so no other target can be held for a whole mine.

These are the scores if the foreman runs the mine, and the target is set as it opens:

| Target | With the stockpiles | With the switch off |
|-|-|-|
| 0.60% | About 54% | 33 to 39% |
| 1.10%, the usual | About 87%. The blend is never off target until the end | About 76% |
| 1.25% | About 96% | About 92% |
| 1.50% | 80 to 86% | 31 to 49% |
| 2.20% | 9 to 19% | Under 5% |

## The rules
These are **proved.** They're about the mine's books, which are in whole numbers. They don't cover the picture, the figures as they're printed, or what a click, a touch or a key lands on.
- **Every ton dug is in a truck, a heap, a pile or the crusher.** That holds for each layer by itself, and the tons dug are measured from the hole. No ore is ever on a heap, and no waste in the crusher. The ledger's five totals add up.
- **A pile holds only its own ore, and never over 10,000 tons.**
- **The blend is the exact weighted mix of the loads crushed,** from trucks and belts alike, both since the start and over the last 24. Each of those two readings is rounded once, to the nearest hundredth of a percent. A mix can't be richer or poorer than every load in it.
- **A truck's ore is crushed whole, unless it would spoil the blend, the switch is on and it all fits on its pile.** In that case the crusher turns the whole load away. At the pile it's all tipped if it still fits, and otherwise none is. The drive between the two is only tested.
- **When the belts have a turn, they feed the load that leaves the reading nearest the target,** and only wait if there's none that they may feed. Until the end they never spoil the blend. After that, each turn takes some ore while there's any. The mine isn't closed while a pile has ore.
- **Each load that's crushed, from a truck or a belt, is scored by the reading that it leaves,** against the target of that moment. The score is rounded down, and the blend is "on target" just when the reading is within 0.20 points.
- **A truck is only sent to a shovel that it can reach and leave.** Its route has an open ramp down each wall, and an open one of at least 60 meters back up each. They're measured on the walls as they are at that moment, but a wall under 40 meters in radius counts as 40, so that a new layer can be opened. The truck keeps that route for the whole trip.
- **A truck's ramps stand for as long as its trip needs them,** whatever the player or the foreman does, and no ramp is ever built across another that's open or closing.
- **An empty truck at the tower is sent to the shovel that's furthest behind its share,** of those that have a share and such a route. That counts the tons that each has really dug, and a full load for each truck that's coming, unless its shovel has since been removed or has changed layers. The empty truck is only sent home if there's no such shovel, or it has been called in. The shares themselves are only tested.
- **A shovel fills a truck to the size that it's told,** and only leaves it short when its layer has no more rock that may be dug.
- **A move never changes how many shovels are out, any shovel's Loaded tons, or any ramp.** Along its own layer, only the shovel's place changes. On another, it starts level: no load dug before the move counts toward its Behind.
- **A shovel that's put down, by the pointer or the keys, is on the layer that the hint names at that moment.** If the hint names no layer, or the move is given up, the mine and the foreman are just as they were. Picking a shovel up and carrying it don't change them either.
- **Once a press has landed on a shovel, a tap removes that one and changes nothing else in the mine,** wherever it's lifted. A drag picks that one up. Finding the shovel, and that the press lasts until it's lifted or dragged, are only tested.
- **A truck isn't loaded if its shovel has been removed, or is now on another layer.** That its load then comes from its own shovel's layer is only tested.
- **No wall is undercut.** Each stays 21 meters inside the one above, which leaves room for a road.

The claims about sending a truck, and about when it may be loaded, are in haulage.stet, where every trip begins today. The one about filling it is on `Works.load`. Those about what's crushed and scored are on `Works.unload` and `Mill.run_belts`, which are the only ways to the crusher today. Those about a press are on `World.tap` and `World.drag_pointer`. Those about a move are on `World.lift_pointer`, `World.press_key` and `words.hint`. Those about tons, piles, standing ramps and walls are on types, so they cover any code that's added.

These are **only tested:**
- That a truck drives the route that it was given, stays within a meter of the ground, and is loaded by the shovel that it was sent to, which is told its right size. After random changes to the ramps and shovels, every truck still delivers its load and gets home, and every closed ramp goes.
- That a ramp that trucks may climb is drawn no steeper than 9 meters in 60, give or take 4% for the pit's outline. A new layer's cut only gets its full depth at 40 meters in radius.
- That the shares meet the target when both rich and poor ore can be had, and that no truck is sent for rock that's promised to others. The table above comes from tests that run whole mines, and check each load against a plain model of the spoiling rule and the score.
- That the belts have a turn every 2 seconds and none while paused, that a mine opens with empty piles and no score, and how long it took.
- That a truck that's turned away drives round the crusher to its own pile, and that no heap touches or hides a pile in a mine that the foreman digs.
- That routes are the shortest, on up to three walls.
- That the foreman waits for you, and that he finishes the mine: at all 33 targets and from random shovels and ramps if loads are delivered at once, and at those five with trucks on the road.
- That a click does what the hint promised, and that the keys can draw any ramp.
- Which shovel a click, a drag or M takes. That's checked against the painted pieces of random crowds of shovels, at any swing and zoom, and against the GPU's own pixels for the five that a mine opens with. The 10 pixel limit of a finger's tap is tested too.
- That scrolling the panel sets nothing, from any control that's in view on three phones, and that neither a button nor a message covers the picture's buttons, in 21 sizes of window. The phones are Chromium's touch emulation.
- Which layer is under the pointer, that the hint on the screen keeps up while the view moves, and that Escape, a second finger and an interrupted touch give up a move.
- That a moved shovel is drawn at its new place at once, gets the same message as a new one, and on another layer is then dispatched as a new one would be. Trucks follow it along its own layer, and otherwise climb out empty, even if it comes back.
- What the page shows. Tests read its figures, and look in its picture for the layers, tiers, ramps, trucks, loads, shovels, signs, the marker of a move, buildings, the malachite's pile and belt, trees, lamps and lake. They check that no label of the panel or the board is cut short at 1200, 390 or 320 pixels wide. Nothing checks how shadows and dust look.

No proof says that the code never panics. Indexes and arithmetic that the compiler can't prove safe are checked as it runs.

The gate is `stet prove --thorough`, and then `stet test --thorough --scripts`.

## Known limits
- A message that appears under a resting mouse cancels what the keys are doing.
- Pressing M while the mouse is drawing a ramp drops the ramp.
- Holding P down pauses and goes on over and over, and holding R does the same with Ride along.
- If the keys are used while a mouse button is held down, letting it go can finish their ramp or their move.
- A press on clear ground acts on what's under it when it's lifted, even a shovel that has crawled there.
- Phones were only tried in Chromium's emulation.

## The code
It's all in site/src. Start with world.stet.

| Folder | What's in it |
|-|-|
| rules | The books, in whole numbers: the pit, the rock, the ramps, the blend, the belts, the score and the dispatcher |
| mine | The trucks' rounds, the shovels and the foreman |
| land | The shape of the terraces, which follows the books |
| picture | The drawing. It's flat ribbons and cut-outs, painted from low to high and from far to near |
| play | What the pointer and the keys do, and where the view is |
| page | The page's state, its panel and its words |

The page uses Stet's look, icons, dialogs, toasts, tooltips, shortcuts, data table and gestures. Of extra/zoomable it uses just the buttons, since that scales an element, and the canvas has to be redrawn to stay sharp. A shovel is dragged by gestures and not extra/sortable, which puts elements in order, since it's only drawn on the canvas. The sliders are the browser's own, since widgets/range_slider has two thumbs. The layers' shares are a bar chart, and the five totals a list, so they aren't data tables.
