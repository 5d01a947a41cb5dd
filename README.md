# Trucks in the Striped Pit

An open copper mine in the browser, drawn by WebGPU. Haul trucks spiral in and out of a pit that cuts through nine colored layers. Ore goes to the crusher, which wants a steady blend of rich and poor. Waste goes to two heaps, where each kind has a tier, so they grow into the pit's stripes upside down. A foreman runs the mine if you only watch. In about half an hour he digs it all, and the pit fills with a lake.

    stet run    # serves it at http://127.0.0.1:8080, for a browser that has WebGPU

## What you can do
- **Click a layer** to place a shovel on it. Click a shovel or a ramp to take it away.
- **Drag along a wall** to draw a ramp. One under 60 meters is too steep for a loaded truck, and only leads down. A ramp and a shovel on the pit's floor open the next layer.
- **Set the crusher's target,** the number of trucks and the speed, or switch the foreman off.
- **Zoom in,** ride along with a truck, or open the dispatcher's board to see why each truck goes where it does.

Each shovel's share is set for you, from the target and from how much of its rock lies bare. If only rich or only poor ore can be had, the crusher gets what there is, as it does near the end of every mine. A closed ramp gets no new trucks, but stands until those that were sent by it are out. The foreman waits 45 seconds of the mine's time before he undoes anything of yours. Nothing is saved.

## The rules
These are **proved,** in site/src/rules:
- **Every ton dug is in a truck, a heap or the crusher.** That holds for each layer by itself, and the tons dug are measured from the hole. No ore is ever on a heap, and no waste in the crusher. Other modules can only move rock through `Stock`, so they can't break this.
- **The blend is the exact weighted mix of the delivered loads,** both since the start and over the last 24. Its grade is rounded once, to the nearest part per million, and can't be richer or poorer than every load in it.
- **The dispatcher never picks a shovel that a truck can't reach and leave.** Its route has an open ramp down each wall, and an open one of at least 60 meters back up each.
- **Of the shovels that have a share and such a route, it picks one that's furthest behind its share,** counting the trucks on their way. It only picks none if there is none.
- **No wall is undercut.** Each stays 21 meters inside the one above, which leaves room for a road.

These are **only tested:**
- That the dispatcher is told of the right trucks, that ramps are measured correctly, and that a truck drives the route that it was given. After random changes to the ramps and shovels, every truck still delivers its load and gets home.
- That the shares meet the target, and that the blend stays within 0.2 points of the usual 1.1% for most of a mine's life when loads are delivered at once, and for three minutes with trucks on the road.
- That routes are the shortest, and that the foreman finishes the mine at any target.
- What the page shows. Tests read its figures, and look in its picture for the layers, tiers, ramps, trucks, loads, shovels, signs, buildings, trees, lamps and lake. Nothing checks how shadows and dust look.

The gate is `stet prove --thorough`, and then `stet test --thorough --scripts`.

## The code
It's all in site/src. Start with world.stet.

| Folder | What's in it |
|-|-|
| rules | The books, in whole numbers: the pit, the rock, the ramps, the blend and the dispatcher |
| mine | The trucks' rounds, the shovels and the foreman |
| land | The shape of the terraces, which follows the books |
| picture | The drawing. It's flat ribbons and cut-outs, painted from low to high and from far to near |
| play | What the pointer does, and where the view is |
| page | The page's state, its panel and its words |

The page uses Stet's look, icons, dialogs, toasts, tooltips, shortcuts, data table and gestures. Of extra/zoomable it uses just the buttons, since that scales an element, and the canvas has to be redrawn to stay sharp. The layers' shares are a bar chart, and the four totals a list, so they aren't data tables.
