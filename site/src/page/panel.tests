import shading { Vec3 }
import test_tabs { BrowserTab, css, wait }
import ../land/layout
import ../land/roadway
import ../rules/dispatch { Share }
import ../samples { on_wall, pixel_of }
import ../visits { Visit, open, open_paused }

with test_tabs

fn hurry(visit: Visit, time: Duration) {
  visit.tab.click("8×")
  visit.skip(time / 8)
}

test "the figures on the page are those in the mine's books" {
  set_time_limit(10m)
  visit = open(1280, 800)
  (tab, stock) = (visit.tab, visit.twin.mine.works.stock)

  // This works the grades out afresh, from the loads.
  (all, last) =
    (stock.crusher.delivered, stock.crusher.delivered[stock.crusher.delivered.size - 24..])
  for (target, loads) in [("#total-grade", all[..]), ("#grade", last)] {
    copper = loads.sum(load => F64(load.tons) * (if load.level == 1 { 0.5 } else { 2.4 }))
    expect tab.texts(css(target)) == ["{(copper / F64(loads.sum(load => load.tons))).to_fixed(2)}%"]
  }

  Tonnage { in_trucks, in_heaps, in_piles, crushed, dug } = visit.ledger()
  expect in_trucks == stock.beds.sum(bed => bed.tons) and crushed == all.sum(load => load.tons)
  expect in_trucks > 0 and in_piles == 0 and in_trucks + in_heaps + crushed == dug
  expect tab.texts(css(".strata .name"))[..4] == ["Sandstone", "Malachite", "Red clay", "Azurite"]
  expect tab.texts(css(".strata small"))[..4] == ["waste", "0.50%", "waste", "2.40%"]
  expect tab.texts(css(".share"))[5..] == ["buried", "buried", "buried", "buried"]
  expect 98 <= visit.numbers(".share").sum() <= 102
  expect tab.has_text(css("#depth"), "45 m deep")
}

test "the foreman deepens the pit, and the tons still add up" {
  set_time_limit(10m)
  visit = open(1280, 800)
  tab = visit.tab
  hurry(visit, 4m)
  expect tab.has_text(css("#depth"), "53 m deep") and tab.is_visible("34 trucks")

  Tonnage { in_trucks, in_heaps, in_piles, crushed, dug } = visit.ledger()
  expect in_trucks + in_heaps + in_piles + crushed == dug and dug > 75_000

  visit.start_over()
  expect tab.has_text(css("#depth"), "45 m deep") and tab.is_visible("30 trucks")
}

test "without the foreman no layer is opened, and the blend follows the target" {
  set_time_limit(10m)
  visit = open(1280, 800)
  tab = visit.tab
  tab.click("Foreman")
  tab.type("Target grade", "7000")
  hurry(visit, 4m)
  expect tab.is_visible("Target 0.70%") and 60 <= visit.numbers("#grade")[0] <= 80
  expect tab.has_text(css("#depth"), "45 m deep")
}

test "nothing is dug while the mine is paused, or once its trucks are called in" {
  set_time_limit(10m)
  visit = open(1280, 800)
  tab = visit.tab
  tab.click("Pause")
  before = visit.ledger()
  wait(3s)
  expect visit.ledger() == before

  tab.type("Trucks", "0")
  hurry(visit, 2m)
  after = visit.ledger()
  expect after.in_trucks == 0 and after.dug > before.dug
}

test "the dispatcher's board marks the shovel that's furthest behind" {
  set_time_limit(10m)
  visit = open_paused()
  (tab, mine) = (visit.tab, visit.twin.mine)
  tab.press("b")
  expect visit.numbers(".board tbody td:nth-child(3)")
    == mine.works.roster.posts.map(post => post.loaded_tons)
  expect visit.numbers(".board tbody td:nth-child(4)").sum()
    == mine.errands().sum(errand => errand.tons)

  (names, behind) = (
    tab.texts(css(".board tbody tr > :first-child")),
    visit.numbers(".board tbody td:nth-child(5)"),
  )
  expect names.size == 5 and behind.size == 5 and behind.min() != behind.max()
  for row, name in names {
    expect name.ends_with("next") == (behind[row] == behind.max())
  }

  tab.click("Close")
  tab.click("How to play")
  expect tab.has_text(css("dialog"), "Stockpiles.") and tab.has_text(css("dialog"), "Your score")
  expect tab.has_text(css("dialog"), "Drag a shovel to move it")
  expect tab.is_visible("Pick up a shovel, or put it down")
  expect tab.is_visible("Ride along with a truck") and tab.is_focused(css("dialog h2"))
}

test "one stray click on Start over doesn't throw the mine away" {
  set_time_limit(10m)
  tab = open(1280, 800).tab
  tab.type("Trucks", "12")
  tab.click("Start over")
  expect tab.is_visible("12 trucks")

  tab.click("Keep this one")
  expect tab.is_visible("12 trucks") and not tab.is_visible("Keep this one")
}

test "Start over brings back the foreman, the usual target and the whole view, but stays paused" {
  set_time_limit(10m)
  visit = open_paused()
  tab = visit.tab
  tab.click("Foreman")
  tab.type("Target grade", "15000")
  tab.click("Zoom in")
  expect not tab.is_checked("Foreman") and tab.is_visible("Target 1.50%")
  expect tab.is_enabled("Zoom out")

  visit.start_over()
  expect tab.is_checked("Foreman") and tab.is_visible("Target 1.10%")
  expect tab.is_disabled("Zoom out") and is_pressed(tab, "Pause")
}

test "the bars of two large shares are in proportion" {
  set_time_limit(10m)
  visit = open_paused()
  (tab, mine) = (visit.tab, visit.twin.mine)
  visit.click(roadway.center_line(mine.land, mine.works.roads.ramps[2])[16])
  wait(2s)

  [first, second] = visit.numbers(".share") else panic("the layers below are cut off")
  heights = [1, 2].map(nth => tab.bounding_box(css(".strata li:nth-child({nth}) .bar div")).height)
  expect first > 40 and second > first + 4
  expect (heights[1] / heights[0] - F64(second) / F64(first)).abs() < 0.05
}

test "the chart tells a blend of 2.7% from one of 3.0%" { expect chart_y(30_000) < chart_y(27_000) }

test "any two layers' bars are in proportion to their shares, and fit" (shares: [Share; 3]) {
  all = shares.map(share => LayerReport { level: 0, status: :working, share })
  (first, second) = (bar_height(all[0], all), bar_height(all[1], all))
  expect (first * F64(shares[1]) - second * F64(shares[0])).abs() < 0.001
  expect 0 <= first <= 64 and (first > 0) == (shares[0] > 0)
}

test "of any two blends that the rock can make, the richer is higher on the chart" {
  richest = layers.map(layer => layer.grade).max() else 0
  for grade in 0..richest { expect 100 >= chart_y(grade) > chart_y(grade + 1) >= 0 }
}

test "the panel warns of a blend that's off target, and names the ores that would mend it" {
  set_time_limit(10m)
  visit = open_paused(1200, 800)
  tab = visit.tab
  picture = tab.bounding_box(css("canvas"))
  expect visit.text_of("#verdict") == "On target" and visit.text_of("#remedies") == ""

  tab.type("Target grade", "15000")
  expect visit.text_of("#verdict") == "Too poor"
  expect visit.text_of("#remedies") == "Azurite working, Bornite buried"
  expect tab.bounding_box(css("canvas")) == picture

  tab.type("Target grade", "8000")
  expect visit.text_of("#verdict") == "Too rich"
    and visit.text_of("#remedies") == "Malachite working"
}

test "the switch keeps the piles empty, and Start over resets it, the piles and the score" {
  set_time_limit(10m)
  visit = open(1280, 800)
  (tab, is_on) = (visit.tab, each(true, false))
  expect tab.is_checked("Stockpiles") and visit.text_of("#score") == "none"
  if not is_on { tab.click("Stockpiles") }

  // The malachite that's already on its way is too poor for this.
  tab.type("Target grade", "22000")
  hurry(visit, 40s)
  Tonnage { in_trucks, in_heaps, in_piles, crushed, dug } = visit.ledger()
  expect (in_piles > 0) == is_on and in_trucks + in_heaps + in_piles + crushed == dug
  expect tab.is_checked("Stockpiles") == is_on and visit.text_of("#score") == "0%"

  tab.click("Pause")
  visit.start_over()
  expect tab.is_checked("Stockpiles") and visit.text_of("#score") == "none"
  expect visit.ledger().in_piles == 0
}

fn is_pressed(tab: BrowserTab, button: Str) -> Bool {
  tab.attribute(button, "aria-pressed") == "true"
}

test "P goes on at the speed before the pause, however it was paused" {
  set_time_limit(10m)
  tab = open(1280, 800).tab
  tab.click("8×")
  tab.press("p")
  expect is_pressed(tab, "Pause")
  tab.press("p")
  expect is_pressed(tab, "8×")

  tab.press("2")
  tab.click("Pause")
  tab.click("Pause")
  tab.press("p")
  expect is_pressed(tab, "3×")
}

test "the board has commas, and leaves the crusher, the piles and the score in view" {
  set_time_limit(10m)
  visit = open_paused()
  tab = visit.tab
  tab.press("b")
  wait(1s)
  expect tab.texts(css(".board tbody td:nth-child(3)"))[0] == "24,280"

  (board, close) = (tab.bounding_box(css(".board")), tab.bounding_box("Close"))
  expect board.x + board.width < F64(pixel_of(visit.twin, Vec3.of(layout.hopper_stop, 0)).x)
  expect board.y + board.height < close.y + close.height + 30.0

  // With every shovel out, it has a row for each and still stops short of the panel.
  tab.click("Close")
  for bearing in 0..9 { visit.click(on_wall(visit.twin, 1, 36 + F32(bearing))) }
  tab.press("b")
  wait(1s)
  expect tab.count(css(".board tbody tr")) == 14
  expect not tab.bounding_box(css(".board")).overlaps(tab.bounding_box(css(".panel")))
}

test "a share that rounds to nothing is shown as under 1%" {
  set_time_limit(10m)
  visit = open_paused()
  tab = visit.tab

  // At this target the azurite has a share of about 2%, which these shovels have to split.
  tab.type("Target grade", "6000")
  for bearing in 0..6 { visit.click(on_wall(visit.twin, 3, 33 + F32(bearing) * 2)) }
  tab.press("b")
  wait(1s)
  shares = tab.texts(css(".board tbody td:nth-child(2)"))
  expect shares.has("<1%") and not shares.has("0%")
}

test "no label is cut short at 1200 pixels wide, or on a phone" {
  set_time_limit(10m)
  tab = open_paused(each(1200, 390, 320), 800).tab
  tab.type("Target grade", "15000")
  for part in ["html", ".panel", ".panel section", ".strata li", ".strata .name", ".ledger dl"] {
    expect not tab.overflows_horizontally(css(part))
  }

  tab.press("b")
  wait(1s)
  (board, table) = (tab.bounding_box(css(".board")), tab.bounding_box(css(".board table")))
  expect table.x >= board.x and table.x + table.width <= board.x + board.width - 10.0
  expect not tab.overflows_horizontally(css(".board td"))
    and not tab.overflows_horizontally(css(".board th"))
}
