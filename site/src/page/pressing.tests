// A press of the pointer, until it has placed a shovel, removed one or picked one up: which shovel
// it takes, and whether it's a tap or a drag.
import shading { Rgb, Vec3, floor, vec2 }
import test_tabs { css, wait }
import ../picture/machines
import ../samples { body_of, body_on, on_wall, pixel_of, shovel_at, shovel_on }
import ../visits { Visit, open_paused }
import ./words

with test_tabs

// The Loaded tons of each of a layer's shovels.
fn loaded_on(rows: [List<Text>], layer: Str) -> List<Text> {
  rows.filter(row => row[0] == layer).map(row => row[2])
}

test "a click puts a shovel on the layer under the pointer, and another removes it" {
  set_time_limit(10m)
  visit = open_paused(1100, 700)
  expect visit.hint() == words.instructions
  body = body_of(visit.twin, shovel_on(1, 38))

  visit.point_at(on_wall(visit.twin, 1, 38))
  expect visit.hint() == "Malachite, 0.50% copper. Click for a shovel, or drag for a ramp."
  visit.click(on_wall(visit.twin, 1, 38))
  visit.draw()
  expect visit.shows(body, machines.shovel_paint)

  visit.point_at(body)
  expect visit.hint()
    == "A shovel on the malachite, with 0 trucks on the way. Click to remove it, or drag to move it."
  visit.click(body)
  visit.point_at(Vec3.zero())
  visit.draw()
  expect not visit.shows(body, machines.shovel_paint)
}

test "of two shovels that overlap, a click removes the one that shows there" {
  set_time_limit(10m)
  visit = open_paused()
  (place, tons_left) = each((vec2(235, 358), "4,920"), (vec2(251, 349), "0"))
  visit.click_pixel(vec2(205, 352))
  wait(50ms)
  visit.click_pixel(place)
  rows = visit.board()
  expect rows.size == 5 and loaded_on(rows, "Azurite") == [tons_left]
}

test "of two shovels that overlap, a drag moves the one in front" {
  set_time_limit(10m)
  visit = open_paused()
  visit.click_pixel(vec2(205, 352))
  wait(50ms)
  visit.drag_pixels([vec2(235, 358), vec2(400, 160)])
  rows = visit.board()
  expect rows.size == 6 and loaded_on(rows, "Azurite") == ["4,920"]
  expect loaded_on(rows, "Malachite") == ["16,200", "0"]
}

test "a shovel is dragged by its arm" {
  set_time_limit(10m)
  visit = open_paused()
  visit.point_at_pixel(vec2(236, 333))
  expect visit.hint().starts_with("A shovel on the azurite")

  visit.drag_pixels([vec2(236, 333), vec2(260, 280), vec2(320, 220), vec2(400, 160)])
  expect loaded_on(visit.board(), "Malachite") == ["16,200", "4,920"]
  expect visit.tab.texts(css(".share"))[3] == "no shovel"

  // A ramp would have run this way.
  visit.point_at(on_wall(visit.twin, 3, 31))
  expect visit.hint() == "Azurite, 2.40% copper. Click for a shovel, or drag for a ramp."
}

test "a click on a shovel's elbow removes it, and leaves the ramp or the ground behind it alone" {
  set_time_limit(10m)
  visit = open_paused()
  (zooms, elbow, layer) = each((0, vec2(129, 357), "Malachite"), (4, vec2(783, 531), "Sandstone"))
  for _ in 0..zooms { visit.tab.click("Zoom in") }
  visit.click_pixel(elbow)
  rows = visit.board()
  expect rows.size == 4 and loaded_on(rows, layer).is_empty()
  expect visit.messages() == "" and not visit.tab.has_text(css(".strata"), "cut off")
}

// A shadow takes at most half of the light, and as much of each color.
fn is_more_than_shadow(seen: Rgb, ground: Rgb) -> Bool {
  lights = [seen.r / ground.r, seen.g / ground.g, seen.b / ground.b]
  (least, most) = (lights.min() else 1, lights.max() else 1)
  least < 0.6 or most > 1.1 or most - least > 0.15
}

test "each pixel that a shovel really paints gives that shovel, on a phone too" {
  set_time_limit(10m)
  (width, step) = each((390, 1), (1280, 3))
  var visit = open_paused(width, 800)

  // The ground and the view settle even while the mine is paused.
  visit.skip(5s)
  for _ in 0..20 { _ = visit.twin.advance(0.25, 0) }
  var world = copy visit.twin
  middles = world.mine.shovels.map(shovel => pixel_of(world, body_of(world, shovel)).map(floor))
  pixels = middles
    .flat_map(
      middle => List.filled_by(
        21 * 21,
        k => middle + vec2(F32(k % 21 - 10), F32(k / 21 - 10)) * F32(step),
      )
    )
    .filter(at => at.x >= 0)
  visit.draw()
  with_shovels = pixels.map(at => visit.color_at_pixel(at))

  for middle in middles {
    visit.click_pixel(middle)
    wait(50ms)
  }

  visit.point_at_pixel(vec2(F32(width) - 5, 200))
  visit.draw()
  var painted = 0
  for nth, at in pixels {
    if not is_more_than_shadow(with_shovels[nth], visit.color_at_pixel(at)) { continue }
    painted += 1
    expect shovel_at(edit world, at) is not none
  }

  expect painted > 200
}

// Slides a finger from the middle of the azurite's shovel.
fn nudge(visit: Visit, right: F64, down: F64) {
  visit.tab.finger_down(css("canvas"), 75.0, 219.0)
  visit.tab.finger_move(css("canvas"), 75.0 + right, 219.0 + down)
  visit.tab.finger_up()
}

// Each row's layer and its Loaded tons.
fn loaded_tons(visit: Visit) -> List<(Text, Text)> { visit.board().map(row => (row[0], row[2])) }

test "a finger that slides a few pixels off a shovel has still tapped it" {
  set_time_limit(10m)
  visit = open_paused(390, 800, is_phone: true)
  (right, down) = each((-6.0, 0.0), (-10.0, 0.0), (0.0, -8.0))
  nudge(visit, right, down)
  expect visit.shovels() == ["Sandstone", "Malachite", "Red clay", "Chalk"]
}

test "a finger on a shovel removes it if it goes up to 10 pixels, and otherwise only moves it" {
  set_time_limit(10m)
  visit = open_paused(390, 800, is_phone: true)
  before = loaded_tons(visit)
  others = before.filter(row => row.0 != "Azurite")
  (right, down) = each((-1.0, 0.0), (1.0, 0.0), (0.0, -1.0), (0.0, 1.0))
  for pixels in [0.0, 6.0, 10.0, 11.0, 15.0] {
    nudge(visit, right * pixels, down * pixels)
    after = loaded_tons(visit)
    if pixels <= 10.0 {
      expect after == others
    } else {
      expect after.map(row => row.1) == before.map(row => row.1)
        and others.all(row => after.has(row))
    }

    expect not visit.tab.has_text(css(".strata"), "cut off") and not visit.tab.is_visible("Undo")
    visit.start_over()
    wait(500ms)
  }
}

test "a mouse on a shovel removes it if it goes up to 4 pixels, and otherwise only moves it" {
  set_time_limit(10m)
  visit = open_paused()
  if each(true, false) {
    visit.drag_pixels([vec2(249, 350), vec2(253, 350)])
    expect visit.shovels() == ["Sandstone", "Malachite", "Red clay", "Chalk"]
  } else {
    before = visit.board()
    visit.drag_pixels([vec2(249, 350), vec2(254, 350)])
    expect visit.board() == before and before.size == 5
  }
}

test "the right button neither removes a shovel nor places one" {
  set_time_limit(10m)
  visit = open_paused()
  before = visit.board()
  for (pixel, aim) in [(vec2(249, 350), "A shovel on the azurite"), (vec2(400, 160), "Malachite")] {
    visit.point_at_pixel(pixel)
    expect visit.hint().starts_with(aim)
    visit.tab.right_click(css("canvas"))
  }

  expect visit.messages() == "" and visit.board() == before
}

type Meanwhile = crawl | pan | escape

test "a click removes the shovel that was pressed, as the hint says, whatever moves meanwhile" {
  set_time_limit(10m)
  visit = open_paused()
  (tab, body) = (visit.tab, vec2(646, 361))
  tab.click("Foreman")
  tab.focus(css("canvas"))
  visit.hold_pixels([body])
  match each(Meanwhile.crawl, :pan, :escape) {
    :crawl => {
      tab.press("3")
      visit.skip(5s)
      tab.press("p")
    }
    :pan => tab.press("left")
    :escape => for key in ["escape", "left"] { tab.press(key) }
  }

  wait(300ms)
  expect visit.hint().starts_with("A shovel on the sandstone")
  tab.pointer_up()
  expect visit.shovels() == ["Malachite", "Red clay", "Azurite", "Chalk"]
}

test "a drag picks up the shovel that was pressed, though it has crawled on since" {
  set_time_limit(10m)
  visit = open_paused()
  visit.hold([body_on(visit.twin, 0)])
  visit.tab.press("3")
  visit.skip(5s)
  visit.tab.press("p")
  visit.point_at(on_wall(visit.twin, 2, 38))
  expect visit.hint().starts_with("Let go to put the shovel on the")
  visit.tab.pointer_up()
  expect visit.shovels_on("Sandstone") == 0
}
