// Which shovel a press takes, as the player sees it on the page. Places are in pixels.
import shading { Vec2, vec2 }
import test_tabs { css, wait }
import ../visits { Visit }
import ./moving { board, hint, paused, toasts }

with test_tabs

fn point_at(visit: Visit, at: Vec2) { visit.tab.point_at(css("canvas"), F64(at.x), F64(at.y)) }

// Presses at the first place, and lets go at the last.
fn press(visit: Visit, places: [Vec2]) {
  point_at(visit, places[0])
  visit.tab.pointer_down()
  for place in places[1..] { point_at(visit, place) }
  visit.tab.pointer_up()
  wait(50ms)
}

// The Loaded tons of each of a layer's shovels.
fn loaded_on(rows: [List<Text>], layer: Str) -> List<Text> {
  rows.filter(row => row[0] == layer).map(row => row[2])
}

test "of two shovels that overlap, a click removes the one that shows there" {
  set_time_limit(10m)
  visit = paused()
  (place, tons_left) = each((vec2(235, 358), "4,920"), (vec2(251, 349), "0"))
  press(visit, [vec2(205, 352)])
  press(visit, [place])
  rows = board(visit)
  expect rows.size == 5 and loaded_on(rows, "Azurite") == [tons_left]
}

test "of two shovels that overlap, a drag moves the one in front" {
  set_time_limit(10m)
  visit = paused()
  press(visit, [vec2(205, 352)])
  press(visit, [vec2(235, 358), vec2(400, 160)])
  rows = board(visit)
  expect rows.size == 6 and loaded_on(rows, "Azurite") == ["4,920"]
  expect loaded_on(rows, "Malachite") == ["16,200", "0"]
}

test "a shovel is dragged by its arm" {
  set_time_limit(10m)
  visit = paused()
  point_at(visit, vec2(236, 333))
  expect hint(visit).starts_with("A shovel on the azurite")

  press(visit, [vec2(236, 333), vec2(260, 280), vec2(320, 220), vec2(400, 160)])
  expect loaded_on(board(visit), "Malachite") == ["16,200", "4,920"]
  expect visit.tab.texts(css(".share"))[3] == "no shovel"

  // A ramp would have run this way.
  point_at(visit, visit.pixel_of(visit.on_wall(3, 31)))
  expect hint(visit) == "Azurite, 2.40% copper. Click for a shovel, or drag for a ramp."
}

test "a click on a shovel's elbow removes it, and leaves the ramp or the ground behind it alone" {
  set_time_limit(10m)
  visit = paused()
  (zooms, elbow, layer) = each((0, vec2(129, 357), "Malachite"), (4, vec2(783, 531), "Sandstone"))
  for _ in 0..zooms { visit.tab.click("Zoom in") }
  press(visit, [elbow])
  rows = board(visit)
  expect rows.size == 4 and loaded_on(rows, layer).is_empty()
  expect toasts(visit) == "" and not visit.tab.has_text(css(".strata"), "cut off")
}
