// Which shovel a press takes, as the player sees it on the page. Places are in pixels.
import shading { Vec2, vec2 }
import test_tabs { css, wait }
import ../visits { Visit }
import ./moving { board, paused }

with test_tabs

fn point_at(visit: Visit, at: Vec2) { visit.tab.point_at(css("canvas"), F64(at.x), F64(at.y)) }

// Presses at the first place, and lets go at the last.
fn press(visit: Visit, places: [Vec2]) {
  point_at(visit, places[0])
  visit.tab.pointer_down()
  for place in places[1..] { point_at(visit, place) }
  visit.tab.pointer_up()
  wait(50ms)
}

// The Loaded tons of each of a layer's shovels.
fn loaded_on(rows: [List<Text>], layer: Str) -> List<Text> {
  rows.filter(row => row[0] == layer).map(row => row[2])
}

test "of two shovels that overlap, a click removes the one that shows there" {
  set_time_limit(10m)
  visit = paused()
  (place, tons_left) = each((vec2(235, 358), "4,920"), (vec2(251, 349), "0"))
  press(visit, [vec2(205, 352)])
  press(visit, [place])
  rows = board(visit)
  expect rows.size == 5 and loaded_on(rows, "Azurite") == [tons_left]
}

test "of two shovels that overlap, a drag moves the one in front" {
  set_time_limit(10m)
  visit = paused()
  press(visit, [vec2(205, 352)])
  press(visit, [vec2(235, 358), vec2(400, 160)])
  rows = board(visit)
  expect rows.size == 6 and loaded_on(rows, "Azurite") == ["4,920"]
  expect loaded_on(rows, "Malachite") == ["16,200", "0"]
}
