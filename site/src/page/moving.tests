// Where a shovel goes once the pointer has picked it up, and what gives up the move.
import shading { Vec3, vec3 }
import test_tabs { css, wait }
import ../land/land { tier_index }
import ../land/layout
import ../land/roadway { center_line }
import ../picture/machines
import ../picture/markers
import ../rules/compass { Sector, turned }
import ../rules/geology { Level }
import ../samples { body_of, body_on, on_wall, pixel_of, shovel_on }
import ../visits { Visit, number_in, open_paused }

with test_tabs

fn standing_at(visit: Visit, level: Level, sector: Sector) -> Vec3 {
  shovel_on(level, sector).place(visit.twin.mine.land)
}

fn body_at(visit: Visit, level: Level, sector: Sector) -> Vec3 {
  body_of(visit.twin, shovel_on(level, sector))
}

fn place_on_malachite(visit: Visit, sector: Sector) -> Vec3 {
  visit.click(on_wall(visit.twin, 1, F32(sector)))
  wait(50ms)
  body_at(visit, 1, sector)
}

fn figures(visit: Visit) -> List<Text> {
  visit.tab.texts(css(".ledger dd, #grade, #total-grade, #score"))
}

test "a shovel is dragged to another layer, and stands where it was until it's let go" {
  set_time_limit(10m)
  visit = open_paused()
  (before, body) = (figures(visit), place_on_malachite(visit, 38))
  visit.hold([body, on_wall(visit.twin, 3, 40)])
  expect visit.hint() == "Let go to put the shovel on the azurite."
  visit.draw()
  expect visit.shows(body, machines.shovel_paint)
  expect not visit.shows(body_at(visit, 3, 40) + vec3(2, 0, 0), machines.shovel_paint)
  expect visit.shows(standing_at(visit, 3, 40), markers.landing)

  visit.tab.pointer_up()
  visit.point_at(Vec3.zero())
  visit.draw()
  expect visit.shows(body_at(visit, 3, 40) + vec3(2, 0, 0), machines.shovel_paint)
  expect not visit.shows(body, machines.shovel_paint) and visit.messages() == ""
  expect visit.shovels() == ["Sandstone", "Malachite", "Red clay", "Azurite", "Azurite", "Chalk"]
  expect figures(visit) == before and before.size == 8

  // A ramp would have begun under the shovel, and run this way.
  for level in [1, 2] {
    visit.point_at(on_wall(visit.twin, level, 39))
    expect visit.hint().ends_with("or drag for a ramp.")
  }
}

test "a shovel that's dragged along its own layer keeps its row, and goes on loading" {
  set_time_limit(10m)
  visit = open_paused()
  (before, opposite) = (visit.board(), turned(visit.twin.mine.works.roster.posts[0].sector, 24))
  visit.drag([body_on(visit.twin, 0), visit.twin.mine.land.wall(0).point(F32(opposite), -4, 0)])
  visit.point_at(Vec3.zero())
  visit.draw()

  // It's seen from the side here, with its cab's glass in front of its roof.
  expect visit.shows(standing_at(visit, 0, opposite) + vec3(0, 0, 3), machines.shovel_paint)
  expect visit.board() == before and before[0][2] == "24,280"

  visit.tab.click("1×")
  visit.skip(30s)
  expect (number_in(visit.board()[0][2]) else 0) > 24_280
}

test "a shovel that's dragged to the pit's floor is cut off, and the player is told" {
  set_time_limit(10m)
  visit = open_paused()
  visit.drag([place_on_malachite(visit, 38), on_wall(visit.twin, 5, 0)])
  expect visit.messages()
    .starts_with("No truck will come until each wall down to here has a ramp that it can climb.")
  expect visit.tab.texts(css(".share"))[5] == "cut off"
}

test "letting go off the layers, or after Escape, changes nothing, and a click still removes" {
  set_time_limit(10m)
  visit = open_paused()
  (tab, body, before) = (visit.tab, body_on(visit.twin, 3), visit.board())
  heap = visit.twin.mine.land.rings[tier_index(1, 0)].point(12, 2, 0.5)
  for place in [vec3(-10, 110, 0), heap, Vec3.of(layout.pile_center(3), 3)] {
    visit.hold([body, place])
    expect visit.hint() == "Drag the shovel onto a layer, or let go to leave it where it is."
    tab.pointer_up()
    expect visit.messages() == "" and visit.board() == before
  }

  for last_place in [on_wall(visit.twin, 4, 30), body] {
    visit.hold([body, on_wall(visit.twin, 4, 36)])
    expect visit.hint() == "Let go to put the shovel on the chalk."
    tab.press("escape")
    visit.point_at(last_place)
    tab.pointer_up()
    expect visit.messages() == "" and visit.board() == before
  }

  // Zooming out is only on offer once the view has been moved.
  expect tab.is_disabled("Zoom out")
  visit.point_at(body)
  expect visit.hint().starts_with("A shovel on the azurite")
  visit.click(body)
  expect visit.shovels_on("Azurite") == 0
}

test "with every shovel out, one can be dragged onto a ramp, which stays open" {
  set_time_limit(10m)
  visit = open_paused()
  bodies = List.filled_by(9, nth => place_on_malachite(visit, 36 + nth))
  ramp = center_line(visit.twin.mine.land, visit.twin.mine.works.roads.ramps[2])
  expect visit.board().size == 14

  visit.drag([bodies[4], ramp[16]])
  expect visit.messages() == "" and visit.shovels_on("Red clay") == 2 and visit.board().size == 14
  visit.point_at(ramp[32])
  expect visit.hint().ends_with("Click to close it.")
}

test "a finger drags a shovel too, unless a second joins it or the touch is interrupted" {
  set_time_limit(10m)
  visit = open_paused()
  (tab, canvas) = (visit.tab, css("canvas"))
  (from, to) =
    (pixel_of(visit.twin, body_on(visit.twin, 3)), pixel_of(visit.twin, on_wall(visit.twin, 1, 38)))
  for ending in ["pinch", "interrupt", "lift"] {
    tab.finger_down(canvas, F64(from.x), F64(from.y))
    tab.finger_move(canvas, F64(to.x), F64(to.y))
    expect visit.hint() == "Let go to put the shovel on the malachite."
    if ending == "pinch" {
      tab.finger_down(canvas, F64(from.x), F64(from.y), finger: 2)
      tab.finger_up(finger: 2)
    }

    if ending == "interrupt" { tab.cancel_touch() } else { tab.finger_up() }
    expect visit.shovels_on("Malachite") == if ending == "lift" { 2 } else { 1 }
  }

  expect tab.is_disabled("Zoom out")
}

test "letting go over the panel changes nothing, though the pit goes on behind it" {
  set_time_limit(10m)
  visit = open_paused()
  (tab, canvas) = (visit.tab, css("canvas"))
  body = pixel_of(visit.twin, body_on(visit.twin, 4))
  tab.focus(canvas)
  for _ in 0..2 { tab.press("up") }

  // Each press moves the picture by a tenth of the window.
  height = F64(visit.twin.view.window.y)
  tab.point_at(canvas, F64(body.x), F64(body.y) + height / 5.0)
  tab.pointer_down()

  // Only passing over it doesn't drop the shovel.
  tab.point_at(canvas, F64(body.x), height + 30.0)
  tab.point_at(canvas, F64(body.x), height - 3.0)
  expect visit.hint() == "Let go to put the shovel on the red clay."
  tab.point_at(canvas, F64(body.x), height + 3.0)
  tab.pointer_up()
  expect visit.shovels_on("Chalk") == 1
}

test "the hint names the layer that's under a carried shovel, even while the view glides" {
  set_time_limit(10m)
  visit = open_paused()
  visit.hold([body_on(visit.twin, 3), on_wall(visit.twin, 4, 0)])
  for key in ["left", "left", "left", "0"] { visit.tab.press(key) }
  named = Set.of(List.filled_by(12, _ => {
    wait(17ms)
    visit.hint()
  }))

  // That's less time than there is between two reports, so those alone could only name two.
  expect named.size >= 3
}
