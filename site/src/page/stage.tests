import shading { Vec3, srgb, vec3 }
import test_tabs { becomes_true, css, wait }
import ../land/layout
import ../picture/machines
import ../picture/markers
import ../play/aim { center_line }
import ../rules/ramps { Ramp }
import ../samples { body_of, on_wall, rock_color, shovel_on }
import ../visits { open, open_paused }
import ./words

with test_tabs

test "a click puts a shovel on the layer under the pointer, and another removes it" {
  set_time_limit(10m)
  visit = open_paused(1100, 700)
  expect visit.hint() == words.instructions
  body = body_of(visit.twin, shovel_on(1, 38))

  visit.point_at(on_wall(visit.twin, 1, 38))
  expect visit.hint() == "Malachite, 0.50% copper. Click for a shovel, or drag for a ramp."
  visit.click(on_wall(visit.twin, 1, 38))
  visit.draw()
  expect visit.shows(body, machines.shovel_paint)

  visit.point_at(body)
  expect visit.hint()
    == "A shovel on the malachite, with 0 trucks on the way. Click to remove it, or drag to move it."
  visit.click(body)
  visit.point_at(Vec3.zero())
  visit.draw()
  expect not visit.shows(body, machines.shovel_paint)
}

test "a drag marks out a ramp, which is built when it's let go" {
  set_time_limit(10m)
  visit = open_paused(1100, 700)
  mine = visit.twin.mine
  line = center_line(mine.land, Ramp.along(mine.works.stock.pit, 1, 37, 7))

  visit.hold([on_wall(visit.twin, 1, 37), on_wall(visit.twin, 1, 39)])
  expect visit.hint().ends_with("m ramp, which only leads down. Loaded trucks need 60 m.")
  visit.point_at(on_wall(visit.twin, 1, 44))
  expect visit.hint().ends_with("m ramp, which loaded trucks can climb.")
  visit.draw()
  expect visit.shows(line[28], markers.good)
    and line[..20].any(at => visit.shows(at, rock_color(1)))

  visit.tab.pointer_up()
  visit.point_at(Vec3.zero())
  wait(2s)
  visit.draw()

  // The road is the color of dust, which is redder than it's green.
  expect line[4..20].all(at => visit.color_at(at).r > visit.color_at(at).g)
}

test "closing a ramp cuts off the shovels below it, until that's undone" {
  set_time_limit(10m)
  visit = open_paused(1100, 700)
  (tab, mine) = (visit.tab, visit.twin.mine)
  sign = mine.shovels[3].place(mine.land) + vec3(0, 0, markers.sign_height + 3.2)

  visit.click(center_line(mine.land, mine.works.roads.ramps[2])[16])
  wait(300ms)
  visit.draw()
  expect tab.texts(css(".share"))[2..6] == ["cut off", "cut off", "cut off", "buried"]
  expect visit.shows(sign, markers.bad)

  tab.click("Undo")
  wait(300ms)
  visit.draw()
  expect not tab.has_text(css(".strata"), "cut off") and not visit.shows(sign, markers.bad)
}

test "starting over takes away the offer to reopen a ramp of the old mine" {
  set_time_limit(10m)
  visit = open_paused(1100, 700)
  (tab, mine) = (visit.tab, visit.twin.mine)
  visit.click(center_line(mine.land, mine.works.roads.ramps[2])[16])
  wait(300ms)
  expect tab.is_visible("Undo")

  visit.start_over()
  wait(1s)
  expect not tab.is_visible("Undo")
}

test "keys zoom in and out, and a drag on the plain moves the view" {
  set_time_limit(10m)
  visit = open_paused(1100, 700)
  (tab, spot) = (visit.tab, on_wall(visit.twin, 1, 38))
  tab.focus(css("canvas"))
  tab.press("+")
  visit.point_at(spot)
  expect visit.hint().starts_with("Red clay")

  tab.press("+")
  tab.press("+")
  tab.press("0")
  wait(3s)
  visit.point_at(spot)
  expect visit.hint().starts_with("Malachite")

  // Dragging the plain brings the malachite to where the pointer is.
  visit.drag([Vec3.zero(), vec3(60, 0, 0)])
  visit.point_at(spot + vec3(60, 0, 0))
  expect visit.hint().starts_with("Malachite")
}

test "riding along keeps a truck in the middle, and tells of its round" {
  set_time_limit(10m)
  visit = open(700, 700)
  tab = visit.tab
  tab.set_frame_rate(10)
  tab.click("Ride along")
  expect visit.hint().ends_with("which was furthest behind its share.")
  expect becomes_true(1m, () => visit.hint().contains("is climbing out with"))
  expect becomes_true(1m, () => visit.hint().contains("is taking"))

  tab.click("Pause")
  wait(3s)
  tab.set_frame_rate(60)
  wait(100ms)
  visit.draw()
  middle = visit.twin.view.window / 2
  around = List.filled_by(25, k => middle + shading.vec2(F32(k % 5 - 2), F32(k / 5 - 3)) * 6)
  expect around.any(at => visits.looks_like(visit.color_at_pixel(at), machines.truck_paint))
}

test "a steep ramp is painted with chevrons" {
  set_time_limit(10m)
  visit = open_paused(1100, 700)
  mine = visit.twin.mine
  line = center_line(mine.land, Ramp.along(mine.works.stock.pit, 1, 38, 3))
  visit.drag([on_wall(visit.twin, 1, 38), on_wall(visit.twin, 1, 41)])
  visit.point_at(Vec3.zero())
  wait(2s)
  visit.draw()

  along = List.filled_by(20, step => visit.color_at(line[2].mix(line[10], F32(step) / 20)))
  expect along.any(color => color.r > color.b * 2.5) and along.any(color => color.r + color.g < 0.9)
}

test "the hint follows what's under the pointer when the view moves beneath it" {
  set_time_limit(10m)
  visit = open_paused(1100, 700)
  visit.point_at(on_wall(visit.twin, 1, 38))
  expect visit.hint().starts_with("Malachite")

  visit.tab.focus(css("canvas"))
  visit.tab.press("left")
  visit.tab.press("left")
  expect visit.hint().starts_with("Sandstone")
}

test "the keys alone can place and remove a shovel, and draw and close a ramp" {
  set_time_limit(10m)
  visit = open_paused(1100, 700)
  tab = visit.tab

  // The first press only shows where the cursor is.
  tab.press("e")
  expect visit.hint() == "Sandstone, waste. Press E for a shovel, or Q for a ramp."
  tab.press("s")
  visit.press_keys("ddddddd")
  expect visit.hint() == "Malachite, 0.50% copper. Press E for a shovel, or Q for a ramp."
  visit.draw()
  expect visit.shows(aim.on_ramp(visit.twin.mine.land, 1, 37, 0.5), markers.cursor)

  tab.press("e")
  wait(300ms)
  expect visit.hint()
    == "A shovel on the malachite, with 0 trucks on the way. Press E to remove it, or M to move it."
  tab.press("e")
  wait(300ms)
  expect visit.hint().starts_with("Malachite")

  tab.press("q")
  visit.press_keys("ddddddd")
  expect visit.hint().ends_with("m ramp, which loaded trucks can climb. Press Q to build it.")
  tab.press("q")
  expect visit.hint().ends_with("m ramp, which loaded trucks can climb. Press E to close it.")
  tab.press("e")
  expect tab.is_visible("Undo")

  tab.press("q")
  tab.press("escape")
  expect visit.hint() == words.instructions
}

test "pointing at a pile gives its ore and its tons, and so does a tap" {
  set_time_limit(10m)
  visit = open(1100, 700)
  tab = visit.tab
  tab.type("Target grade", "22000")
  visit.skip(25s)
  tab.click("Pause")
  wait(300ms)
  piled = tab.texts(css(".ledger dd"))[2]
  expect piled.has(',')

  for (level, ore, tons) in [
    (1, "malachite", piled[..]),
    (3, "azurite", "0"),
    (5, "olivenite", "0"),
    (8, "bornite", "0"),
  ] {
    visit.point_at(Vec3.of(layout.pile_center(level), 3))
    expect visit.hint() == "The {ore} stockpile has {tons} of the 10,000 tons that it can hold."
  }

  visit.click(Vec3.of(layout.pile_center(1), 3))
  expect tab.has_text(css(".toasts"), "The malachite stockpile has {piled} of")
}
