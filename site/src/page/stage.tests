// Looking about, which gives no order: moving the view, and what the hint says of what's in it.
import shading { Vec3, vec3 }
import test_tabs { becomes_true, css, wait }
import ../land/layout
import ../picture/machines
import ../samples { on_wall }
import ../visits { open, open_paused }

with test_tabs

test "keys zoom in and out, and a drag on the plain moves the view" {
  set_time_limit(10m)
  visit = open_paused(1100, 700)
  (tab, spot) = (visit.tab, on_wall(visit.twin, 1, 38))
  tab.focus(css("canvas"))
  tab.press("+")
  visit.point_at(spot)
  expect visit.hint().starts_with("Red clay")

  tab.press("+")
  tab.press("+")
  tab.press("0")
  wait(3s)
  visit.point_at(spot)
  expect visit.hint().starts_with("Malachite")

  // Dragging the plain brings the malachite to where the pointer is.
  visit.drag([Vec3.zero(), vec3(60, 0, 0)])
  visit.point_at(spot + vec3(60, 0, 0))
  expect visit.hint().starts_with("Malachite")
}

test "riding along keeps a truck in the middle, and tells of its round" {
  set_time_limit(10m)
  visit = open(700, 700)
  tab = visit.tab
  tab.set_frame_rate(10)
  tab.click("Ride along")
  expect visit.hint().ends_with("which was furthest behind its share.")
  expect becomes_true(1m, () => visit.hint().contains("is climbing out with"))
  expect becomes_true(1m, () => visit.hint().contains("is taking"))

  tab.click("Pause")
  wait(3s)
  tab.set_frame_rate(60)
  wait(100ms)
  visit.draw()
  middle = visit.twin.view.window / 2
  around = List.filled_by(25, k => middle + shading.vec2(F32(k % 5 - 2), F32(k / 5 - 3)) * 6)
  expect around.any(at => visits.looks_like(visit.color_at_pixel(at), machines.truck_paint))
}

test "the hint follows what's under the pointer when the view moves beneath it" {
  set_time_limit(10m)
  visit = open_paused(1100, 700)
  visit.point_at(on_wall(visit.twin, 1, 38))
  expect visit.hint().starts_with("Malachite")

  visit.tab.focus(css("canvas"))
  visit.tab.press("left")
  visit.tab.press("left")
  expect visit.hint().starts_with("Sandstone")
}

test "the hint keeps up with the sign on each frame, as the picture moves under a resting pointer" {
  set_time_limit(10m)
  visit = open_paused()
  visit.tab.focus(css("canvas"))
  visit.point_at(on_wall(visit.twin, 4, 0))
  for key in ["left", "left", "left", "0"] { visit.tab.press(key) }
  hints = Set.of(List.filled_by(12, _ => {
    wait(17ms)
    visit.hint()
  }))

  // That's less time than there is between two reports, so those alone could only give two.
  expect hints.size >= 3
}

test "pointing at a pile gives its ore and its tons, and so does a tap" {
  set_time_limit(10m)
  visit = open(1100, 700)
  tab = visit.tab
  tab.type("Target grade", "22000")
  visit.skip(25s)
  tab.click("Pause")
  wait(300ms)
  piled = tab.texts(css(".ledger dd"))[2]
  expect piled.has(',')

  for (level, ore, tons) in [
    (1, "malachite", piled[..]),
    (3, "azurite", "0"),
    (5, "olivenite", "0"),
    (8, "bornite", "0"),
  ] {
    visit.point_at(Vec3.of(layout.pile_center(level), 3))
    expect visit.hint() == "The {ore} stockpile has {tons} of the 10,000 tons that it can hold."
  }

  visit.click(Vec3.of(layout.pile_center(1), 3))
  expect tab.has_text(css(".toasts"), "The malachite stockpile has {piled} of")
}
