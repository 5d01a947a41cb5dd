// Drawing a ramp with the pointer, closing one, and undoing that.
import shading { Vec3, vec2, vec3 }
import test_tabs { css, wait }
import ../land/roadway { center_line }
import ../picture/markers
import ../rules/ramps { Ramp }
import ../samples { on_wall, rock_color }
import ../visits { open_paused }

with test_tabs

test "a drag marks out a ramp, which is built when it's let go" {
  set_time_limit(10m)
  visit = open_paused(1100, 700)
  mine = visit.twin.mine
  line = center_line(mine.land, Ramp.along(mine.works.stock.pit, 1, 37, 7))

  visit.hold([on_wall(visit.twin, 1, 37), on_wall(visit.twin, 1, 39)])
  expect visit.hint().ends_with("m ramp, which only leads down. Loaded trucks need 60 m.")
  visit.point_at(on_wall(visit.twin, 1, 44))
  expect visit.hint().ends_with("m ramp, which loaded trucks can climb.")
  visit.draw()
  expect visit.shows(line[28], markers.good)
    and line[..20].any(at => visit.shows(at, rock_color(1)))

  visit.tab.pointer_up()
  visit.point_at(Vec3.zero())
  wait(2s)
  visit.draw()

  // The road is the color of dust, which is redder than it's green.
  expect line[4..20].all(at => visit.color_at(at).r > visit.color_at(at).g)
}

test "a steep ramp is painted with chevrons" {
  set_time_limit(10m)
  visit = open_paused(1100, 700)
  mine = visit.twin.mine
  line = center_line(mine.land, Ramp.along(mine.works.stock.pit, 1, 38, 3))
  visit.drag([on_wall(visit.twin, 1, 38), on_wall(visit.twin, 1, 41)])
  visit.point_at(Vec3.zero())
  wait(2s)
  visit.draw()

  along = List.filled_by(20, step => visit.color_at(line[2].mix(line[10], F32(step) / 20)))
  expect along.any(color => color.r > color.b * 2.5) and along.any(color => color.r + color.g < 0.9)
}

// The ways that a drag along a wall can end.
type Ending = let_go | escape | m_key | second_finger

test "a ramp that's being drawn is given up by Escape, M or a second finger" {
  set_time_limit(10m)
  visit = open_paused()
  (tab, canvas, ending) =
    (visit.tab, css("canvas"), each(Ending.let_go, :escape, :m_key, :second_finger))
  if ending == :second_finger {
    tab.finger_down(canvas, 330.0, 170.0)
    tab.finger_move(canvas, 420.0, 160.0)
    tab.finger_move(canvas, 560.0, 200.0)
  } else {
    visit.hold_pixels([vec2(330, 170), vec2(420, 160), vec2(560, 200)])
  }

  expect visit.hint() == "A 112 m ramp, which loaded trucks can climb."
  match ending {
    :let_go => {}
    :escape => tab.press("escape")
    :m_key => tab.press("m")
    :second_finger => {
      tab.finger_down(canvas, 700.0, 300.0, finger: 2)
      tab.finger_up()
    }
  }

  if ending == :second_finger { tab.finger_up(finger: 2) } else { tab.pointer_up() }
  expect visit.messages() == ""

  // M has already brought the cursor out.
  visit.press_keys(if ending == :m_key { "sddddddd" } else { "esddddddd" })
  expect visit.hint()
    == if ending == :let_go {
      "A 112 m ramp, which loaded trucks can climb. Press E to close it."
    } else {
      "Malachite, 0.50% copper. Press E for a shovel, or Q for a ramp."
    }
}

test "a drag across the wall is too short for a ramp, and places no shovel" {
  set_time_limit(10m)
  visit = open_paused()
  before = visit.board()
  visit.hold_pixels([vec2(400, 160), vec2(400, 170)])
  expect visit.hint() == "Keep going along the wall."
  visit.tab.pointer_up()
  expect visit.messages() == "That's too short for a ramp. Drag along the wall, and not across it."
  expect visit.board() == before
}

test "closing a ramp cuts off the shovels below it, until that's undone" {
  set_time_limit(10m)
  visit = open_paused(1100, 700)
  (tab, mine) = (visit.tab, visit.twin.mine)
  sign = mine.shovels[3].place(mine.land) + vec3(0, 0, markers.sign_height + 3.2)

  visit.click(center_line(mine.land, mine.works.roads.ramps[2])[16])
  wait(300ms)
  visit.draw()
  expect tab.texts(css(".share"))[2..6] == ["cut off", "cut off", "cut off", "buried"]
  expect visit.shows(sign, markers.bad)

  tab.click("Undo")
  wait(300ms)
  visit.draw()
  expect not tab.has_text(css(".strata"), "cut off") and not visit.shows(sign, markers.bad)
}

test "an Undo comes too late once another ramp has been built in its place" {
  set_time_limit(10m)
  visit = open_paused()
  visit.press_keys("esddddddd")
  visit.press_keys("qddddddq")
  expect visit.hint() == "A 96 m ramp, which loaded trucks can climb. Press E to close it."

  // No truck needs it, so it's gone by the next frame.
  visit.press_keys("e")
  wait(50ms)
  visit.press_keys("qaaaaaq")
  visit.tab.click("Undo")
  wait(500ms)
  expect visit.messages() == "Another ramp is in the way."
  expect visit.hint() == "A 80 m ramp, which loaded trucks can climb. Press E to close it."
}

test "starting over takes away the offer to reopen a ramp of the old mine" {
  set_time_limit(10m)
  visit = open_paused(1100, 700)
  (tab, mine) = (visit.tab, visit.twin.mine)
  visit.click(center_line(mine.land, mine.works.roads.ramps[2])[16])
  wait(300ms)
  expect tab.is_visible("Undo")

  visit.start_over()
  wait(1s)
  expect not tab.is_visible("Undo")
}
