// Drawing a ramp with the pointer, closing one, and undoing that.
import shading { Vec3, vec3 }
import test_tabs { css, wait }
import ../picture/markers
import ../play/aim { center_line }
import ../rules/ramps { Ramp }
import ../samples { on_wall, rock_color }
import ../visits { open_paused }

with test_tabs

test "a drag marks out a ramp, which is built when it's let go" {
  set_time_limit(10m)
  visit = open_paused(1100, 700)
  mine = visit.twin.mine
  line = center_line(mine.land, Ramp.along(mine.works.stock.pit, 1, 37, 7))

  visit.hold([on_wall(visit.twin, 1, 37), on_wall(visit.twin, 1, 39)])
  expect visit.hint().ends_with("m ramp, which only leads down. Loaded trucks need 60 m.")
  visit.point_at(on_wall(visit.twin, 1, 44))
  expect visit.hint().ends_with("m ramp, which loaded trucks can climb.")
  visit.draw()
  expect visit.shows(line[28], markers.good)
    and line[..20].any(at => visit.shows(at, rock_color(1)))

  visit.tab.pointer_up()
  visit.point_at(Vec3.zero())
  wait(2s)
  visit.draw()

  // The road is the color of dust, which is redder than it's green.
  expect line[4..20].all(at => visit.color_at(at).r > visit.color_at(at).g)
}

test "a steep ramp is painted with chevrons" {
  set_time_limit(10m)
  visit = open_paused(1100, 700)
  mine = visit.twin.mine
  line = center_line(mine.land, Ramp.along(mine.works.stock.pit, 1, 38, 3))
  visit.drag([on_wall(visit.twin, 1, 38), on_wall(visit.twin, 1, 41)])
  visit.point_at(Vec3.zero())
  wait(2s)
  visit.draw()

  along = List.filled_by(20, step => visit.color_at(line[2].mix(line[10], F32(step) / 20)))
  expect along.any(color => color.r > color.b * 2.5) and along.any(color => color.r + color.g < 0.9)
}

test "closing a ramp cuts off the shovels below it, until that's undone" {
  set_time_limit(10m)
  visit = open_paused(1100, 700)
  (tab, mine) = (visit.tab, visit.twin.mine)
  sign = mine.shovels[3].place(mine.land) + vec3(0, 0, markers.sign_height + 3.2)

  visit.click(center_line(mine.land, mine.works.roads.ramps[2])[16])
  wait(300ms)
  visit.draw()
  expect tab.texts(css(".share"))[2..6] == ["cut off", "cut off", "cut off", "buried"]
  expect visit.shows(sign, markers.bad)

  tab.click("Undo")
  wait(300ms)
  visit.draw()
  expect not tab.has_text(css(".strata"), "cut off") and not visit.shows(sign, markers.bad)
}

test "starting over takes away the offer to reopen a ramp of the old mine" {
  set_time_limit(10m)
  visit = open_paused(1100, 700)
  (tab, mine) = (visit.tab, visit.twin.mine)
  visit.click(center_line(mine.land, mine.works.roads.ramps[2])[16])
  wait(300ms)
  expect tab.is_visible("Undo")

  visit.start_over()
  wait(1s)
  expect not tab.is_visible("Undo")
}
