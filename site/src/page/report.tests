import ../mine/foreman
import ../rules/dispatch
import ../rules/ramps { Ramp }

test "a layer's status says why it's getting no trucks" {
  var works = foreman.going_concern()
  works.remove_shovel(works.posts[1].id)
  works.roads.close(works.roads.ramps[3])
  works.replan([dispatch.Errand { shovel: works.posts[1].id, tons: 100_000 }])

  statuses = List.filled_by(6, level => status_of(works, level))
  expect statuses == [:working, :no_shovel, :waiting, :cut_off, :cut_off, :buried]
}

test "every reading up to the richest rock's is written with its own digits" {
  for hundredths in 0..=360 {
    expect reading_text(hundredths) == "{(F64(hundredths) / 100.0).to_fixed(2)}%"
  }

  expect reading_text(Report.of(Mine(Works())).bin_reading) == "none"
}

test "the board's row for each shovel counts the trucks that are coming to it" {
  var mine = Mine(Works())
  for sector in 0..48 { mine.works.stock.dig(39, 0, sector, 1000) }
  expect mine.works.roads.open(Ramp.along(mine.works.stock.pit, 0, 46, -12))
  expect mine.works.place_shovel(0, 30) and mine.works.place_shovel(0, 10)
  mine.fleet = 3
  while mine.errands().size < 3 { mine.step(0.05) }

  // One truck of 260 tons and two of 180 make 620, so each shovel is due 310.
  report = Report.of(mine)
  rows = report.shovels.map(row => (row.share, row.loaded, row.coming, row.behind, row.is_next))
  expect rows == [(500, 0, 260, 50, true), (500, 0, 360, -50, false)]
  expect report.layers[0].share == 1000
}

test "the chart has the blend in the bin after each of the last 90 loads" {
  mine = Mine(foreman.going_concern())
  (loads, grades) = (mine.works.stock.crusher.delivered, Report.of(mine).recent_grades)
  expect grades.size == min(loads.size, 90) and grades.size > 24
  for back, grade in grades.reversed() {
    end = loads.size - back
    expect blend.Blend.of(loads[max(end - 24, 0)..end]).grade() == grade
  }
}
