import ../rules/dispatch
import ../rules/ramps { Ramp }
import ../samples { usual_works }
import ./words

test "a layer's status says why it's getting no trucks" {
  var works = foreman.going_concern()
  works.roster.remove(works.roster.posts[1].id)
  works.roads.close(works.roads.ramps[3])
  works.replan([dispatch.Errand { shovel: works.roster.posts[1].id, tons: 100_000 }])

  statuses = List.filled_by(6, level => status_of(works, level))
  expect statuses == [:working, :no_shovel, :waiting, :cut_off, :cut_off, :buried]
}

test "the board's row for each shovel counts the trucks that are coming to it" {
  var mine = Mine(Works())
  for sector in 0..48 { mine.works.stock.dig(39, 0, sector, 1000) }
  expect mine.works.roads.open(Ramp.along(mine.works.stock.pit, 0, 46, -12))
  expect mine.works.roster.place(0, 30) and mine.works.roster.place(0, 10)
  mine.fleet = 3
  while mine.errands().size < 3 { mine.step(0.05) }

  // One truck of 260 tons and two of 180 make 620, so each shovel is due 310.
  report = Report.of(mine, Foreman())
  rows = report.shovels.map(row => (row.share, row.loaded, row.coming, row.behind, row.is_next))
  expect rows == [(500, 0, 260, 50, true), (500, 0, 360, -50, false)]
  expect report.layers[0].share == 1000
}

test "the chart has the blend in the bin after each of the last 90 loads" {
  mine = Mine(foreman.going_concern())
  (loads, grades) = (mine.works.stock.crusher.delivered, Report.of(mine, Foreman()).recent_grades)
  expect grades.size == min(loads.size, 90) and grades.size > 24
  for back, grade in grades.reversed() {
    end = loads.size - back
    expect blend.Blend.of(loads[max(end - 24, 0)..end]).grade() == grade
  }
}

test "a blend that's off target names each ore on the other side, with its state" {
  (target, verdict, remedies) = each(
    (11_000, Verdict.on_target, ""),
    (15_000, :too_poor, "Azurite dug out, Bornite buried"),
    (8_000, :too_rich, "Malachite dug out"),
    (8_500, :too_rich, "Malachite dug out, Olivenite dug out"),
  )
  var mine = Mine(usual_works())
  mine.works.mill.target = target
  report = Report.of(mine, Foreman())
  expect report.verdict == verdict and words.remedies_text(report) == remedies
}
