import ../mine/foreman
import ../rules/dispatch

test "a layer's status says why it's getting no trucks" {
  var works = foreman.going_concern()
  works.remove_shovel(works.posts[1].id)
  works.roads.close(works.roads.ramps[3])
  works.replan([dispatch.Errand { shovel: works.posts[1].id, tons: 100_000 }])

  statuses = List.filled_by(6, level => status_of(works, level))
  expect statuses == [:working, :no_shovel, :waiting, :cut_off, :cut_off, :buried]
}

test "every reading up to the richest rock's is written with its own digits" {
  for hundredths in 0..=360 {
    expect reading_text(hundredths) == "{(F64(hundredths) / 100.0).to_fixed(2)}%"
  }

  expect reading_text(Report.of(Mine(Works())).bin_reading) == "none"
}
