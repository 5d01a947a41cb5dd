test "the blend is on target within 0.20 points, ends included" {
  verdicts = [89, 90, 130, 131].map(reading => Verdict.of(reading, 11_000))
  expect verdicts == [:too_poor, :on_target, :on_target, :too_rich]
}

test "the score goes by tons, and is rounded down" {
  var score = Score()
  expect score.percent() is none

  score.note(1, 131, 11_000)
  expect score.percent() == 0

  score.note(999, 131, 12_000)
  expect score.percent() == 99
}
