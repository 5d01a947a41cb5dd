test "there are only so many shovels" {
  var roster = Roster()
  for _ in 0..most_shovels { expect roster.place(0, 0) }
  expect not roster.place(0, 0)

  roster.remove(3)
  expect roster.post(3) is none and roster.place(0, 0)
}
