test "a cut yields the rock in the wedge that it removes" {
  var pit = Pit()
  expect pit.cut(0, 5, 460) == 46
  expect pit.cut(0, 5, 920) == 138
  expect pit.cut(0, 5, 100) == 0
  expect pit.dug(0) == 184 and pit.dug(1) == 0
}

test "a layer can only be dug where the one above has been stripped" {
  var pit = Pit()
  expect pit.cut(1, 5, 500) == 0 and pit.room(1) == 0

  _ = pit.cut(0, 5, 670)
  expect pit.room(1) == 46
  expect pit.cut(1, 5, lease) == 46
  expect pit.walls[1][5] == 460 and pit.room(1) == 0
  expect pit.cut(1, 6, lease) == 0
}
