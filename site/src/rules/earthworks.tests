test "a shovel fills trucks without overloading them, and keeps its wall round" {
  var stock = Stock(), sector: Sector = 0
  for _ in 0..100 {
    sector = load(edit stock, 0, 200, 0, sector)
    expect 198 <= stock.beds[0].tons <= 200
    tip(edit stock, 0, 1, next_tip(stock, 0, 1))
    expect stock.beds[0].tons == 0
  }

  wall = stock.pit.walls[0]
  expect wall.all(radius => (radius - wall.sum() / sector_count).abs() <= strip)
}

test "a shovel goes to the only rock that's been uncovered, and takes what there is" {
  var stock = Stock()
  stock.dig(0, 0, 30, 440)
  expect next_face(stock.pit, 1, 40) == 30

  _ = load(edit stock, 1, 200, 1, 30)
  expect 0 < stock.beds[1].tons <= 11
}

test "waste lands near where it's tipped, on its own tier and heap" {
  var stock = Stock(), sector: Sector = 0
  for _ in 0..60 {
    sector = load(edit stock, 0, 200, 0, sector)
    tip(edit stock, 0, 0, next_tip(stock, 0, 0))
  }

  before = copy stock
  _ = load(edit stock, 0, 200, 0, sector)
  tip(edit stock, 0, 0, 10)
  for at in 0..sector_count {
    expect stock.tipped(0, 1, at) == 0 and stock.tipped(2, 0, at) == 0
    expect (stock.tipped(0, 0, at) > before.tipped(0, 0, at)) == (3 <= at <= 17)
  }
}

test "a shovel that reaches the edge of the lease goes on filling its truck from the next sector" {
  var stock = Stock()
  for sector in 0..sector_count { stock.dig(0, 0, sector, lease - 10) }

  _ = load(edit stock, 1, 180, 0, 0)
  expect stock.beds[1].tons == 180
}
