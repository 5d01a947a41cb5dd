test "waste goes to a heap and ore to the crusher, and never the other way round" {
  var stock = Stock()
  stock.dig(0, 0, 5, 920)
  stock.dig(1, 1, 5, 460)
  expect stock.beds[0] == Load { level: 0, tons: 184 }
  expect stock.beds[1] == Load { level: 1, tons: 46 }

  stock.crush(0)
  stock.tip(1, 0, 0, 50)
  expect stock.beds[0].tons == 184 and stock.beds[1].tons == 46

  stock.tip(0, 1, 7, 150)
  stock.tip(0, 1, 8, 150)
  stock.crush(1)
  expect stock.tipped(0, 1, 7) == 150 and stock.tipped(0, 1, 8) == 34
  expect stock.tipped(0, 0, 7) == 0
  expect stock.crusher.delivered == [Load { level: 1, tons: 46 }]
  expect stock.beds.all(bed => bed.tons == 0)
}

test "a truck takes no second kind of rock" {
  var stock = Stock()
  stock.dig(0, 0, 5, 920)
  stock.dig(0, 1, 5, 460)
  expect stock.beds[0] == Load { level: 0, tons: 184 } and stock.pit.dug(1) == 0
}

test "the totals count every layer, wherever its rock has got to" {
  var stock = Stock()
  stock.dig(0, 0, 5, 920)
  stock.dig(1, 1, 5, 690)
  stock.dig(2, 2, 5, 460)
  stock.tip(0, 1, 7, 150)
  stock.crush(1)
  expect stock.tonnage() == Tonnage { dug: 333, in_trucks: 80, in_heaps: 150, crushed: 103 }
}
