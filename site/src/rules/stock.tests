import ./trials { azurite }

test "waste goes to a heap and ore to the crusher, and never the other way round" {
  var stock = Stock()
  stock.dig(0, 0, 5, 920)
  stock.dig(1, 1, 5, 460)
  expect stock.beds[0] == Load { level: 0, tons: 184 }
  expect stock.beds[1] == Load { level: 1, tons: 46 }

  stock.crush(0)
  stock.tip(1, 0, 0, 50)
  expect stock.beds[0].tons == 184 and stock.beds[1].tons == 46

  stock.tip(0, 1, 7, 150)
  stock.tip(0, 1, 8, 150)
  stock.crush(1)
  expect stock.tipped(0, 1, 7) == 150 and stock.tipped(0, 1, 8) == 34
  expect stock.tipped(0, 0, 7) == 0
  expect stock.crusher.delivered == [Load { level: 1, tons: 46 }]
  expect stock.beds.all(bed => bed.tons == 0)
}

test "a truck takes no second kind of rock" {
  var stock = Stock()
  stock.dig(0, 0, 5, 920)
  stock.dig(0, 1, 5, 460)
  expect stock.beds[0] == Load { level: 0, tons: 184 } and stock.pit.dug(1) == 0
}

test "the totals count every layer, wherever its rock has got to" {
  var stock = Stock()
  stock.dig(0, 0, 5, 920)
  stock.dig(1, 1, 5, 690)
  stock.dig(2, 2, 5, 460)
  stock.dig(3, 3, 5, 230)
  stock.tip(0, 1, 7, 150)
  stock.crush(1)
  expect stock.pile_up(3)
  expect stock.tonnage()
    == Tonnage { dug: 344, in_trucks: 80, in_heaps: 150, in_piles: 11, crushed: 103 }
}

test "each ore goes on its own pile and from there to the crusher, and waste on none" {
  var stock = Stock()
  for level in 0..4 { stock.dig(level, level, 5, 920 - level * 230) }
  expect not stock.pile_up(0) and stock.pile_up(1) and not stock.pile_up(2) and stock.pile_up(3)
  expect stock.piles == [0, 103, 0, 11, 0, 0, 0, 0, 0]

  stock.reclaim(Load { level: 1, tons: 100 })
  expect stock.piles[1] == 3 and stock.crusher.delivered == [Load { level: 1, tons: 100 }]
}

test "a pile takes a load that just fills it, and none of one that's a ton more" {
  var stock = trials.usual_stock(piles: [azurite(9_820)], beds: [azurite(181), azurite(180)])
  expect not stock.pile_up(0) and stock.piles[3] == 9_820 and stock.beds[0].tons == 181
  expect stock.pile_up(1) and stock.piles[3] == 10_000
}
