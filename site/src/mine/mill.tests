import ../rules/trials { azurite, malachite, olivenite }
import ../samples { usual_works }
import ./works { Works }

test "a belt's load leaves its pile, and counts in both readings" {
  var works = usual_works(piles: [malachite(500), olivenite(90), azurite(1000)])
  before = copy works.stock.crusher.total
  expect works.mill.run_belts(edit works.stock) == malachite(200)
  expect works.stock.piles == [0, 300, 0, 1000, 0, 90, 0, 0, 0]

  (bin, total) = (works.stock.crusher.bin(), works.stock.crusher.total)
  expect bin.reading() == 113 and total.tons == before.tons + 200
  expect total.copper_grams == before.copper_grams + 1_000_000
}

test "the belts only spoil the blend once the pit is dug out and no truck carries ore" {
  (piles, waste) = ([azurite(1000)], Load { level: 7, tons: 180 })
  var digging = usual_works(piles: piles)
  var hauling = usual_works(piles: piles, beds: [olivenite(1)], is_dug_out: true)
  var ending = usual_works(piles: piles, beds: [waste], is_dug_out: true)
  expect digging.mill.run_belts(edit digging.stock) is none
    and hauling.mill.run_belts(edit hauling.stock) is none
  expect ending.mill.run_belts(edit ending.stock) == azurite(200)
}

fn reading(works: Works) -> Int? { works.stock.crusher.bin().reading() }

test "a truck that would spoil the blend is sent to its pile, and nothing is crushed" {
  (load, target) = each((azurite(180), 11_000), (olivenite(180), 15_000))
  var works = usual_works(beds: [load])
  works.mill.target = target
  before = works.stock.tonnage()
  expect works.unload(0, :crusher) == :pile and works.unload(0, :pile) is none
  expect reading(works) == 113 and works.stock.piles[load.level] == 180
  expect works.mill.score.percent() is none
  expect works.stock.tonnage() == stock.Tonnage { ..before, in_trucks: 0, in_piles: 180 }
}

test "a truck that wouldn't spoil the blend is crushed" {
  (load, target, expected, percent) = each(
    (azurite(160), 11_000, 120, 100),
    (olivenite(180), 11_000, 115, 100),
    (azurite(180), 15_000, 121, 0),
    (olivenite(180), 8_000, 115, 0),
  )
  var works = usual_works(beds: [load])
  works.mill.target = target
  expect works.unload(0, :crusher) is none and reading(works) == expected
  expect works.stock.tonnage().in_piles == 0 and works.stock.beds[0].tons == 0
  expect works.mill.score.tons == load.tons and works.mill.score.percent() == percent
}

test "a load that just fills its pile goes on it" {
  var works = usual_works(piles: [azurite(9_820)], beds: [azurite(180)])
  expect works.unload(0, :crusher) == :pile and works.unload(0, :pile) is none
  expect works.stock.piles[3] == 10_000 and reading(works) == 113
}

test "a load that spoils the blend is all crushed if it won't all fit, or the switch is off" {
  (piled, is_on) = each((9_821, true), (0, false))
  var works =
    usual_works(piles: [azurite(piled)].filter(pile => pile.tons > 0), beds: [azurite(180)])
  works.mill.uses_piles = is_on
  expect works.unload(0, :crusher) is none
  expect works.stock.crusher.delivered.last() == azurite(180) and reading(works) == 121
  expect works.stock.piles[3] == piled and works.mill.score.tons_on_target == 180
}

test "the belts run while the switch is off" {
  var works = usual_works(piles: [malachite(500)])
  works.mill.uses_piles = false
  expect works.mill.run_belts(edit works.stock) == malachite(200)
}

test "each load is scored by the target of its own moment" {
  var works = usual_works(beds: [azurite(160), azurite(40)])
  expect works.unload(0, :crusher) is none
  works.mill.target = 22_000
  expect works.mill.score.percent() == 100
  expect works.unload(1, :crusher) is none and works.mill.score.percent() == 80
}
