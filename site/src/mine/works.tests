import ../rules/compass { sector_count }
import ../rules/trials { azurite, malachite, olivenite }
import ../samples { usual_works }
import ./foreman { going_concern }
import ../rules/pit

fn shares(works: Works) -> List<Int> { works.roster.posts.map(post => Int(post.share)) }

test "shovels that are cut off give up their shares to the rest" {
  var works = going_concern()
  works.replan([])
  expect shares(works).all(share => share > 0)

  works.roads.close(works.roads.ramps[2])
  works.replan([])
  expect shares(works)[2..] == [0, 0, 0] and shares(works).sum() == dispatch.whole
}

test "a shovel has no share while all of its rock is promised to trucks on their way" {
  var works = going_concern()
  works.replan([Errand { shovel: works.roster.posts[3].id, tons: works.stock.pit.room(3) }])
  expect works.roster.posts[3].share == 0 and works.roster.posts[1].share > 0
}

test "the crusher gets a different blend when it asks for one" {
  var works = going_concern()
  works.target = 7_000
  for _ in 0..100 { expect works.haul_at_once() }
  expect 6_000 <= (works.stock.crusher.bin().grade() else 0) <= 8_000
}

test "a layer is worked out even if a weightless sliver of it is left" {
  var works = Works()
  for level in 0..layer_count {
    for sector in 0..sector_count {
      is_sliver = level == 8 and sector == 0
      works.stock.dig(level, level, sector, if is_sliver { 519 } else { pit.lease })
    }
  }

  expect works.stock.pit.walls[8][0] < works.stock.pit.limit(8, 0)
    and works.stock.pit.is_worked_out(8)
}

test "a load that doesn't fill its truck is booked at what it weighs" {
  var works = Works()
  works.stock.dig(0, 0, 5, 440)
  expect works.roster.place(1, 5) and works.roster.place(0, 5)
  works.roster.replan([600, 400], works.stock.pit)

  works.load(1, 1, 180)
  expect works.stock.beds[1].tons == 11
  expect works.roster.posts.map(post => (post.loaded_tons, post.due_kg))
    == [(11, 6_600), (0, 4_400)]
}

test "a ramp is measured again before a truck is sent by it" {
  var works = Works()
  for sector in 0..sector_count { works.stock.dig(0, 0, sector, 1000) }
  expect works.roster.place(0, 0) and works.roads.open(Ramp.along(works.stock.pit, 0, 0, 4))
  works.replan([])
  expect works.next_order([]) is none

  // This is the last decimeter at which it's 59 meters long.
  for sector in 0..4 { works.stock.dig(0, 0, sector, 1146) }
  works.replan([])
  expect works.roads.ramps[0].meters == 59 and works.next_order([]) is none

  for sector in 0..4 { works.stock.dig(0, 0, sector, 1147) }
  works.replan([])
  expect works.next_order([])?.route.up[0].meters == 60
}

test "a belt's load leaves its pile, and counts in both readings" {
  var works = usual_works(piles: [malachite(500), olivenite(90), azurite(1000)])
  before = copy works.stock.crusher.total
  expect works.run_belts() == malachite(200)
  expect works.stock.piles == [0, 300, 0, 1000, 0, 90, 0, 0, 0]

  (bin, total) = (works.stock.crusher.bin(), works.stock.crusher.total)
  expect bin.reading() == 113 and total.tons == before.tons + 200
  expect total.copper_grams == before.copper_grams + 1_000_000
}

test "the belts only spoil the blend once the pit is dug out and no truck carries ore" {
  (piles, waste) = ([azurite(1000)], Load { level: 7, tons: 180 })
  var digging = usual_works(piles: piles)
  var hauling = usual_works(piles: piles, beds: [olivenite(1)], is_dug_out: true)
  var ending = usual_works(piles: piles, beds: [waste], is_dug_out: true)
  expect digging.run_belts() is none and hauling.run_belts() is none
  expect ending.run_belts() == azurite(200)
}

fn reading(works: Works) -> Int? { works.stock.crusher.bin().reading() }

test "a truck that would spoil the blend is sent to its pile, and nothing is crushed" {
  (load, target) = each((azurite(180), 11_000), (olivenite(180), 15_000))
  var works = usual_works(beds: [load])
  works.target = target
  before = works.stock.tonnage()
  expect works.unload(0, :crusher) == :pile and works.unload(0, :pile) is none
  expect reading(works) == 113 and works.stock.piles[load.level] == 180
  expect works.score.percent() is none
  expect works.stock.tonnage() == stock.Tonnage { ..before, in_trucks: 0, in_piles: 180 }
}

test "a truck that wouldn't spoil the blend is crushed" {
  (load, target, expected, percent) = each(
    (azurite(160), 11_000, 120, 100),
    (olivenite(180), 11_000, 115, 100),
    (azurite(180), 15_000, 121, 0),
    (olivenite(180), 8_000, 115, 0),
  )
  var works = usual_works(beds: [load])
  works.target = target
  expect works.unload(0, :crusher) is none and reading(works) == expected
  expect works.stock.tonnage().in_piles == 0 and works.stock.beds[0].tons == 0
  expect works.score.tons == load.tons and works.score.percent() == percent
}

test "a load that just fills its pile goes on it" {
  var works = usual_works(piles: [azurite(9_820)], beds: [azurite(180)])
  expect works.unload(0, :crusher) == :pile and works.unload(0, :pile) is none
  expect works.stock.piles[3] == 10_000 and reading(works) == 113
}

test "a load that spoils the blend is all crushed if it won't all fit, or the switch is off" {
  (piled, is_on) = each((9_821, true), (0, false))
  var works =
    usual_works(piles: [azurite(piled)].filter(pile => pile.tons > 0), beds: [azurite(180)])
  works.uses_piles = is_on
  expect works.unload(0, :crusher) is none
  expect works.stock.crusher.delivered.last() == azurite(180) and reading(works) == 121
  expect works.stock.piles[3] == piled and works.score.tons_on_target == 180
}

test "the belts run while the switch is off" {
  var works = usual_works(piles: [malachite(500)])
  works.uses_piles = false
  expect works.run_belts() == malachite(200)
}

test "each load is scored by the target of its own moment" {
  var works = usual_works(beds: [azurite(160), azurite(40)])
  expect works.unload(0, :crusher) is none
  works.target = 22_000
  expect works.score.percent() == 100
  expect works.unload(1, :crusher) is none and works.score.percent() == 80
}
