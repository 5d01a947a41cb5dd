import ../rules/compass { sector_count }
import ../rules/geology { layer_count }
import ../rules/pit
import ./foreman { going_concern }

fn shares(works: Works) -> List<Int> { works.roster.posts.map(post => Int(post.share)) }

test "shovels that are cut off give up their shares to the rest" {
  var works = going_concern()
  works.replan([])
  expect shares(works).all(share => share > 0)

  works.roads.close(works.roads.ramps[2])
  works.replan([])
  expect shares(works)[2..] == [0, 0, 0] and shares(works).sum() == dispatch.whole
}

test "a shovel has no share while all of its rock is promised to trucks on their way" {
  var works = going_concern()
  works.replan([Errand { shovel: works.roster.posts[3].id, tons: works.stock.pit.room(3) }])
  expect works.roster.posts[3].share == 0 and works.roster.posts[1].share > 0
}

test "the crusher gets a different blend when it asks for one" {
  var works = going_concern()
  works.mill.target = 7_000
  for _ in 0..100 { expect works.haul_at_once() }
  expect 6_000 <= (works.stock.crusher.bin().grade() else 0) <= 8_000
}

test "a layer is worked out even if a weightless sliver of it is left" {
  var works = Works()
  for level in 0..layer_count {
    for sector in 0..sector_count {
      is_sliver = level == 8 and sector == 0
      works.stock.dig(level, level, sector, if is_sliver { 519 } else { pit.lease })
    }
  }

  expect works.stock.pit.walls[8][0] < works.stock.pit.limit(8, 0)
    and works.stock.pit.is_worked_out(8)
}

test "a load that doesn't fill its truck is booked at what it weighs" {
  var works = Works()
  works.stock.dig(0, 0, 5, 440)
  expect works.roster.place(1, 5) and works.roster.place(0, 5)
  works.roster.replan([600, 400], works.stock.pit)

  works.load(1, 1, 180)
  expect works.stock.beds[1].tons == 11
  expect works.roster.posts.map(post => (post.loaded_tons, post.due_kg))
    == [(11, 6_600), (0, 4_400)]
}

test "a ramp is measured again before a truck is sent by it" {
  var works = Works()
  for sector in 0..sector_count { works.stock.dig(0, 0, sector, 1000) }
  expect works.roster.place(0, 0) and works.roads.open(Ramp.along(works.stock.pit, 0, 0, 4))
  works.replan([])
  expect works.next_order([]) is none

  // This is the last decimeter at which it's 59 meters long.
  for sector in 0..4 { works.stock.dig(0, 0, sector, 1146) }
  works.replan([])
  expect works.roads.ramps[0].meters == 59 and works.next_order([]) is none

  for sector in 0..4 { works.stock.dig(0, 0, sector, 1147) }
  works.replan([])
  expect works.next_order([])?.route.up[0].meters == 60
}
