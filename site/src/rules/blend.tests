import ./trials { usual_loads }

const malachite = 1
const azurite = 3
const olivenite = 5

fn usual_crusher() -> Crusher {
  var crusher = Crusher()
  for load in usual_loads { crusher.feed(load) }
  crusher
}

test "a blend is weighted by tons, and not by loads" {
  var crusher = Crusher()
  expect crusher.total.grade() is none and crusher.bin().grade() is none

  crusher.feed(Load { level: malachite, tons: 300 })
  crusher.feed(Load { level: azurite, tons: 100 })

  // 300 tons at 0.5% and 100 at 2.4% hold 3.9 tons of copper.
  expect crusher.total == Blend { tons: 400, copper_grams: 3_900_000 }
  expect crusher.total.grade() == 9_750 and crusher.bin().grade() == 9_750
}

test "the bin forgets old loads, and the total doesn't" {
  var crusher = Crusher()
  crusher.feed(Load { level: azurite, tons: 100 })
  for _ in 0..23 { crusher.feed(Load { level: malachite, tons: 100 }) }
  expect crusher.bin().grade() == 5_792

  crusher.feed(Load { level: malachite, tons: 100 })
  expect crusher.bin().grade() == 5_000
  expect crusher.total.grade() == 5_760
}

test "a reading is rounded once, so a mix just under a half is rounded down" {
  // These come to 10,949.9 parts per million, which is 1.09499%.
  blend = Blend.of([Load { level: malachite, tons: 329 }, Load { level: azurite, tons: 150 }])
  expect blend.grade() == 10_950 and blend.reading() == 109
  expect Blend { tons: 2, copper_grams: 21_900 }.reading() == 110 and Blend {}.reading() is none
}

// The reading with a load, and whether it spoils the blend.
fn trial(level: Level, tons: Size, target: Grade) -> (Int, Bool) {
  (crusher, load) = (usual_crusher(), Load { level, tons })
  (crusher.reading_with(load), crusher.is_spoiled_by(load, target))
}

test trial {
  azurite, 180, 11_000   => (121, true)
  olivenite, 180, 11_000 => (115, false)

  // This is 1.2025% before it's rounded.
  azurite, 160, 11_000   => (120, false)

  // Ore that pulls the right way is welcome, however far off it leaves the reading.
  azurite, 180, 15_000   => (121, false)
  malachite, 180, 8_000  => (114, false)
  olivenite, 180, 8_000  => (115, false)

  olivenite, 180, 15_000 => (115, true)
  olivenite, 180, 12_500 => (115, false)
  malachite, 180, 12_500 => (114, true)
}

test "the reading that's foreseen for a load is the one that it leaves" (
  earlier: List<(Level, u8)>,
  level: Level,
  tons: u8,
) {
  var crusher = if tons % 2 == 0 { Crusher() } else { usual_crusher() }
  for (rock, weight) in earlier { crusher.feed(Load { level: rock, tons: weight }) }
  load = Load { level, tons: Int(tons) + 1 }
  foreseen = crusher.reading_with(load)
  crusher.feed(load)
  expect crusher.bin().reading() == foreseen
}
