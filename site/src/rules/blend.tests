const malachite = 1
const azurite = 3

test "a blend is weighted by tons, and not by loads" {
  var crusher = Crusher()
  expect crusher.total.grade() is none and crusher.bin().grade() is none

  crusher.feed(Load { level: malachite, tons: 300 })
  crusher.feed(Load { level: azurite, tons: 100 })

  // 300 tons at 0.5% and 100 at 2.4% hold 3.9 tons of copper.
  expect crusher.total == Blend { tons: 400, copper_grams: 3_900_000 }
  expect crusher.total.grade() == 9_750 and crusher.bin().grade() == 9_750
}

test "the bin forgets old loads, and the total doesn't" {
  var crusher = Crusher()
  crusher.feed(Load { level: azurite, tons: 100 })
  for _ in 0..23 { crusher.feed(Load { level: malachite, tons: 100 }) }
  expect crusher.bin().grade() == 5_792

  crusher.feed(Load { level: malachite, tons: 100 })
  expect crusher.bin().grade() == 5_000
  expect crusher.total.grade() == 5_760
}

test "a reading is rounded once, so a mix just under a half is rounded down" {
  // These come to 10,949.9 parts per million, which is 1.09499%.
  blend = Blend.of([Load { level: malachite, tons: 329 }, Load { level: azurite, tons: 150 }])
  expect blend.grade() == 10_950 and blend.reading() == 109
  expect Blend { tons: 2, copper_grams: 21_900 }.reading() == 110 and Blend {}.reading() is none
}
