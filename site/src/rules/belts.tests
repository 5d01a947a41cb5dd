import ./trials { azurite, malachite, olivenite, usual_stock }

fn choice(piles: [Load], target: Grade = 11_000) -> Load? {
  choose(usual_stock(piles: piles), target, false)
}

test "the belts take the load that leaves the reading nearest the target" {
  piles = [malachite(500), olivenite(90), azurite(1000)]
  crusher = copy usual_stock().crusher
  expect [malachite(200), olivenite(90), azurite(200)].map(load => crusher.reading_with(load))
    == [113, 115, 121]
  expect choice(piles) == malachite(200)
  expect choice(piles, target: 11_500) == olivenite(90)
    and choice(piles, target: 12_000) == azurite(200)
}

test "a tie goes to the poorest ore, wherever its layer is" {
  crusher = copy usual_stock().crusher
  expect [malachite(20), olivenite(20), azurite(10)].all(load => crusher.reading_with(load) == 116)
  expect choice([malachite(20), olivenite(20)]) == malachite(20)
  expect choice([azurite(10), olivenite(20)]) == olivenite(20)

  // Before they're rounded, the olivenite's reading is the nearer to this target.
  expect choice([malachite(20), olivenite(20)], target: 12_000) == malachite(20)
}

test "the belts wait if every load would spoil the blend, until the end" {
  expect choice([azurite(1000)]) is none and choice([]) is none
  expect choose(usual_stock(piles: [azurite(1000)]), 11_000, true) == azurite(200)
}
