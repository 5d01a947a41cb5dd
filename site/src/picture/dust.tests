import ../mine/foreman

test "moving trucks raise dust, which settles once they've stopped" {
  var mine = Mine(foreman.going_concern()), dust = Dust()
  for _ in 0..200 {
    mine.step(0.05)
    dust.blow(mine, 0.05)
  }

  expect dust.puffs.size > 20
  parked = Mine(foreman.going_concern())
  for _ in 0..40 { dust.blow(parked, 0.05) }
  expect dust.puffs.is_empty()
}
