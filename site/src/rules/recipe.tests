const waste = Bid { level: 0, urge: 1.0 }
const poor = Bid { level: 1, urge: 1.0 }
const rich = Bid { level: 3, urge: 1.0 }

test "three parts at 0.5% and one at 2.4% make 0.975%" {
  expect shares([poor, rich], 9_750) == [750, 250]
  expect shares([waste, poor, rich], 9_750) == [429, 428, 143]
}

test "with no rich rock to be had, the poor is still dug" {
  expect shares([waste, poor, Bid { ..rich, urge: 0.0 }], 12_000) == [500, 500, 0]
  expect shares([Bid { ..waste, urge: 0.0 }], 12_000) == [0]
  expect shares([], 12_000).is_empty()
}

type Target = Int where 6_000 <= it <= 23_000

test "any mix of shovels meets a target that lies between their grades" (
  others: [(Level, u8)],
  target: Target,
) {
  bids = [poor, rich] + others.map(((level, urge)) => Bid { level, urge: F64(urge) })
  parts = shares(bids, target)
  expect parts.sum() == whole

  // Each share may be rounded by a thousandth, of rock that's at most 3% from the target.
  var surplus = 0
  for at, bid in bids {
    if bid.urge == 0.0 { expect parts[at] == 0 }
    if is_ore(bid.level) { surplus += parts[at] * (layers[bid.level].grade - target) }
  }

  expect surplus.abs() <= bids.count(bid => is_ore(bid.level)) * 30_000
}
