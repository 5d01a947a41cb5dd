// Each shovel's share of the digging. Rich and poor ore are balanced so that the crusher gets the
// grade that it asks for.
import ./dispatch { Share, whole }
import ./geology { Grade, Level, is_ore, layers }

// A shovel, and how much it would be given if the grade didn't matter. It's 0.0 if it can't work.
pub data Bid { level: Level, urge: F64 }

// The shovels on one side of the target, taken together.
data Side { urge: F64, grade: F64 }

fn Side.of(bids: [Bid]) -> Side? {
  urge = bids.sum(bid => bid.urge)
  if urge <= 0.0 { return none }
  Side { urge, grade: bids.sum(bid => bid.urge * F64(layers[bid.level].grade)) / urge }
}

// The shares add up to the whole, unless no shovel can work.
pub fn shares(bids: [Bid], target: Grade) -> List<Share> {
  (poor_scale, rich_scale) = ore_scales(bids, target)
  apportion(bids.map(bid => {
    if not is_ore(bid.level) { return bid.urge }
    bid.urge * (if is_rich(bid, target) { rich_scale } else { poor_scale })
  }))
}

fn is_rich(bid: Bid, target: Grade) -> Bool { layers[bid.level].grade > target }

// What to multiply the poor and the rich shovels' urges by. With only one of the two, the target
// can't be met, and the crusher gets what there is.
fn ore_scales(bids: [Bid], target: Grade) -> (F64, F64) {
  ore = bids.filter(bid => is_ore(bid.level))
  poor = Side.of(ore.filter(bid => not is_rich(bid, target))) else return (1.0, 1.0)
  rich = Side.of(ore.filter(bid => is_rich(bid, target))) else return (1.0, 1.0)

  // As on a seesaw, the side that's nearer the target has to be the heavier.
  rich_part = (F64(target) - poor.grade) / (rich.grade - poor.grade)
  poor_part = 1.0 - rich_part

  // The side that has less to give sets the pace, so that it doesn't run out.
  pace = 1.0 / max(poor_part / poor.urge, rich_part / rich.urge)
  (pace * poor_part / poor.urge, pace * rich_part / rich.urge)
}

// Rounding the running total, and not each share, keeps the sum exact.
fn apportion(weights: [F64]) -> List<Share> {
  total = weights.sum()
  if total <= 0.0 { return List.filled(weights.size, 0) }

  var parts = List<Share>(), so_far = 0.0, given = 0
  for weight in weights {
    so_far += weight
    mark = (so_far / total * F64(whole)).round().to_int_clamped(given, whole)
    parts.push(mark - given)
    given = mark
  }

  parts
}
