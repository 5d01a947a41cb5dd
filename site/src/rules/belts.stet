// Which pile's ore the belts feed to the crusher.
import ./blend { Load, excess, reading_after, spoils }
import ./geology { Grade, Level, layer_count, layers }
import ./stock { Stock }

// A belt's load is this many tons, or all that its pile has.
const belt_tons = 200

// Picks the load that leaves the reading nearest the target. One that would spoil the blend is
// passed over, unless the mine `is_ending`.
pub fn choose(stock: Stock, target: Grade, is_ending: Bool) -> Load? {
  claim is_rightly_chosen(result, stock, target, is_ending)

  var best: Load? = none
  for level in 0..layer_count {
    load = Load { level, tons: min(stock.piles[level], belt_tons) }
    if load.tons == 0 or (not is_ending and stock.crusher.is_spoiled_by(load, target)) { continue }
    if best is some(rival) and rank(stock, rival, target) <= rank(stock, load, target) { continue }
    best = load
  }

  best
}

// Lower is better, so the poorest ore wins a tie.
fn rank(stock: Stock, load: Load, target: Grade) -> (Int, Int) {
  (excess(stock.crusher.reading_with(load), target).abs(), layers[load.level].grade)
}

// The belts only wait if no pile may be fed. Otherwise they take a load that may, and no other
// would leave the reading nearer the target, or as near with poorer ore.
pub spec fn is_rightly_chosen(choice: Load?, stock: Stock, target: Grade, is_ending: Bool) -> Bool {
  load = choice
    else return every level in 0..layer_count { not may_feed(stock, level, target, is_ending) }
  load == offer(stock, load.level)
    and may_feed(stock, load.level, target, is_ending)
    and every other in 0..layer_count {
      if may_feed(stock, other, target, is_ending) {
        (own, others) = (miss(stock, load.level, target), miss(stock, other, target))
        own < others or (own == others and layers[load.level].grade <= layers[other].grade)
      }
    }
}

spec fn offer(stock: Stock, level: Level) -> Load {
  Load { level, tons: min(stock.piles[level], 200) }
}

spec fn may_feed(stock: Stock, level: Level, target: Grade, is_ending: Bool) -> Bool {
  stock.piles[level] > 0
    and (is_ending or not spoils(stock.crusher.delivered, offer(stock, level), target))
}

spec fn miss(stock: Stock, level: Level, target: Grade) -> Int {
  (reading_after(stock.crusher.delivered, offer(stock, level)) * 100 - target).abs()
}
