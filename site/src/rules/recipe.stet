// Each shovel's share of the digging. It bids by how much of its rock lies bare, and then rich and
// poor ore are balanced so that the crusher gets the grade that it asks for.
import ./compass { sector_count }
import ./dispatch { Errand, Post, Share, whole }
import ./earthworks { strip }
import ./geology { Grade, Level, is_ore, layers }
import ./pit { Pit, square_decimeters_per_ton }
import ./ramps { first_cut }
import ./roads { Roads }

// A shovel, and how much it would be given if the grade didn't matter. It's 0.0 if it can't work.
pub data Bid { level: Level, urge: F64 }

// A shovel can't work if it's cut off, and doesn't bid for rock that trucks are already coming for.
pub fn bids_of(posts: [Post], errands: [Errand], roads: Roads, pit: Pit) -> List<Bid> {
  posts.map(post => {
    level = post.level
    if not roads.serves(level) { return Bid { level, urge: 0.0 } }
    Bid { level, urge: urge_of(pit, level, promised_tons(posts, errands, level)) }
  })
}

fn promised_tons(posts: [Post], errands: [Errand], level: Level) -> Int {
  errands.sum(errand => {
    is_there = posts.first_where(post => post.id == errand.shovel)?.level == level
    if is_there { errand.tons } else { 0 }
  })
}

// A longer wall needs more trucks to move back at the same pace, and one that's catching up with
// the wall above needs fewer.
fn urge_of(pit: Pit, level: Level, promised: Int) -> F64 {
  free = F64(max(pit.room(level) - promised, 0))
  if free == 0.0 { return 0.0 }

  is_catching_up = level > 0 and not pit.is_worked_out(level - 1)
  pace = if is_catching_up { min(free * 2.0, lap_tons(pit, level)) } else { lap_tons(pit, level) }
  pace * stripping_need(pit, level)
}

// Waste is only dug to uncover what's under it, so there's no hurry while plenty of that lies bare.
fn stripping_need(pit: Pit, level: Level) -> F64 {
  below = Level.of(level + 1) else return 1.0
  if is_ore(level) or below >= pit.depth() { return 1.0 }
  laps_bare = F64(pit.room(below)) / lap_tons(pit, below)
  (2.0 - laps_bare * 2.0).clamp(0.1, 1.5)
}

// About how many tons a shovel digs in one lap of a wall. A new layer counts as a larger one, so
// that it's opened up quickly.
fn lap_tons(pit: Pit, level: Level) -> F64 {
  radius = max(pit.mean_radius(level), first_cut)
  F64(sector_count * 2 * radius * strip / square_decimeters_per_ton)
}

// The shovels on one side of the target, taken together.
data Side { urge: F64, grade: F64 }

fn Side.of(bids: [Bid]) -> Side? {
  urge = bids.sum(bid => bid.urge)
  if urge <= 0.0 { return none }
  Side { urge, grade: bids.sum(bid => bid.urge * F64(layers[bid.level].grade)) / urge }
}

// The shares add up to the whole, unless no shovel can work.
pub fn shares(bids: [Bid], target: Grade) -> List<Share> {
  (poor_scale, rich_scale) = ore_scales(bids, target)
  apportion(bids.map(bid => {
    if not is_ore(bid.level) { return bid.urge }
    bid.urge * (if is_rich(bid, target) { rich_scale } else { poor_scale })
  }))
}

fn is_rich(bid: Bid, target: Grade) -> Bool { layers[bid.level].grade > target }

// What to multiply the poor and the rich shovels' urges by. With only one of the two, the target
// can't be met, and the crusher gets what there is.
fn ore_scales(bids: [Bid], target: Grade) -> (F64, F64) {
  ore = bids.filter(bid => is_ore(bid.level))
  poor = Side.of(ore.filter(bid => not is_rich(bid, target))) else return (1.0, 1.0)
  rich = Side.of(ore.filter(bid => is_rich(bid, target))) else return (1.0, 1.0)

  // As on a seesaw, the side that's nearer the target has to be the heavier.
  rich_part = (F64(target) - poor.grade) / (rich.grade - poor.grade)
  poor_part = 1.0 - rich_part

  // The side that has less to give sets the pace, so that it doesn't run out.
  pace = 1.0 / max(poor_part / poor.urge, rich_part / rich.urge)
  (pace * poor_part / poor.urge, pace * rich_part / rich.urge)
}

// Rounding the running total, and not each share, keeps the sum exact.
fn apportion(weights: [F64]) -> List<Share> {
  total = weights.sum()
  if total <= 0.0 { return List.filled(weights.size, 0) }

  var parts = List<Share>(), so_far = 0.0, given = 0
  for weight in weights {
    so_far += weight
    mark = (so_far / total * F64(whole)).round().to_int_clamped(given, whole)
    parts.push(mark - given)
    given = mark
  }

  parts
}
