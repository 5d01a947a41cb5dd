// Which rock a shovel takes, and where a truck's waste comes to rest. The Stock keeps its own
// rules, so all that's decided here is the shape of the pit and the heaps.
import ./compass { Sector, sector_count, turned }
import ./geology { Level }
import ./pit { Pit, Radius, lease, tons_within }
import ./stock { HeapId, Stock, TruckId }

// A shovel goes round and round its wall, peeling off a strip this many decimeters deep.
pub const strip = 110

// Fills an empty truck, working clockwise from a sector. Returns the sector where the shovel will
// go on.
pub fn load(
  edit stock: Stock,
  truck: TruckId,
  capacity: Size,
  level: Level,
  from: Sector,
) -> Sector {
  require stock.beds[truck].tons == 0
  claim stock.beds[truck].tons == stock.pit.dug(level) - old stock.pit.dug(level)
  claim is_filled(stock, truck, capacity, level)
  claim terminates

  var sector = next_face(stock.pit, level, from)
  while stock.beds[truck].tons < capacity and stock.pit.can_cut(level, sector) {
    invariant stock.beds[truck].tons <= capacity
    invariant is_face(stock.pit, level, sector)
    decreases sector_count * lease - stock.pit.walls[level].sum()

    radius = stock.pit.walls[level][sector]
    filling = radius_holding(tons_within(radius) + capacity - stock.beds[truck].tons)
    spec before = stock.pit.walls[level]
    prove filling > radius
    stock.dig(truck, level, sector, min(filling, peeled(stock.pit, level, sector)))
    prove stock.pit.walls[level][sector] > radius
    prove stock.pit.walls[level].sum() > before.sum()
    prove stock.pit.walls[level].sum() <= sector_count * lease
    is_full = stock.beds[truck].tons == capacity
    sector = next_face(stock.pit, level, if is_full { sector } else { turned(sector, 1) })
  }

  sector
}

// The truck isn't overloaded, and it's only short if its whole wall is back to the lease, or as
// near the wall above as it may go.
pub spec fn is_filled(stock: Stock, truck: TruckId, capacity: Size, level: Level) -> Bool {
  tons = stock.beds[truck].tons
  tons == capacity
    or tons < capacity and every sector in 0..sector_count {
      radius = stock.pit.walls[level][sector]
      if level == 0 { radius == lease } else { radius + 210 >= stock.pit.walls[level - 1][sector] }
    }
}

// Aiming just beyond the wall's mean radius evens out any bays and points.
fn peeled(pit: Pit, level: Level, sector: Sector) -> Radius {
  wall = pit.walls[level]
  mean = wall.sum() / sector_count

  // A full strip would leave a small wall jagged.
  depth = min(strip, mean / 5 + 20)
  min(max(mean + depth / 2, wall[sector] + strip / 6), lease)
}

// The largest radius that has no more than these tons within it.
fn radius_holding(tons: Size) -> Radius {
  claim tons_within(result) <= tons
  claim result == lease or tons_within(result + 1) > tons

  min(((tons + 1) * pit.square_decimeters_per_ton - 1).isqrt(), lease)
}

// The first sector, going clockwise, that has rock to dig. If none has, the shovel stays where it
// is.
pub fn next_face(pit: Pit, level: Level, from: Sector) -> Sector {
  claim is_face(pit, level, result)

  for step in 0..sector_count {
    sector = turned(from, step)
    if pit.can_cut(level, sector) { return sector }
  }

  from
}

spec fn is_face(pit: Pit, level: Level, sector: Sector) -> Bool {
  pit.can_cut(level, sector) or every other in 0..sector_count { not pit.can_cut(level, other) }
}

// Each layer's waste has a tier of its own on each heap. This is where that tier is narrowest.
pub fn next_tip(stock: Stock, level: Level, heap: HeapId) -> Sector {
  lowest_near(stock, level, heap, 0, sector_count / 2)
}

// Empties a truck over the edge of its tier. The rock rolls into the hollows nearby.
pub fn tip(edit stock: Stock, truck: TruckId, heap: HeapId, sector: Sector) {
  load = copy stock.beds[truck]

  // On a small tier the sectors are narrow, so a load spreads over more of them.
  spread = (1200 / (stock.tipped(load.level, heap, sector) + 25)).clamp(7, sector_count / 2)
  for _ in 0..load.tons {
    stock.tip(truck, heap, lowest_near(stock, load.level, heap, sector, spread), 1)
  }
}

fn lowest_near(stock: Stock, level: Level, heap: HeapId, middle: Sector, spread: Size) -> Sector {
  var lowest = middle
  for step in -spread..=spread {
    sector = turned(middle, step)
    if stock.tipped(level, heap, sector) < stock.tipped(level, heap, lowest) { lowest = sector }
  }

  lowest
}
