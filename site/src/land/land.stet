// The shape of the ground, which follows the mine's books a moment behind so that it moves
// smoothly.
import math
import shading { saturate, sin, srgb }
import ../rules/compass { Sector, sector_count, turned }
import ../rules/geology { Level, is_ore, layer_count, layers }
import ../rules/pit
import ../rules/ramps { Ramp, first_cut }
import ../rules/stock { HeapId, Stock, heap_count }
import ./layout
import ./ring { Rib, Ring }

pub const wall_height: F32 = 9
const tier_height: F32 = 11
const bedrock_color: u32 = 0x4a4152

// Each layer of waste has a tier on each heap. The first to be dug lies at the bottom, so a heap
// has the pit's stripes upside down.
pub const tier_levels: List<Level> =
  List.filled_by(layer_count, level => Level(level)).filter(level => not is_ore(level))

pub const tier_count = tier_levels.size

// The rings are in the order that they're painted: the pit from its bedrock up to the plain, and
// then each heap from its foot. `piles` has the tons that are seen on each layer's stockpile.
pub type Land {
  pub readonly rings: List<Ring>,
  pub readonly piles: [F32; layer_count] = [0; layer_count],
}

pub const plain_index = layer_count

pub fn wall_index(level: Level) -> Size { plain_index - level }

pub fn tier_index(heap: HeapId, tier: Size) -> Size { plain_index + 1 + heap * tier_count + tier }

pub fn Land.wall(self, level: Level) -> read Ring { @rings[wall_index(level)] }

pub fn Land.new(stock: Stock, ramps: [Ramp]) -> Land {
  var rings: List<Ring> = [Ring { outward: -1, color: srgb(bedrock_color) }]
  for layer in reverse layers { rings.push(Ring { outward: -1, color: srgb(layer.color) }) }

  for _ in 0..heap_count {
    for level in tier_levels {
      rings.push(Ring { outward: 1, color: srgb(layers[level].color) })
    }
  }

  var land = Land { rings }

  // A heap is placed by its size, which the first call finds.
  for _ in 0..2 { land.follow(stock, ramps, 1) }
  land
}

// Moves the ground this fraction of the way to what the books say.
pub fn Land.follow(edit self, stock: Stock, ramps: [Ramp], fraction: F32) {
  var top: F32 = 0
  for level in 0..layer_count {
    edit wall = @rings[wall_index(level)]
    wall.approach(wall_ribs(stock, level, ramps), fraction)

    // A ramp into a new layer is shorter than the books say, so the cut is as much shallower.
    wall.height = wall_height * saturate(wall.least_radius() / (F32(first_cut) / 10))
    wall.top = top
    top -= wall.height
  }

  @rings[0].top = top
  center = layout.pit_center(@wall(0).mean_radius())
  for index in 0..=plain_index { @rings[index].center = center }
  for heap in 0..heap_count { @follow_heap(stock, heap, fraction) }
  for level, tons in stock.piles { @piles[level] += (F32(tons) - @piles[level]) * fraction }
}

fn Land.follow_heap(edit self, stock: Stock, heap: HeapId, fraction: F32) {
  var base: F32 = 0
  for tier, level in tier_levels {
    var ribs = [Rib {}; sector_count]
    for sector in 0..sector_count {
      radius = tier_radius(stock.tipped(level, heap, sector)) * outline(sector, F32(heap) * 2 + 1)
      ribs[sector].radius = if tier == 0 {
        radius
      } else {
        min(radius, @room_on(tier_index(heap, tier - 1), sector))
      }
    }

    lay_ramp(edit ribs, layout.heap_ramp(heap, tier))
    center = layout.heap_center(heap, @rings[tier_index(heap, 0)].mean_radius())
    edit ring = @rings[tier_index(heap, tier)]
    ring.approach(ribs, fraction)
    ring.height = tier_height * ring.growth
    base += ring.height
    (ring.top, ring.center) = (base, center)
  }
}

// A tier leaves room for a road round it, on the one below.
fn Land.room_on(self, index: Size, sector: Sector) -> F32 {
  radius = @rings[index].ribs[sector].radius
  max(radius - 20, radius * 0.45)
}

fn wall_ribs(stock: Stock, level: Level, ramps: [Ramp]) -> [Rib; sector_count] {
  var ribs = [Rib {}; sector_count]
  for sector, radius in stock.pit.walls[level] {
    ribs[sector].radius = F32(radius) / 10 * outline(sector, 0)
  }

  for ramp in ramps {
    if ramp.level == level { lay_ramp(edit ribs, ramp) }
  }

  ribs
}

fn lay_ramp(edit ribs: [Rib; sector_count], ramp: Ramp) {
  // The road narrows to nothing past the foot, and has to stay level with the bench as it does.
  edit past_foot = ribs[turned(ramp.foot(), ramp.turn.sign())]
  if past_foot.road == 0 { past_foot.drop = 1 }

  for step, sector in ramp.sectors() {
    ribs[sector].road = 1
    ribs[sector].drop = F32(step) / F32(ramp.turn.abs())
    ribs[sector].steep = if ramp.is_steep() { 1 } else { 0 }
  }
}

// A tier covers about half the ground that its rock did in the pit, and is thicker for it.
fn tier_radius(tons: Size) -> F32 { F32(tons * pit.square_decimeters_per_ton).sqrt() / 10 * 0.66 }

// The books treat the pit and the heaps as round. This stretches them to a more natural outline.
pub fn outline(sector: Sector, seed: F32) -> F32 {
  angle = F32(sector) * math.tau / F32(sector_count)
  1.05 + sin(angle * 2 + 2.2 + seed) * 0.055 + sin(angle * 3 + 4.0 + seed * 2) * 0.035
}
