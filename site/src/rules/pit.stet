// The shape of the pit. Each layer has a wall that runs all the way round, and at the foot of each
// wall is a bench to drive on. Distances here are in decimeters.
import ./compass { Sector, sector_count }
import ./geology { Level, layer_count }

// The mine may dig this far from the middle of the pit.
pub const lease = 2200

// From one wall's crest to the next, there has to be room for the slope, a ramp and a road.
pub const least_bench = 210

pub type Radius = Int where 0 <= it <= lease

// A place on a wall.
pub data Spot { level: Level, sector: Sector }

// How far each sector of a wall has been cut back. It's 0 where the layer hasn't been touched.
pub type Wall = List<Radius> where it.size == sector_count

pub type Pit { pub readonly walls: List<Wall> } where walls.size == layer_count
  // No wall is ever undercut, and every bench stays wide enough to drive all the way round.
  claim every level in 1..layer_count {
    every sector in 0..sector_count {
      @walls[level][sector] == 0 or @walls[level][sector] + 210 <= @walls[level - 1][sector]
    }
  }

pub fn Pit.new() -> Pit {
  claim every level in 0..layer_count { result.dug(level) == 0 }

  Pit { walls: List.filled(layer_count, List.filled(sector_count, 0)) }
}

// A sector is a wedge, so the rock in it goes up with the square of its radius.
pub const square_decimeters_per_ton = 4600

pub fn tons_within(radius: Radius) -> Size { radius * radius / square_decimeters_per_ton }

// All that has been taken out of a layer, as measured from the hole that's left.
pub fn Pit.dug(self, level: Level) -> Int { @walls[level].sum(tons_within) }

// How many layers have been dug into.
pub fn Pit.depth(self) -> Size { @walls.count(wall => wall.any(radius => radius > 0)) }

pub fn Pit.mean_radius(self, level: Level) -> Radius { @walls[level].sum() / sector_count }

// How far this part of a wall may be cut back, until the wall above it moves.
pub fn Pit.limit(self, level: Level, sector: Sector) -> Radius {
  if level == 0 { lease } else { max(@walls[level - 1][sector] - least_bench, 0) }
}

pub fn Pit.can_cut(self, level: Level, sector: Sector) -> Bool {
  @walls[level][sector] < @limit(level, sector)
}

// The tons that could be dug from a layer now.
pub fn Pit.room(self, level: Level) -> Int {
  var tons = -@dug(level)
  for sector in 0..sector_count { tons += tons_within(@limit(level, sector)) }
  tons
}

// Whether a layer has no rock left, and none above it has any to uncover more. This goes by tons
// and not by radius, since no truck is sent for a sliver that weighs nothing.
pub fn Pit.is_worked_out(self, level: Level) -> Bool {
  for above in 0..=level {
    if @room(above) > 0 { return false }
  }

  true
}

// Cuts a wall back toward `radius`, as far as it may go, and returns the tons that came out.
pub fn Pit.cut(edit self, level: Level, sector: Sector, radius: Radius) -> Size {
  claim @walls[level][sector]
    == max(old @walls[level][sector], min(radius, old @limit(level, sector)))
  claim @dug(level) == old @dug(level) + result
  claim every other in 0..layer_count { other == level or @walls[other] == (old @walls)[other] }

  before = @walls[level][sector]
  after = max(before, min(radius, @limit(level, sector)))
  @walls[level][sector] = after
  tons_within(after) - tons_within(before)
}
