import ../mine/foreman
import ../rules/ramps { Turn }

fn opening_land() -> Land {
  works = foreman.going_concern()
  Land(works.stock, works.roads.ramps)
}

test "each wall of the pit lies inside and below the one above" {
  land = opening_land()
  for level in 1..5 {
    expect land.wall(level).top == -wall_height * F32(level)
    for sector in 0..sector_count {
      expect land.wall(level).crest(F32(sector)) + 19 < land.wall(level - 1).crest(F32(sector))
    }
  }

  expect land.wall(5).height == 0
}

test "a heap has the shallowest waste at the bottom" {
  land = opening_land()
  expect tier_levels == [0, 2, 4, 6, 7]
  for heap in 0..heap_count {
    (lower, upper) = (land.rings[tier_index(heap, 0)], land.rings[tier_index(heap, 1)])
    expect lower.color == land.wall(0).color and upper.color == land.wall(2).color
    expect 0 < lower.top < upper.top and 0 < upper.mean_radius() < lower.mean_radius()
  }
}

test "a ramp's road falls evenly from the crest to the bench" {
  wall = copy opening_land().wall(0)
  expect [46, 40, 34].map(sector => wall.rib_at(F32(sector)).drop) == [0, 0.5, 1]
  expect wall.rib_at(40.5).road == 1 and wall.rib_at(20).road == 0
}

// The meters that a ramp rises for each one along its crest, as it's drawn.
fn slope_of(ramp: Ramp, land: Land) -> F32 {
  wall = land.wall(ramp.level)
  crest = ramp.sectors().map(sector => wall.point(F32(sector), 0, 0))
  wall.height / List.filled_by(crest.size - 1, at => (crest[at + 1] - crest[at]).length()).sum()
}

test "the ramp into a layer that has only just been opened is gentle enough for a loaded truck" {
  var stock = Stock()
  for sector in 0..sector_count { stock.dig(0, 0, sector, 230) }
  ramp = Ramp.along(stock.pit, 0, 46, -12)
  expect not ramp.is_steep() and slope_of(ramp, Land(stock, [ramp])) <= 9.0 / 60
}

type Bays = List<(Sector, u8)> where it.size <= 8

test "any ramp that a loaded truck may climb is drawn gentle, however young or uneven its wall" (
  radius: u8,
  bays: Bays,
  head: Sector,
  turn: Turn,
) {
  var stock = Stock()
  for sector in 0..sector_count { stock.dig(0, 0, sector, Int(radius) * 4 + 10) }
  for (sector, depth) in bays { stock.dig(0, 0, sector, (Int(radius) + depth) * 4) }
  ramp = Ramp.along(stock.pit, 0, head, turn)

  // The pit's outline is up to 4% smaller than the books' circle.
  if not ramp.is_steep() {
    expect slope_of(ramp, Land(stock, [ramp])) <= 9.0 / 60 / 0.96
  }
}
