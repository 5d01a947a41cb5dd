import ./foreman

// No leg of a path may jump across the pit, or up a wall.
fn expect_drivable(path: [Waypoint], land: Land) {
  for step in 1..path.size {
    leg = path[step].locate(land) - path[step - 1].locate(land)
    expect leg.xy().length() < 60 and leg.z.abs() < 1.2
  }
}

test "the paths to and from the deepest bench keep to the ramps" (sector: Sector) {
  works = foreman.going_concern()
  land = Land(works.stock, works.roads.ramps)
  route = works.roads.route(works.stock.pit, 3, sector) else panic("the foreman has built ramps")

  (down, up) = (into_pit(route.down), [below_wall(3, sector)] + out_of_pit(route.up, sector))
  expect_drivable(down, land)
  expect_drivable(up, land)
  expect down[down.size - 1].locate(land).z == -36 and up.last() == :on_plain(layout.crossroads)
}

test "clay is driven up over the sandstone, to its own tier" (sector: Sector) {
  works = foreman.going_concern()
  land = Land(works.stock, works.roads.ramps)
  heap = each(0, 1)

  path = to_outlet(:heap(heap, sector), 2)
  expect_drivable(path, land)
  expect path[path.size - 1].locate(land).z == land.rings[tier_index(heap, 1)].top
}
