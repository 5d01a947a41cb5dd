import shading { Vec2, clamp }
import ../land/land { Land }
import ../land/ring { ramp_width, slope_run }
import ../rules/geology { layer_count }

// The height of the pit's surface, from the same ribs that it's drawn from.
fn ground_height(land: Land, at: Vec2) -> F32 {
  for level in 0..layer_count {
    wall = land.wall(level)
    beyond = wall.beyond_crest(at) / max(wall.growth, 0.001)
    if beyond <= 0 { return wall.top }

    rib = wall.rib_at(wall.bearing_of(at))
    across_ramp = clamp(beyond - slope_run * rib.drop, 0, ramp_width * rib.road)
    drop = (beyond - across_ramp) / slope_run
    if drop < 1 { return wall.top - wall.height * drop }
  }

  land.rings[0].top
}

// No truck is overloaded or inside the rock, and one that's partway down a wall is on the ramp that
// it was given.
pub fn expect_trucks_on_course(mine: Mine) {
  for id, truck in mine.trucks {
    at = truck.drive.at
    expect mine.works.stock.beds[id].tons <= truck.capacity
    trip = truck.trip() else {
      expect at.z >= 0
      continue
    }

    expect at.z > ground_height(mine.land, at.xy()) - 1

    way = if truck.duty is :fetching(_) { trip.route.down } else { trip.route.up }
    for ramp in way {
      wall = mine.land.wall(ramp.level)

      // A new layer's floor is still sinking under the trucks that stand on it.
      if wall.top - wall.height + 1 < at.z < wall.top - 1 and wall.height == land.wall_height {
        expect ramp.sectors().has(sector_at(wall.bearing_of(at.xy())))
      }
    }
  }
}
