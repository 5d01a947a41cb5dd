import shading { Vec2, clamp }
import ../land/land { Land }
import ../land/ring { ramp_width, slope_run }

// The height of the ground, from the same ribs that it's drawn from.
fn ground_height(land: Land, at: Vec2) -> F32 {
  for ring in reverse land.rings[1..] {
    beyond = ring.beyond_crest(at) / max(ring.growth, 0.001)
    rib = ring.rib_at(ring.bearing_of(at))
    across_ramp = clamp(beyond - slope_run * rib.drop, 0, ramp_width * rib.road)
    drop = max(beyond - across_ramp, 0) / slope_run
    if drop < 1 { return ring.top - ring.height * drop }
  }

  land.rings[0].top
}

// No truck is overloaded, in the air or inside the rock, and one that's partway down a wall is on
// the ramp that it was given.
pub fn expect_trucks_on_course(mine: Mine) {
  for id, truck in mine.trucks {
    at = truck.drive.at
    expect mine.works.stock.beds[id].tons <= truck.capacity
    expect (at.z - ground_height(mine.land, at.xy())).abs() < 1
    trip = truck.trip() else {
      expect at.z >= 0
      continue
    }

    way = if truck.duty is :fetching(_) { trip.route.down } else { trip.route.up }
    for ramp in way {
      wall = mine.land.wall(ramp.level)
      if wall.top - wall.height + 1 < at.z < wall.top - 1 {
        expect ramp.sectors().has(sector_at(wall.bearing_of(at.xy())))
      }
    }
  }
}
