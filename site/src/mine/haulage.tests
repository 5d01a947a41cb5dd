import shading { Vec2, clamp }
import ../land/land { Land }
import ../land/ring { ramp_width, slope_run }
import ../picture/plant
import ../rules/geology { ore_levels }

// The height of the ground, from the same ribs that it's drawn from.
pub fn ground_height(land: Land, at: Vec2) -> F32 {
  for ring in reverse land.rings[1..] {
    beyond = ring.beyond_crest(at) / max(ring.growth, 0.001)
    rib = ring.rib_at(ring.bearing_of(at))
    across_ramp = clamp(beyond - slope_run * rib.drop, 0, ramp_width * rib.road)
    drop = max(beyond - across_ramp, 0) / slope_run
    if drop < 1 { return ring.top - ring.height * drop }
  }

  land.rings[0].top
}

// Whether a truck here has 3 meters to spare from the crusher, its bin and every full stockpile.
fn is_clear_of_plant(at: Vec2) -> Bool {
  from_hopper = at - layout.hopper
  not (-9 < from_hopper.x < 58 and from_hopper.y.abs() < 13.5)
    and (at - plant.bin_center().xy()).length() > 15
    and ore_levels.all(level => (at - layout.pile_center(level)).length() > layout.pile_radius + 3)
}

// No truck is overloaded, in the air, inside the rock or in the crusher. One that tips on a pile is
// beside its ore's, and one that's partway down a wall is on the ramp that it was given. One that's
// loaded in the pit has the rock of the layer that it was sent to.
pub fn expect_trucks_on_course(mine: Mine) {
  for id, truck in mine.trucks {
    at = truck.drive.at
    expect mine.works.stock.beds[id].tons <= truck.capacity
    expect (at.z - ground_height(mine.land, at.xy())).abs() < 1
    trip = truck.trip() else {
      expect at.z >= 0 and is_clear_of_plant(truck.drive.in_lane().xy())
      if truck.duty == :tipping(:pile) {
        expect (at.xy() - layout.pile_center(mine.works.stock.beds[id].level)).length() < 20
      }

      continue
    }

    expect mine.works.stock.beds[id].tons == 0 or mine.works.stock.beds[id].level == trip.level
    way = if truck.duty is :fetching(_) { trip.route.down } else { trip.route.up }
    for ramp in way {
      wall = mine.land.wall(ramp.level)
      if wall.top - wall.height + 1 < at.z < wall.top - 1 {
        expect ramp.sectors().has(sector_at(wall.bearing_of(at.xy())))
      }
    }
  }
}
