// Turns a route into waypoints to drive through.
import shading { Vec2, Vec3 }
import ../land/land { Land, tier_index, tier_levels, wall_index }
import ../land/layout
import ../land/ring { ramp_width, slope_run }
import ../rules/compass { Sector, steps_between, turned }
import ../rules/geology { Level }
import ../rules/ramps { Ramp }
import ../rules/roads
import ./works { Outlet }

// A waypoint on a terrace is measured from its crest, so it stays on the road as the wall moves.
pub type Waypoint = on_plain(Vec2) | on_ring(ring: Size, sector: Sector, beyond: F32, drop: F32)

pub fn Waypoint.locate(self, land: Land) -> Vec3 {
  match self {
    :on_plain(at) => Vec3.of(at, 0)
    :on_ring(ring, sector, beyond, drop) => land.rings[ring].point(F32(sector), beyond, drop)
  }
}

fn on_rim(ring: Size, sector: Sector) -> Waypoint { :on_ring(ring, sector, -5, 0) }

// Beside a wall of the pit, and clear of any ramp on it.
pub fn below_wall(level: Level, sector: Sector) -> Waypoint {
  :on_ring(wall_index(level), sector, slope_run + ramp_width + 3, 1)
}

// The sectors between two others, the shorter way round.
fn between(from: Sector, to: Sector) -> List<Sector> {
  steps = steps_between(from, to)
  List.filled_by(max(steps.abs() - 1, 0), step => turned(from, (step + 1) * steps.sign()))
}

fn down_ramp(ring: Size, ramp: Ramp) -> List<Waypoint> {
  var path = List<Waypoint>()
  for step, sector in ramp.sectors() {
    drop = F32(step) / F32(ramp.turn.abs())

    // Joining at the crest and leaving by the outer edge keeps a truck off the slope of this ramp
    // or the next, whichever way it turns.
    across: F32 = if step == 0 {
      0
    } else if sector == ramp.foot() {
      ramp_width
    } else {
      ramp_width / 2
    }

    path.push(:on_ring(ring, sector, slope_run * drop + across, drop))
  }

  path
}

// From the crossroads to the foot of the last of these ramps.
pub fn into_pit(way: [Ramp]) -> List<Waypoint> {
  var path: List<Waypoint> = [:on_plain(layout.crossroads), on_rim(wall_index(0), roads.gate)]
  var at = roads.gate
  for ramp in way {
    ring = wall_index(ramp.level)
    path += between(at, ramp.head).map(sector => on_rim(ring, sector)) + down_ramp(ring, ramp)
    at = ramp.foot()
  }

  path
}

// From a place below the last of these ramps to the crossroads.
pub fn out_of_pit(way: [Ramp], from: Sector) -> List<Waypoint> {
  last = way.last() else panic("a route has a ramp for each wall")
  between(from, last.foot()).map(sector => below_wall(last.level, sector))
    + into_pit(way).reversed()
}

// From the hopper to an ore's pile.
pub fn to_pile(level: Level) -> List<Waypoint> {
  layout.pile_road(level).map(at => Waypoint.on_plain(at))
}

// From the crossroads to where a layer's rock is tipped.
pub fn to_outlet(outlet: Outlet, level: Level) -> List<Waypoint> {
  var path: List<Waypoint> = [:on_plain(layout.crossroads), :on_plain(layout.fork)]
  if outlet == :pile { return path + to_pile(level) }
  :heap(heap, tip) = outlet else return path + [Waypoint.on_plain(layout.hopper_stop)]

  for tier, tier_level in tier_levels {
    (ring, ramp) = (tier_index(heap, tier), layout.heap_ramp(heap, tier))
    path += down_ramp(ring, ramp).reversed()
    if tier_level == level {
      return path
        + between(ramp.head, tip).map(sector => on_rim(ring, sector))
        + [on_rim(ring, tip)]
    }
  }

  panic("every layer of waste has a tier")
}
