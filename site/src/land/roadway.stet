// Where a ramp's road lies on the ground.
import shading { Vec3 }
import ../rules/geology { Level }
import ../rules/ramps { Ramp }
import ./land { Land }
import ./ring { heading_of, ramp_width, slope_run }

// Whether a layer has enough of a wall yet to show a ramp.
pub fn has_wall(land: Land, level: Level) -> Bool { land.wall(level).growth > 0.6 }

// Places down the middle of a ramp.
pub fn center_line(land: Land, ramp: Ramp) -> List<Vec3> {
  count = ramp.turn.abs() * 4
  List.filled_by(count + 1, step => {
    drop = F32(step) / F32(count)
    on_ramp(land, ramp.level, F32(ramp.head) + F32(ramp.turn) * drop, drop)
  })
}

// The middle of a ramp that's the fraction `drop` of the way down. Until its wall has been dug,
// it's marked out on the floor.
pub fn on_ramp(land: Land, level: Level, bearing: F32, drop: F32) -> Vec3 {
  wall = land.wall(level)
  if has_wall(land, level) {
    return wall.point(bearing, slope_run * drop + ramp_width / 2, drop)
  }

  floor_radius = land.wall(max(level - 1, 0)).crest(bearing)
  Vec3.of(wall.center + heading_of(bearing) * (floor_radius * 0.45), wall.top)
}
