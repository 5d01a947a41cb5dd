// One terrace of the pit or of a heap. Places are in meters: x is east, y is south and z is height.
// A bearing is an angle in sectors, so 12.0 is due south.
import math { tau }
import shading { Rgb, Vec2, Vec3, direction, floor, modulo, saturate }
import ../rules/compass { Sector, sector_count }

// How far a wall's slope reaches beyond its crest, and how wide a ramp is.
pub const slope_run: F32 = 5
pub const ramp_width: F32 = 9

// A terrace where it crosses one sector. `road` is 1.0 where a ramp runs along the wall. `drop`
// says how far down the wall that is, and `steep` is 1.0 if it's one-way.
pub data Rib { radius: F32 = 0, road: F32 = 0, drop: F32 = 0, steep: F32 = 0 }
pub Rib is vector

// A flat top, and the wall that falls from it. `outward` is 1.0 if the wall faces away from the
// center, as on a heap, and -1.0 in the pit. `growth` is under 1.0 while it's too small for its
// slope and its roads to have their full width.
pub data Ring {
  outward: F32,
  color: Rgb,
  center: Vec2 = Vec2.zero(),
  top: F32 = 0,
  height: F32 = 0,
  growth: F32 = 0,
  ribs: [Rib; sector_count] = [Rib {}; sector_count],
}

pub fn heading_of(bearing: F32) -> Vec2 { direction(bearing * tau / F32(sector_count)) }

pub fn Ring.bearing_of(self, at: Vec2) -> F32 {
  offset = at - @center
  offset.y.atan2(offset.x) * F32(sector_count) / tau
}

pub fn sector_at(bearing: F32) -> Sector {
  modulo(floor(bearing + 0.5), F32(sector_count)).to_int_clamped(0, sector_count - 1)
}

// The shorter way round from one bearing to another, which is negative if it's counterclockwise.
pub fn sectors_between(from: F32, to: F32) -> F32 {
  half = F32(sector_count / 2)
  modulo(to - from + half, 2 * half) - half
}

expect sectors_between(3, 10.5) == 7.5 and sectors_between(10.5, 3) == -7.5
expect sectors_between(46, 1) == 3 and sectors_between(-23, 23) == -2

// The distance from the center to the crest, which is a smooth curve through the sectors' radii.
pub fn Ring.crest(self, bearing: F32) -> F32 {
  past = bearing - floor(bearing + 0.5)
  @ribs[sector_at(bearing - 1)].radius * (0.5 * (0.5 - past) * (0.5 - past))
    + @ribs[sector_at(bearing)].radius * (0.75 - past * past)
    + @ribs[sector_at(bearing + 1)].radius * (0.5 * (0.5 + past) * (0.5 + past))
}

pub fn Ring.rib_at(self, bearing: F32) -> Rib {
  (before, after) = (@ribs[sector_at(bearing - 0.5)], @ribs[sector_at(bearing + 0.5)])
  Rib { ..before + (after - before) * (bearing - floor(bearing)), radius: @crest(bearing) }
}

// How far a place is beyond the crest, which is negative on the flat top.
pub fn Ring.beyond_crest(self, at: Vec2) -> F32 {
  ((at - @center).length() - @crest(@bearing_of(at))) * @outward
}

// The place that's `beyond` the crest, and the fraction `drop` of the way down the wall.
pub fn Ring.point(self, bearing: F32, beyond: F32, drop: F32) -> Vec3 {
  radius = max(@crest(bearing) + beyond * @outward * @growth, 0)
  Vec3.of(@center + heading_of(bearing) * radius, @top - @height * drop)
}

// Moves the ribs this fraction of the way to `goal`.
pub fn Ring.approach(edit self, goal: [Rib; sector_count], fraction: F32) {
  for sector in 0..sector_count { @ribs[sector] += (goal[sector] - @ribs[sector]) * fraction }
  @growth = saturate(@mean_radius() / 24)
}

pub fn Ring.mean_radius(self) -> F32 { @ribs.sum(rib => rib.radius) / F32(sector_count) }

pub fn Ring.least_radius(self) -> F32 {
  var least = @ribs[0].radius
  for rib in @ribs { least = min(least, rib.radius) }
  least
}
