// The picture is flat, like a cut-paper map: north is up, and higher things are shifted up the
// page.
import shading { Vec2, Vec3, vec2 }

// Distances from north to south are drawn this much shorter.
pub const squash: F32 = 0.74

pub fn project(at: Vec3) -> Vec2 { vec2(at.x, at.y * squash - at.z) }

// The place at this height that's drawn at a point of the picture.
pub fn unproject(point: Vec2, height: F32) -> Vec2 { vec2(point.x, (point.y + height) / squash) }

// What the window shows. `scale` is how many of its pixels a meter takes.
pub data Lens { center: Vec2, scale: F32 }

// Shows all of a rectangle of the picture, as large as it fits.
pub fn Lens.fitting(low: Vec2, high: Vec2, window: Vec2) -> Lens {
  size = high - low
  Lens { center: low.mix(high, 0.5), scale: min(window.x / size.x, window.y / size.y) }
}

pub fn Lens.approach(edit self, goal: Lens, fraction: F32) {
  @center = @center.mix(goal.center, fraction)
  @scale += (goal.scale - @scale) * fraction
}
