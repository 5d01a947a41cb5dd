// The sun and the sky. Everything is colored by the same light, so that it looks like one place.
import shading { Rgb, Vec2, Vec3, direction, noise, rgb, saturate, smoothstep, vec2 }

// `toward_sun` is a direction on the ground, and `shadow_length` is that of a pole one meter high.
pub data Light { time: F32, toward_sun: Vec2, shadow_length: F32, sun: Rgb, sky: Rgb }

pub fn Light.at(time: F32) -> Light {
  Light {
    time,
    toward_sun: direction(2.5),
    shadow_length: 1.3,
    sun: rgb(0.95, 0.82, 0.62),
    sky: rgb(0.3, 0.35, 0.5),
  }
}

// How much of the sun a surface catches, given the way that it faces.
pub fn Light.catch_of(self, normal: Vec3) -> F32 {
  to_sun = Vec3.of(@toward_sun * @shadow_length, 1).normalize_or_zero()
  saturate(normal.dot(to_sun) / (0.25 + to_sun.z * 0.75))
}

// The shadows of clouds drift across the plain. This is 1.0 where the sky is clear.
pub fn Light.clearness(self, at: Vec2) -> F32 {
  drifted = at + vec2(5, 1.5) * @time
  cloud = noise(drifted * 0.0035) * 0.75 + noise(drifted * 0.013) * 0.25
  1 - smoothstep(0.58, 0.75, cloud) * 0.4
}

pub fn Light.on(self, color: Rgb, sunshine: F32) -> Rgb { color * (@sky + @sun * sunshine) }
