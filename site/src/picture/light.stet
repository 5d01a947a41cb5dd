// The sun and the sky. Everything is colored by the same light, so that it looks like one place.
import math
import shading { Rgb, Vec2, Vec3, direction, noise, rgb, saturate, smoothstep, vec2 }

const day_seconds: F32 = 240

// `toward_sun` is a direction on the ground, and `shadow_length` is that of a pole one meter high.
// `night` runs from 0.0 to 1.0, and at night the sun's place is taken by the moon.
pub data Light { time: F32, toward_sun: Vec2, shadow_length: F32, sun: Rgb, sky: Rgb, night: F32 }

// Time begins in the morning. It's summer, so the night is the shorter part.
pub fn Light.at(time: F32) -> Light {
  orbit = direction(time / day_seconds * math.tau + 0.7)
  (day, night) = (smoothstep(-0.25, 0.5, orbit.y), smoothstep(-0.3, -0.7, orbit.y))
  Light {
    time,
    toward_sun: direction(math.tau / 4 - orbit.x * 1.25),
    shadow_length: 2.3 - orbit.y.abs() * 1.3,
    sun: rgb(1.05, 0.5, 0.2).mix(rgb(0.92, 0.8, 0.6), day).mix(rgb(0.07, 0.1, 0.24), night),
    sky: rgb(0.2, 0.19, 0.36).mix(rgb(0.3, 0.35, 0.5), day).mix(rgb(0.04, 0.055, 0.2), night),
    night,
  }
}

// How much of the sun a surface catches, given the way that it faces.
pub fn Light.catch_of(self, normal: Vec3) -> F32 {
  to_sun = Vec3.of(@toward_sun * @shadow_length, 1).normalize_or_zero()
  saturate(normal.dot(to_sun) / (0.25 + to_sun.z * 0.75))
}

// The shadows of clouds drift across the plain. This is 1.0 where the sky is clear.
pub fn Light.clearness(self, at: Vec2) -> F32 {
  drifted = at + vec2(5, 1.5) * @time
  cloud = noise(drifted * 0.0035) * 0.75 + noise(drifted * 0.013) * 0.25
  1 - smoothstep(0.58, 0.75, cloud) * 0.4
}

pub fn Light.on(self, color: Rgb, sunshine: F32) -> Rgb {
  // A little blue haze keeps yellow rock from turning muddy at night.
  color * (@sky + @sun * sunshine) + rgb(0, 0.002, 0.014) * @night
}

// Adds lamplight to something that the sky has already lit. Dividing by the light of the sky gives
// back roughly its own color.
pub fn Light.with_lamps(self, lit: Rgb, lamplight: Rgb) -> Rgb {
  glare = lamplight * @night
  lit + lit / (@sky + @sun * 0.8) * (glare / (glare * 0.5 + 1))
}
