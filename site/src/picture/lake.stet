// The water that fills the pit once the mine has closed.
import shading { Rgb, Vec2, exp, noise, rgb, smoothstep, vec2 }
import ./light { Light }

// Copper in the rock makes the water turquoise.
const shallows = rgb(0.06, 0.55, 0.5)
const deeps = rgb(0.005, 0.13, 0.24)

// How lit ground looks under this many meters of water. `point` is its place in the picture.
pub fn over(ground: Rgb, depth: F32, point: Vec2, light: Light) -> Rgb {
  if depth <= 0 { return ground }
  waves = noise(point * vec2(0.07, 0.3) + vec2(light.time * 0.3, 0))
    * noise(point * vec2(0.13, 0.5) - vec2(light.time * 0.4, light.time * 0.2))
  water = shallows.mix(deeps, smoothstep(0, 60, depth)) * (0.9 + waves * 0.3)
  glints = smoothstep(0.62, 0.8, waves) * 0.35 + smoothstep(0.7, 0, depth) * 0.4
  ground.mix(light.on(water + glints, 0.8), 1 - exp(-0.5 - depth * 0.06))
}
