// What each kind of ground looks like, before it's lit.
import shading { Rgb, Vec2, Vec3, abs, fract, mix, noise, rgb, sin, smoothstep, vec2 }
import ../land/layout

// A place on the ground. `drop` is how far down its wall it is. `across` is the meters back from
// the crest on a top, and goes from 0.0 to 1.0 across a ramp.
pub data Spot { at: Vec3, normal: Vec3, drop: F32, across: F32, road: F32, steep: F32 }

const dust = rgb(0.72, 0.6, 0.44)
const gravel = rgb(0.36, 0.3, 0.22)
const dry_grass = rgb(0.3, 0.27, 0.095)
const green_grass = rgb(0.13, 0.2, 0.065)
const warning = rgb(0.95, 0.55, 0.03)

// Noise at three scales. Rotating by a long vector also scales, and hides the noise's grid.
fn mottle(at: Vec2) -> F32 {
  noise(at) * 0.55
    + noise(at.rotate(vec2(2.2, 1.5))) * 0.3
    + noise(at.rotate(vec2(3.1, 6.4))) * 0.15
}

// Scattered stones, each with a light side and a dark one, as a factor for the ground's color.
fn rubble(at: Vec2) -> F32 {
  turned = at.rotate(vec2(0.62, 0.41))
  height = noise(turned)
  1 + smoothstep(0.6, 0.8, height) * (noise(turned + vec2(-0.15, 0.25)) - height + 0.06) * -1.5
}

// A cut face, with thin beds running along it and the marks of the shovel running down.
pub fn cliff(rock: Rgb, spot: Spot) -> Rgb {
  beds = noise(vec2(spot.at.z * 1.1 + noise(spot.at.xy() * 0.03) * 1.5, 0))
  gouges = noise(spot.at.xy().rotate(vec2(0.35, 0.3)))
  rock * (0.62 + smoothstep(0.3, 0.7, beds) * 0.42 + gouges * 0.25) * mix(0.7, 0.36, spot.drop)
}

// Loose rock that has run down the side of a heap in streaks.
pub fn scree(rock: Rgb, spot: Spot) -> Rgb {
  streaks = noise(spot.normal.xy() * 30 + vec2(spot.drop * 0.5, 0))
  stones = noise(spot.at.xy() * 1.1 + vec2(0, spot.at.z))
  rock * (0.68 + streaks * 0.4 + stones * 0.2) * mix(0.8, 0.55, spot.drop)
}

// Trucks keep near the crest, where they've worn a pale road.
pub fn bench(rock: Rgb, spot: Spot, growth: F32) -> Rgb {
  ground = rock.mix(dust, 0.07) * (0.55 + mottle(spot.at.xy() * 0.09) * 0.42) * rubble(spot.at.xy())
  worn = ground.mix(
    haul_road(rock, spot, (spot.across - 0.5) / 9),
    0.25 * growth * smoothstep(10.5, 8.5, spot.across),
  )
  worn * (1 + smoothstep(1.2, 0.3, spot.across) * 0.3 * growth)
}

// A steep ramp has chevrons that point the only way that it can be driven.
pub fn ramp(rock: Rgb, spot: Spot) -> Rgb {
  stripe = fract(spot.drop * 6 + abs(spot.across - 0.5) * 0.9)
  chevrons = smoothstep(0.25, 0.2, abs(stripe - 0.5)) * spot.steep
  road = haul_road(rock, spot, spot.across)
    .mix(rgb(0.06, 0.05, 0.05), spot.steep * 0.85)
    .mix(warning, chevrons)
  rock.mix(road, smoothstep(0.1, 0.8, spot.road))
}

// `across` runs from 0.0 to 1.0, over two lanes that each have a pair of ruts.
fn haul_road(rock: Rgb, spot: Spot, across: F32) -> Rgb {
  ruts = smoothstep(0.2, 1, -sin(across * 25.1 + 1.57)) * noise(spot.at.xy() * 0.12)
  rock.mix(dust, 0.78) * (0.88 - ruts * 0.25)
}

// Dry grassland, which has been scraped down to the first layer near the rim, and has the
// yard and its roads on it.
pub fn plain(rock: Rgb, spot: Spot) -> Rgb {
  at = spot.at.xy()
  patches = noise(at * 0.011) * 0.75 + mottle(at * 0.04) * 0.25
  tufts = mottle(at * 0.3)
  grass = dry_grass.mix(green_grass, smoothstep(0.3, 0.7, patches + (tufts - 0.5) * 0.25))
    * (0.8 + tufts * 0.4)
  ragged = (mottle(at * 0.07) - 0.5) * 14
  bare = smoothstep(19, 14, spot.across + ragged)
  yard = smoothstep(4, -4, layout.distance_to_yard(at) + ragged)
  off_road = layout.distance_to_road(at)
  grass
    .mix(gravel * (0.85 + tufts * 0.3), yard)
    .mix(bench(rock, spot, 1), bare)
    .mix(
      haul_road(rock, spot, off_road / 12 + 0.5),
      smoothstep(8, 6, off_road + ragged * 0.2) * smoothstep(3, 12, spot.across),
    )
}
