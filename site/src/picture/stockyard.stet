// The stockpiles, and the belts that run from them to the crusher.
import shading { Vec3, srgb, vec2, vec3 }
import ../land/layout
import ../mine/mine { Mine, belt_interval }
import ../rules/blend { Load }
import ../rules/geology { Level, layers, ore_levels }
import ../rules/stock { pile_capacity }
import ./lens { squash }
import ./plant { concrete, girder }
import ./sketch { Piece, Pose, Sketch }

// A pile is this many times as high as its radius.
const steepness: F32 = 1.25

// The meters between the lumps on a belt.
const lump_spacing: F32 = 4

// The belts are behind the crusher, so this is added before it.
pub fn add_all(edit sketch: Sketch, mine: Mine) {
  for level in ore_levels { add_pad(edit sketch, level) }
  add_belts(edit sketch)
  if mine.belt_load is some(load) {
    add_stream(edit sketch, load, mine.belt_seconds / belt_interval)
  }

  for level in ore_levels { add_pile(edit sketch, level, mine.land.piles[level]) }
}

// A pad has a rim of its ore's color, so that it can be told even when it's empty.
fn add_pad(edit sketch: Sketch, level: Level) {
  for (radius, color) in [
    (layout.pile_radius + 0.6, srgb(layers[level].color) * 0.7),
    (layout.pile_radius - 0.4, concrete * 0.55),
  ] {
    sketch.add(Piece {
      cut: :disc,
      center: Vec3.of(layout.pile_center(level), 0),
      across: vec3(radius, 0, 0),
      down: vec3(0, radius, 0),
      color: color.opaque(),
    })
  }
}

fn add_pile(edit sketch: Sketch, level: Level, tons: F32) {
  radius = layout.pile_radius * (tons / F32(pile_capacity)).pow(0.28)
  if tons < 0.5 { return }

  // It's a cone of boulders, which are laid from the foot up and from the back to the front.
  center = Vec3.of(layout.pile_center(level), 0)
  for place in cone {
    sketch.blob(
      :ball,
      center + place * radius,
      vec2(0.27, 0.23) * radius,
      srgb(layers[level].color).opaque(),
    )
  }
}

const cone: List<Vec3> = List
  .filled_by(56, at => {
    from_top = (F32(at) / 55).sqrt()
    Vec3.of(shading.direction(F32(at) * 2.4) * (from_top * 0.78), 0.12 + (1 - from_top) * steepness)
  })
  .sorted_by(place => place.y + place.z * squash)

// Each pile's own belt climbs to a long one, which they share.
pub fn belt_from(level: Level) -> [Vec3; 4] {
  center = layout.pile_center(level)
  [
    Vec3.of(center - vec2(0, 4), 1),
    vec3(center.x - 8, -24, 12),
    Vec3.of(layout.hopper + vec2(34, -24), 12),
    Vec3.of(layout.hopper + vec2(19, -4), 15),
  ]
}

fn add_belts(edit sketch: Sketch) {
  for level in ore_levels {
    [foot, head, _, _] = belt_from(level)
    sketch.beam(Vec3.of(head.xy(), 0), head, 0.9, girder)
    sketch.beam(foot, head, 2.6, girder)
  }

  [_, start, bend, end] = belt_from(ore_levels[ore_levels.size - 1])
  sketch.beam(Vec3.of(bend.xy(), 0), bend, 0.9, girder)
  sketch.beam(start, bend, 2.6, girder)
  sketch.beam(bend, end, 2.6, girder)
}

// A load counts as soon as it's fed, so by then its ore already reaches the crusher. The rest of it
// follows, and has come the fraction `progress` of the way.
fn add_stream(edit sketch: Sketch, load: Load, progress: F32) {
  belt = belt_from(load.level)
  lengths = List.filled_by(3, leg => (belt[leg + 1] - belt[leg]).length())
  var meters = lengths.sum() * progress
  for leg, length in lengths {
    while meters < length {
      place = belt[leg].mix(belt[leg + 1], meters / length) + vec3(0, 0, 1.4)
      sketch.blob(:ball, place, vec2(2.3, 2), srgb(layers[load.level].color).opaque(), glow: 0.3)
      meters += lump_spacing
    }

    meters -= length
  }
}
