// The buildings: the dispatcher's tower, the garage, and the crusher with its bin of ore.
import shading { Vec3, direction, fract, rgb, sin, srgb, vec2, vec3 }
import ../land/layout
import ../rules/blend { Crusher, Load, bin_loads }
import ../rules/geology { layers }
import ./sketch { Piece, Pose, Sketch }

pub const concrete = rgb(0.6, 0.58, 0.53)
const cladding = rgb(0.8, 0.82, 0.8)
pub const roofing = rgb(0.03, 0.17, 0.26)
pub const girder = rgb(0.1, 0.1, 0.12)
const lamplight = rgb(1, 0.75, 0.3)

const east = vec2(1, 0)

// A truck that goes in at the door is hidden by the roof, so this is added after the trucks.
pub fn add_garage(edit sketch: Sketch) {
  pose = Pose(Vec3.of(layout.garage - vec2(0, 4), 0), east)
  sketch.shadow(pose, vec3(34, 22, 14))
  sketch.block(pose, Vec3.zero(), vec3(36, 24, 10), cladding)
  sketch.block(pose, vec3(0, 12, 0), vec3(15, 0.2, 8), girder * 0.2)
  for bay in -1..=1 {
    sketch.block(pose, vec3(F32(bay) * 12.4, 0, 10), vec3(12, 25, 1), roofing)
    sketch.block(pose, vec3(F32(bay) * 12.4, 0, 11), vec3(3, 16, 0.8), cladding * 0.7)
  }

  for x in [F32(-13), 13] { add_window(edit sketch, pose.point(vec3(x, 12.1, 5.5)), 2.6) }
}

pub fn add_tower(edit sketch: Sketch) {
  pose = Pose(Vec3.of(layout.crossroads + vec2(-24, -14), 0), east)
  sketch.shadow(pose, vec3(9, 8, 20))
  sketch.block(pose, Vec3.zero(), vec3(5, 5, 17), cladding)
  for z in [F32(4), 11] {
    sketch.block(pose, vec3(0, 2.5, z), vec3(5, 0.1, 3), rgb(0.75, 0.06, 0.03))
  }

  sketch.block(pose, vec3(0, 0, 17), vec3(10, 9, 4.5), girder)
  add_window(edit sketch, pose.point(vec3(0, 4.6, 19.6)), 4.3)
  sketch.block(pose, vec3(0, 0, 21.5), vec3(11, 10, 0.8), roofing)
  sketch.beam(pose.point(vec3(0, 0, 22)), pose.point(vec3(0, 0, 30)), 0.5, cladding)
  blink = shading.smoothstep(0, 0.6, sin(sketch.light.time * 3))
  sketch.blob(
    :disc,
    pose.point(vec3(0, 0, 30)),
    vec2(1, 1),
    rgb(0.3 + blink, 0.02, 0.01).opaque(),
    glow: 1,
  )
}

fn add_window(edit sketch: Sketch, center: Vec3, half_width: F32) {
  sketch.add(Piece {
    cut: :square,
    center,
    across: vec3(half_width, 0, 0),
    down: vec3(0, 0, 1.1),
    color: lamplight.opaque(),
    glow: 1,
  })
}

pub fn add_crusher(edit sketch: Sketch, crusher: Crusher) {
  pose = Pose(Vec3.of(layout.hopper, 0), east)
  bin = crusher.delivered[max(crusher.delivered.size - bin_loads, 0)..]
  sketch.shadow(Pose(pose.point(vec3(12, 0, 0)), east), vec3(26, 17, 16))
  sketch.block(pose, Vec3.zero(), vec3(12, 17, 3.5), concrete)
  sketch.block(pose, vec3(0, 0, 3.5), vec3(9.5, 14, 0.1), girder * 0.25)
  if bin.last() is some(latest) { add_churn(edit sketch, pose, latest) }

  add_bin(edit sketch, bin_center(), bin)
  add_conveyor(edit sketch, pose.point(vec3(22, 0, 5)), bin_center() + vec3(-2, 0, 24), bin)
  sketch.block(pose, vec3(15, 0, 0), vec3(17, 19, 13), cladding)
  sketch.block(pose, vec3(15, 0, 13), vec3(18.5, 20.5, 1), roofing)
  sketch.block(pose, vec3(17, -2, 14), vec3(9, 10, 5), cladding)
  sketch.block(pose, vec3(17, -2, 19), vec3(10, 11, 0.8), roofing)
  for x in [F32(10), 15, 20] { add_window(edit sketch, pose.point(vec3(x, 9.6, 8.5)), 1.6) }
}

pub fn bin_center() -> Vec3 { Vec3.of(layout.hopper + vec2(58, 0), 0) }

fn color_of(load: Load) -> shading.Rgba { srgb(layers[load.level].color).opaque() }

// The latest load tumbles in the hopper.
fn add_churn(edit sketch: Sketch, pose: Pose, load: Load) {
  for stone in 0..7 {
    swirl = direction(sketch.light.time * 2 + F32(stone) * 2.4) * (1 + F32(stone) * 0.4)
    sketch.blob(
      :ball,
      pose.point(vec3(swirl.x, swirl.y * 1.4, 4.2)),
      vec2(1.6, 1.4),
      color_of(load),
    )
  }
}

fn add_conveyor(edit sketch: Sketch, from: Vec3, to: Vec3, bin: [Load]) {
  for part in [F32(0.25), 0.5] {
    top = from.mix(to, part)
    sketch.beam(vec3(top.x, top.y, 0), top, 0.9, girder)
  }

  sketch.beam(from, to, 2.6, girder)
  for at, load in bin {
    // The last stretch is a fall from the end of the belt.
    travel = fract(F32(at) / F32(bin_loads) + sketch.light.time * 0.2) * 1.15
    place = from.mix(to, min(travel, 1)) + vec3(0, 0, 1.6) + vec3(14, 0, -70) * max(travel - 1, 0)
    sketch.blob(:ball, place, vec2(1.1, 1), color_of(load))
  }
}

// The bin is drawn as a boulder for each of its loads, so the blend can be seen. They wind up a
// cone, with the newest on top.
fn add_bin(edit sketch: Sketch, center: Vec3, bin: [Load]) {
  sketch.shadow(Pose(center, east), vec3(26, 22, 12))
  var boulders = List<(Vec3, Load)>()
  for at, load in bin {
    from_top = (F32(bin.size - 1 - at) / F32(bin_loads)).sqrt()
    boulders.push(
      (center + Vec3.of(direction(F32(at) * 2.4) * (from_top * 12), 15 - from_top * 12), load)
    )
  }

  for (place, load) in boulders.sorted_by(((place, _)) => place.y + place.z) {
    sketch.blob(:ball, place, vec2(4.6, 4), color_of(load))
  }
}
