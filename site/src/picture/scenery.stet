// The trees and boulders on the plain, which give way as the pit and the heaps reach them.
import shading { Camera2d, Vec2, Vec3, direction, noise, random, rgb, smoothstep, vec2, vec3 }
import ../land/land { Land, plain_index, tier_index }
import ../land/layout
import ./lens { project }
import ./sketch { Pose, Sketch }

pub type Kind = tree | bush | boulder

// `shade` runs from 0.0 to 1.0, and makes each one a little different.
pub data Feature { kind: Kind, at: Vec2, size: F32, shade: F32 }

// They're sorted from north to south. Trees grow in groves, and the rest lie anywhere.
pub const features: List<Feature> = scatter()

fn scatter() -> List<Feature> {
  var found = List<Feature>()
  for seed in 0..3600 {
    at = vec2(random(seed * 4) * 1500 - 900, random(seed * 4 + 1) * 1500 - 750)
    is_grove = noise(at * 0.011) > 0.62
    luck = random(seed * 4 + 2)
    if layout.distance_to_yard(at) < 8 or layout.distance_to_road(at) < 14 { continue }
    if not is_grove and luck > 0.4 { continue }

    kind: Kind = if is_grove and luck > 0.3 or luck < 0.03 {
      :tree
    } else if luck < 0.3 {
      :bush
    } else {
      :boulder
    }

    found.push(Feature {
      kind,
      at,
      size: 0.7 + random(seed * 4 + 3) * 0.6,
      shade: random(seed + 99_999),
    })
  }

  found.sorted_by(feature => feature.at.y)
}

pub fn add_all(edit sketch: Sketch, land: Land, camera: Camera2d) {
  for feature in features {
    in_view = project(Vec3.of(feature.at, 0)) - camera.top_left
    if not (-20 < in_view.x < camera.size.x + 20 and -20 < in_view.y < camera.size.y + 20) {
      continue
    }

    size = feature.size * survival(land, feature.at)
    if size > 0 { add_feature(edit sketch, Feature { ..feature, size }) }
  }
}

// This falls from 1.0 to 0.0 as the works come near.
pub fn survival(land: Land, at: Vec2) -> F32 {
  var clearance = -land.rings[plain_index].beyond_crest(at)
  for heap in 0..2 {
    clearance = min(clearance, land.rings[tier_index(heap, 0)].beyond_crest(at))
  }

  smoothstep(23, 26, clearance)
}

pub fn Feature.color(self) -> shading.Rgb {
  match @kind {
    :tree => rgb(0.05, 0.16, 0.05).mix(rgb(0.17, 0.26, 0.04), @shade)
    :bush => rgb(0.13, 0.2, 0.08).mix(rgb(0.3, 0.29, 0.08), @shade)
    :boulder => rgb(0.42, 0.36, 0.3) * (0.7 + @shade * 0.5)
  }
}

fn add_feature(edit sketch: Sketch, feature: Feature) {
  (pose, color) = (Pose(Vec3.of(feature.at, 0), vec2(1, 0), scale: feature.size), feature.color())
  if feature.kind != :tree {
    sketch.shadow(pose, vec3(4.5, 3.5, 3))
    return sketch.blob(
      :ball,
      pose.point(vec3(0, 0, 1.5)),
      vec2(3, 2.2) * feature.size,
      color.opaque(),
    )
  }

  sketch.shadow(pose, vec3(11, 8, 14))
  sketch.beam(pose.at, pose.point(vec3(0, 0, 6)), 1.2 * feature.size, rgb(0.1, 0.055, 0.03))
  sway = shading.sin(sketch.light.time * 1.1 + feature.at.x * 0.03) * 0.4
  for (x, z, radius) in [(F32(-3.2), F32(7), F32(4)), (3.2, 7.4, 4.2), (0, 9.6, 4.8)] {
    sketch.blob(
      :ball,
      pose.point(vec3(x + sway, 0, z)),
      vec2(radius, radius * 0.8) * feature.size,
      color.opaque(),
    )
  }
}
