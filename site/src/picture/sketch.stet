// Everything that stands on the ground is a collage of flat pieces, and later ones cover earlier
// ones.
import gpu
import graphics { Fragment, Output, PipelineOptions, RenderPass, Texture }
import shading {
  Rgb, Rgba, Vec2, Vec3, black, clamp, noise, saturate, smoothstep, sqrt, vec2, vec3,
}
import ./lens { project, squash }
import ./light { Light }

// A ball is a disc that's shaded to look round, and a smudge is one that fades toward its edge.
pub type Cut = square | disc | ball | smudge

// `across` and `down` reach from its center to the middles of two sides. `glow` is light of its
// own.
pub data Piece {
  cut: Cut,
  center: Vec3,
  across: Vec3,
  down: Vec3,
  color: Rgba,
  sunshine: F32 = 0.7,
  glow: F32 = 0,
}

// The place on it that's drawn at a point of the picture, or else a place on its edge near there,
// and how far off that's drawn. It's none if the piece is seen edge on.
pub fn Piece.place_near(self, point: Vec2) -> (Vec3, F32)? {
  (across, down, offset) = (project(@across), project(@down), point - project(@center))
  area = across.cross(down)
  if area.abs() < 0.001 { return none }
  uv = vec2(offset.cross(down), across.cross(offset)) / area
  inside = if @cut == :square {
    uv.map(part => clamp(part, -1, 1))
  } else {
    uv / max(uv.length(), 1)
  }

  place = @center + @across * inside.x + @down * inside.y
  (place, if inside == uv { 0 } else { (project(place) - point).length() })
}

// Nothing of a piece shows where the ground that's drawn there is this much higher.
pub const buried_depth: F32 = 2.6

// Where a thing is and which way it faces. Its parts are placed in its own meters, as (forward,
// right, up).
pub data Pose { at: Vec3, forward: Vec3, right: Vec3, up: Vec3 }

pub fn Pose.new(at: Vec3, heading: Vec2, scale: F32 = 1) -> Pose {
  Pose {
    at,
    forward: Vec3.of(heading * scale, 0),
    right: Vec3.of(heading.perpendicular() * scale, 0),
    up: vec3(0, 0, scale),
  }
}

pub fn Pose.point(self, part: Vec3) -> Vec3 {
  @at + @forward * part.x + @right * part.y + @up * part.z
}

// The same pose, moved to a hinge and with its nose raised by an angle.
pub fn Pose.hinged(self, hinge: Vec3, angle: F32) -> Pose {
  (cos, sin) = (angle.cos(), angle.sin())
  Pose {
    at: @point(hinge),
    forward: @forward * cos + @up * sin,
    right: @right,
    up: @up * cos - @forward * sin,
  }
}

// Shadows are kept apart, so that none falls across the thing next to it.
pub type Sketch {
  pub readonly light: Light,
  shadows: List<Piece> = [],
  pub readonly pieces: List<Piece> = [],
}

pub fn Sketch.new(light: Light) -> Sketch { Sketch { light } }

pub fn Sketch.add(edit self, piece: Piece) { @pieces.push(piece) }

// Whether a surface with this normal is turned toward the viewer.
pub fn is_seen(normal: Vec3) -> Bool { normal.dot(vec3(0, 1, squash)) > 0 }

// A box whose underside is centered on `base`. Only three of its sides can be seen.
pub fn Sketch.block(edit self, pose: Pose, base: Vec3, size: Vec3, color: Rgb) {
  center = pose.point(base + vec3(0, 0, size.z / 2))
  halves = [pose.forward * (size.x / 2), pose.right * (size.y / 2), pose.up * (size.z / 2)]
  for axis, half in halves {
    out = if is_seen(half) { half } else { half * -1 }
    normal = out.normalize_or_zero()
    @add(Piece {
      cut: :square,
      center: center + out,
      across: halves[(axis + 1) % 3],
      down: halves[(axis + 2) % 3],
      color: (color * (0.72 + normal.z * 0.28)).opaque(),
      sunshine: @light.catch_of(normal),
    })
  }
}

// A round piece that faces the viewer.
pub fn Sketch.blob(edit self, cut: Cut, center: Vec3, radii: Vec2, color: Rgba, glow: F32 = 0) {
  @add(Piece { cut, center, across: vec3(radii.x, 0, 0), down: vec3(0, 0, -radii.y), color, glow })
}

// A straight bar that faces the viewer.
pub fn Sketch.beam(edit self, from: Vec3, to: Vec3, width: F32, color: Rgb, glow: F32 = 0) {
  side = project(to - from).perpendicular().normalize_or_zero() * (width / 2)
  @add(Piece {
    cut: :square,
    center: from.mix(to, 0.5),
    across: (to - from) / 2,
    down: vec3(side.x, 0, -side.y),
    color: color.opaque(),
    glow,
  })
}

// The soft shadow of a thing of this size.
pub fn Sketch.shadow(edit self, pose: Pose, size: Vec3) {
  cast = Vec3.of(@light.toward_sun * (-0.35 * size.z * @light.shadow_length), 0.5)
  @shadows.push(Piece {
    cut: :smudge,
    center: pose.at + cast,
    across: pose.forward * (size.x * 0.85),
    down: pose.right * (size.y * 1.0),
    color: black.with_alpha(0.5),
  })
}

const corners: List<u32> = [0, 1, 2, 2, 1, 3]

// `terrain` is the picture of the ground, with its heights as alpha.
pub fn Sketch.draw(self, edit pass: RenderPass, terrain: Texture, lamplight: Texture) {
  pieces = gpu.Buffer.of(@shadows + @pieces)
  (camera, light) = (pass.camera, @light)
  pass.draw_indexed(
    gpu.Buffer.of(corners),
    pieces.size,
    PipelineOptions { blend: :alpha, depth: :ignore, cull: :neither },
    (corner, index) => {
      piece = pieces.items()[index]
      uv = vec2(F32(corner % 2), F32(corner / 2 % 2)) * 2 - 1
      at = piece.center + piece.across * uv.x + piece.down * uv.y
      (camera.project(project(at)), Vec3.of(uv, at.z))
    },
    (pixel, place, index) => {
      lamps = lamplight.sample(
        vec2(pixel.x, pixel.y) / vec2(F32(terrain.width), F32(terrain.height))
      ).rgb()
      color = pieces.items()[index].color_at(pixel, place.xy(), light, lamps)

      // Ground that's higher than the piece is in front of it.
      sunk = terrain.load(pixel.column(), pixel.row()).a - place.z
      Output { color: color.rgb().with_alpha(color.a * smoothstep(buried_depth, 1.8, sunk)) }
    },
  )
}

// `uv` runs from -1.0 to 1.0 each way.
fn Piece.color_at(self, pixel: Fragment, uv: Vec2, light: Light, lamps: Rgb) -> Rgba {
  lumps = if @cut == :ball { noise(uv * 3.2 + vec2(@color.r, @color.g) * 90) - 0.3 } else { 0 }
  radius = uv.length() + max(lumps, 0) * 0.25
  edge = smoothstep(1, 1 - pixel.width_of(_ => radius) * 1.5, radius)
  coverage: F32 = match @cut {
    :square => 1
    :disc | :ball => edge
    :smudge => smoothstep(1, 0.35, radius)
  }

  lit = if @cut == :ball {
    normal = normal_of_ball(uv)
    light.on(@color.rgb() * (0.72 + normal.z * 0.28 - lumps * 0.5), light.catch_of(normal))
  } else {
    light.on(@color.rgb(), @sunshine)
  }

  light.with_lamps(lit, lamps).mix(@color.rgb(), @glow).with_alpha(@color.a * coverage)
}

fn normal_of_ball(uv: Vec2) -> Vec3 {
  bulge = sqrt(saturate(1 - uv.length_squared()))
  vec3(uv.x, bulge * 0.7 + uv.y * 0.6, bulge * 0.7 - uv.y * 0.8).normalize_or_zero()
}
