// Paints the terraces, from the lowest to the highest. Each is four flat ribbons.
import gpu
import graphics { Output, PipelineOptions, RenderPass }
import shading { Rgb, Vec2, Vec3, noise, smoothstep, vec2, vec3 }
import ../land/land { Land, plain_index, tier_index }
import ../land/ring { Ring, heading_of, ramp_width, slope_run }
import ../rules/compass { sector_count }
import ../rules/geology { layer_count }
import ./lens { project, unproject }
import ./light { Light }
import ./surfaces { Spot }

type Ribbon = lower_wall | ramp | upper_wall | top

// A ribbon has this many pieces, and two corners at the end of each.
const pieces = sector_count * 5

const triangles: List<u32> =
  List.filled_by(pieces * 6, k => u32(k / 6 * 2 + [0, 1, 2, 2, 1, 3][k % 6]))

// A wall is drawn up to this many meters in or out from its smooth line.
const crag_size: F32 = 0.9

// What's needed to paint a ring. `own` is its index, and `casters` are those of the two rings whose
// shadows may fall on it.
type Painter {
  rings: gpu.Buffer<Ring>,
  corners: gpu.Buffer<u32>,
  light: Light,
  own: u8 = 0,
  casters: (u8, u8) = (0, 0),
}

// The picture's alpha is the height of the ground, which tells what it hides.
pub fn draw(edit pass: RenderPass, land: Land, light: Light) {
  var painter = Painter {
    rings: gpu.Buffer.of(land.rings),
    corners: gpu.Buffer.of(triangles),
    light,
  }

  for index, ring in land.rings {
    painter.own = u8(index)
    painter.casters = (u8(index), u8(min(index + 1, land.rings.size - 1)))
    if ring.growth > 0 {
      painter.paint_wall(edit pass, ring.color, is_loose: index > plain_index)
    }

    if index == plain_index {
      painter.casters = (u8(tier_index(0, 0)), u8(tier_index(1, 0)))
      painter.paint(edit pass, :top, spot => surfaces.plain(ring.color, spot))
    } else {
      (rock, growth) = (ring.color, ring.growth)
      painter.paint(edit pass, :top, spot => surfaces.bench(rock, spot, growth))
    }
  }
}

// Whether the pit's rock that's painted at a point is surely over this height, however its crags
// lie.
pub fn is_higher_at(land: Land, point: Vec2, height: F32) -> Bool {
  for level in 0..layer_count {
    wall = land.wall(level)
    for step in 0..10 {
      drop = F32(step) / 10
      z = wall.top - wall.height * drop
      if z <= height { return false }
      at = unproject(point, z)
      rib = wall.rib_at(wall.bearing_of(at))
      face = slope_run * drop + (if drop >= rib.drop { ramp_width * rib.road } else { 0 })
      if wall.beyond_crest(at) < face * wall.growth - crag_size { return true }
    }
  }

  false
}

fn Painter.paint_wall(self, edit pass: RenderPass, rock: Rgb, is_loose: Bool = false) {
  for ribbon in [Ribbon.lower_wall, Ribbon.ramp, Ribbon.upper_wall] {
    if ribbon == :ramp {
      @paint(edit pass, ribbon, spot => surfaces.ramp(rock, spot))
    } else if is_loose {
      @paint(edit pass, ribbon, spot => surfaces.scree(rock, spot))
    } else {
      @paint(edit pass, ribbon, spot => surfaces.cliff(rock, spot))
    }
  }
}

inline fn Painter.paint(
  self,
  edit pass: RenderPass,
  ribbon: Ribbon,
  surface: pure fn(Spot) -> Rgb,
) {
  camera = pass.camera
  pass.draw_indexed(
    @corners,
    1,
    PipelineOptions { depth: :ignore, cull: :neither },
    (corner, _) => {
      spot = @corner_spot(ribbon, u16.wrap(corner))
      (camera.project(project(spot.at)), spot)
    },
    (_, spot, _) => Output {
      color: @light.on(surface(spot), @sunshine(spot)).with_alpha(spot.at.z),
    },
  )
}

fn Painter.corner_spot(self, ribbon: Ribbon, corner: u16) -> Spot {
  ring = @rings.items()[@own]
  bearing = F32(corner / 2) * F32(sector_count) / F32(pieces)
  rib = ring.rib_at(bearing)

  // Going up, the ribbons' edges are the toe, the two sides of the ramp, the crest and the back of
  // the top.
  edge = Int(ribbon) + corner % 2
  drop: F32 = if edge == 0 { 1 } else if edge <= 2 { rib.drop } else { 0 }
  beyond = slope_run * drop + (if edge <= 1 { ramp_width * rib.road } else { 0 })
  crags = noise(heading_of(bearing) * rib.radius * 0.16 + vec2(ring.top, drop * 1.5)) * 2 - 1
  at = if edge == 4 {
    @back_edge(bearing)
  } else {
    ring.point(bearing, beyond + crags * crag_size, drop)
  }

  from_center = (at.xy() - ring.center).length()
  Spot {
    at,
    normal: if ribbon is :ramp | :top { vec3(0, 0, 1) } else { wall_normal(ring, bearing) },
    drop,
    across: if ribbon == :top {
      (rib.radius - from_center) * ring.outward
    } else {
      F32(corner % 2)
    },
    road: rib.road,
    steep: rib.steep,
  }
}

// A top reaches back under the next wall, or to the horizon, or to the middle of its heap.
fn Painter.back_edge(self, bearing: F32) -> Vec3 {
  ring = @rings.items()[@own]
  radius: F32 = if @own < plain_index {
    above = @rings.items()[@own + 1]
    above.crest(bearing) + above.growth
  } else if @own == plain_index {
    6000
  } else {
    0
  }

  Vec3.of(ring.center + heading_of(bearing) * radius, ring.top)
}

fn wall_normal(ring: Ring, bearing: F32) -> Vec3 {
  along = ring.point(bearing + 0.2, 0, 0).xy() - ring.point(bearing - 0.2, 0, 0).xy()
  Vec3.of(along.perpendicular().normalize_or_zero() * (-0.8 * ring.outward), 0.6)
}

fn Painter.sunshine(self, spot: Spot) -> F32 {
  unshaded = min(
    shadow_of(@rings.items()[@casters.0], spot.at, @light),
    shadow_of(@rings.items()[@casters.1], spot.at, @light),
  )
  @light.catch_of(spot.normal) * unshaded * @light.clearness(spot.at.xy())
}

// This is 0.0 if a ray from here to the sun is still inside the rock when it's as high as the
// crest.
fn shadow_of(ring: Ring, at: Vec3, light: Light) -> F32 {
  rise = ring.top - at.z
  if rise < 0.3 { return 1 }
  beyond = ring.beyond_crest(at.xy() + light.toward_sun * (rise * light.shadow_length))
  smoothstep(-0.6 - rise * 0.1, rise * 0.05, beyond)
}
