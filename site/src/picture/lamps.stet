// The pools of light from headlamps and floodlights, which are drawn on a layer of their own.
import gpu
import graphics { RenderPass }
import shading { Quad, Rgb, Vec2, Vec3, abs, rgb, smoothstep, vec2, vec3 }
import ../land/layout
import ../mine/mine { Mine }
import ../rules/geology { ore_levels }
import ./lens { project }

const headlight = rgb(1.5, 1.3, 0.85)
const floodlight = rgb(1, 1.05, 1.1)
const sodium = rgb(1.2, 0.68, 0.22)

// How far ahead of a truck its headlamps reach, in meters.
const throw: F32 = 46

// A beam fans out from the left side of its quad, and any other lamp shines from the middle.
pub data Lamp { quad: Quad, color: Rgb, is_beam: Bool = false }

pub fn all_in(mine: Mine) -> List<Lamp> {
  var lamps = List<Lamp>()
  for at in [
    layout.crossroads,
    layout.garage + vec2(0, 16),
    layout.hopper,
    layout.hopper + vec2(52, 0),
  ] {
    lamps.push(pool(Vec3.of(at, 0), 46, sodium))
  }

  // White light keeps each pile its own color.
  for level in ore_levels {
    lamps.push(pool(Vec3.of(layout.pile_center(level), 5), 32, floodlight))
  }

  for shovel in mine.shovels {
    lamps.push(pool(shovel.place(mine.land) + vec3(0, 0, 3), 38, floodlight))
  }

  for truck in mine.trucks {
    if truck.duty is :in_garage { continue }
    (at, heading) = (truck.drive.in_lane(), truck.drive.heading)
    ahead = Vec3.of(heading, truck.drive.climb * 0.5) * (throw / 2)
    quad = Quad {
      center: project(at + Vec3.of(heading * 4, 0) + ahead),
      across: project(ahead),
      down: project(Vec3.of(heading.perpendicular() * 14, 0)),
    }

    lamps.push(Lamp { quad, color: headlight, is_beam: true })
    lamps.push(pool(at + vec3(0, 0, 4), 13, sodium * 0.5))
  }

  lamps
}

fn pool(at: Vec3, radius: F32, color: Rgb) -> Lamp {
  Lamp { quad: Quad.rectangle(project(at), vec2(2, 1.6) * radius, 0), color }
}

pub fn draw(edit pass: RenderPass, lamps: [Lamp]) {
  pass.draw_quads(
    gpu.Buffer.of(lamps),
    :add,
    lamp => lamp.quad,
    (pixel, lamp) => lamp.color.with_alpha(lamp.strength(pixel.uv)),
  )
}

fn Lamp.strength(self, uv: Vec2) -> F32 {
  if not @is_beam { return smoothstep(0.5, 0, (uv - 0.5).length()).powi(2) }
  half_width = 0.1 + uv.x * 0.4
  smoothstep(half_width, half_width * 0.25, abs(uv.y - 0.5)) * smoothstep(0, 0.08, uv.x)
    * (1 - uv.x).powi(2)
}
