// The dust that trucks raise. It's only for show, and weighs nothing in the books.
import shading { Rgb, Vec3, random, rgb, smoothstep, srgb, vec2, vec3 }
import ../mine/mine { Mine }
import ../mine/truck { Truck }
import ../rules/geology { layers }
import ./sketch { Sketch }

const road_dust = rgb(0.8, 0.68, 0.5)
const wind = vec3(4, 1, 3)

// Each truck may raise a puff this often, and a puff lasts this long, in seconds.
const interval: F32 = 0.09
const lifetime: F32 = 1.5

// `age` runs from 0.0 to 1.0.
data Puff { at: Vec3, size: F32, color: Rgb, thickness: F32, age: F32 = 0 }

pub type Dust { puffs: List<Puff> = [], since_last: F32 = 0, seed: Int = 0 }

pub fn Dust.new() -> Dust { Dust {} }

pub fn Dust.blow(edit self, mine: Mine, seconds: F32) {
  for edit puff in @puffs {
    puff.age += seconds / lifetime
    puff.at += wind * seconds
  }

  @puffs.retain(puff => puff.age < 1)
  @since_last += seconds
  if @since_last < interval { return }
  @since_last = 0
  for id, truck in mine.trucks {
    puff = raised_by(truck, srgb(layers[mine.works.stock.beds[id].level].color)) else continue
    @seed += 2
    @puffs.push(Puff {
      ..puff,
      at: puff.at + vec3(random(@seed) - 0.5, random(@seed + 1) - 0.5, 0) * puff.size,
    })
  }
}

fn raised_by(truck: Truck, rock: Rgb) -> Puff? {
  behind = truck.drive.in_lane() + Vec3.of(truck.drive.heading * -7, 2)
  match truck.duty {
    :tipping(_) if truck.seconds > 0.4 => Puff {
      at: behind,
      size: 9,
      color: rock.mix(road_dust, 0.3),
      thickness: 0.5,
    }
    :loading(_) => Puff {
      at: truck.drive.in_lane() + vec3(0, 0, 6),
      size: 7,
      color: rock.mix(road_dust, 0.4),
      thickness: 0.3,
    }
    _ if truck.drive.speed > 15 and truck.duty is not :in_garage => Puff {
      at: behind,
      size: 5.5,
      color: road_dust,
      thickness: 0.2,
    }
    else => none
  }
}

pub fn Dust.add_to(self, edit sketch: Sketch) {
  for puff in @puffs {
    alpha = puff.thickness * smoothstep(0, 0.08, puff.age) * (1 - puff.age).powi(2)
    sketch.blob(
      :smudge,
      puff.at,
      vec2(1, 0.85) * (puff.size * (0.6 + puff.age)),
      puff.color.with_alpha(alpha),
    )
  }
}
