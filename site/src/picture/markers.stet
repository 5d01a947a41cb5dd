// Signs that are drawn over everything else: what the player is about to do, and what's amiss.
import shading { Rgb, Vec3, rgb, sin, srgb, vec2, vec3, white }
import ../land/land { Land }
import ../land/roadway { center_line, has_wall, on_ramp }
import ../mine/mine { Mine }
import ../mine/shovel { Shovel }
import ../play/hand { Intent }
import ../rules/geology { layers }
import ../rules/pit { Spot }
import ../rules/ramps { Ramp }
import ./lens { squash }
import ./sketch { Sketch }

pub const good = rgb(1, 1, 1)
pub const caution = rgb(1, 0.5, 0.01)
pub const bad = rgb(0.95, 0.03, 0.02)
pub const cursor = rgb(1, 0.02, 0.7)
pub const landing = rgb(1, 0.25, 0.01)
const ink = rgb(0.012, 0.01, 0.008)

// A sign floats this far above what it's about.
pub const sign_height: F32 = 20

pub fn add_all(edit sketch: Sketch, mine: Mine, intent: Intent?) {
  for ramp in mine.works.roads.ramps {
    if not has_wall(mine.land, ramp.level) {
      add_stakes(edit sketch, mine.land, ramp, color_of(ramp))
    }
  }

  for ramp in mine.works.roads.closing { add_stakes(edit sketch, mine.land, ramp, bad) }
  for shovel in mine.shovels {
    if not mine.works.roads.serves(shovel.level) {
      add_sign(edit sketch, shovel.place(mine.land), bad, is_plus: false)
    }
  }

  if intent is some(planned) { add_intent(edit sketch, mine, planned) }
}

fn add_intent(edit sketch: Sketch, mine: Mine, intent: Intent) {
  match intent {
    :draw(ramp, is_clear) =>
      add_stakes(edit sketch, mine.land, ramp, if is_clear { color_of(ramp) } else { bad })
    :tap(:ramp(ramp)) => add_stakes(edit sketch, mine.land, ramp, bad)
    :tap(:layer(level, sector)) => {
      place = mine.land.wall(level).point(F32(sector), 8, 1)
      add_sign(edit sketch, place, srgb(layers[level].color) * 0.6, is_plus: true)
    }
    :tap(:shovel(id)) => for shovel in mine.shovels {
      if shovel.id == id {
        add_sign(edit sketch, shovel.place(mine.land), ink, is_plus: false)
      }
    }
    :carry(id, some(to)) => for shovel in mine.shovels {
      if shovel.id == id { add_move(edit sketch, mine.land, shovel, to) }
    }
    :tap(:pile(_)) | :begin_drawing | :carry(_, none) | :empty_handed => {}
  }
}

// A dotted line from a shovel to where it would stand, and a sign over that.
fn add_move(edit sketch: Sketch, land: Land, shovel: Shovel, to: Spot) {
  from = shovel.place(land)
  place = Shovel { ..shovel, level: to.level, bearing: F32(to.sector) }.place(land)
  dots = ((place - from).length() / 7).to_int_clamped()
  for step in 1..dots {
    at = from.mix(place, F32(step) / F32(dots))
    add_dot(edit sketch, at, 1.6, ink)
    add_dot(edit sketch, at, 1, good)
  }

  add_sign(edit sketch, place, srgb(layers[to.level].color) * 0.6, is_plus: true)
  add_dot(edit sketch, place, 4, white)
  add_dot(edit sketch, place, 3.2, landing)
}

pub fn add_cursor(edit sketch: Sketch, land: Land, place: Spot) {
  at = on_ramp(land, place.level, F32(place.sector), 0.5)
  add_dot(edit sketch, at, 4, white)
  add_dot(edit sketch, at, 3.2, cursor)
}

fn color_of(ramp: Ramp) -> Rgb {
  if ramp.is_steep() { caution } else { good }
}

// The same point of the picture, but so high that no ground hides it.
fn in_front(at: Vec3) -> Vec3 { at + vec3(0, 200, 200 * squash) }

// A dotted line, which swells toward the ramp's foot.
fn add_stakes(edit sketch: Sketch, land: Land, ramp: Ramp, color: Rgb) {
  line = center_line(land, ramp)
  var last_stake = line[0] + vec3(99, 0, 0)
  for step, at in reverse line {
    if (at - last_stake).length() < 5.5 { continue }
    last_stake = at
    radius = 1.3 + F32(step) / F32(line.size) * 1.2
    add_dot(edit sketch, at, radius + 0.6, ink)
    add_dot(edit sketch, at, radius, color)
  }
}

fn add_sign(edit sketch: Sketch, over: Vec3, color: Rgb, is_plus: Bool = false) {
  center = over + vec3(0, 0, sign_height + sin(sketch.light.time * 4) * 0.6)
  sketch.beam(
    in_front(over + vec3(0, 0, if is_plus { 0 } else { 11 })),
    in_front(center),
    0.7,
    white,
    glow: 1,
  )
  add_dot(edit sketch, center, 6, white)
  add_dot(edit sketch, center, 5.2, color)
  sketch.beam(
    in_front(center - vec3(3.3, 0, 0)),
    in_front(center + vec3(3.3, 0, 0)),
    1.6,
    white,
    glow: 1,
  )
  if is_plus {
    sketch.beam(
      in_front(center - vec3(0, 0, 3.3)),
      in_front(center + vec3(0, 0, 3.3)),
      1.6,
      white,
      glow: 1,
    )
  }
}

fn add_dot(edit sketch: Sketch, at: Vec3, radius: F32, color: Rgb) {
  sketch.blob(:disc, in_front(at), vec2(radius, radius), color.opaque(), glow: 1)
}
