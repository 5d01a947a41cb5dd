// What's under the pointer, or the keys' cursor. Points here are in the picture's units.
import shading { Vec2, Vec3, vec2, vec3 }
import ../land/land { Land }
import ../land/layout
import ../land/ring { ramp_width, sector_at, slope_run }
import ../land/roadway { center_line }
import ../mine/mine { Mine }
import ../picture/ground
import ../picture/lens { project, unproject }
import ../picture/light { Light }
import ../picture/machines
import ../picture/sketch { Sketch, buried_depth }
import ../rules/compass { Sector }
import ../rules/geology { Level, layer_count, ore_levels }
import ../rules/pit { Spot }
import ../rules/ramps { Ramp }
import ./viewpoint { Viewpoint }

// The first layer shows for this many meters around the rim.
const bare_rim: F32 = 16

// A pixel that shows the edge of a shovel can be this many pixels from it.
const edge_pixels: F32 = 1.5

// A shovel also has the ground for this many meters around its middle, since it can be very small.
const shovel_radius: F32 = 9

// The middle of a shovel or a pile is this many meters up.
const middle_height: F32 = 5

// A ramp has the ground for this many meters on each side of its center line.
const ramp_reach = ramp_width / 2

// However small a pile is, it has all the room that it would take up when full. That's this many
// meters of the picture to each side of its middle, and above and below.
const pile_reach = vec2(layout.pile_radius + 1, 16)

// A point of the picture as it's drawn at a `time`, which the shovels' arms swing by. `pixel` is
// the size there of one of the window's pixels.
pub data Sight { point: Vec2, time: F32, pixel: F32 }

// What's seen at a place in the window.
pub fn Sight.of(view: Viewpoint, time: F32, place: Vec2) -> Sight {
  Sight { point: view.to_picture(place), time, pixel: 1 / view.lens.scale }
}

pub type Aim = shovel(id: Int) | ramp(Ramp) | layer(Level, Sector) | pile(Level)

pub fn aim_at(mine: Mine, sight: Sight) -> Aim? {
  if mine.is_closed() { return none }
  point = sight.point
  if (shovel_drawn_at(mine, sight) else shovel_around(mine, point)) is some(id) {
    return :shovel(id)
  }

  if pile_at(point) is some(ore) { return :pile(ore) }
  level = try layer_at(mine.land, point)
  for ramp in mine.works.roads.ramps {
    is_near = center_line(mine.land, ramp).any(at => (project(at) - point).length() < ramp_reach)
    if is_near and ramp.level == level { return :ramp(ramp) }
  }

  :layer(level, sector_at(bearing_at(mine.land, level, point)))
}

pub fn shovel_at(mine: Mine, sight: Sight) -> Int? {
  :shovel(id) = try aim_at(mine, sight) else return none
  id
}

// This goes by the very pieces that are painted. Of the shovels that cover the point it gives the
// one in front, and if none does, the one whose edge is nearest.
fn shovel_drawn_at(mine: Mine, sight: Sight) -> Int? {
  var nearest: Int? = none, least_gap = edge_pixels * sight.pixel
  for shovel in machines.shovels_from_front(mine) {
    var drawing = Sketch(Light.at(sight.time))
    machines.add_shovel(edit drawing, shovel, mine)
    for piece in drawing.pieces {
      (place, gap) = piece.place_near(sight.point) else continue
      if gap < least_gap
          and not ground.is_higher_at(mine.land, project(place), place.z + buried_depth) {
        (nearest, least_gap) = (shovel.id, gap)
      }
    }
  }

  nearest
}

fn shovel_around(mine: Mine, point: Vec2) -> Int? {
  (id, distance) = try machines.shovels_from_front(mine)
    .map(
      shovel => (
        shovel.id,
        (project(shovel.place(mine.land) + vec3(0, 0, middle_height)) - point).length(),
      )
    )
    .min_by(((_, apart)) => apart)
  if distance < shovel_radius { id } else { none }
}

fn pile_at(point: Vec2) -> Level? {
  ore_levels.first_where(level => {
    offset = point - project(Vec3.of(layout.pile_center(level), middle_height))
    offset.x.abs() < pile_reach.x and offset.y.abs() < pile_reach.y
  })
}

// Where a shovel would go if it were let go here. One that's already there stands on the top of the
// next layer down, so it gives the layer that it digs, and not the color beneath it.
pub fn landing_at(mine: Mine, sight: Sight) -> Spot? {
  match try aim_at(mine, sight) {
    :layer(level, sector) => Spot { level, sector }
    :ramp(ramp) => Spot {
      level: ramp.level,
      sector: sector_at(bearing_at(mine.land, ramp.level, sight.point)),
    }
    :shovel(id) => mine.shovels.first_where(shovel => shovel.id == id)?.spot()
    :pile(_) => none
  }
}

// What the keys' cursor is on.
pub fn aim_at_spot(mine: Mine, spot: Spot) -> Aim? {
  if mine.is_closed() { return none }
  for shovel in machines.shovels_from_front(mine) {
    if shovel.spot() == spot { return :shovel(shovel.id) }
  }

  for ramp in mine.works.roads.ramps {
    if ramp.level == spot.level and ramp.sectors().has(spot.sector) { return :ramp(ramp) }
  }

  :layer(spot.level, spot.sector)
}

// The layer whose color is drawn here, on its wall or on the bench above it. Higher ones hide
// lower.
pub fn layer_at(land: Land, point: Vec2) -> Level? {
  if land.wall(0).beyond_crest(unproject(point, 0)) < -bare_rim { return none }
  for level in 0..layer_count {
    wall = land.wall(level)
    toe = unproject(point, wall.top - wall.height)
    reach = (slope_run + ramp_width * wall.rib_at(wall.bearing_of(toe)).road) * wall.growth
    if wall.beyond_crest(unproject(point, wall.top)) <= 0 or wall.beyond_crest(toe) <= reach {
      return level
    }
  }

  none
}

pub fn bearing_at(land: Land, level: Level, point: Vec2) -> F32 {
  wall = land.wall(level)
  wall.bearing_of(unproject(point, wall.top - wall.height / 2))
}
