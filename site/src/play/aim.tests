// What the pointer takes, compared with the pieces that the picture is painted from.
import shading { direction, vec2 }
import ../mine/haulage { ground_height }
import ../mine/truck { Trip }
import ../picture/light { Light }
import ../picture/machines
import ../picture/sketch { Piece, Sketch }
import ../rules/compass { sector_count, turned }
import ../rules/roads { Route }
import ../samples { on_wall, pixel_of, usual_window, young_world }
import ../world { World }

// How far a shovel is from the first of its crowd, and how it has swung.
data Stand { layers_down: u8, sectors_on: u8, swing: u8, is_loading: Bool }
type Crowd = List<Stand> where 1 <= it.size <= 4

// A piece, and the id of the shovel that it's part of.
data Part { shovel: Int, piece: Piece }

// A world whose only shovels are a crowd, and their parts in the order that they're painted.
data Scene { world: World, parts: List<Part> }

fn scene_of(level: u8, sector: Sector, crowd: [Stand], tenths: u8, zoom: u8) -> Scene {
  var mine = copy young_world().mine
  for shovel in copy mine.shovels { mine.works.roster.remove(shovel.id) }
  for stand in crowd {
    expect mine.works.roster.place(
      level % 5 + stand.layers_down % 2,
      turned(sector, stand.sectors_on % 3),
    )
  }

  mine.settle(0)
  mine.works.replan([])
  for at, stand in crowd {
    mine.shovels[at].aim = mine.shovels[at].aim.rotate(direction(F32(stand.swing)))
    if stand.is_loading {
      route = Route { down: [], up: [] }
      mine.trucks[at].begin(:loading(Trip {
        shovel: mine.shovels[at].id,
        stint: 0,
        level: 0,
        route,
        sector,
      }))
    }
  }

  time = F32(tenths) / 10
  trucks = pieces_of(Mine { ..mine, shovels: [] }, time)
  alone =
    mine.shovels.map(shovel => (shovel.id, pieces_of(Mine { ..mine, shovels: [shovel] }, time)))
  parts = pieces_of(mine, time).filter(piece => not trucks.has(piece)).map(piece => {
    (shovel, _) = alone.last_where(((_, own)) => own.has(piece)) else panic("it's some shovel's")
    Part { shovel, piece }
  })

  var world = World.of(mine, usual_window, time: time)
  world.move_view(vec2(640, 320), Vec2.zero(), 1 + F32(zoom % 8))
  Scene { world, parts }
}

// A piece that's seen edge on paints nothing, so it's left out.
fn pieces_of(mine: Mine, time: F32) -> List<Piece> {
  var sketch = Sketch(Light.at(time))
  machines.add_all(edit sketch, mine)
  sketch.pieces.filter(piece => project(piece.across).cross(project(piece.down)).abs() > 0.001)
}

// Places all over a piece, from edge to edge. There are `count` each way.
fn places_on(piece: Piece, count: Int) -> List<Vec3> {
  List
    .filled_by(
      count * count,
      k => (vec2(F32(k % count), F32(k / count)) / F32(count - 1) - 0.5) * 1.98,
    )
    .filter(uv => piece.cut == :square or uv.length() < 1)
    .map(uv => piece.center + piece.across * uv.x + piece.down * uv.y)
}

// Whether a point is between both pairs of a piece's sides, or very nearly.
fn may_cover(piece: Piece, point: Vec2) -> Bool {
  (across, down, offset) =
    (project(piece.across), project(piece.down), point - project(piece.center))
  [across, down].all(side => offset.cross(side).abs() <= across.cross(down).abs() + 0.01)
}

// How high the ground is that's drawn at a point, to within a quarter of a meter.
fn ground_at(land: Land, point: Vec2) -> F32 {
  var height: F32 = 0
  while ground_height(land, unproject(point, height)) < height { height -= 0.25 }
  height
}

test "each place that shows on a shovel gives that shovel, however they crowd, swing and are zoomed" (
  level: u8,
  sector: Sector,
  crowd: Crowd,
  tenths: u8,
  zoom: u8,
) {
  set_time_limit(5m)
  scene = scene_of(level, sector, crowd, tenths, zoom)
  parts = scene.parts
  var world = copy scene.world
  for nth, part in parts {
    in_front = parts[nth..].filter(later => later.shovel != part.shovel)
    for place in places_on(part.piece, 3) {
      if samples.shovel_at(edit world, pixel_of(world, place)) == part.shovel { continue }
      expect in_front.any(later => may_cover(later.piece, project(place)))
        or ground_at(world.mine.land, project(place)) > place.z + 2
    }
  }
}

test "only a place within 9 meters of a shovel's middle, or at a part that shows, gives that shovel" (
  level: u8,
  sector: Sector,
  crowd: Crowd,
  tenths: u8,
  zoom: u8,
) {
  set_time_limit(5m)
  scene = scene_of(level, sector, crowd, tenths, zoom)
  parts = scene.parts
  var world = copy scene.world
  land = scene.world.mine.land
  for shovel in scene.world.mine.shovels {
    middle = shovel.place(land) + vec3(0, 0, 5)
    own = parts.filter(part => part.shovel == shovel.id).flat_map(part => places_on(part.piece, 12))
    for k in 0..13 * 13 {
      place = middle + vec3(F32(k % 13 - 6), 0, F32(k / 13 - 6)) * 3.1
      taken = samples.shovel_at(edit world, pixel_of(world, place))
      if (place - middle).length() < 9 {
        expect taken is not none
      } else if taken == shovel.id {
        // The places on a part are up to a meter apart, and a crag can take a meter off a crest.
        expect own.any(
          on => project(on - place).length() < 1 + 1.5 / world.view.lens.scale
            and ground_at(land, project(on + vec3(0, 0, 2))) < on.z + 3
        )
      }
    }
  }
}

test "the keys' cursor gives the shovel that's painted last of those at its place" (
  level: u8,
  sector: Sector,
  crowd: Crowd,
) {
  set_time_limit(5m)
  Scene { world, parts } = scene_of(level, sector, crowd + [crowd[0]], 0, 0)
  cursor = world.mine.shovels[0].spot()
  there = world.mine.shovels.filter(shovel => shovel.spot() == cursor).map(shovel => shovel.id)
  front = parts.last_where(part => there.has(part.shovel)) else panic("there are two at least")
  expect aim_at_spot(world.mine, cursor) == :shovel(front.shovel)
}

test "a layer is picked by its wall or its bench, all the way round" {
  world = young_world()
  land = world.mine.land
  for level in 0..5 {
    expect layer_at(land, project(on_wall(world, level, 36))) == level
    for bearing in 0..sector_count {
      expect layer_at(land, project(land.wall(level).point(F32(bearing), -3, 0))) == level
    }
  }

  expect layer_at(land, project(land.wall(5).point(0, 0, 0))) == 5
  expect layer_at(land, vec2(0, 0)) is none
}
