// Helpers for any test that needs a mine or a world: ones to start from, the places in them, and
// the pointer's orders. Those that open the page are in visits.tests.
import shading { Rgb, Vec2, Vec3, srgb, vec2, vec3 }
import ./mine/foreman
import ./mine/mine { Mine }
import ./mine/shovel { Shovel }
import ./mine/works { Works }
import ./picture/lens { project }
import ./play/hand { Outcome }
import ./rules/blend { Load }
import ./rules/compass { Sector }
import ./rules/dispatch { Post }
import ./rules/geology { Level, layers }
import ./rules/trials { usual_stock }
import ./world { World }

pub const usual_window = vec2(1280, 640)

pub fn usual_works(piles: [Load] = [], beds: [Load] = [], is_dug_out: Bool = false) -> Works {
  var works = Works { stock: usual_stock(piles: piles, beds: beds, is_dug_out: is_dug_out) }
  works.mill.uses_piles = true
  works
}

// This has the pit that the page opens with, but is quicker to make, since no truck has got far.
pub fn young_world() -> World {
  var mine = Mine(foreman.going_concern())
  for _ in 0..20 { mine.step(0.05) }
  World.of(mine, usual_window)
}

pub fn shovel_on(level: Level, sector: Sector) -> Shovel { Shovel(Post { id: 0, level, sector }) }

pub fn rock_color(level: Level) -> Rgb { srgb(layers[level].color) }

// ## Places

// A place halfway down a wall of the pit.
pub fn on_wall(world: World, level: Level, bearing: F32) -> Vec3 {
  world.mine.land.wall(level).point(bearing, 2.5, 0.5)
}

// A place on a shovel's body, where its paint shows.
pub fn body_of(world: World, shovel: Shovel) -> Vec3 {
  shovel.place(world.mine.land) + vec3(0, 0, 6)
}

// The body of the shovel that a layer has when the mine opens.
pub fn body_on(world: World, level: Level) -> Vec3 { body_of(world, world.mine.shovels[level]) }

// Where a place is drawn, in pixels from the picture's top left corner.
pub fn pixel_of(world: World, place: Vec3) -> Vec2 {
  view = world.view
  (project(place) - view.lens.center) * view.lens.scale + view.window / 2
}

// ## The pointer

pub fn click(edit world: World, place: Vec3) -> Outcome? {
  pixel = pixel_of(world, place)
  world.press_pointer(pixel)
  world.tap(pixel)
}

// Presses at the first place and drags by the others, but doesn't let go.
pub fn hold(edit world: World, places: [Vec3]) {
  pixels = places.map(place => pixel_of(world, place))
  world.press_pointer(pixels[0])
  for step in 1..pixels.size {
    world.drag_pointer(pixels[step], pixels[step] - pixels[step - 1], 1)
  }
}

pub fn drag(edit world: World, places: [Vec3]) -> Outcome? {
  hold(edit world, places)
  world.lift_pointer()
}

// The shovel that a press on this pixel takes.
pub fn shovel_at(edit world: World, pixel: Vec2) -> Int? {
  world.press_pointer(pixel)
  some(:tap(:shovel(id))) = world.intent() else return none
  id
}
