import shading { Vec3, vec2 }
import ./land/layout
import ./mine/works { usual_works }
import ./picture/lens { project }
import ./play/aim { center_line }
import ./rules/stock { Tonnage }
import ./rules/trials { malachite }

fn pixel_of(world: World, place: Vec3) -> Vec2 {
  view = world.view
  (project(place) - view.lens.center) * view.lens.scale + view.window / 2
}

// How many whole seconds go by before the foreman does a job.
fn seconds_until_job(edit world: World) -> Int {
  var seconds = 0
  while seconds < 100 and world.advance(1, 1).is_empty() { seconds += 1 }
  seconds
}

type Order = tap | stroke | undo | key

test "the foreman waits 45 seconds after each kind of order that the player gives" {
  set_time_limit(2m)
  var world = World(vec2(1280, 640))
  (first, last) = (copy world.mine.works.roads.ramps[0], copy world.mine.works.roads.ramps[4])

  // This gives him something to mend, with no order to hold him back.
  world.mine.works.remove_shovel(2)
  match each(Order.tap, :stroke, :undo, :key) {
    :tap =>
      expect world.tap(pixel_of(world, center_line(world.mine.land, first)[24])) == :closed(first)
    :stroke => {
      wall = copy world.mine.land.wall(0)
      expect world.begin_stroke(pixel_of(world, wall.point(30, 2.5, 0.5)))
      world.point_at(pixel_of(world, wall.point(26, 2.5, 0.5)))
      expect world.end_stroke() is some(:built(_))
    }
    :key => expect world.press(:tap) is none and world.press(:tap) == :placed(0)
    :undo => {
      world.mine.works.roads.close(last)
      expect world.reopen(last)
    }
  }

  expect 44 <= seconds_until_job(edit world) <= 45
}

test "an Undo doesn't fail because the foreman has already put the ramp back" {
  set_time_limit(2m)
  var world = World(vec2(1280, 640))
  first = copy world.mine.works.roads.ramps[0]
  expect world.tap(pixel_of(world, center_line(world.mine.land, first)[24])) == :closed(first)
  expect seconds_until_job(edit world) <= 45 and first.is_among(world.mine.works.roads.ramps)
  expect world.reopen(first)
}

type Glance = pan(right: i8, down: i8) | zoom(tenths: u8) | ride | resize(u8) | wait
type Glances = List<Glance> where it.size <= 5

test "a click does what was promised, however the view has moved since the pointer did" (
  level: u8,
  bearing: u8,
  glances: Glances,
) {
  set_time_limit(2m)
  var mine = Mine(foreman.going_concern())
  for _ in 0..20 { mine.step(0.05) }
  var world = World { view: Viewpoint(mine.land, vec2(1280, 640)), mine }
  pointer = pixel_of(world, world.mine.land.wall(level % 6).point(F32(bearing), 2.5, 0.5))
  world.point_at(pointer)
  for glance in glances {
    match glance {
      :pan(right, down) => world.move_view(pointer, vec2(F32(right), F32(down)) * 4, 1)
      :zoom(tenths) => world.move_view(vec2(640, 320), Vec2.zero(), F32(tenths) / 10)
      :ride => world.ride_along()
      :resize(shrink) => world.resize(vec2(1280, 640) - F32(shrink))
      :wait => _ = world.advance(0.25, 1)
    }
  }

  promised: Outcome? = match world.intent() {
    some(:tap(:layer(rock, _))) => :placed(rock)
    some(:tap(:shovel(_))) => :removed
    some(:tap(:ramp(ramp))) => :closed(ramp)
    some(:tap(:pile(ore))) => :looked_at_pile(ore)
    else => none
  }

  expect world.tap(pointer) == promised
}

test "the belts keep to the mine's time, so they feed nothing while it's paused" {
  mine = Mine(usual_works(piles: [malachite(5000)]))
  var world = World { view: Viewpoint(mine.land, vec2(1280, 640)), mine }
  world.set_target(6_000)
  (speed, tons_left) = each((0, 5000), (1, 4800), (3, 4400), (8, 3200))
  for _ in 0..9 { _ = world.advance(0.26, speed) }
  expect world.mine.works.stock.piles[1] == tons_left
}

test "a mine opens as it did before it had piles, with them empty and no score" {
  set_time_limit(2m)
  mine = copy World(vec2(1280, 640)).mine
  expect mine.works.stock.tonnage()
    == Tonnage { dug: 57_000, in_trucks: 3_360, in_heaps: 33_940, in_piles: 0, crushed: 19_700 }
  expect mine.works.uses_piles and mine.works.score.percent() is none and mine.age == 0.0
}

test "a tap on a pile is no order, so the foreman doesn't wait" {
  set_time_limit(2m)
  var world = World(vec2(1280, 640))
  world.mine.works.remove_shovel(2)
  expect world.tap(pixel_of(world, Vec3.of(layout.pile_center(5), 0))) == :looked_at_pile(5)
  expect seconds_until_job(edit world) == 0
}
