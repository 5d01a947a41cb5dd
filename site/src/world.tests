import shading { Vec3, vec2 }
import ./land/layout
import ./land/roadway { center_line }
import ./page/report { Report, status_of }
import ./page/words
import ./rules/geology { layers }
import ./rules/stock { Tonnage }
import ./rules/trials { malachite }
import ./samples {
  body_of, body_on, click, drag, hold, on_wall, pixel_of, shovel_at, usual_window, usual_works,
  young_world,
}

// How many whole seconds go by before the foreman does a job.
fn seconds_until_job(edit world: World) -> Int {
  var seconds = 0
  while seconds < 100 and world.advance(1, 1).is_empty() { seconds += 1 }
  seconds
}

type Order = tap | stroke | undo | key | move | keyed_move

test "the foreman waits 45 seconds after each kind of order that the player gives" {
  set_time_limit(2m)
  var world = World(usual_window)
  (first, last) = (copy world.mine.works.roads.ramps[0], copy world.mine.works.roads.ramps[4])

  // This gives him something to mend, with no order to hold him back.
  world.mine.works.roster.remove(2)
  match each(Order.tap, :stroke, :undo, :key, :move, :keyed_move) {
    :tap => expect click(edit world, center_line(world.mine.land, first)[24]) == :closed(first)
    :stroke =>
      expect drag(edit world, [on_wall(world, 0, 30), on_wall(world, 0, 26)]) is some(:built(_))
    :key => expect world.press_key(:tap) is none and world.press_key(:tap) == :placed(0)
    :move => expect drag(edit world, [body_on(world, 0), on_wall(world, 0, 30)]) == :moved(0)
    :keyed_move => {
      world.mine.move_shovel(1, 0, 30)
      for key in [Key.carry, :carry, :clockwise] { expect world.press_key(key) is none }
      expect world.press_key(:carry) == :moved(0)
    }
    :undo => {
      world.mine.works.roads.close(last)
      expect world.reopen(last)
    }
  }

  expect 44 <= seconds_until_job(edit world) <= 45
}

test "an Undo doesn't fail because the foreman has already put the ramp back" {
  set_time_limit(2m)
  var world = World(usual_window)
  first = copy world.mine.works.roads.ramps[0]
  expect click(edit world, center_line(world.mine.land, first)[24]) == :closed(first)
  expect seconds_until_job(edit world) <= 45 and first.is_among(world.mine.works.roads.ramps)
  expect world.reopen(first)
}

type Glance = pan(right: i8, down: i8) | zoom(tenths: u8) | ride | resize(u8) | wait
type Glances = List<Glance> where it.size <= 5

fn look_about(edit world: World, pointer: Vec2, glances: Glances) {
  for glance in glances {
    match glance {
      :pan(right, down) => world.move_view(pointer, vec2(F32(right), F32(down)) * 4, 1)
      :zoom(tenths) => world.move_view(vec2(640, 320), Vec2.zero(), F32(tenths) / 10)
      :ride => world.ride_along()
      :resize(shrink) => world.resize(usual_window - F32(shrink))
      :wait => _ = world.advance(0.25, 1)
    }
  }
}

test "a click does what was promised, however the view has moved since the pointer did" (
  level: u8,
  bearing: u8,
  glances: Glances,
) {
  set_time_limit(2m)
  var world = young_world()
  pointer = pixel_of(world, on_wall(world, level % 6, F32(bearing)))
  world.move_pointer(pointer)
  look_about(edit world, pointer, glances)

  promised: Outcome? = match world.intent() {
    some(:tap(:layer(rock, _))) => :placed(rock)
    some(:tap(:shovel(_))) => :removed
    some(:tap(:ramp(ramp))) => :closed(ramp)
    some(:tap(:pile(ore))) => :looked_at_pile(ore)
    else => none
  }

  world.press_pointer(pointer)
  expect world.tap(pointer) == promised
}

test "the belts keep to the mine's time, so they feed nothing while it's paused" {
  var world = World.of(Mine(usual_works(piles: [malachite(5000)])), usual_window)
  world.set_target(6_000)
  (speed, tons_left) = each((0, 5000), (1, 4800), (3, 4400), (8, 3200))
  for _ in 0..9 { _ = world.advance(0.26, speed) }
  expect world.mine.works.stock.piles[1] == tons_left
}

test "a mine opens with 57,000 tons dug, empty piles and no score" {
  set_time_limit(2m)
  mine = copy World(usual_window).mine
  expect mine.works.stock.tonnage()
    == Tonnage { dug: 57_000, in_trucks: 3_360, in_heaps: 33_940, in_piles: 0, crushed: 19_700 }
  expect mine.works.mill.uses_piles and mine.works.mill.score.percent() is none and mine.age == 0.0
}

test "a tap on a pile is no order, so the foreman doesn't wait" {
  set_time_limit(2m)
  var world = World(usual_window)
  world.mine.works.roster.remove(2)
  expect click(edit world, Vec3.of(layout.pile_center(5), 0)) == :looked_at_pile(5)
  expect seconds_until_job(edit world) == 0
}

test "a shovel goes to the layer that the hint named, or else nothing changes" (
  shovel: u8,
  level: u8,
  bearing: u8,
  glances: Glances,
) {
  set_time_limit(2m)
  var world = young_world()
  (carried, to) = (copy world.mine.shovels[shovel % 5], on_wall(world, level % 6, F32(bearing)))
  hold(edit world, [body_of(world, carried), to])
  look_about(edit world, pixel_of(world, to), glances)

  hint = words.hint(world.mine, world.intent(), world.view.focus, false)
  before = copy world.mine.works
  outcome = world.lift_pointer()
  match layers.find_where(layer => hint.contains(layer.name.lower_ascii())) {
    some(named) =>
      expect outcome == :moved(named) and world.mine.works.roster.post(carried.id)?.level == named
    none => expect outcome is none and world.mine.works.roster.posts == before.roster.posts
  }

  expect world.hand.held == :nothing
}

test "a shovel can be put on another, which gives the layer that it digs" {
  var world = young_world()
  for other in copy world.mine.shovels {
    body = body_of(world, other)
    expect shovel_at(edit world, pixel_of(world, body)) == other.id
    var trial = copy world
    expect drag(edit trial, [body_on(world, 0), body]) == :moved(other.level)
  }
}

test "a shovel isn't put on a layer that's outside the window" {
  var world = young_world()
  world.move_view(pixel_of(world, on_wall(world, 3, 36)), Vec2.zero(), 6)
  below = on_wall(world, 1, 12)
  hold(edit world, [body_on(world, 3), below])
  expect world.intent() == :carry(4, none)
  expect pixel_of(world, below).y > 640 and world.lift_pointer() is none
}

test "a move that's given up is no order, so the foreman doesn't wait" {
  var world = young_world()
  world.mine.works.roster.remove(2)
  expect drag(edit world, [body_on(world, 0), Vec3.zero()]) is none
  expect seconds_until_job(edit world) == 0
}

test "letting go of a shovel that the foreman has retired changes nothing" {
  var world = young_world()
  world.mine.works.roster.remove(1)
  while world.mine.works.roster.place(3, 0) {}
  world.mine.settle(0)
  hold(edit world, [body_of(world, world.mine.shovels[13]), on_wall(world, 2, 38)])
  expect world.advance(0.05, 1) == [:retire_shovel(15)]
  expect words.hint(world.mine, world.intent(), :whole_mine, false)
    == "The foreman has retired that shovel."

  before = copy world.mine.works.roster.posts
  expect world.lift_pointer() is none and world.mine.works.roster.posts == before
  expect seconds_until_job(edit world) <= 2
}

// A mine that has just opened, once its trucks have all been called home.
fn idle_world(has_foreman: Bool) -> World {
  var world = World(usual_window)
  world.set_foreman(has_foreman)
  world.set_fleet(0)
  while world.mine.trucks.any(truck => truck.duty is not :in_garage) { _ = world.advance(1, 1) }
  world
}

fn row_of(world: World, shovel: Int) -> report.ShovelReport {
  Report.of(world.mine, world.foreman).shovels.first_where(row => row.id == shovel)
    else panic("it's out")
}

test "on another layer a shovel keeps its Loaded tons, isn't behind, and digs only that layer" {
  set_time_limit(2m)
  var world = idle_world(false)
  (before, chalk_dug) = (row_of(world, 5), world.mine.works.stock.pit.dug(4))
  expect before.layer == "Chalk" and before.loaded > 0 and before.behind != 0

  expect drag(edit world, [body_on(world, 4), on_wall(world, 3, 38)]) == :moved(3)
  after = row_of(world, 5)
  expect status_of(world.mine.works, 4) == :no_shovel
  expect (after.layer, after.loaded, after.behind) == ("Azurite", before.loaded, 0)

  world.set_fleet(30)
  for _ in 0..120 { _ = world.advance(1, 1) }
  expect row_of(world, 5).loaded > before.loaded and world.mine.works.stock.pit.dug(4) == chalk_dug
}

test "45 seconds after a move, the foreman puts a new shovel on the layer that was left" {
  set_time_limit(2m)
  var world = idle_world(true)
  expect drag(edit world, [body_on(world, 4), on_wall(world, 3, 38)]) == :moved(3)
  for _ in 0..179 {
    expect world.advance(0.25, 1).is_empty() and status_of(world.mine.works, 4) == :no_shovel
  }

  expect world.advance(0.5, 1) is [:place_shovel(4, _)] and row_of(world, 5).layer == "Azurite"
}

test "a press on a shovel that the foreman then retires does nothing, and nor does one on an old mine" {
  var world = young_world()
  body = pixel_of(world, body_on(world, 1))
  expect world.tap(body) is none
  world.drag_pointer(body, Vec2.zero(), 1)
  expect world.hand.held == :nothing

  world.press_pointer(body)
  world.mine.works.roster.remove(2)
  _ = world.advance(0.05, 0)
  expect world.intent() == :empty_handed
  expect world.tap(body) is none and world.mine.works.roster.posts.size == 4
  expect seconds_until_job(edit world) == 0
}
