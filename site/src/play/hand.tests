// What the pointer and the keys do to the mine, with no page.
import shading { vec3 }
import ../land/roadway
import ../rules/compass { Sector, steps_between }
import ../samples { body_of, body_on, click, drag, hold, on_wall, pixel_of, young_world }
import ../world { World }

fn drag_along(edit world: World, level: Level, from: Int, to: Int) -> Outcome? {
  drag(
    edit world,
    List.filled_by(9, step => on_wall(world, level, F32(from) + F32((to - from) * step) / 8)),
  )
}

test "a tap places a shovel on a layer, and another takes it away" {
  var world = young_world()
  expect click(edit world, body_on(world, 0)) == :removed
  _ = world.advance(0.05, 1)
  expect click(edit world, on_wall(world, 0, 30)) == :placed(0)
  expect world.mine.works.roster.posts[4].level == 0
    and world.mine.works.roster.posts[4].sector == 30

  _ = world.advance(0.05, 1)
  expect click(edit world, body_of(world, world.mine.shovels[4])) == :removed
  expect world.mine.works.roster.posts.size == 4 and click(edit world, vec3(100, 0, 0)) is none
}

test "a drag draws a ramp that descends the way it was drawn" {
  var world = young_world()
  expect drag_along(edit world, 0, 30, 20) is some(:built(ramp))
    and (ramp.level, ramp.head, ramp.turn) == (0, 30, -10)
  expect drag_along(edit world, 1, 46, 49) is some(:built(short))
    and short.foot() == 1
    and short.is_steep()
  expect drag_along(edit world, 0, 34, 28) == :blocked
  expect drag_along(edit world, 0, 40, 41) == :too_short
  expect world.mine.works.roads.ramps.size == 7
}

test "a tap on a ramp closes it" {
  var world = young_world()
  ramp = copy world.mine.works.roads.ramps[1]
  expect click(edit world, roadway.center_line(world.mine.land, ramp)[30]) == :closed(ramp)
  expect not world.mine.works.roads.serves(1)
}

// Brings the cursor out afresh, and moves it to a place.
fn key_to(edit world: World, spot: Spot) {
  world.give_up()
  for _ in 0..=spot.level { _ = world.press_key(:down) }
  for _ in 0..steps_between(30, spot.sector).floor_mod(48) { _ = world.press_key(:clockwise) }
}

test "the keys draw any ramp that the pointer can" (level: u8, head: Sector, turn: Turn) {
  var world = young_world()
  works = copy world.mine.works
  ramp = Ramp.along(works.stock.pit, level % 6, head, turn)
  expected: Outcome = if works.roads.has_room_for(ramp) { :built(ramp) } else { :blocked }

  key_to(edit world, Spot { level: ramp.level, sector: head })
  _ = world.press_key(:draw)
  for _ in 0..turn.abs() {
    _ = world.press_key(if turn > 0 { :clockwise } else { :counterclockwise })
  }

  expect world.press_key(:draw) == expected
}

test "the keys can take away each shovel and each ramp" {
  var world = young_world()
  for shovel in copy world.mine.shovels {
    key_to(edit world, shovel.spot())
    expect world.press_key(:tap) == :removed and world.mine.works.roster.post(shovel.id) is none
  }

  _ = world.advance(0.05, 1)
  for ramp in copy world.mine.works.roads.ramps {
    key_to(edit world, Spot { level: ramp.level, sector: ramp.foot() })
    expect world.press_key(:tap) == :closed(ramp)
  }
}

test "the cursor stops at the rim and at the floor, and gives way to the pointer" {
  var world = young_world()
  key_to(edit world, Spot { level: 8, sector: 30 })
  expect world.hand.cursor == Spot { level: 5, sector: 30 }
  for _ in 0..9 { _ = world.press_key(:up) }
  expect world.hand.cursor == Spot { level: 0, sector: 30 }

  _ = world.press_key(:draw)
  world.move_pointer(pixel_of(world, on_wall(world, 0, 20)))
  expect world.hand.cursor is none and world.lift_pointer() is none
}

test "the keys carry any shovel to any place, and Q does nothing meanwhile" (
  nth: u8,
  level: u8,
  sector: Sector,
  puts_down_by_tap: Bool,
) {
  var world = young_world()
  (shovel, to) = (copy world.mine.shovels[nth % 5], Spot { level: level % 6, sector })
  before = copy world.mine.works
  key_to(edit world, shovel.spot())
  keys = [Key.carry, :draw]
    + List.filled(5, Key.up)
    + List.filled(to.level, Key.down)
    + List.filled(steps_between(shovel.spot().sector, sector).floor_mod(48), Key.clockwise)
    + [Key.draw]
  for key in keys { expect world.press_key(key) is none }
  expect world.intent() == :carry(shovel.id, to)
    and world.mine.works.roster.posts == before.roster.posts

  expect world.press_key(if puts_down_by_tap { :tap } else { :carry }) == :moved(to.level)
  works = world.mine.works
  expect works.roster.post(shovel.id).map(post => (post.level, post.sector)) == (to.level, sector)
  expect works.roster.posts.size == 5 and works.roads.ramps == before.roads.ramps
  expect world.intent() is some(:tap(:shovel(_)))
}

test "M doesn't pick up a shovel while a ramp is being drawn" {
  var world = young_world()
  key_to(edit world, world.mine.shovels[1].spot())
  expect world.press_key(:draw) is none and world.press_key(:carry) is none
  expect world.intent() == :begin_drawing
}

test "E doesn't place a new shovel in place of a carried one that has been retired" {
  var world = young_world()
  key_to(edit world, world.mine.shovels[1].spot())
  for key in [Key.carry, :up] { _ = world.press_key(key) }
  var hand = copy world.hand, mine = copy world.mine
  mine.works.roster.remove(2)
  expect hand.press_key(edit mine, :tap) is none and mine.works.roster.posts.size == 4
  expect hand.held == :nothing
}

test "the pointer ends a move by the keys, but the keys leave a drag alone" {
  var world = young_world()
  key_to(edit world, world.mine.shovels[1].spot())
  (place, posts) = (on_wall(world, 0, 20), copy world.mine.works.roster.posts)
  _ = world.press_key(:carry)
  world.move_pointer(pixel_of(world, place))
  expect world.hand.held == :nothing
  expect world.lift_pointer() is none and world.mine.works.roster.posts == posts

  hold(edit world, [body_on(world, 1), place])
  for key in Key.all { expect world.press_key(key) is none }
  expect world.hand.cursor is none and world.lift_pointer() == :moved(0)
}

test "a drag that has been given up neither moves the view nor does anything when it's lifted" {
  var world = young_world()
  (before, to) = (copy world, on_wall(world, 0, 20))
  hold(edit world, [each(body_on(world, 1), on_wall(world, 0, 30)), to])
  world.give_up()
  world.drag_pointer(pixel_of(world, to), shading.vec2(50, 0), 1)
  expect world.lift_pointer() is none and world.view.lens == before.view.lens
  expect world.mine.works.roster.posts == before.mine.works.roster.posts
}

// README.md gives this as a known limit.
test "lifting a pointer that has moved the view builds the keys' ramp, but leaves their shovel" {
  var world = young_world()
  hold(edit world, [vec3(100, 0, 0), vec3(120, 0, 0)])
  expect world.view.focus == :free
  key_to(edit world, world.mine.shovels[0].spot())
  key = each(Key.draw, :carry)
  for pressed in [key, :clockwise, :clockwise] { expect world.press_key(pressed) is none }
  if key == :draw {
    expect world.lift_pointer() is some(:built(_))
  } else {
    expect world.lift_pointer() is none and world.hand.held == :shovel(1)
  }
}
