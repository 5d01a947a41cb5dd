import shading { vec2, vec3 }
import ../mine/foreman
import ../picture/lens { project }
import ../rules/compass { Sector, steps_between }

fn opening() -> Mine {
  var mine = Mine(foreman.going_concern())
  mine.step(0.05)
  mine
}

// A point halfway down a wall.
fn on_wall(mine: Mine, level: Level, bearing: F32) -> Vec2 {
  project(mine.land.wall(level).point(bearing, 2.5, 0.5))
}

fn sight_of(point: Vec2) -> Sight { Sight { point, time: 0, pixel: 0.5 } }

fn tap(edit mine: Mine, point: Vec2) -> Outcome? {
  act_on(edit mine, try aim_at(mine, sight_of(point)))
}

fn drag(edit mine: Mine, level: Level, from: Int, to: Int) -> Outcome? {
  var hand = Hand()
  hand.begin_stroke(mine, on_wall(mine, level, F32(from)))
  for step in 1..=8 {
    hand.move_to(mine, on_wall(mine, level, F32(from) + F32((to - from) * step) / 8))
  }

  hand.end_stroke(edit mine)
}

test "a layer is picked by its wall or its bench, all the way round" {
  mine = opening()
  for level in 0..5 {
    expect layer_at(mine.land, on_wall(mine, level, 36)) == level
    for bearing in 0..sector_count {
      expect layer_at(mine.land, project(mine.land.wall(level).point(F32(bearing), -3, 0))) == level
    }
  }

  expect layer_at(mine.land, project(mine.land.wall(5).point(0, 0, 0))) == 5
  expect layer_at(mine.land, vec2(0, 0)) is none
}

test "a tap places a shovel on a layer, and another takes it away" {
  var mine = opening()
  mine.works.remove_shovel(1)
  mine.step(0.05)
  expect tap(edit mine, on_wall(mine, 0, 30)) == :placed(0)
  expect mine.works.posts[4].level == 0 and mine.works.posts[4].sector == 30

  mine.step(0.05)
  expect tap(edit mine, project(mine.shovels[4].place(mine.land) + vec3(0, 0, 4))) == :removed
  expect mine.works.posts.size == 4 and tap(edit mine, vec2(100, 0)) is none
}

test "a drag draws a ramp that descends the way it was drawn" {
  var mine = opening()
  expect drag(edit mine, 0, 30, 20) is some(:built(ramp))
    and (ramp.level, ramp.head, ramp.turn) == (0, 30, -10)
  expect drag(edit mine, 1, 46, 49) is some(:built(short))
    and short.foot() == 1
    and short.is_steep()
  expect drag(edit mine, 0, 34, 28) == :blocked
  expect drag(edit mine, 0, 40, 41) == :too_short
  expect mine.works.roads.ramps.size == 7
}

test "a tap on a ramp closes it" {
  var mine = opening()
  ramp = copy mine.works.roads.ramps[1]
  expect tap(edit mine, project(aim.center_line(mine.land, ramp)[30])) == :closed(ramp)
  expect not mine.works.roads.serves(1)
}

// Brings the cursor out, and moves it to a place.
fn keyed_to(edit mine: Mine, level: Level, sector: Sector) -> Hand {
  var hand = Hand()
  for _ in 0..=level { _ = hand.press(edit mine, :down) }
  for _ in 0..steps_between(30, sector).floor_mod(48) { _ = hand.press(edit mine, :clockwise) }
  hand
}

test "the keys draw any ramp that the pointer can" (level: u8, head: Sector, turn: Turn) {
  var mine = opening()
  ramp = Ramp.along(mine.works.stock.pit, level % 6, head, turn)
  expected: Outcome = if mine.works.roads.has_room_for(ramp) { :built(ramp) } else { :blocked }

  var hand = keyed_to(edit mine, ramp.level, head)
  _ = hand.press(edit mine, :draw)
  for _ in 0..turn.abs() {
    _ = hand.press(edit mine, if turn > 0 { :clockwise } else { :counterclockwise })
  }

  expect hand.press(edit mine, :draw) == expected
}

test "the keys can take away each shovel and each ramp" {
  var mine = opening()
  for shovel in copy mine.shovels {
    var hand = keyed_to(edit mine, shovel.level, sector_at(shovel.bearing))
    expect hand.press(edit mine, :tap) == :removed and mine.works.post(shovel.id) is none
  }

  mine.step(0.05)
  for ramp in copy mine.works.roads.ramps {
    var hand = keyed_to(edit mine, ramp.level, ramp.foot())
    expect hand.press(edit mine, :tap) == :closed(ramp)
  }
}

test "the cursor stops at the rim and at the floor, and gives way to the pointer" {
  var mine = opening()
  var hand = keyed_to(edit mine, 8, 30)
  expect hand.cursor == Cursor { level: 5, sector: 30 }
  for _ in 0..9 { _ = hand.press(edit mine, :up) }
  expect hand.cursor == Cursor { level: 0, sector: 30 }

  _ = hand.press(edit mine, :draw)
  hand.move_to(mine, on_wall(mine, 0, 20))
  expect hand.cursor is none and hand.end_stroke(edit mine) is none
}

test "the keys carry any shovel to any place, and Q does nothing meanwhile" (
  nth: u8,
  level: u8,
  sector: Sector,
  puts_down_by_tap: Bool,
) {
  var mine = opening()
  (shovel, to) = (copy mine.shovels[nth % 5], Cursor { level: level % 6, sector })
  (posts, ramps) = (copy mine.works.posts, copy mine.works.roads.ramps)
  from = sector_at(shovel.bearing)
  var hand = keyed_to(edit mine, shovel.level, from)
  keys = [Key.carry, :draw]
    + List.filled(5, Key.up)
    + List.filled(to.level, Key.down)
    + List.filled(steps_between(from, sector).floor_mod(48), Key.clockwise)
    + [Key.draw]
  for key in keys { expect hand.press(edit mine, key) is none }
  expect hand.intent(mine, none) == :carry(shovel.id, to) and mine.works.posts == posts

  expect hand.press(edit mine, if puts_down_by_tap { :tap } else { :carry }) == :moved(to.level)
  expect mine.works.post(shovel.id).map(post => (post.level, post.sector)) == (to.level, sector)
  expect mine.works.posts.size == 5 and mine.works.roads.ramps == ramps
  expect hand.intent(mine, none) is some(:tap(:shovel(_)))
}

test "M doesn't pick up a shovel while a ramp is being drawn" {
  var mine = opening()
  var hand = keyed_to(edit mine, 1, sector_at(mine.shovels[1].bearing))
  expect hand.press(edit mine, :draw) is none and hand.press(edit mine, :carry) is none
  expect hand.intent(mine, none) == :begin_drawing
}

test "E doesn't place a new shovel in place of a carried one that has been retired" {
  var mine = opening()
  var hand = keyed_to(edit mine, 1, sector_at(mine.shovels[1].bearing))
  for key in [Key.carry, :up] { _ = hand.press(edit mine, key) }
  mine.works.remove_shovel(2)
  expect hand.press(edit mine, :tap) is none and mine.works.posts.size == 4
  expect hand.carried is none
}

test "the pointer ends a move by the keys, but the keys leave a drag alone" {
  var mine = opening()
  var hand = keyed_to(edit mine, 1, sector_at(mine.shovels[1].bearing))
  (point, posts) = (on_wall(mine, 0, 20), copy mine.works.posts)
  _ = hand.press(edit mine, :carry)
  hand.move_to(mine, point)
  expect hand.put_down(edit mine, sight_of(point)) is none and mine.works.posts == posts

  hand.pick_up(2)
  for key in Key.all { expect hand.press(edit mine, key) is none }
  expect hand.cursor is none and hand.put_down(edit mine, sight_of(point)) == :moved(0)
}
