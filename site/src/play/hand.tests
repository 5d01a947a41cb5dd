import shading { vec2, vec3 }
import ../mine/foreman
import ../picture/lens { project }

fn opening() -> Mine {
  var mine = Mine(foreman.going_concern())
  mine.step(0.05)
  mine
}

// A point halfway down a wall.
fn on_wall(mine: Mine, level: Level, bearing: F32) -> Vec2 {
  project(mine.land.wall(level).point(bearing, 2.5, 0.5))
}

fn drag(edit mine: Mine, level: Level, from: Int, to: Int) -> Outcome? {
  var hand = Hand()
  hand.begin_stroke(mine, on_wall(mine, level, F32(from)))
  for step in 1..=8 {
    hand.move_to(mine, on_wall(mine, level, F32(from) + F32((to - from) * step) / 8))
  }

  hand.end_stroke(edit mine)
}

test "a layer is picked by its wall or its bench, all the way round" {
  mine = opening()
  for level in 0..5 {
    expect layer_at(mine.land, on_wall(mine, level, 36)) == level
    for bearing in 0..sector_count {
      expect layer_at(mine.land, project(mine.land.wall(level).point(F32(bearing), -3, 0))) == level
    }
  }

  expect layer_at(mine.land, project(mine.land.wall(5).point(0, 0, 0))) == 5
  expect layer_at(mine.land, vec2(0, 0)) is none
}

test "a tap places a shovel on a layer, and another takes it away" {
  var mine = opening()
  mine.works.remove_shovel(1)
  mine.step(0.05)
  expect tap(edit mine, on_wall(mine, 0, 30)) == :placed(0)
  expect mine.works.posts[4].level == 0 and mine.works.posts[4].sector == 30

  mine.step(0.05)
  expect tap(edit mine, project(mine.shovels[4].place(mine.land) + vec3(0, 0, 4))) == :removed
  expect mine.works.posts.size == 4 and tap(edit mine, vec2(100, 0)) is none
}

test "a drag draws a ramp that descends the way it was drawn" {
  var mine = opening()
  expect drag(edit mine, 0, 30, 20) is some(:built(ramp))
    and (ramp.level, ramp.head, ramp.turn) == (0, 30, -10)
  expect drag(edit mine, 1, 46, 49) is some(:built(short))
    and short.foot() == 1
    and short.is_steep()
  expect drag(edit mine, 0, 34, 28) == :blocked
  expect drag(edit mine, 0, 40, 41) == :too_short
  expect mine.works.roads.ramps.size == 7
}

test "a tap on a ramp closes it" {
  var mine = opening()
  ramp = copy mine.works.roads.ramps[1]
  expect tap(edit mine, project(aim.center_line(mine.land, ramp)[30])) == :closed(ramp)
  expect not mine.works.roads.serves(1)
}
