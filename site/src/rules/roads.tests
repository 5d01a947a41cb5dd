import ./ramps { Turn }
import ./trials { round_pit }

fn roads_of(pit: Pit, plan: [(Level, Sector, Turn)]) -> Roads {
  var roads = Roads()
  for (level, head, turn) in plan { _ = roads.open(Ramp.along(pit, level, head, turn)) }
  roads
}

fn heads(way: [Ramp]) -> List<Int> { way.map(ramp => Int(ramp.head)) }

test "a ramp is steep if it's under 60 meters long" {
  pit = round_pit()
  expect Ramp.along(pit, 0, 46, 4).meters == 52 and Ramp.along(pit, 0, 46, 4).is_steep()
  expect Ramp.along(pit, 0, 2, -5).meters == 65 and not Ramp.along(pit, 0, 2, -5).is_steep()
  expect Ramp.along(pit, 0, 2, -5).sectors() == [2, 1, 0, 47, 46, 45]
}

test "ramps on one wall can't overlap" {
  pit = round_pit()
  var roads = roads_of(pit, [(0, 44, 8)])
  expect not roads.open(Ramp.along(pit, 0, 10, -6))
  expect roads.open(Ramp.along(pit, 0, 10, -5))
  expect roads.open(Ramp.along(pit, 1, 44, 8))
}

test "a closed ramp keeps its place until it's demolished, and can be opened again" {
  pit = round_pit()
  var roads = roads_of(pit, [(0, 44, 8)])
  (first, across) = (Ramp.along(pit, 0, 44, 8), Ramp.along(pit, 0, 10, -6))
  roads.close(first)
  expect roads.closing == [first] and not roads.open(across)
  expect not roads.open(Ramp.along(pit, 0, 44, 7)) and not roads.open(Ramp.along(pit, 0, 45, 8))
  expect roads.open(Ramp.along(pit, 1, 44, 8)) and roads.closing == [first]
  expect roads.open(first) and roads.closing.is_empty()

  roads.close(first)
  roads.demolish(first)
  expect roads.open(across) and not roads.open(first)
}

test "a steep ramp is a way in, but not a way out" {
  pit = round_pit()
  var roads = roads_of(pit, [(0, 0, 3)])
  expect roads.route(pit, 0, 4) is none

  _ = roads.open(Ramp.along(pit, 0, 20, -6))
  route = roads.route(pit, 0, 4) else panic("there's a way out now")
  expect heads(route.down) == [0] and heads(route.up) == [20]
}

test "closing a ramp cuts off everything below it" {
  pit = round_pit()
  var roads = roads_of(pit, [(0, 0, 8), (1, 9, 8), (2, 18, 9)])
  expect roads.serves(2)

  roads.close(Ramp.along(pit, 1, 9, 8))
  expect roads.serves(0) and not roads.serves(1) and not roads.serves(2)
}

test "a steep ramp eases as its wall is cut back" {
  var pit = round_pit()
  var roads = roads_of(pit, [(0, 0, 4)])
  for sector in 0..4 { _ = pit.cut(0, sector, 1200) }
  expect not roads.serves(0)

  roads.survey(pit)
  expect roads.serves(0)
}

// This counts the sectors by itself, so that it doesn't share a slip with the search.
fn meters_along_wall(pit: Pit, level: Level, from: Sector, to: Sector) -> Int {
  sectors = min((to - from).abs(), 48 - (to - from).abs())
  sectors * pit.walls[level][from] * 628 / 48_000
}

fn length_of(way: [Ramp], pit: Pit, goal: Sector) -> Int {
  var meters = 0, at = gate
  for ramp in way {
    meters += meters_along_wall(pit, ramp.level, at, ramp.head) + ramp.meters
    at = ramp.foot()
  }

  meters + meters_along_wall(pit, way.size - 1, at, goal)
}

// The length of the shortest of all the ways that go on from `way` to a level, by these ramps.
fn shortest(way: [Ramp], usable: [Ramp], pit: Pit, level: Level, goal: Sector) -> Int? {
  if way.size > level { return length_of(way, pit, goal) }
  usable
    .filter(ramp => ramp.level == way.size)
    .filter_map(ramp => shortest(way + [ramp], usable, pit, level, goal))
    .min()
}

test "no other ramps make a shorter way down, or a shorter way up with a load" (
  upper: [(Sector, Turn)],
  middle: [(Sector, Turn)],
  lower: [(Sector, Turn)],
  goal: Sector,
) {
  pit = round_pit()
  var roads = roads_of(pit, [(0, 20, 6), (1, 40, -7), (2, 10, 9)])
  for level, plan in [upper, middle, lower] {
    for (head, turn) in plan { _ = roads.open(Ramp.along(pit, level, head, turn)) }
  }

  gentle = roads.ramps.filter(ramp => ramp.meters >= 60)
  for level in 0..3 {
    route = roads.route(pit, level, goal) else panic("every wall has a gentle ramp")
    expect length_of(route.down, pit, goal) == shortest([], roads.ramps, pit, level, goal)
    expect length_of(route.up, pit, goal) == shortest([], gentle, pit, level, goal)
  }
}
