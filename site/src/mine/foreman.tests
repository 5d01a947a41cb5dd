import ../rules/geology { is_ore }
import ./haulage

fn catch_up(edit works: Works) {
  while next_job(works) is some(job) { carry_out(edit works, job) }
}

test "left to himself, the foreman digs out the whole lease, and holds the blend steady" {
  set_time_limit(2m)
  var works = going_concern(), loads = 0, steady_loads = 0
  expect works.depth() == 5
  loop {
    catch_up(edit works)
    if not works.haul_at_once() { break }
    loads += 1

    // Once the top of the pit reaches the lease, the poor rock runs out before the rich.
    if works.mean_radius(0) < 2150 {
      expect 9_000 <= (works.stock.crusher.bin().grade() else 0) <= 13_000
      steady_loads += 1
    }
  }

  expect loads > 700 and steady_loads * 2 > loads and works.posts.is_empty()
  for level in 0..layer_count {
    expect works.is_worked_out(level)
    expect works.stock.heaped(level) == if is_ore(level) { 0 } else { works.stock.pit.dug(level) }
  }
}

test "the foreman replaces a closed ramp, even if a steep one has been put in its place" {
  var works = going_concern()
  second = copy works.roads.ramps[1]
  steep = Ramp.along(works.stock.pit, 1, second.head, 2)
  works.roads.close(second)
  works.roads.demolish(second)
  expect works.roads.open(steep)
  expect not works.roads.serves(1)

  // He can't build until the steep one is gone, and doesn't say that he has.
  expect next_job(works) == :clear_ramp(steep)
  carry_out(edit works, :clear_ramp(steep))
  expect next_job(works) is none

  works.roads.demolish(steep)
  catch_up(edit works)
  expect works.roads.serves(3)
}

test "the foreman waits before he undoes the player's work, and does nothing when he's off duty" {
  var mine = Mine(going_concern()), foreman = Foreman()
  mine.works.remove_shovel(1)
  foreman.stand_back()
  expect foreman.work(edit mine, 40) is none

  foreman.is_on_duty = false
  expect foreman.work(edit mine, 40) is none

  foreman.is_on_duty = true
  expect foreman.work(edit mine, 0.05) is some(:place_shovel(0, _))
  expect mine.fleet == 30
}

test "no target that the player can set stops the mine from being finished" {
  set_time_limit(2m)
  var works = going_concern()
  works.target = 6_000 + each(0..=32) * 500
  catch_up(edit works)
  while works.haul_at_once() { catch_up(edit works) }
  expect works.is_worked_out(layer_count - 1)
}

test "with every shovel out, the foreman moves a spare one to a layer that has none" {
  var works = going_concern()
  works.remove_shovel(1)
  while works.place_shovel(3, 0) {}

  catch_up(edit works)
  expect works.posts.map(post => post.level).sorted() == [0, 1, 2] + List.filled(10, Level(3)) + [4]
}

type Drawings = List<(Level, Sector, Turn)> where it.size <= 6

test "however the player has left the shovels and ramps, the foreman finishes the mine" (
  shovels: [Level; most_shovels],
  unused: u8,
  drawings: Drawings,
) {
  set_time_limit(2m)
  var works = going_concern()
  for post in copy works.posts { works.remove_shovel(post.id) }
  for level in shovels[unused % 3..] { expect works.place_shovel(level, 0) }
  for (level, head, turn) in drawings {
    for ramp in works.roads.ramps.filter(ramp => ramp.level == level) {
      works.roads.close(ramp)
      works.roads.demolish(ramp)
    }

    expect works.roads.open(Ramp.along(works.stock.pit, level, head, turn))
  }

  loop {
    // No truck is on the road, so none needs a closed ramp.
    for ramp in copy works.roads.closing { works.roads.demolish(ramp) }
    if next_job(works) is some(job) {
      carry_out(edit works, job)
    } else if not works.haul_at_once() {
      break
    }
  }

  expect works.is_worked_out(layer_count - 1)
}

// The blend is astray when the last 24 loads are more than 0.2 points from the target. It can be
// for a moment when a layer runs out, so `minutes_until_astray` allows it 20 seconds in all.
data Life { minutes: Int, minutes_until_astray: Int, percent_of_ore_astray: Int, grade: Int? }

// Runs a mine from where the page opens it until it closes, with trucks on the road.
fn life_at(target: Int) -> Life {
  var mine = Mine(going_concern()), foreman = Foreman()
  for _ in 0..1300 { mine.step(0.05) }
  mine.works.target = target

  var steps = 0, steps_astray = 0, first_astray: Int? = none, ore = 0, ore_astray = 0
  while not mine.is_closed() {
    crushed = mine.works.stock.crusher.total.tons
    mine.step(0.05)
    _ = foreman.work(edit mine, 0.05)
    steps += 1
    expect steps < 40 * 1200
    if steps % 5 == 0 { haulage.expect_trucks_on_course(mine) }

    crusher = mine.works.stock.crusher
    ore += crusher.total.tons - crushed
    if ((crusher.bin().grade() else 0) - target).abs() > 2_000 {
      ore_astray += crusher.total.tons - crushed
      steps_astray += 1
      if steps_astray == 400 { first_astray = steps }
    }
  }

  Life {
    minutes: steps / 1200,
    minutes_until_astray: (first_astray else steps) / 1200,
    percent_of_ore_astray: ore_astray * 100 / ore,
    grade: mine.works.stock.crusher.total.reading(),
  }
}

// README.md gives the figures in these two tests. The ranges allow for other frame rates.
test "with trucks on the road, the usual blend holds for two thirds of the mine's half hour" {
  set_time_limit(2m)
  life = life_at(11_000)
  expect 27 <= life.minutes <= 31 and 18 <= life.minutes_until_astray <= 20
  expect 21 <= life.percent_of_ore_astray <= 25 and life.grade == 124
}

test "the further the target is from the mine's own 1.24%, the more ore misses it" {
  set_time_limit(2m)
  (target, least, most) = each((6_000, 60, 66), (12_500, 5, 9), (15_000, 50, 68), (22_000, 95, 100))
  life = life_at(target)
  expect 27 <= life.minutes <= 31 and life.grade == 124
  expect least <= life.percent_of_ore_astray <= most
}
