import ../rules/blend { Load }
import ../rules/geology { is_ore, layers }
import ../rules/ramps { Turn }
import ../samples { usual_window }
import ../world { World }
import ./haulage

fn catch_up(edit works: Works) {
  while next_job(works) is some(job) { carry_out(edit works, job) }
}

test "left to himself, the foreman digs out the whole lease, and holds the blend steady" {
  set_time_limit(2m)
  var works = going_concern(), loads = 0, steady_loads = 0
  expect works.stock.pit.depth() == 5
  loop {
    catch_up(edit works)
    if not works.haul_at_once() { break }
    loads += 1

    // Once the top of the pit reaches the lease, the poor rock runs out before the rich.
    if works.stock.pit.mean_radius(0) < 2150 {
      expect 9_000 <= (works.stock.crusher.bin().grade() else 0) <= 13_000
      steady_loads += 1
    }
  }

  expect loads > 700 and steady_loads * 2 > loads and works.roster.posts.is_empty()
  for level in 0..layer_count {
    expect works.stock.pit.is_worked_out(level)
    expect works.stock.heaped(level) == if is_ore(level) { 0 } else { works.stock.pit.dug(level) }
  }
}

test "the foreman replaces a closed ramp, even if a steep one has been put in its place" {
  var works = going_concern()
  second = copy works.roads.ramps[1]
  steep = Ramp.along(works.stock.pit, 1, second.head, 2)
  works.roads.close(second)
  works.roads.demolish(second)
  expect works.roads.open(steep)
  expect not works.roads.serves(1)

  // He can't build until the steep one is gone, and doesn't say that he has.
  expect next_job(works) == :clear_ramp(steep)
  carry_out(edit works, :clear_ramp(steep))
  expect next_job(works) is none

  works.roads.demolish(steep)
  catch_up(edit works)
  expect works.roads.serves(3)
}

test "the foreman waits before he undoes the player's work, and does nothing when he's off duty" {
  var mine = Mine(going_concern()), foreman = Foreman()
  mine.works.roster.remove(1)
  foreman.stand_back()
  expect foreman.work(edit mine, 40) is none

  foreman.is_on_duty = false
  expect foreman.work(edit mine, 40) is none

  foreman.is_on_duty = true
  expect foreman.work(edit mine, 0.05) is some(:place_shovel(0, _))
  expect mine.fleet == 30
}

test "no target that the player can set stops the mine from being finished" {
  set_time_limit(2m)
  var works = going_concern()
  works.mill.target = 6_000 + each(0..=32) * 500
  catch_up(edit works)
  while works.haul_at_once() { catch_up(edit works) }
  expect works.stock.pit.is_worked_out(layer_count - 1)
}

test "with every shovel out, the foreman moves a spare one to a layer that has none" {
  var works = going_concern()
  works.roster.remove(1)
  while works.roster.place(3, 0) {}

  catch_up(edit works)
  expect works.roster.posts.map(post => post.level).sorted()
    == [0, 1, 2] + List.filled(10, Level(3)) + [4]
}

test "a shovel that has been moved isn't the newest, so the foreman takes back another" {
  var works = going_concern()
  while works.roster.place(3, 0) {}
  expect works.roster.move(1, 3, 0) is not none and next_job(works) == :retire_shovel(14)
}

type Drawings = List<(Level, Sector, Turn)> where it.size <= 6

test "however the player has left the shovels and ramps, the foreman finishes the mine" (
  shovels: [Level; most_shovels],
  unused: u8,
  drawings: Drawings,
) {
  set_time_limit(2m)
  var works = going_concern()
  for post in copy works.roster.posts { works.roster.remove(post.id) }
  for level in shovels[unused % 3..] { expect works.roster.place(level, 0) }
  for (level, head, turn) in drawings {
    for ramp in works.roads.ramps.filter(ramp => ramp.level == level) {
      works.roads.close(ramp)
      works.roads.demolish(ramp)
    }

    expect works.roads.open(Ramp.along(works.stock.pit, level, head, turn))
  }

  loop {
    // No truck is on the road, so none needs a closed ramp.
    for ramp in copy works.roads.closing { works.roads.demolish(ramp) }
    if next_job(works) is some(job) {
      carry_out(edit works, job)
    } else if not works.haul_at_once() {
      break
    }
  }

  expect works.stock.pit.is_worked_out(layer_count - 1)
}

// The reading of the last 24 of some loads, in parts per million. It's worked out afresh, so that
// it shares no slip with the crusher.
fn plain_reading(loads: [Load]) -> Int {
  last = loads[max(loads.size - 24, 0)..]
  grams = last.sum(load => F64(load.tons) * F64(layers[load.level].grade))
  (grams / last.sum(load => F64(load.tons)) / 100.0).round().to_int_clamped() * 100
}

// Whether the last of these loads spoiled the blend.
fn has_spoiled(loads: [Load], target: Int) -> Bool {
  (over, grade) = (plain_reading(loads) - target, layers[loads[loads.size - 1].level].grade)
  (over > 1_000 and grade > target) or (over < -1_000 and grade < target)
}

// `loads_astray` counts those that left the blend off target before the end. The `score` is a
// percent of the tons.
data Life { minutes: Int, loads_astray: Int, score: Int, tallest_pile: Int, grade: Int? }

// Runs a mine from where the page opens it until it closes, with trucks on the road.
fn life_at(target: Int, uses_piles: Bool = true, step: F32 = 0.05) -> Life {
  var mine = copy World(usual_window).mine, foreman = Foreman()
  mine.works.mill.target = target
  if not uses_piles { mine.works.mill.uses_piles = false }

  var steps = 0, loads_astray = 0, tons = 0, tons_on_target = 0, tallest_pile = 0
  while not mine.is_closed() {
    (seen, belt_seconds) = (mine.works.stock.crusher.delivered.size, mine.belt_seconds)
    mine.step(step)
    _ = foreman.work(edit mine, step)
    steps += 1
    expect F32(steps) * step < 40 * 60
    if steps % 5 == 0 { haulage.expect_trucks_on_course(mine) }

    (stock, loads) = (mine.works.stock, mine.works.stock.crusher.delivered)
    tallest_pile = max(tallest_pile, stock.piles.max() else 0)

    // In a step, the belts have their turn after the trucks.
    fed = if mine.belt_seconds < belt_seconds { mine.belt_load } else { none }
    for at in seen..loads.size {
      (load, is_by_belt) = (loads[at], fed is not none and at == loads.size - 1)
      is_after_end = is_by_belt and mine.works.stock.is_ending()
      if has_spoiled(loads[..at + 1], target) and not is_after_end {
        piled =
          stock.piles[load.level] + (if fed?.level == load.level { fed?.tons else 0 } else { 0 })
        expect not is_by_belt and (not uses_piles or piled + load.tons > 10_000)
      }

      tons += load.tons
      if (plain_reading(loads[..at + 1]) - target).abs() <= 2_000 {
        tons_on_target += load.tons
      } else if not is_after_end {
        loads_astray += 1
      }
    }
  }

  expect mine.works.stock.tonnage().in_piles == 0 and tallest_pile <= 10_000
  expect mine.works.mill.score.tons == tons
    and mine.works.mill.score.tons_on_target == tons_on_target
  expect (mine.age - F64(steps) * F64(step)).abs() < 0.1
  Life {
    minutes: (F32(steps) * step / 60).floor().to_int_clamped(),
    loads_astray,
    score: mine.works.mill.score.percent() else 0,
    tallest_pile,
    grade: mine.works.stock.crusher.total.reading(),
  }
}

// README.md gives the figures in these tests. The ranges allow for other frame rates.
test "with trucks on the road, the usual blend is never off target until the end" {
  set_time_limit(2m)

  // The last two are the steps at 8× and at 3×, on screens of 60 and 120 frames a second.
  life = life_at(11_000, step: each(F32(0.05), F32(8) / 180, 0.025))
  expect life.loads_astray == 0 and life.score >= 84
  expect 27 <= life.minutes <= 31 and life.grade == 124
}

test "with the switch off from the start, the piles stay empty and a quarter of the ore is astray" {
  set_time_limit(2m)
  life = life_at(11_000, uses_piles: false)
  expect life.tallest_pile == 0 and 74 <= life.score <= 79
  expect 27 <= life.minutes <= 31 and life.grade == 124
}

test "the further the target is from the mine's own 1.24%, the lower the score" {
  set_time_limit(2m)
  (target, least, most) = each((6_000, 52, 56), (12_500, 94, 97), (15_000, 72, 88), (22_000, 9, 19))
  life = life_at(target)
  expect 27 <= life.minutes <= 35 and life.grade == 124
  expect least <= life.score <= most
}

test "without the piles, more ore misses each of those targets" {
  set_time_limit(2m)
  (target, least, most) = each((6_000, 33, 39), (12_500, 90, 94), (15_000, 31, 49), (22_000, 0, 4))
  life = life_at(target, uses_piles: false)
  expect 27 <= life.minutes <= 31 and life.grade == 124
  expect least <= life.score <= most
}
