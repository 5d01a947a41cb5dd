import ../rules/geology { is_ore }

fn catch_up(edit works: Works) {
  while next_job(works) is some(job) { carry_out(edit works, job) }
}

test "left to himself, the foreman digs out the whole lease, and holds the blend steady" {
  set_time_limit(2m)
  var works = going_concern(), loads = 0
  expect works.depth() == 5
  loop {
    catch_up(edit works)
    if not works.haul_at_once() { break }
    loads += 1

    // Once the top of the pit reaches the lease, the poor rock runs out before the rich.
    if works.mean_radius(0) < 2150 {
      expect 9_000 <= (works.stock.crusher.bin().grade() else 0) <= 13_000
    }
  }

  expect loads > 700 and works.posts.is_empty()
  for level in 0..layer_count {
    expect works.is_worked_out(level)
    expect works.stock.heaped(level) == if is_ore(level) { 0 } else { works.stock.pit.dug(level) }
  }
}

test "the foreman replaces a closed ramp, even if a steep one has been put in its place" {
  var works = going_concern()
  second = copy works.roads.ramps[1]
  steep = Ramp.along(works.stock.pit, 1, second.head, 2)
  works.roads.close(second)
  works.roads.demolish(second)
  expect works.roads.open(steep)
  expect not works.roads.serves(1)

  // He can't build until the steep one is gone, and doesn't say that he has.
  expect next_job(works) == :clear_ramp(steep)
  carry_out(edit works, :clear_ramp(steep))
  expect next_job(works) is none

  works.roads.demolish(steep)
  catch_up(edit works)
  expect works.roads.serves(3)
}

test "the foreman waits before he undoes the player's work, and does nothing when he's off duty" {
  var mine = Mine(going_concern()), foreman = Foreman()
  mine.works.remove_shovel(1)
  foreman.stand_back()
  expect foreman.work(edit mine, 40) is none

  foreman.is_on_duty = false
  expect foreman.work(edit mine, 40) is none

  foreman.is_on_duty = true
  expect foreman.work(edit mine, 0.05) is some(:place_shovel(0, _))
  expect mine.fleet == 30
}

test "no target that the player can set stops the mine from being finished" (steps: u8) {
  set_time_limit(2m)
  var works = going_concern()
  works.target = 6_000 + Int(steps % 33) * 500
  catch_up(edit works)
  while works.haul_at_once() { catch_up(edit works) }
  expect works.is_worked_out(layer_count - 1)
}
