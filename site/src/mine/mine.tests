import ../land/layout
import ../rules/compass { Sector }
import ../rules/geology { Level }
import ../rules/ramps { Ramp, Turn }
import ../rules/trials { azurite, bornite, malachite, olivenite }
import ../samples { usual_works }
import ./foreman

fn Mine.run_for(edit self, seconds: Int) {
  for _ in 0..seconds * 4 {
    for _ in 0..5 { @step(0.05) }
    haulage.expect_trucks_on_course(self)
  }
}

fn busy_mine() -> Mine {
  var mine = Mine(foreman.going_concern())
  mine.hand_over()
  mine.run_for(40)
  mine
}

fn trucks_below(mine: Mine, height: F32) -> Int {
  mine.trucks.count(truck => truck.drive.at.z < height)
}

test "trucks keep the crusher fed with a steady blend, and the heaps grow" {
  set_time_limit(2m)
  var mine = busy_mine()
  before = copy mine.works.stock
  for _ in 0..18 {
    mine.run_for(10)
    expect 9_000 <= (mine.works.stock.crusher.bin().grade() else 0) <= 13_000
  }

  after = mine.works.stock
  expect after.crusher.delivered.size > before.crusher.delivered.size + 25
  expect after.heaped(0) > before.heaped(0) + 2000 and after.heaped(2) > before.heaped(2) + 1000
  expect mine.trucks.count(truck => truck.duty is not :in_garage) == mine.fleet
}

test "trucks below a closed ramp come out by it, and no more go down" {
  set_time_limit(2m)
  var mine = busy_mine()
  second = copy mine.works.roads.ramps[1]
  expect trucks_below(mine, -10) > 0

  mine.works.roads.close(second)
  mine.run_for(3)
  expect mine.works.roads.closing.any(ramp => ramp.is_at(second))
  expect mine.land.wall(1).ribs[second.head].road == 1

  mine.run_for(87)
  expect mine.works.roads.closing.is_empty() and trucks_below(mine, -10) == 0
  expect trucks_below(mine, -1) > 0 and mine.land.wall(1).ribs[second.head].road < 0.01
}

test "empty trucks take a steep shortcut, and loaded ones go round" {
  set_time_limit(2m)
  var mine = busy_mine()
  shortcut = Ramp.along(mine.works.stock.pit, 0, 0, 2)
  expect shortcut.is_steep() and mine.works.roads.open(shortcut)

  mine.run_for(40)
  routes = mine.trucks.filter_map(truck => truck.trip()?.route)
  expect routes.any(route => route.down[0].is_at(shortcut))
  expect routes.all(route => not route.up[0].is_at(shortcut))

  // The trucks have to keep to those routes too.
  var sightings = 0
  for _ in 0..200 {
    mine.step(0.05)
    for id, truck in mine.trucks {
      at = truck.drive.at
      if -8 < at.z < -1 and 0 < mine.land.wall(0).bearing_of(at.xy()) < 2 {
        expect mine.works.stock.beds[id].tons == 0
        sightings += 1
      }
    }
  }

  expect sightings > 0
}

test "trucks keep clear of a ramp's bank when they double back, or pass the head of the next" {
  set_time_limit(2m)
  var mine = busy_mine()
  (head, turn) = each((0, 2), (1, -2), (33, -5))
  expect mine.works.roads.open(Ramp.along(mine.works.stock.pit, 0, head, turn))
  for _ in 0..800 {
    mine.step(0.05)
    haulage.expect_trucks_on_course(mine)
  }
}

test "a loaded truck is slower than an empty one" {
  set_time_limit(2m)
  mine = busy_mine()
  loaded = mine.trucks.filter(truck => truck.duty is :climbing(_) | :delivering(_))
  expect not loaded.is_empty() and loaded.all(truck => truck.drive.speed <= driving.loaded_speed)
  expect mine.trucks.any(
    truck => truck.duty is :fetching(_) and truck.drive.speed > driving.loaded_speed
  )
}

type Meddling =
  | place(Level, Sector)
  | remove(u8)
  | move(u8, Level, Sector)
  | build(Level, Sector, Turn)
  | close(u8)
  | redraw(u8, Turn)
  | call(u8)
  | aim(u8)
  | switch_piles

type Meddlings = List<Meddling> where it.size <= 10

fn meddle(edit mine: Mine, meddling: Meddling) {
  edit works = mine.works
  match meddling {
    :place(level, sector) => _ = works.roster.place(level, sector)
    :remove(id) => works.roster.remove(id % 7)
    :move(id, level, sector) => mine.move_shovel(id % 7, level, sector)
    :build(level, head, turn) =>
      _ = works.roads.open(Ramp.along(works.stock.pit, level, head, turn))
    :close(at) => if copy works.roads.ramps.get(at % 5) is some(ramp) { works.roads.close(ramp) }
    :redraw(at, turn) => if copy works.roads.ramps.get(at % 5) is some(ramp) {
      works.roads.close(ramp)
      _ = works.roads.open(Ramp.along(works.stock.pit, ramp.level, ramp.foot(), turn))
    }
    :call(trucks) => mine.fleet = trucks % 41
    :aim(notch) => works.mill.target = 6_000 + Int(notch % 33) * 500
    :switch_piles => works.mill.uses_piles = not works.mill.uses_piles
  }
}

test "whatever the player does, every truck delivers its load and gets home" (
  meddlings: Meddlings,
) {
  set_time_limit(2m)
  var mine = busy_mine()
  for meddling in meddlings {
    meddle(edit mine, meddling)
    mine.run_for(4)
  }

  mine.fleet = 0
  mine.run_for(150)
  expect mine.trucks.all(truck => truck.duty is :in_garage)
  expect mine.works.stock.beds.all(bed => bed.tons == 0) and mine.works.roads.closing.is_empty()
}

test "with trucks on the road, no shovel strays far from its share" {
  set_time_limit(2m)
  var mine = busy_mine()
  for _ in 0..120 {
    mine.run_for(1)
    errands = mine.errands()
    expect errands.size == mine.trucks.count(truck => truck.duty is :fetching(_))
    expect mine.works.roster.posts.all(post => post.behind_kg(errands).abs() < 600_000)
  }
}

test "no ramp can be drawn over a closed one until its trucks are out" {
  set_time_limit(2m)
  var mine = busy_mine()
  second = copy mine.works.roads.ramps[1]
  across = Ramp.along(mine.works.stock.pit, 1, second.foot(), -second.turn)
  mine.works.roads.close(second)
  mine.run_for(3)
  expect not mine.works.roads.open(across)

  mine.run_for(87)
  expect mine.works.roads.open(across)
}

test "the dispatcher counts each truck at its own size, but not one whose shovel has gone" {
  var mine = Mine(foreman.going_concern())
  mine.fleet = 2
  while mine.errands().size < 2 { mine.step(0.05) }
  [big, small] = mine.errands() else panic("there are two")
  expect big.tons == 260 and small.tons == 180 and big.shovel != small.shovel

  mine.works.roster.remove(big.shovel)
  expect mine.errands() == [small]
}

fn trucks_sent_to(mine: Mine, shovel: Int) -> List<Size> {
  List
    .filled_by(truck_count, id => Size(id))
    .filter(id => mine.trucks[id].duty is :fetching(trip) and trip.shovel == shovel)
}

test "trucks follow a shovel that's moved along its own layer, and are loaded there" {
  set_time_limit(2m)
  var mine = busy_mine()
  (post, errands, sent) = (copy mine.works.roster.posts[0], mine.errands(), trucks_sent_to(mine, 1))
  opposite = compass.turned(post.sector, 24)
  mine.move_shovel(post.id, 0, opposite)
  expect mine.works.roster.posts[0] == Post { ..post, sector: opposite }
    and mine.errands() == errands
  expect mine.shovels[0].bearing == F32(opposite) and not sent.is_empty()

  while mine.trucks[sent[0]].duty is :fetching(_) { mine.step(0.05) }
  expect mine.works.stock.beds[sent[0]].tons > 0
  expect (mine.trucks[sent[0]].drive.at - mine.shovels[0].place(mine.land)).length() < 30
}

test "trucks climb out empty if their shovel has left its layer, even if it has come back" {
  set_time_limit(2m)
  var mine = busy_mine()
  (loaded, dug) = (mine.works.roster.posts[1].loaded_tons, mine.works.stock.pit.dug(1))
  expect not trucks_sent_to(mine, 2).is_empty()

  mine.fleet = 0
  mine.move_shovel(2, 3, 30)
  if each(false, true) { mine.move_shovel(2, 1, 30) }
  expect mine.errands().all(errand => errand.shovel != 2)

  mine.run_for(150)
  expect mine.trucks.all(truck => truck.duty is :in_garage)
  expect mine.works.roster.posts[1].loaded_tons == loaded and mine.works.stock.pit.dug(1) == dug
}

test "on another layer a shovel is dispatched just as a new one would be" {
  set_time_limit(2m)
  var moved = busy_mine()
  var replaced = copy moved
  loaded = moved.works.roster.posts[4].loaded_tons
  expect loaded > 0 and moved.works.roster.posts[4].behind_kg([]) != 0

  moved.move_shovel(5, 3, 20)
  replaced.works.roster.remove(5)
  expect replaced.works.roster.place(3, 20)
  for _ in 0..60 {
    moved.run_for(1)
    replaced.run_for(1)
    (post, fresh) = (moved.works.roster.posts[4], replaced.works.roster.posts[4])
    expect post.behind_kg(moved.errands()) == fresh.behind_kg(replaced.errands())
    expect post.loaded_tons == loaded + fresh.loaded_tons and post.share == fresh.share
  }

  expect moved.works.roster.posts[4].loaded_tons > loaded
}

test "each truck is filled to its own size" {
  var mine = Mine(foreman.going_concern())
  mine.fleet = 2
  (id, tons) = each((0, 260), (1, 180))
  while mine.trucks[id].duty is not :loading(_) { mine.step(0.05) }
  expect tons - 2 <= mine.works.stock.beds[id].tons <= tons
}

test "only one truck is sent for the last load of a layer" {
  var works = Works()
  for sector in 0..48 {
    works.stock.dig(39, 0, sector, if sector == 40 { 2100 } else { 2200 })
  }

  works.stock.tip(39, 0, 0, works.stock.beds[39].tons)
  expect works.roads.open(Ramp.along(works.stock.pit, 0, 46, -12)) and works.roster.place(0, 40)
  expect works.stock.pit.room(0) == 94

  var mine = Mine(works)
  mine.run_for(8)
  expect mine.errands().size == 1
}

test "the first truck into a new layer goes down with the floor that's dug from under it" {
  var works = Works()
  expect works.roads.open(Ramp.along(works.stock.pit, 0, 46, -12)) and works.roster.place(0, 30)
  var mine = Mine(works)
  mine.fleet = 1
  while mine.trucks[0].duty is not :loading(_) { mine.step(0.05) }

  // This is what a pause does.
  for _ in 0..100 { mine.settle(0.05) }
  floor = mine.land.wall(1).top
  expect floor < -2 and (mine.trucks[0].drive.at.z - floor).abs() < 0.01
}

test "at the end the belts empty the piles, a load every 2 seconds, and only then does the mine close" {
  var mine = Mine(usual_works(piles: [azurite(1000)], is_dug_out: true))

  // This puts each look halfway between two steps that the belts' turn could fall on.
  mine.step(0.025)
  var last: Int? = 113
  for reading in [121, 129, 137, 145, 153] {
    for _ in 0..39 { mine.step(0.05) }
    expect mine.works.stock.crusher.bin().reading() == last
      and not mine.is_closed()
      and mine.lake == 0
    mine.step(0.05)
    last = mine.works.stock.crusher.bin().reading()
    expect last == reading and mine.belt_load == azurite(200)
  }

  expect mine.is_closed() and mine.lake > 0
  expect mine.works.mill.score.tons == 1000 and mine.works.mill.score.tons_on_target == 400

  // Its clock has stopped.
  mine.run_for(5)
  expect mine.age.round() == 10.0
}

// The first trucks set off from the garage with these loads, and no other is called out.
fn hauling(take works: Works, count: Size) -> Mine {
  var mine = Mine(works)
  mine.fleet = 0
  for edit truck in mine.trucks[..count] {
    truck.begin(:reporting)
    truck.drive.follow([:on_plain(layout.crossroads)])
  }

  mine
}

test "a truck that's turned away drives round the crusher to its own pile, tips, and comes home" {
  (load, target) = each(
    (malachite(180), 22_000),
    (olivenite(180), 22_000),
    (azurite(180), 6_000),
    (bornite(180), 6_000),
  )
  var mine = hauling(usual_works(beds: [load]), 1)
  mine.works.mill.target = target
  while mine.trucks[0].duty is not :tipping(_) {
    expect mine.works.stock.beds[0] == load
    mine.step(0.05)
    haulage.expect_trucks_on_course(mine)
  }

  expect mine.trucks[0].duty == :tipping(:pile) and mine.works.stock.piles[load.level] == 180
  mine.run_for(15)
  expect mine.trucks[0].duty is :in_garage
}

test "of two trucks that are sent to a pile with room for one, the second goes back and is crushed" {
  var mine = hauling(usual_works(piles: [azurite(9_820)], beds: [azurite(180), azurite(180)]), 2)
  while mine.trucks[..2].any(truck => truck.duty != :delivering(:pile)) {
    expect mine.works.stock.piles[3] == 9_820
    mine.step(0.05)
  }

  while mine.trucks.all(truck => truck.duty != :tipping(:crusher)) {
    expect mine.works.stock.crusher.bin().reading() == 113
    mine.step(0.05)
    haulage.expect_trucks_on_course(mine)
  }

  expect mine.trucks.any(truck => truck.duty is :tipping(_) and truck.drive.at.x < layout.hopper.x)
  expect mine.works.stock.piles[3] == 10_000 and mine.works.stock.crusher.bin().reading() == 121
}

test "the switch doesn't call back a truck that's on its way to a pile" {
  var mine = hauling(usual_works(beds: [azurite(180)]), 1)
  while mine.trucks[0].duty != :delivering(:pile) { mine.step(0.05) }
  mine.works.mill.uses_piles = false
  mine.run_for(15)
  expect mine.works.stock.piles[3] == 180
}

test "a load is judged at the hopper, and not when it leaves the tower" {
  var mine = hauling(usual_works(beds: [azurite(180)]), 1)
  (at_tower, at_hopper, piled) = each((11_000, 15_000, 0), (15_000, 11_000, 180))
  mine.works.mill.target = at_tower
  while mine.trucks[0].duty is :reporting { mine.step(0.05) }
  mine.works.mill.target = at_hopper
  mine.run_for(15)
  expect mine.works.stock.beds[0].tons == 0 and mine.works.stock.piles[3] == piled
}
