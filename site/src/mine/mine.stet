// The whole mine in motion: its books, its ground and its machines.
import shading { exp }
import ../land/land { Land }
import ../rules/blend { Load }
import ../rules/compass { Sector }
import ../rules/dispatch { Errand, Post }
import ../rules/geology { Level, layer_count }
import ../rules/stock { truck_count }
import ./driving
import ./haulage
import ./shovel { Shovel }
import ./truck { Truck }
import ./works { Works }

// The belts have a turn this often, in seconds.
pub const belt_interval: F32 = 2

// Only the first `fleet` trucks are called out of the garage. `trip_seconds` is a running average
// of how long they take to go down the pit and back. `lake` is the depth of the water in the pit.
// The belts last had a turn `belt_seconds` ago, and fed the crusher `belt_load`. `age` is the
// seconds that it has run since it was handed over, and stops when it closes.
pub data Mine {
  works: Works,
  land: Land,
  trucks: List<Truck>,
  shovels: List<Shovel> = [],
  fleet: Int = 30,
  trip_seconds: F32 = 40,
  lake: F32 = 0,
  belt_seconds: F32 = 0,
  belt_load: Load? = none,
  age: F64 = 0.0,
}

pub spec fn Mine.strands_no_truck(self) -> Bool {
  every truck in @trucks { truck.has_its_ramps(@works.roads) }
}

pub fn Mine.new(take works: Works) -> Mine {
  Mine {
    land: Land(works.stock, works.roads.ramps),
    works,
    trucks: List.filled_by(truck_count, id => Truck(id)),
  }
}

pub fn Mine.hand_over(edit self) {
  @works.mill.hand_over()
  @age = 0.0
}

// A step should be no longer than a twentieth of a second.
pub fn Mine.step(edit self, seconds: F32) {
  claim if old @strands_no_truck() { @strands_no_truck() }

  @settle(seconds)
  @crawl_shovels(seconds)
  for id in 0..truck_count {
    @trucks[id].seconds += seconds
    @trucks[id].seconds_out += seconds
    if @trucks[id].duty is not :in_garage { @drive(id, seconds) }
    if @trucks[id].drive.has_arrived() { haulage.carry_on(edit self, id, seconds) }
  }

  @belt_seconds += seconds
  if @belt_seconds >= belt_interval {
    @belt_seconds -= belt_interval
    @belt_load = @works.mill.run_belts(edit @works.stock)
  }

  if @is_closed() { @flood(seconds) } else { @age += seconds }
}

// A mine closes when every layer is dug out, the last truck is home and the piles are empty.
pub fn Mine.is_closed(self) -> Bool {
  claim if result {
    every tons in @works.stock.piles { tons == 0 }
  }

  @trucks.all(truck => truck.duty is :in_garage)
    and @works.stock.pit.is_worked_out(layer_count - 1)
    and @works.stock.piles.all(tons => tons == 0)
}

// The water rises quickly at first, and stops short of the top two benches.
fn Mine.flood(edit self, seconds: F32) {
  for shovel in @shovels { @works.roster.remove(shovel.id) }
  @lake += (land.wall_height * F32(layer_count - 2) - 2 - @lake) * seconds / 30
}

// Brings what's seen into line with the books. This goes on even while the mine is paused.
pub fn Mine.settle(edit self, seconds: F32) {
  claim if old @strands_no_truck() { @strands_no_truck() }

  @demolish_unused_ramps()
  @land.follow(@works.stock, @works.roads.closing + @works.roads.ramps, 1 - exp(-2.5 * seconds))
  for edit truck in @trucks { truck.drive.settle(@land) }
  @shovels.retain(shovel => @works.roster.post(shovel.id) is not none)
  for post in @works.roster.posts {
    if @shovels.all(shovel => shovel.id != post.id) { @shovels.push(Shovel(post)) }
  }
}

// The shovel is seen there at once, without crawling. Nothing happens if it has been taken away.
pub fn Mine.move_shovel(edit self, id: Int, level: Level, sector: Sector) {
  claim @works.roster.has_only_moved(old @works.roster, id, level, sector)
  claim @works.differs_only_in_posts(old @works)
  claim identical(self, Mine { ..old self, works: @works, shovels: @shovels })

  post = @works.roster.move(id, level, sector) else return
  if @shovels.find_where(shovel => shovel.id == id) is some(at) { @shovels[at] = Shovel(post) }
}

// The trucks that have been sent to a shovel, and haven't been loaded yet. One whose shovel has
// been taken away, or off its layer, never will be, so it's left out.
pub fn Mine.errands(self) -> List<Errand> {
  claim result.sum(errand => errand.tons) == tons_coming_to_any(@trucks, @works.roster.posts)
  claim every post in @works.roster.posts {
    result.sum(errand => if errand.shovel == post.id { errand.tons } else { 0 })
      == tons_coming_to(@trucks, post)
  }

  @trucks.filter_map(truck => {
    :fetching(trip) = truck.duty else return none
    if not @works.roster.posts.any(post => trip.is_to(post)) { return none }
    Errand { shovel: trip.shovel, tons: truck.capacity }
  })
}

// What the trucks on their way to a shovel can carry.
pub spec fn tons_coming_to(trucks: [Truck], post: Post) -> Int {
  trucks.sum(truck => if truck.is_bound_for(post) { truck.capacity } else { 0 })
}

pub spec fn tons_coming_to_any(trucks: [Truck], posts: [Post]) -> Int {
  trucks.sum(truck => if posts.any(post => truck.is_bound_for(post)) { truck.capacity } else { 0 })
}

// A closed ramp is left standing until the last truck that was sent by it has come out.
fn Mine.demolish_unused_ramps(edit self) {
  claim if old @strands_no_truck() { @strands_no_truck() }

  for ramp in copy @works.roads.closing {
    if not @trucks.any(truck => truck.needs(ramp)) { @works.roads.demolish(ramp) }
  }
}

fn Mine.crawl_shovels(edit self, seconds: F32) {
  for at, post in @works.roster.posts {
    edit shovel = @shovels[at]
    if @trucks.first_where(truck => truck.is_loading_at(post.id)) is some(served) {
      shovel.swing_toward((served.drive.in_lane() - shovel.place(@land)).xy(), seconds)
    } else {
      shovel.crawl(@land, post, seconds)
    }
  }
}

fn Mine.drive(edit self, id: Size, seconds: F32) {
  var leeway: F32 = 1
  for other in @trucks {
    if other.duty is not :in_garage { leeway = min(leeway, @trucks[id].drive.leeway(other.drive)) }
  }

  is_loaded = @works.stock.beds[id].tons > 0
  speed = if is_loaded { driving.loaded_speed } else { driving.empty_speed }
  @trucks[id].drive.advance(@land, speed, leeway, seconds)
}
