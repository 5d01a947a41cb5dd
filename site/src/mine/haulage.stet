// A truck's round: from the tower to a shovel, back up to the tower, out to the crusher or a heap,
// and back to the tower again. The crusher may send it on to a pile.
import shading { Vec3 }
import ../land/land
import ../land/layout
import ../land/ring { sector_at }
import ../rules/compass { steps_between, turned }
import ../rules/dispatch { Post }
import ../rules/stock { TruckId }
import ./mine { Mine, tons_coming_to, tons_coming_to_any }
import ./paths { Waypoint }
import ./shovel { Shovel }
import ./truck { Duty, Trip, Truck, loading_seconds, tipping_seconds }
import ./works { Outlet, Works }

// A shovel can load a truck that's this many meters along the wall from it.
const reach: F32 = 16

// Decides what a truck does next, once it has come to the end of its path.
pub fn carry_on(edit mine: Mine, id: TruckId, seconds: F32) {
  // A trip only begins by the dispatcher's rule, and then keeps its shovel and its route.
  claim if mine.trucks[id].trip() is some(trip) {
    if (old mine.trucks[id].duty) is :fetching(before) | :loading(before) {
      trip == Trip { ..before, sector: trip.sector }
    } else {
      is_rightly_sent(trip, mine.works, old mine.trucks)
    }
  }

  // A truck only gives up its route by climbing out.
  claim if (old mine.trucks[id].duty) is :fetching(_) | :loading(_) {
    mine.trucks[id].duty is :fetching(_) | :loading(_) | :climbing(_)
  }

  claim if old mine.strands_no_truck() { mine.strands_no_truck() }

  waited = mine.trucks[id].seconds
  match copy mine.trucks[id].duty {
    :in_garage => if waited > 1 { leave_garage(edit mine, id) }
    :reporting | :climbing(_) => report(edit mine, id)
    :fetching(trip) => find_shovel(edit mine, id, trip)
    :loading(trip) => if waited > loading_seconds { climb_out(edit mine, id, trip) }
    :delivering(outlet) => deliver(edit mine, id, outlet)
    :tipping(outlet) => tip(edit mine, id, outlet, seconds)
    :going_home => mine.trucks[id].begin(:in_garage)
  }
}

// The trip's route is open and usable, as the walls are now. Of the shovels that can work, its own
// is the furthest behind, counting these trucks.
spec fn is_rightly_sent(trip: Trip, works: Works, trucks: [Truck]) -> Bool {
  works.roads.allows(trip.route, trip.level)
    and (every ramp in works.roads.ramps { ramp.is_measured_on(works.stock.pit) })
    and any post in works.roster.posts {
      post.id == trip.shovel
        and post.stint == trip.stint
        and post.level == trip.level
        and post.share > 0
        and every other in works.roster.posts {
          if can_work(other, works) {
            shortfall(other, works, trucks) <= shortfall(post, works, trucks)
          }
        }
    }
}

spec fn can_work(post: Post, works: Works) -> Bool {
  post.share > 0 and works.roads.serves(post.level)
}

// How many kilograms short of its share a shovel will be, once the trucks on their way are full.
spec fn shortfall(post: Post, works: Works, trucks: [Truck]) -> Int {
  due = post.due_kg + post.share * tons_coming_to_any(trucks, works.roster.posts)
  due - (post.loaded_tons + tons_coming_to(trucks, post)) * 1000
}

fn send(edit mine: Mine, id: TruckId, take duty: Duty, path: [Waypoint]) {
  mine.trucks[id].begin(duty)
  mine.trucks[id].drive.follow(path)
}

// Trucks leave one at a time, and only if there's work for them.
fn leave_garage(edit mine: Mine, id: TruckId) {
  is_door_clear = mine.trucks.all(
    other => other.duty is :in_garage or (other.drive.at.xy() - layout.garage).length() > 34
  )
  if id >= mine.fleet or not is_door_clear { return }

  mine.works.replan(mine.errands())
  if mine.works.next_order(mine.errands()) is none { return mine.trucks[id].begin(:in_garage) }
  send(edit mine, id, :reporting, [:on_plain(layout.crossroads)])
}

fn report(edit mine: Mine, id: TruckId) {
  claim if mine.trucks[id].trip() is some(trip) {
    is_rightly_sent(trip, mine.works, old mine.trucks)
  }

  claim if old mine.strands_no_truck() { mine.strands_no_truck() }

  // An empty truck that's still wanted is sent to a shovel, unless none can work.
  claim (mine.trucks[id].duty is :fetching(_))
    == (old mine.works.stock.beds[id].tons == 0
      and id < mine.fleet
      and any post in mine.works.roster.posts { can_work(post, mine.works) })

  bed = copy mine.works.stock.beds[id]
  if bed.tons > 0 {
    mine.trip_seconds += (mine.trucks[id].seconds_out - mine.trip_seconds) / 20
    outlet = mine.works.outlet_for(bed.level)
    return send(edit mine, id, :delivering(outlet), paths.to_outlet(outlet, bed.level))
  }

  mine.works.replan(mine.errands())
  if id < mine.fleet and mine.works.next_order(mine.errands()) is some(order) {
    (level, stint, route) = (order.post.level, order.post.stint, order.route)
    trip = Trip { shovel: order.post.id, stint, level, route, sector: route.down[level].foot() }
    mine.trucks[id].seconds_out = 0
    send(edit mine, id, :fetching(trip), paths.into_pit(route.down))
  } else {
    send(edit mine, id, :going_home, [:on_plain(layout.garage)])
  }
}

// The shovel has moved since the truck was sent, so the truck follows the bench a sector at a time.
fn find_shovel(edit mine: Mine, id: TruckId, trip: Trip) {
  // No truck is loaded with the rock of a layer that it isn't on, wherever its shovel has been put.
  claim identical(mine.works, old mine.works)
    or (old mine.works).roster.post(trip.shovel)?.level == trip.level

  if not mine.works.roster.posts.any(post => trip.is_to(post)) {
    return climb_out(edit mine, id, trip)
  }

  shovel = mine.shovels.first_where(shovel => shovel.id == trip.shovel)
    else return climb_out(edit mine, id, trip)
  steps = steps_between(trip.sector, sector_at(shovel.bearing))
  if steps.abs() > 1 and shovel.meters_to(mine.land, F32(trip.sector)).abs() > reach {
    sector = turned(trip.sector, steps.sign())
    send(edit mine, id, :fetching(Trip { ..trip, sector }), [paths.below_wall(trip.level, sector)])
  } else if is_ready(mine, shovel) {
    mine.works.load(trip.shovel, id, mine.trucks[id].capacity)
    mine.trucks[id].begin(:loading(trip))
  }
}

fn is_ready(mine: Mine, shovel: Shovel) -> Bool {
  post = mine.works.roster.post(shovel.id) else return false
  shovel.meters_to(mine.land, F32(post.sector)).abs() < reach
    and not mine.trucks.any(truck => truck.is_loading_at(shovel.id))
}

fn climb_out(edit mine: Mine, id: TruckId, trip: Trip) {
  send(edit mine, id, :climbing(trip), paths.out_of_pit(trip.route.up, trip.sector))
}

// A load that can't be tipped here goes from the hopper to its pile, or from a full pile back
// again.
fn deliver(edit mine: Mine, id: TruckId, outlet: Outlet) {
  instead = mine.works.unload(id, outlet) else return mine.trucks[id].begin(:tipping(outlet))
  road = paths.to_pile(mine.works.stock.beds[id].level)
  send(edit mine, id, :delivering(instead), if instead == :pile { road } else { road.reversed() })
}

// A truck turns its back to the edge while it tips, and then goes back the way that it came.
fn tip(edit mine: Mine, id: TruckId, outlet: Outlet, seconds: F32) {
  edit drive = mine.trucks[id].drive
  inland = match outlet {
    :crusher => layout.fork
    :pile => drive.at.xy() + shading.vec2(0, 1)
    :heap(heap, _) => mine.land.rings[land.tier_index(heap, 0)].center
  }

  drive.turn_toward(Vec3.of(inland - drive.at.xy(), 0), seconds)
  if mine.trucks[id].seconds > tipping_seconds {
    send(
      edit mine,
      id,
      :reporting,
      paths.to_outlet(outlet, mine.works.stock.beds[id].level).reversed(),
    )
  }
}
