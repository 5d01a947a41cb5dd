// A haul truck, and what it's doing.
import ../land/layout
import ../rules/compass { Sector }
import ../rules/dispatch { Post }
import ../rules/geology { Level }
import ../rules/ramps { Ramp }
import ../rules/roads { Roads, Route }
import ../rules/stock { TruckId }
import ./driving { Drive }
import ./works { Outlet }

pub const loading_seconds: F32 = 1.3
pub const tipping_seconds: F32 = 1.4

// A trip into the pit. `sector` is where on the shovel's bench the truck has got to.
pub data Trip { shovel: Int, stint: Int, level: Level, route: Route, sector: Sector }

// A shovel that leaves its layer is as good as gone to the trucks that were sent to it, even if it
// comes back.
pub fn Trip.is_to(self, post: Post) -> Bool {
  @shovel == post.id and @stint == post.stint and @level == post.level
}

// A truck that's reporting is on its way to the tower, which says where it goes next.
pub type Duty =
  | in_garage
  | reporting
  | fetching(Trip)
  | loading(Trip)
  | climbing(Trip)
  | delivering(Outlet)
  | tipping(Outlet)
  | going_home

// `seconds` is how long it has had this duty, and `seconds_out` is the time since it was last sent
// to a shovel.
pub data Truck {
  capacity: Size,
  drive: Drive,
  duty: Duty = :in_garage,
  seconds: F32 = 0,
  seconds_out: F32 = 0,
}

// Every third truck is a big one.
pub fn Truck.new(id: TruckId) -> Truck {
  Truck { capacity: if id % 3 == 0 { 260 } else { 180 }, drive: Drive(layout.garage) }
}

pub fn Truck.begin(edit self, take duty: Duty) { (@duty, @seconds) = (duty, 0) }

pub fn Truck.trip(self) -> Trip? {
  match @duty {
    :fetching(trip) | :loading(trip) | :climbing(trip) => trip
    else => none
  }
}

// Whether it's counting on this ramp, which then has to stay until it's out of the pit.
pub fn Truck.needs(self, ramp: Ramp) -> Bool {
  match @duty {
    :fetching(trip) => ramp.is_among(trip.route.down) or ramp.is_among(trip.route.up)
    :loading(trip) | :climbing(trip) => ramp.is_among(trip.route.up)
    else => false
  }
}

// On a trip, there's a ramp standing for it on each wall up to the rim, which it can climb with a
// load. Until it's loaded, its ramps down are standing too.
pub spec fn Truck.has_its_ramps(self, roads: Roads) -> Bool {
  :fetching(trip) | :loading(trip) | :climbing(trip) = @duty else return true
  (down, up) = (trip.route.down, trip.route.up)
  up.size == trip.level + 1
    and (every wall, ramp in up {
      ramp.level == wall and ramp.meters >= 60 and roads.has_standing(ramp)
    })
    and (@duty is not :fetching(_) or every ramp in down { roads.has_standing(ramp) })
}

pub spec fn Truck.is_bound_for(self, post: Post) -> Bool {
  @duty is :fetching(trip) and trip.is_to(post)
}

pub fn Truck.is_loading_at(self, shovel: Int) -> Bool {
  @duty is :loading(trip) and trip.shovel == shovel
}
