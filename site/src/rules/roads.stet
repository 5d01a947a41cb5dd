// The ramps that are open, and the ways in and out of the pit by them. A bench can always be driven
// all the way round, so a route only has to choose a ramp for each wall.
import ./compass { Sector, steps_between }
import ./geology { Level }
import ./pit { Pit }
import ./ramps { Ramp }

// Trucks come to the rim, and leave it, in this sector.
pub const gate: Sector = 0

// `ramps` are open. Those that are `closing` get no new trucks, but haven't been demolished yet.
pub type Roads { pub readonly ramps: List<Ramp> = [], pub readonly closing: List<Ramp> = [] }
  // No ramp is ever built across another, even one that's closing.
  claim every one in @ramps + @closing {
    every other in @ramps + @closing { one.is_at(other) or one.is_clear_of(other) }
  }

pub fn Roads.new() -> Roads { Roads {} }

// Whether a ramp is there to be driven on.
pub spec fn Roads.has_standing(self, ramp: Ramp) -> Bool {
  ramp.is_among(@ramps) or ramp.is_among(@closing)
}

// A ramp that's closing is in the way of any other, but can be opened again itself.
pub fn Roads.has_room_for(self, ramp: Ramp) -> Bool {
  not @ramps.any(other => other.overlaps(ramp))
    and not @closing.any(other => other.overlaps(ramp) and not other.is_at(ramp))
}

// Returns false if another ramp is in the way.
pub fn Roads.open(edit self, ramp: Ramp) -> Bool {
  spec is_free = every other in old @ramps { other.is_clear_of(ramp) }
    and every other in old @closing { other.is_clear_of(ramp) or other.is_at(ramp) }
  claim result == is_free
  claim if result { @ramps == old @ramps + [ramp] } else { identical(self, old self) }
  claim every other: Ramp {
    if old @has_standing(other) { @has_standing(other) }
  }

  if not @has_room_for(ramp) { return false }
  @closing.retain(other => not other.is_at(ramp))
  @ramps.push(ramp)
  true
}

pub fn Roads.close(edit self, ramp: Ramp) {
  claim @ramps == (old @ramps).filter(other => not other.is_at(ramp))
  claim every other: Ramp { @has_standing(other) == old @has_standing(other) }

  @closing += @ramps.filter(other => other.is_at(ramp))
  @ramps.retain(other => not other.is_at(ramp))
}

// Takes away a ramp that's closing, and frees its place on the wall.
pub fn Roads.demolish(edit self, ramp: Ramp) {
  claim @ramps == old @ramps and not ramp.is_among(@closing)
  claim every other: Ramp {
    if old @has_standing(other) and not other.is_at(ramp) { @has_standing(other) }
  }

  @closing.retain(other => not other.is_at(ramp))
}

// Ramps move back with their walls, so they get longer and gentler as the pit grows.
pub fn Roads.survey(edit self, pit: Pit) {
  claim every ramp in @ramps { ramp.is_measured_on(pit) }
  claim every ramp: Ramp { ramp.is_among(@ramps) == ramp.is_among(old @ramps) }
  claim @closing == old @closing

  for edit ramp in @ramps { ramp = Ramp.along(pit, ramp.level, ramp.head, ramp.turn) }
}

// The ramps to take to the foot of a wall, and those to take back. Both lists begin at the top.
pub data Route { down: List<Ramp>, up: List<Ramp> }

// The route takes an open ramp down each wall as far as this level, and an open one back up each
// that a loaded truck can climb.
pub spec fn Roads.allows(self, route: Route, level: Level) -> Bool {
  route.down.size == level + 1 and route.up.size == level + 1 and every wall in 0..=level {
    @ramps.has(route.down[wall])
      and route.down[wall].level == wall
      and @ramps.has(route.up[wall])
      and route.up[wall].level == wall
      and route.up[wall].meters >= 60
  }
}

// Whether a truck can get to the foot of a wall, and bring a load out.
pub fn Roads.serves(self, level: Level) -> Bool {
  claim result == every wall in 0..=level {
    any ramp in @ramps { ramp.level == wall and ramp.meters >= 60 }
  }

  for wall in 0..=level {
    if not @ramps.any(ramp => ramp.level == wall and not ramp.is_steep()) { return false }
  }

  true
}

// The shortest way to a place at the foot of a wall, and the shortest way back with a load.
pub fn Roads.route(self, pit: Pit, level: Level, sector: Sector) -> Route? {
  claim (result is none) == not @serves(level)
  claim if result is some(route) { @allows(route, level) }

  up = try descend(@ramps.filter(ramp => not ramp.is_steep()), pit, level, sector)
  down = try descend(@ramps, pit, level, sector)
  Route { down, up }
}

// Chooses one of these ramps for each wall. The distances only say which is best, so a mistake in
// them couldn't make a route unsafe.
fn descend(usable: [Ramp], pit: Pit, level: Level, goal: Sector) -> List<Ramp>? {
  claim (result is none) == any wall in 0..=level {
    every ramp in usable { ramp.level != wall }
  }

  claim if result is some(way) {
    way.size == level + 1
      and every wall in 0..=level { usable.has(way[wall]) and way[wall].level == wall }
  }

  meters_left = meters_to_goal(usable, pit, level, goal)
  var way = List<Ramp>(), at = gate
  for wall in 0..=level {
    choices = usable.filter(ramp => ramp.level == wall)
    best = try choices.min_by(
      ramp => meters_round(pit, wall, at, ramp.head) + meters_left[wall][ramp.head]
    )
    way.push(best)
    at = best.foot()
  }

  way
}

// For each wall, and each sector where one of its ramps begins, how far it is from there to the
// goal.
fn meters_to_goal(usable: [Ramp], pit: Pit, level: Level, goal: Sector) -> List<List<Int>> {
  var meters = List.filled(level + 1, List.filled(compass.sector_count, 0))
  for wall in reverse 0..=level {
    below = usable.filter(ramp => ramp.level == wall + 1)
    for ramp in usable.filter(ramp => ramp.level == wall) {
      rest = if wall == level {
        meters_round(pit, wall, ramp.foot(), goal)
      } else {
        // If there's no ramp below, there's no route, and the distance won't be used.
        below
            .map(
              next => meters_round(pit, next.level, ramp.foot(), next.head)
                + meters[next.level][next.head]
            )
            .min()
          else 0
      }

      meters[wall][ramp.head] = ramp.meters + rest
    }
  }

  meters
}

// About how far it is from one sector to another, on a road beside this wall.
fn meters_round(pit: Pit, level: Level, from: Sector, to: Sector) -> Int {
  ramps.arc_meters(steps_between(from, to).abs() * max(pit.walls[level][from], ramps.first_cut))
}
