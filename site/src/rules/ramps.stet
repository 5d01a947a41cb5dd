// A ramp runs along a wall, from its crest down to the bench below.
import ./compass { Sector, sector_count, turned }
import ./geology { Level }
import ./pit { Pit }

pub const longest_turn = 20

// How many sectors a ramp runs for, which is negative if it descends counterclockwise.
pub type Turn = Int where 2 <= it.abs() <= longest_turn

// A loaded truck can't climb a wall in fewer meters than this. An empty one can go down any ramp.
pub const gentle_meters = 60

// A new layer is opened by a cut this many decimeters in radius, so a ramp into it is measured as
// if the cut were finished.
pub const first_cut = 400

pub data Ramp { level: Level, head: Sector, turn: Turn, meters: Size }

// A ramp that's as long as the wall makes it.
pub fn Ramp.along(pit: Pit, level: Level, head: Sector, turn: Turn) -> Ramp {
  claim result.level == level and result.head == head and result.turn == turn
  claim result.is_measured_on(pit)

  var radii = 0
  for step in 0..turn.abs() {
    radii += max(pit.walls[level][turned(head, step * turn.sign())], first_cut)
  }

  Ramp { level, head, turn, meters: arc_meters(radii) }
}

// Its meters are the whole ones in the arc that it runs along, as the wall is now. A sector is a
// 48th of a circle, and a wall of under 40 meters in radius counts as 40.
pub spec fn Ramp.is_measured_on(self, pit: Pit) -> Bool {
  radii = range_list(0, @turn.abs())
    .sum(step => max(pit.walls[@level][(@head + step * @turn.sign()).floor_mod(48)], 400))
  @meters * 48_000 <= radii * 628 < (@meters + 1) * 48_000
}

// The length of an arc across some sectors, given the sum of their radii in decimeters.
pub fn arc_meters(radii: Size) -> Size { radii * 628 / (sector_count * 1000) }

pub fn Ramp.is_steep(self) -> Bool { @meters < gentle_meters }

pub fn Ramp.foot(self) -> Sector { turned(@head, @turn) }

// Each sector from the head to the foot.
pub fn Ramp.sectors(self) -> List<Sector> {
  claim every sector in result { @covers(sector) }
  claim every sector in 0..48 {
    if @covers(sector) { result[@steps_to(sector)] == sector }
  }

  List.filled_by(@turn.abs() + 1, step => turned(@head, step * @turn.sign()))
}

// Whether a sector is at its head, at its foot or on the way between.
spec fn Ramp.covers(self, sector: Int) -> Bool { @steps_to(sector) <= @turn.abs() }

spec fn Ramp.steps_to(self, sector: Int) -> Int {
  (if @turn > 0 { sector - @head } else { @head - sector }).floor_mod(48)
}

// Whether they're on different walls, or have no sector in common.
pub spec fn Ramp.is_clear_of(self, other: Ramp) -> Bool {
  @level != other.level or every sector in 0..48 { not (@covers(sector) and other.covers(sector)) }
}

pub fn Ramp.overlaps(self, other: Ramp) -> Bool {
  claim result == not @is_clear_of(other)

  taken = other.sectors()
  @level == other.level and @sectors().any(sector => taken.has(sector))
}

// Whether these are the same ramp, even if they were measured at different times.
pub fn Ramp.is_at(self, other: Ramp) -> Bool {
  claim result == (self == Ramp { ..other, meters: @meters })

  @level == other.level and @head == other.head and @turn == other.turn
}

pub fn Ramp.is_among(self, others: [Ramp]) -> Bool { others.any(other => other.is_at(self)) }
