// A ramp runs along a wall, from its crest down to the bench below.
import ./compass { Sector, sector_count, turned }
import ./geology { Level }
import ./pit { Pit }

pub const longest_turn = 20

// How many sectors a ramp runs for, which is negative if it descends counterclockwise.
pub type Turn = Int where 2 <= it.abs() <= longest_turn

// A loaded truck can't climb a wall in fewer meters than this. An empty one can go down any ramp.
pub const gentle_meters = 60

// A new layer is opened by a cut this many decimeters in radius, so a ramp into it is measured as
// if the cut were finished.
pub const first_cut = 400

pub data Ramp { level: Level, head: Sector, turn: Turn, meters: Size }

// A ramp that's as long as the wall makes it.
pub fn Ramp.along(pit: Pit, level: Level, head: Sector, turn: Turn) -> Ramp {
  var radii = 0
  for step in 0..turn.abs() {
    radii += max(pit.walls[level][turned(head, step * turn.sign())], first_cut)
  }

  Ramp { level, head, turn, meters: arc_meters(radii) }
}

// The length of an arc across some sectors, given the sum of their radii in decimeters.
pub fn arc_meters(radii: Size) -> Size { radii * 628 / (sector_count * 1000) }

pub fn Ramp.is_steep(self) -> Bool { @meters < gentle_meters }

pub fn Ramp.foot(self) -> Sector { turned(@head, @turn) }

// Each sector from the head to the foot.
pub fn Ramp.sectors(self) -> List<Sector> {
  List.filled_by(@turn.abs() + 1, step => turned(@head, step * @turn.sign()))
}

pub fn Ramp.overlaps(self, other: Ramp) -> Bool {
  taken = other.sectors()
  @level == other.level and @sectors().any(sector => taken.has(sector))
}

// Whether these are the same ramp, even if they were measured at different times.
pub fn Ramp.is_at(self, other: Ramp) -> Bool {
  @level == other.level and @head == other.head and @turn == other.turn
}

pub fn Ramp.is_among(self, others: [Ramp]) -> Bool { others.any(other => other.is_at(self)) }
