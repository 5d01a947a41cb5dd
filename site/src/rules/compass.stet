// The pit and the heaps are divided like a cake, into sectors. Sector 0 faces east, and the numbers
// go up clockwise.

pub const sector_count = 48

pub type Sector = Int where 0 <= it < sector_count

// The sector that's `steps` clockwise from this one.
pub fn turned(from: Sector, steps: Int) -> Sector { (from + steps).floor_mod(sector_count) }

// The shorter way round from one sector to another, which is negative if it's counterclockwise.
pub fn steps_between(from: Sector, to: Sector) -> Int {
  half = sector_count / 2
  (to - from + half).floor_mod(sector_count) - half
}

test steps_between {
  3, 10 => 7
  10, 3 => -7
  46, 1 => 3
  1, 46 => -3
}

expect turned(46, 5) == 3 and turned(1, -2) == 47
