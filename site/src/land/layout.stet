// Where things stand on the plain. The pit and the heaps grow away from the dispatcher's tower, so
// that they're close to it while they're small and never bury it.
import shading { Vec2, vec2 }
import ../rules/compass { Sector, turned }
import ../rules/geology { Level, ore_levels }
import ../rules/ramps { Ramp }
import ../rules/stock { HeapId }

// Every truck reports at the crossroads, under the tower.
pub const crossroads = vec2(0, 0)
pub const garage = vec2(0, -40)

// The road forks here, for the crusher and the two heaps.
pub const fork = vec2(24, 0)
pub const hopper = vec2(70, 0)

// Where a truck stands to tip into the hopper.
pub const hopper_stop = hopper - vec2(13, 0)

// The stockpiles stand in a row beyond the crusher, where the gap between the heaps opens out. A
// full one has this radius.
pub const pile_radius: F32 = 13

pub fn pile_center(level: Level) -> Vec2 {
  slot = ore_levels.find(level) else panic("only ore has a pile")
  vec2(163 + F32(slot) * 28, -7)
}

// The road to the piles goes south of the crusher, and just clears the foot of a full-grown heap.
const bypass: [Vec2; 4] = [hopper_stop, vec2(57, 19), vec2(144, 19), vec2(156, 26)]
pub const last_pile = pile_center(ore_levels[ore_levels.size - 1])

// From the hopper to where a truck stands to tip on a pile.
pub fn pile_road(level: Level) -> List<Vec2> {
  center = pile_center(level)
  bypass[..] + [vec2(center.x, bypass[3].y), center + vec2(0, pile_radius + 6)]
}

pub fn pit_center(radius: F32) -> Vec2 { vec2(-44 - radius * 1.06, 0) }

// Where the road meets a heap, whatever its size.
pub fn heap_gate(heap: HeapId) -> Vec2 {
  vec2(52, if heap == 0 { -57 } else { 57 })
}

pub fn heap_center(heap: HeapId, radius: F32) -> Vec2 {
  heap_gate(heap) + vec2(0.55, if heap == 0 { -0.84 } else { 0.84 }) * radius
}

// The ramp up a tier of a heap. Each goes on from the one below, so that they make a spiral.
pub fn heap_ramp(heap: HeapId, tier: Size) -> Ramp {
  facing_gate: Sector = if heap == 0 { 17 } else { 31 }
  Ramp {
    level: 0,
    head: turned(facing_gate, -10 - tier * 11),
    turn: 10,
    meters: ramps.gentle_meters,
  }
}

// How far a place is from the middle of the nearest road on the plain.
pub fn distance_to_road(at: Vec2) -> F32 {
  main_road = distance_to_line(at, vec2(-70, 0), hopper)
  to_heaps = distance_to_line(vec2(at.x, at.y.abs()), fork, heap_gate(1) - vec2(4, 6))
  var to_piles = distance_to_line(at, bypass[3], vec2(last_pile.x, bypass[3].y))
  for leg in 0..3 {
    to_piles = min(to_piles, distance_to_line(at, bypass[leg], bypass[leg + 1]))
  }

  min(min(main_road, to_piles), min(to_heaps, distance_to_line(at, crossroads, garage)))
}

fn distance_to_line(at: Vec2, from: Vec2, to: Vec2) -> F32 {
  along = shading.saturate((at - from).dot(to - from) / (to - from).length_squared())
  (at - from.mix(to, along)).length()
}

// How far a place is outside the cleared ground that the buildings and the piles stand on.
pub fn distance_to_yard(at: Vec2) -> F32 {
  stockyard = distance_to_line(at, vec2(165, 2), vec2(last_pile.x, 2)) - 30
  min(
    stockyard,
    min(distance_to_line(at, vec2(-10, 0), vec2(135, 0)) - 22, (at - garage).length() - 30),
  )
}
