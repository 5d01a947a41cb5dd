// Where things stand on the plain. The pit and the heaps grow away from the dispatcher's tower,
// which is at (0, 0), so that they're close to it while they're small and never bury it.
import shading { Vec2, vec2 }
import ../rules/compass { Sector, turned }
import ../rules/ramps { Ramp }
import ../rules/stock { HeapId }

pub fn pit_center(radius: F32) -> Vec2 { vec2(-42 - radius * 1.06, 0) }

pub fn heap_center(heap: HeapId, radius: F32) -> Vec2 {
  side: F32 = if heap == 0 { -1 } else { 1 }
  vec2(30, 58 * side) + vec2(0.62, 0.8 * side) * radius
}

// The ramp up a tier of a heap. Each goes on from the one below, so that they make a spiral.
pub fn heap_ramp(heap: HeapId, tier: Size) -> Ramp {
  first_foot: Sector = if heap == 0 { 17 } else { 31 }
  turn = if heap == 0 { 10 } else { -10 }
  Ramp {
    level: 0,
    head: turned(first_foot, -turn * (tier + 1) - turn.sign() * tier),
    turn,
    meters: ramps.gentle_meters,
  }
}
