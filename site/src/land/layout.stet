// Where things stand on the plain. The pit and the heaps grow away from the dispatcher's tower, so
// that they're close to it while they're small and never bury it.
import shading { Vec2, vec2 }
import ../rules/compass { Sector, turned }
import ../rules/ramps { Ramp }
import ../rules/stock { HeapId }

// Every truck reports at the crossroads, under the tower.
pub const crossroads = vec2(0, 0)
pub const garage = vec2(0, -40)

// The road forks here, for the crusher and the two heaps.
pub const fork = vec2(24, 0)
pub const hopper = vec2(70, 0)

pub fn pit_center(radius: F32) -> Vec2 { vec2(-44 - radius * 1.06, 0) }

// Where the road meets a heap, whatever its size.
pub fn heap_gate(heap: HeapId) -> Vec2 {
  vec2(52, if heap == 0 { -57 } else { 57 })
}

pub fn heap_center(heap: HeapId, radius: F32) -> Vec2 {
  heap_gate(heap) + vec2(0.55, if heap == 0 { -0.84 } else { 0.84 }) * radius
}

// The ramp up a tier of a heap. Each goes on from the one below, so that they make a spiral.
pub fn heap_ramp(heap: HeapId, tier: Size) -> Ramp {
  facing_gate: Sector = if heap == 0 { 17 } else { 31 }
  Ramp {
    level: 0,
    head: turned(facing_gate, -10 - tier * 11),
    turn: 10,
    meters: ramps.gentle_meters,
  }
}

// How far a place is from the middle of the nearest road on the plain.
pub fn distance_to_road(at: Vec2) -> F32 {
  main_road = distance_to_line(at, vec2(-70, 0), hopper)
  to_heaps = distance_to_line(vec2(at.x, at.y.abs()), fork, heap_gate(1) - vec2(4, 6))
  min(main_road, min(to_heaps, distance_to_line(at, crossroads, garage)))
}

fn distance_to_line(at: Vec2, from: Vec2, to: Vec2) -> F32 {
  along = shading.saturate((at - from).dot(to - from) / (to - from).length_squared())
  (at - from.mix(to, along)).length()
}

// How far a place is outside the cleared ground that the buildings stand on.
pub fn distance_to_yard(at: Vec2) -> F32 {
  min(distance_to_line(at, vec2(-10, 0), vec2(135, 0)) - 22, (at - garage).length() - 30)
}
