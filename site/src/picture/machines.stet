// What the trucks and the shovels look like.
import shading { Vec3, rgb, saturate, sin, smoothstep, srgb, vec2, vec3 }
import ../land/ring { heading_of }
import ../mine/mine { Mine }
import ../mine/shovel { Shovel }
import ../mine/truck { Truck, loading_seconds, tipping_seconds }
import ../rules/blend { Load }
import ../rules/geology { layers }
import ./sketch { Piece, Pose, Sketch, is_seen }

pub const truck_paint = rgb(1, 0.62, 0.01)
pub const shovel_paint = rgb(0.95, 0.95, 0.92)
const boom_paint = rgb(0.9, 0.16, 0.02)
const steel = rgb(0.05, 0.048, 0.055)
const rubber = rgb(0.018, 0.018, 0.02)
const glass = rgb(0.02, 0.09, 0.14)

type Machine = truck(Size) | shovel(Size)

// Machines are added from north to south, so that nearer ones cover farther ones.
fn in_order(mine: Mine) -> List<Machine> {
  var machines = List<(F32, Machine)>()
  for id, truck in mine.trucks {
    if truck.duty is not :in_garage { machines.push((truck.drive.in_lane().y, :truck(id))) }
  }

  for at, shovel in mine.shovels { machines.push((shovel.place(mine.land).y, :shovel(at))) }
  machines.sorted_by(((y, _)) => y).map(((_, machine)) => machine)
}

pub fn shovels_from_front(mine: Mine) -> List<Shovel> {
  in_order(mine).reversed().filter_map(machine => {
    :shovel(at) = machine else return none
    mine.shovels[at]
  })
}

pub fn add_all(edit sketch: Sketch, mine: Mine) {
  for machine in in_order(mine) {
    match machine {
      :truck(id) => add_truck(edit sketch, mine.trucks[id], mine.works.stock.beds[id])
      :shovel(at) => add_shovel(edit sketch, mine.shovels[at], mine)
    }
  }
}

pub fn truck_pose(truck: Truck) -> Pose {
  scale = (F32(truck.capacity) / 235).sqrt()
  Pose(truck.drive.in_lane(), truck.drive.heading, scale: scale)
    .hinged(Vec3.zero(), truck.drive.climb)
}

fn add_truck(edit sketch: Sketch, truck: Truck, load: Load) {
  pose = truck_pose(truck)
  near_side: F32 = if is_seen(pose.right) { 1 } else { -1 }
  sketch.shadow(pose, vec3(11, 6, 6))
  add_wheels(edit sketch, pose, -near_side)
  sketch.block(pose, vec3(0.2, 0, 1.3), vec3(10.4, 3.4, 1.8), steel)
  add_wheels(edit sketch, pose, near_side)

  is_oncoming = is_seen(pose.forward)
  if not is_oncoming { add_cab(edit sketch, pose) }
  add_bed(edit sketch, pose, truck, load)
  if is_oncoming { add_cab(edit sketch, pose) }
  if sketch.light.night > 0 { add_lights(edit sketch, pose, is_oncoming: is_oncoming) }
}

// Only the lights at the nearer end can be seen.
fn add_lights(edit sketch: Sketch, pose: Pose, is_oncoming: Bool = true) {
  (end, color) = if is_oncoming {
    (F32(5.9), rgb(2, 1.8, 1.3))
  } else {
    (F32(-5.6), rgb(1.6, 0.03, 0.01))
  }

  for side in [F32(-2), 2] {
    sketch.blob(
      :smudge,
      pose.point(vec3(end, side, 3)),
      vec2(1.2, 1.2),
      color.with_alpha(sketch.light.night),
      glow: 1,
    )
  }
}

fn add_wheels(edit sketch: Sketch, pose: Pose, side: F32) {
  for axle in [F32(-3.2), 3.2] {
    sketch.block(pose, vec3(axle, side * 2.4, 0.2), vec3(2.5, 1.6, 2.7), rubber)
    center = pose.point(vec3(axle, side * 3.25, 1.7))
    for (radius, color) in [(F32(1.8), rubber), (F32(0.7), truck_paint * 0.7)] {
      sketch.add(Piece {
        cut: :disc,
        center,
        across: pose.forward * radius,
        down: pose.up * radius,
        color: color.opaque(),
      })
    }
  }
}

fn add_cab(edit sketch: Sketch, pose: Pose) {
  sketch.block(pose, vec3(4.4, 0, 2.4), vec3(2.8, 5.6, 1.4), truck_paint)
  sketch.block(pose, vec3(4.1, 0, 3.8), vec3(2, 4.2, 1.3), glass)
  sketch.block(pose, vec3(3.9, 0, 5.1), vec3(2.4, 5, 0.4), truck_paint)
}

// The bed is hinged at the back. The books change at once, and the pile follows them smoothly.
fn add_bed(edit sketch: Sketch, pose: Pose, truck: Truck, load: Load) {
  tipped: F32 = if truck.duty is :tipping(_) {
    saturate(truck.seconds / tipping_seconds)
  } else {
    0
  }

  bed = pose.hinged(
    vec3(-5, 0, 3.2),
    smoothstep(0.15, 0.55, tipped) * smoothstep(1, 0.8, tipped) * 0.9,
  )
  sketch.block(bed, vec3(3.6, 0, 0), vec3(8.4, 6.4, 2.3), truck_paint)
  sketch.add(Piece {
    cut: :square,
    center: bed.point(vec3(3.4, 0, 2.3)),
    across: bed.forward * 3.8,
    down: bed.right * 2.6,
    color: (truck_paint * 0.2).opaque(),
  })

  fullness = match truck.duty {
    :loading(_) => smoothstep(0.3, 0.9, truck.seconds / loading_seconds)
    :tipping(_) => smoothstep(0.8, 0.4, tipped)
    else => if load.tons > 0 { 1 } else { 0 }
  }

  if fullness == 0 { return }
  slid = smoothstep(0.3, 0.8, tipped) * 6
  rock = srgb(layers[load.level].color).opaque()
  lumps = [bed.point(vec3(1.9 - slid, 0, 2.9)), bed.point(vec3(5 - slid, 0, 3))]
  for lump in lumps.sorted_by(lump => lump.y) {
    sketch.blob(:ball, lump, vec2(3.1, 2.6) * (fullness.sqrt() * bed.up.length()), rock)
  }
}

pub fn add_shovel(edit sketch: Sketch, shovel: Shovel, mine: Mine) {
  at = shovel.place(mine.land)
  tracks = Pose(at, heading_of(shovel.bearing).perpendicular())
  sketch.shadow(tracks, vec3(11, 9, 9))
  for side in [F32(-3.2), 3.2] {
    sketch.block(tracks, vec3(0, side, 0), vec3(11, 2.6, 2.2), steel)
  }

  house = Pose(at, shovel.aim)
  is_facing_us = is_seen(house.forward)
  if not is_facing_us { add_arm(edit sketch, house, shovel, mine) }
  sketch.block(house, vec3(-1.6, 0, 2.2), vec3(10, 7.4, 1.2), boom_paint)
  sketch.block(house, vec3(-2, 0, 3.4), vec3(9, 7, 3.6), shovel_paint)
  sketch.block(house, vec3(-4, 0, 7), vec3(3, 4.6, 0.8), steel * 3)
  sketch.block(house, vec3(1, -1.9, 7), vec3(2.6, 2.8, 1.6), glass)
  sketch.block(house, vec3(1, -1.9, 8.6), vec3(2.8, 3, 0.4), shovel_paint)
  if is_facing_us { add_arm(edit sketch, house, shovel, mine) }
}

// A working shovel scrapes up its wall, and lifts its bucket over each truck. An idle one rests it.
fn add_arm(edit sketch: Sketch, house: Pose, shovel: Shovel, mine: Mine) {
  is_working = (mine.works.roster.post(shovel.id)?.share else 0) > 0
  is_loading = mine.trucks.any(truck => truck.is_loading_at(shovel.id))
  lift: F32 = if is_loading {
    1
  } else if is_working {
    0.5 + sin(sketch.light.time * 2.4 + F32(shovel.id % 7)) * 0.3
  } else {
    0.1
  }

  shoulder = house.point(vec3(2.4, 1, 4.5))
  elbow = house.point(vec3(6.5 + lift, 1, 12 + lift * 2))
  bucket = house.hinged(vec3(9 + lift * 3.5, 1, 1.5 + lift * 6.5), 0.3)
  sketch.beam(shoulder, elbow, 2.4, boom_paint)
  sketch.beam(elbow, bucket.point(vec3(0, 0, 2)), 1.7, boom_paint * 0.7)
  sketch.blob(:disc, elbow, vec2(1.3, 1.3), boom_paint.opaque())
  sketch.block(bucket, Vec3.zero(), vec3(3.2, 3.8, 2.4), steel * 2)
  if is_working {
    sketch.blob(
      :ball,
      bucket.point(vec3(0, 0, 2.6)),
      vec2(2, 1.5),
      srgb(layers[shovel.level].color).opaque(),
    )
  }
}
