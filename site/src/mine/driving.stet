// How a truck moves along its path, and keeps its distance from the one in front.
import shading { Vec2, Vec3, direction, saturate, smoothstep }
import ../land/land { Land }
import ./paths { Waypoint }

// Speeds are in meters a second. They're a toy's, so that a trip is over in about a minute.
pub const empty_speed: F32 = 44
pub const loaded_speed: F32 = 36

// A truck that has been held up for this many seconds squeezes past, so that no jam is forever.
const patience: F32 = 8

// `at` is on the middle of the road. `climb` is the meters that it rises for each one forward.
// It has come the fraction `progress` of the way from the waypoint `behind` it to the next.
pub type Drive {
  pub readonly at: Vec3,
  pub readonly heading: Vec2 = shading.vec2(0, 1),
  pub readonly climb: F32 = 0,
  pub readonly speed: F32 = 0,
  held_up: F32 = 0,
  behind: Waypoint,
  progress: F32 = 0,
  ahead: Deque<Waypoint> = Deque(),
}

pub fn Drive.new(at: Vec2) -> Drive { Drive { at: Vec3.of(at, 0), behind: :on_plain(at) } }

pub fn Drive.has_arrived(self) -> Bool { @ahead.is_empty() }

pub fn Drive.follow(edit self, path: [Waypoint]) {
  for waypoint in path { @ahead.push_back(waypoint) }
}

// The road moves as the pit is dug and the heaps grow, and takes the truck with it.
pub fn Drive.settle(edit self, land: Land) {
  next = @ahead.first() else @behind
  @at = @behind.locate(land).mix(next.locate(land), @progress)
}

// Where the truck is seen, which is to the right of the road's middle.
pub fn Drive.in_lane(self) -> Vec3 { @at + Vec3.of(@heading.perpendicular() * 2.7, 0) }

// How much of its speed this truck can keep, given where another is.
pub fn Drive.leeway(self, other: Drive) -> F32 {
  gap = other.at - @at
  ahead = gap.xy().dot(@heading)
  is_in_lane = gap.xy().cross(@heading).abs() < 3 + ahead * 0.2 and gap.z.abs() < 5
  if ahead <= 0 or not is_in_lane or other.heading.dot(@heading) < 0.5 { return 1 }
  smoothstep(12, 26, ahead)
}

pub fn Drive.advance(edit self, land: Land, top_speed: F32, leeway: F32, seconds: F32) {
  @held_up = if leeway < 0.1 and not @has_arrived() { @held_up + seconds } else { 0 }
  freedom = if @held_up > patience { 0.5 } else { leeway }
  wanted = if @has_arrived() { 0 } else { top_speed * freedom * (1 - saturate(@climb * 2) * 0.6) }
  @speed += (wanted - @speed) * saturate(seconds * (if wanted < @speed { 12 } else { 2.5 }))

  var meters = @speed * seconds
  while @ahead.first() is some(waypoint) {
    to_go = waypoint.locate(land) - @at
    distance = to_go.length()
    if distance > meters {
      @at += to_go * (meters / distance)
      @progress += (1 - @progress) * (meters / distance)
      @turn_toward(to_go, seconds)
      break
    }

    @at += to_go
    meters -= distance
    (@behind, @progress) = (waypoint, 0)
    _ = @ahead.pop_front()
  }
}

pub fn Drive.turn_toward(edit self, way: Vec3, seconds: F32) {
  ease = saturate(seconds * 8)
  angle = @heading.cross(way.xy()).atan2(@heading.dot(way.xy()))
  @heading = @heading.rotate(direction(angle * ease)).normalize_or_zero()
  @climb += (shading.clamp(way.z / max(way.xy().length(), 1), -0.35, 0.35) - @climb) * ease
}
