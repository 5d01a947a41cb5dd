// The mine, its foreman and the view of it. The page calls these methods.
import browser
import shading { Vec2, Vec3, exp, vec2 }
import ./land/land { Land, plain_index, tier_index }
import ./mine/foreman { Foreman, Job }
import ./mine/mine { Mine }
import ./picture/lens { Lens, project }
import ./picture/light { Light }
import ./picture/scene
import ./play/hand { Hand, Intent, Outcome }

const longest_step: F32 = 0.05

// `window` is the canvas's size in CSS pixels, and `time` is the seconds that it has been watched.
pub type World {
  pub mine: Mine,
  pub foreman: Foreman = Foreman(),
  hand: Hand = Hand(),
  lens: Lens,
  window: Vec2,
  time: F64 = 0.0,
}

// The mine is already at work, with its trucks spread along the roads.
pub fn World.new(window: Vec2) -> World {
  var mine = Mine(foreman.going_concern())
  for _ in 0..1300 { mine.step(longest_step) }
  World { lens: overview(mine.land, window), mine, window }
}

pub fn World.resize(edit self, window: Vec2) {
  if window != @window { (@window, @lens) = (window, overview(@mine.land, window)) }
}

// The mine runs `speed` times as fast as the clock. Returns the jobs that the foreman did.
pub fn World.advance(edit self, seconds: F32, speed: Int) -> List<Job> {
  if speed > 0 { @time += seconds } else { @mine.settle(seconds) }
  @lens.approach(overview(@mine.land, @window), 1 - exp(-2 * seconds))

  var jobs = List<Job>()
  mine_seconds = seconds * F32(speed)
  steps = (mine_seconds / longest_step).ceil().to_int_clamped(0, 1000)
  for _ in 0..steps {
    @mine.step(mine_seconds / F32(steps))
    if @foreman.work(edit @mine, mine_seconds / F32(steps)) is some(job) { jobs.push(job) }
  }

  // Shares are worked out for each truck that's sent, but the page shows them in between.
  @mine.works.replan(@mine.errands())
  jobs
}

// A view of the pit and both heaps, which widens as they grow.
fn overview(land: Land, window: Vec2) -> Lens {
  var low = vec2(0, 0), high = vec2(150, 0)
  for index in [plain_index, tier_index(0, 0), tier_index(1, 0)] {
    ring = land.rings[index]
    radius = ring.mean_radius() * 1.06 + 20
    low = low.min(project(Vec3.of(ring.center - radius, ring.top)))
    high = high.max(project(Vec3.of(ring.center + radius, 0)))
  }

  Lens.fitting(low, high, window)
}

pub fn World.draw(self, canvas: HTMLCanvasElement) {
  scene.draw(canvas, @lens.camera(@window), @mine, @intent(), Light.at(F32(@time)))
}

// Where a place is drawn, in pixels from the canvas's top left corner.
pub fn World.to_window(self, at: Vec3) -> Vec2 { @lens.to_window(at, @window) }

fn World.to_picture(self, place: Vec2) -> Vec2 { @lens.to_picture(place, @window) }

// ## The player's hand

pub fn World.intent(self) -> Intent? { @hand.intent(@mine) }

pub fn World.point_at(edit self, place: Vec2) { @hand.move_to(@mine, @to_picture(place)) }

pub fn World.let_go(edit self) { @hand.leave() }

pub fn World.begin_stroke(edit self, place: Vec2) { @hand.begin_stroke(@mine, @to_picture(place)) }

pub fn World.end_stroke(edit self) -> Outcome? {
  outcome = try @hand.end_stroke(edit @mine)
  @foreman.stand_back()
  outcome
}

pub fn World.tap(edit self, place: Vec2) -> Outcome? {
  outcome = try hand.tap(edit @mine, @to_picture(place))
  @foreman.stand_back()
  outcome
}
