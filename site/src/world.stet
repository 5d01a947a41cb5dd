// The mine, its foreman and the view of it. The page calls these methods.
import browser
import shading { Vec2 }
import ./mine/foreman { Foreman, Job }
import ./mine/mine { Mine }
import ./picture/dust { Dust }
import ./picture/light { Light }
import ./picture/scene
import ./play/hand { Hand, Intent, Key, Outcome }
import ./play/viewpoint { Viewpoint }
import ./rules/geology { Grade }
import ./rules/ramps { Ramp }

const longest_step: F32 = 0.05

// This is long enough for the first trucks to have been all the way round.
const warm_up_steps = 1300

// `time` is the seconds that the mine has been watched.
pub type World {
  pub readonly mine: Mine,
  pub readonly foreman: Foreman = Foreman(),
  pub readonly hand: Hand = Hand(),
  dust: Dust = Dust(),
  pub view: Viewpoint,
  time: F64 = 0.0,
}
  // No truck loses a ramp that it needs, whatever the player or the foreman does once it's sent.
  claim @mine.strands_no_truck()

// The mine is already at work, with its trucks spread along the roads.
pub fn World.new(window: Vec2) -> World {
  var mine = Mine(foreman.going_concern())
  for _ in 0..warm_up_steps { mine.step(longest_step) }
  mine.hand_over()
  World.of(mine, window)
}

pub fn World.of(take mine: Mine, window: Vec2, time: F64 = 0.0) -> World {
  proved require mine.strands_no_truck()

  World { view: Viewpoint(mine.land, window), mine, time }
}

pub fn World.resize(edit self, window: Vec2) { @view.resize(@mine.land, window) }

pub fn World.move_view(edit self, place: Vec2, shift: Vec2, zoom: F32) {
  @view.move(@mine.land, place, shift, zoom)
}

pub fn World.ride_along(edit self) { @view.ride_along(@mine) }

// The mine runs `speed` times as fast as the clock. Returns the jobs that the foreman did.
pub fn World.advance(edit self, seconds: F32, speed: Int) -> List<Job> {
  if speed == 0 {
    @mine.settle(seconds)
  } else {
    // The sky and the dust keep to the clock, or they would flicker at speed.
    @time += seconds
    @dust.blow(@mine, seconds)
  }

  jobs = @run_mine(seconds * F32(speed))
  @view.follow(@mine, seconds, speed)
  jobs
}

fn World.run_mine(edit self, seconds: F32) -> List<Job> {
  var jobs = List<Job>()
  steps = (seconds / longest_step).ceil().to_int_clamped(0, 1000)
  for _ in 0..steps {
    @mine.step(seconds / F32(steps))
    if @foreman.work(edit @mine, seconds / F32(steps)) is some(job) { jobs.push(job) }
  }

  // Shares are worked out for each truck that's sent, but the page shows them in between.
  @mine.works.replan(@mine.errands())
  jobs
}

pub fn World.draw(self, canvas: HTMLCanvasElement) {
  scene.draw(canvas, @view.camera(), @mine, @dust, @intent(), @hand.cursor, Light.at(F32(@time)))
}

// ## The panel's orders

pub fn World.set_target(edit self, target: Grade) { @mine.works.mill.target = target }

pub fn World.set_stockpiles(edit self, is_on: Bool) { @mine.works.mill.uses_piles = is_on }

pub fn World.set_foreman(edit self, is_on_duty: Bool) { @foreman.is_on_duty = is_on_duty }

pub fn World.set_fleet(edit self, trucks: Int) {
  @mine.fleet = trucks
  @foreman.calls_trucks = false
}

// Returns false if another ramp has taken its place.
pub fn World.reopen(edit self, ramp: Ramp) -> Bool {
  claim result == ramp.is_among(@mine.works.roads.ramps)

  @foreman.stand_back()
  ramp.is_among(@mine.works.roads.ramps) or @mine.works.roads.open(ramp)
}

// ## The hand's orders

pub fn World.intent(self) -> Intent? { @hand.intent(@mine, @view, F32(@time)) }

pub fn World.is_keyed(self) -> Bool { @hand.cursor is not none }

pub fn World.give_up(edit self) {
  claim @is_untouched_since(old self) and not @is_carrying()

  @hand.give_up()
}

pub fn World.press_pointer(edit self, place: Vec2) {
  claim @is_untouched_since(old self)

  @hand.press_pointer(@mine, @view, F32(@time), place)
}

pub fn World.cancel_pointer(edit self) {
  claim @is_untouched_since(old self) and not @is_carrying()

  @hand.cancel_pointer()
}

pub fn World.move_pointer(edit self, place: Vec2) {
  claim @is_untouched_since(old self)

  @hand.move_pointer(@mine, @view, place)
}

// A drag or a pinch that's no order moves the view.
pub fn World.drag_pointer(edit self, place: Vec2, shift: Vec2, zoom: F32) {
  claim @is_untouched_since(old self) and @hand.grip is not :pressing(_)
  claim @dragged_shovel() == (old @pressed_shovel() else old @dragged_shovel())
  claim if old @pressed_shovel() is some(id) and not old @is_keyed() { @hand.held == :shovel(id) }

  if not @hand.drag_pointer(@mine, @view, place) { @move_view(place, shift, zoom) }
}

pub fn World.tap(edit self, place: Vec2) -> Outcome? {
  // A press on a shovel removes that one if it's still out, and changes nothing else in the mine.
  claim if old @pressed_shovel() is some(id) {
    @mine.works.roster.posts == (old @mine.works.roster.posts).filter(post => post.id != id)
      and identical(@mine, Mine { ..old @mine, works: @mine.works })
      and @mine.works.differs_only_in_posts(old @mine.works)
  }

  outcome = @hand.tap(edit @mine, @view, F32(@time), place)
  @tell_foreman(outcome)
}

pub fn World.lift_pointer(edit self) -> Outcome? {
  claim if old @dragged_shovel() is not none {
    @has_put_down(old self, result) and @mine.works.has_lost_nothing(old @mine.works)
  } else if old @is_carrying() {
    @is_untouched_since(old self)
  }

  outcome = @hand.lift_pointer(edit @mine, @view, F32(@time))
  @tell_foreman(outcome)
}

pub fn World.press_key(edit self, key: Key) -> Outcome? {
  // While a shovel is carried, no key changes the mine but by putting it down.
  claim if old @is_carrying() or key == :carry {
    if old @is_carrying()
        and old @is_keyed()
        and key is :carry | :tap
        and not old @mine.is_closed() {
      @has_put_down(old self, result)
    } else {
      @is_untouched_since(old self)
    }
  }

  claim if old @is_carrying() or key == :carry { @mine.works.has_lost_nothing(old @mine.works) }

  outcome = @hand.press_key(edit @mine, key)
  @tell_foreman(outcome)
}

// He stands back after any order, but a look at a pile isn't one. Returns the same outcome.
fn World.tell_foreman(edit self, outcome: Outcome?) -> Outcome? {
  if outcome is not none | some(:looked_at_pile(_)) { @foreman.stand_back() }
  outcome
}

spec fn World.pressed_shovel(self) -> Int? {
  if @hand.grip is :pressing(press) { press.shovel } else { none }
}

spec fn World.dragged_shovel(self) -> Int? {
  if @hand.grip is :dragging(press) { press.shovel } else { none }
}

spec fn World.is_carrying(self) -> Bool { @hand.held is :shovel(_) }

spec fn World.is_untouched_since(self, before: World) -> Bool {
  identical(@mine, before.mine) and identical(@foreman, before.foreman)
}

// The shovel has gone where the hand's intent said. If that named no place, nothing has changed.
spec fn World.has_put_down(self, before: World, outcome: Outcome?) -> Bool {
  not @is_carrying()
    and if before.intent() is some(:carry(id, some(to))) {
      outcome == :moved(to.level)
        and @mine.works.roster.posts.any(post => post.id == id and post.level == to.level)
        and @mine.works.roster.has_only_moved(before.mine.works.roster, id, to.level, to.sector)
        and @mine.works.differs_only_in_posts(before.mine.works)
    } else {
      outcome is none and @is_untouched_since(before)
    }
}
