// The mine, its foreman and the view of it. The page calls these methods.
import browser
import shading { Vec2 }
import ./mine/foreman { Foreman, Job }
import ./mine/mine { Mine }
import ./picture/dust { Dust }
import ./picture/light { Light }
import ./picture/scene
import ./play/aim { Aim, Sight, aim_at }
import ./play/hand { Hand, Intent, Key, Outcome }
import ./play/viewpoint { Viewpoint }
import ./rules/geology { Grade }
import ./rules/ramps { Ramp }

const longest_step: F32 = 0.05

// This is long enough for the first trucks to have been all the way round.
const warm_up_steps = 1300

// Where in the window the pointer went down, and the shovel that was drawn there then. It keeps to
// that shovel, whatever is under it later.
data Press { place: Vec2, shovel: Int? }

pub type Drag = look | draw | carry

// `pressed` lasts until the pointer is lifted or begins a drag. `pointer` is a place in the window,
// since the picture can move beneath it. `time` is the seconds that the mine has been watched.
pub type World {
  pub readonly mine: Mine,
  pub readonly foreman: Foreman = Foreman(),
  pub readonly hand: Hand = Hand(),
  pointer: Vec2? = none,
  pressed: Press? = none,
  dust: Dust = Dust(),
  pub view: Viewpoint,
  time: F64 = 0.0,
}
  // No truck loses a ramp that it needs, whatever the player or the foreman does once it's sent.
  claim @mine.strands_no_truck()

// The mine is already at work, with its trucks spread along the roads.
pub fn World.new(window: Vec2) -> World {
  var mine = Mine(foreman.going_concern())
  for _ in 0..warm_up_steps { mine.step(longest_step) }
  mine.hand_over()
  World.of(mine, window)
}

pub fn World.of(take mine: Mine, window: Vec2, time: F64 = 0.0) -> World {
  proved require mine.strands_no_truck()

  World { view: Viewpoint(mine.land, window), mine, time }
}

pub fn World.resize(edit self, window: Vec2) { @view.resize(@mine.land, window) }

pub fn World.move_view(edit self, place: Vec2, shift: Vec2, zoom: F32) {
  @view.move(@mine.land, place, shift, zoom)
}

pub fn World.ride_along(edit self) { @view.ride_along(@mine) }

// The mine runs `speed` times as fast as the clock. Returns the jobs that the foreman did.
pub fn World.advance(edit self, seconds: F32, speed: Int) -> List<Job> {
  if speed == 0 {
    @mine.settle(seconds)
  } else {
    // The sky and the dust keep to the clock, or they would flicker at speed.
    @time += seconds
    @dust.blow(@mine, seconds)
  }

  jobs = @run_mine(seconds * F32(speed))
  @view.follow(@mine, seconds, speed)
  jobs
}

fn World.run_mine(edit self, seconds: F32) -> List<Job> {
  var jobs = List<Job>()
  steps = (seconds / longest_step).ceil().to_int_clamped(0, 1000)
  for _ in 0..steps {
    @mine.step(seconds / F32(steps))
    if @foreman.work(edit @mine, seconds / F32(steps)) is some(job) { jobs.push(job) }
  }

  // Shares are worked out for each truck that's sent, but the page shows them in between.
  @mine.works.replan(@mine.errands())
  jobs
}

pub fn World.draw(self, canvas: HTMLCanvasElement) {
  scene.draw(canvas, @view.camera(), @mine, @dust, @intent(), @hand.cursor, Light.at(F32(@time)))
}

// ## The player's hand

pub fn World.set_target(edit self, target: Grade) { @mine.works.target = target }

pub fn World.set_stockpiles(edit self, is_on: Bool) { @mine.works.uses_piles = is_on }

pub fn World.set_foreman(edit self, is_on_duty: Bool) { @foreman.is_on_duty = is_on_duty }

pub fn World.set_fleet(edit self, trucks: Int) {
  @mine.fleet = trucks
  @foreman.calls_trucks = false
}

// Returns false if another ramp has taken its place.
pub fn World.reopen(edit self, ramp: Ramp) -> Bool {
  claim result == ramp.is_among(@mine.works.roads.ramps)

  @foreman.stand_back()
  ramp.is_among(@mine.works.roads.ramps) or @mine.works.roads.open(ramp)
}

pub fn World.intent(self) -> Intent? {
  if @pressed?.shovel is some(id) and not @is_carrying() and not @is_keyed() {
    return if @mine.works.post(id) is none { :empty_handed } else { :tap(:shovel(id)) }
  }

  @hand.intent(@mine, @sight())
}

// Where the pointer is in the picture. A drag goes on beyond the window, but a shovel isn't put
// where it can't be seen.
fn World.sight(self) -> Sight? {
  place = try @pointer
  if @is_carrying() and not @view.has_in_window(place) { return none }
  @sight_of(place)
}

fn World.sight_of(self, place: Vec2) -> Sight {
  Sight { point: @view.to_picture(place), time: F32(@time), pixel: 1 / @view.lens.scale }
}

fn World.is_carrying(self) -> Bool { @hand.carried is not none }

pub fn World.is_keyed(self) -> Bool { @hand.cursor is not none }

pub fn World.point_at(edit self, place: Vec2) {
  claim @is_untouched_since(old self)

  @pointer = place
  @hand.move_to(@mine, @view.to_picture(place))
}

pub fn World.let_go(edit self) {
  claim @is_untouched_since(old self) and not @is_carrying()

  @pointer = none
  @hand.leave()
}

pub fn World.press_at(edit self, place: Vec2) {
  claim @is_untouched_since(old self)

  @pressed = Press { place, shovel: @shovel_at(place) }
}

pub fn World.release(edit self) { @pressed = none }

// A drag carries a shovel that it begins on, and draws a ramp from anywhere else in the pit.
// Otherwise it moves the view, as a pinch does. It's none unless a press is waiting to become one.
pub fn World.begin_drag(edit self) -> Drag? {
  claim @is_untouched_since(old self) and @pressed is none
  claim if (old @pressed)?.shovel is some(id) { result == :carry and @hand.carried == id }

  press = try @pressed.take()
  shovel = press.shovel else return if @begin_stroke(press.place) { :draw } else { :look }
  @pick_up(shovel)
  :carry
}

// Returns false if there's no wall there to draw on.
fn World.begin_stroke(edit self, place: Vec2) -> Bool {
  @hand.begin_stroke(@mine, @view.to_picture(place))
}

pub fn World.end_stroke(edit self) -> Outcome? {
  outcome = try @hand.end_stroke(edit @mine)
  @foreman.stand_back()
  outcome
}

pub fn World.shovel_at(self, place: Vec2) -> Int? {
  :shovel(id) = try aim_at(@mine, @sight_of(place)) else return none
  id
}

fn World.pick_up(edit self, shovel: Int) {
  claim @is_untouched_since(old self) and @hand.carried == shovel

  @hand.pick_up(shovel)
}

pub fn World.put_down(edit self) -> Outcome? {
  claim @has_put_down(old self, result)
  claim @mine.works.has_lost_nothing(old @mine.works)

  outcome = try @hand.put_down(edit @mine, @sight())
  @foreman.stand_back()
  outcome
}

spec fn World.is_untouched_since(self, before: World) -> Bool {
  identical(@mine, before.mine) and identical(@foreman, before.foreman)
}

// The shovel has gone where the hand's intent said. If that named no place, nothing has changed.
spec fn World.has_put_down(self, before: World, outcome: Outcome?) -> Bool {
  not @is_carrying()
    and if before.intent() is some(:carry(id, some(to))) {
      outcome == :moved(to.level)
        and @mine.works.posts.any(post => post.id == id and post.level == to.level)
        and @mine.works.has_only_moved(before.mine.works, id, to.level, to.sector)
    } else {
      outcome is none and @is_untouched_since(before)
    }
}

// Ends a press that hasn't become a drag. `place` is where the pointer was lifted.
pub fn World.tap(edit self, place: Vec2) -> Outcome? {
  // A press on a shovel removes that one if it's still out, and changes nothing else in the mine.
  claim if (old @pressed)?.shovel is some(id) {
    @mine.works.posts == (old @mine.works.posts).filter(post => post.id != id)
      and identical(@mine, Mine { ..old @mine, works: @mine.works })
      and @mine.works.differs_only_in_posts(old @mine.works)
  }

  press = try @pressed.take()
  target: Aim = match press.shovel {
    some(id) if @mine.works.post(id) is none => return none
    some(id) => :shovel(id)
    none => try aim_at(@mine, @sight_of(place))
  }

  outcome = hand.act_on(edit @mine, target)
  if outcome is not :looked_at_pile(_) { @foreman.stand_back() }
  outcome
}

pub fn World.press(edit self, key: Key) -> Outcome? {
  // While a shovel is carried, no key changes the mine but by putting it down.
  claim if old @is_carrying() or key == :carry {
    if old @is_carrying()
        and old @is_keyed()
        and key is :carry | :tap
        and not old @mine.is_closed() {
      @has_put_down(old self, result)
    } else {
      @is_untouched_since(old self)
    }
  }

  claim if old @is_carrying() or key == :carry { @mine.works.has_lost_nothing(old @mine.works) }

  outcome = try @hand.press(edit @mine, key)
  @foreman.stand_back()
  outcome
}
