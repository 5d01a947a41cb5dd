// All that the pointer and the keys are doing, and what that does to the mine. A tap places or
// removes something, and a drag draws a ramp or carries a shovel. The keys can do the same, with a
// cursor. Places here are in the window, since the picture can move beneath them.
import shading { Vec2 }
import ../land/ring { sector_at, sectors_between }
import ../mine/mine { Mine }
import ../rules/compass { turned }
import ../rules/geology { Level, layer_count }
import ../rules/pit { Spot }
import ../rules/ramps { Ramp, Turn, longest_turn }
import ./aim { Aim, Sight, aim_at, aim_at_spot, bearing_at, landing_at, layer_at, shovel_at }
import ./viewpoint { Viewpoint }

// Where the pointer went down, and the shovel that was drawn there then. It keeps to that shovel,
// whatever is under it later.
pub data Press { place: Vec2, shovel: Int? }

// A press is `pressing` while it may still be a tap. It's then `dragging` until it's lifted, even
// if what it held has been given up. The hand is `free` of any that's no order, such as a pinch.
pub type Grip = free | pressing(Press) | dragging(Press)

// A ramp that's being drawn. It has swept this many sectors from the bearing where it began.
pub data Stroke { level: Level, start: F32, swept: F32 = 0 }

// What the pointer or the keys have in hand. The mine knows nothing of it until it's built or put
// down.
pub type Held = nothing | ramp(Stroke) | shovel(id: Int)

// `pointer` is where the pointer is, if it's over the picture. There's only a cursor while the keys
// are in use.
pub type Hand {
  pointer: Vec2? = none,
  pub readonly grip: Grip = :free,
  pub readonly held: Held = :nothing,
  pub readonly cursor: Spot? = none,
}

// This is on the far wall, in full view.
const first_cursor = Spot { level: 0, sector: 30 }

// `draw` begins a ramp, and then finishes it. `carry` picks up a shovel, and then puts it down.
pub type Key = clockwise | counterclockwise | up | down | tap | draw | carry

pub type Outcome =
  | placed(Level)
  | none_left
  | removed
  | moved(Level)
  | built(Ramp)
  | too_short
  | blocked
  | closed(Ramp)
  | looked_at_pile(Level)

// What the hand is about to do. It's `empty_handed` if the shovel that it pressed or picked up has
// been retired.
pub type Intent =
  | tap(Aim)
  | draw(Ramp, is_clear: Bool)
  | begin_drawing
  | carry(shovel: Int, to: Spot?)
  | empty_handed

pub fn Hand.new() -> Hand { Hand {} }

// `time` is the picture's, which the shovels' arms swing by.
pub fn Hand.intent(self, mine: Mine, view: Viewpoint, time: F32) -> Intent? {
  if @shovel() is some(id) and mine.works.roster.post(id) is none { return :empty_handed }
  match @held {
    :nothing => :tap(try @aim(mine, view, time))
    :ramp(stroke) => {
      ramp = stroke.ramp(mine) else return :begin_drawing
      :draw(ramp, mine.works.roads.has_room_for(ramp))
    }
    :shovel(id) => :carry(id, @landing(mine, view, time))
  }
}

// The shovel that it's carrying, or else has pressed, unless the keys have taken over since.
fn Hand.shovel(self) -> Int? {
  if @held is :shovel(id) { return id }
  if @cursor is none and @grip is :pressing(press) { press.shovel } else { none }
}

fn Hand.aim(self, mine: Mine, view: Viewpoint, time: F32) -> Aim? {
  if @cursor is some(cursor) { return aim_at_spot(mine, cursor) }
  if @shovel() is some(id) { return :shovel(id) }
  aim_at(mine, Sight.of(view, time, try @pointer))
}

// A drag goes on beyond the window, but a shovel isn't put where it can't be seen.
fn Hand.landing(self, mine: Mine, view: Viewpoint, time: F32) -> Spot? {
  if @cursor is some(cursor) { return cursor }
  place = try @pointer
  if view.has_in_window(place) { landing_at(mine, Sight.of(view, time, place)) } else { none }
}

// Drops what's in hand, and puts the cursor away. A press that may still be a tap goes on.
pub fn Hand.give_up(edit self) { (@pointer, @held, @cursor) = (none, :nothing, none) }

// ## The pointer

pub fn Hand.press_pointer(edit self, mine: Mine, view: Viewpoint, time: F32, place: Vec2) {
  @give_up()
  @grip = :pressing(Press { place, shovel: shovel_at(mine, Sight.of(view, time, place)) })
}

pub fn Hand.cancel_pointer(edit self) {
  @give_up()
  @grip = :free
}

// The pointer takes over from the keys as soon as it moves.
pub fn Hand.move_pointer(edit self, mine: Mine, view: Viewpoint, place: Vec2) {
  if @cursor is not none { @give_up() }
  @pointer = place
  if edit @held is :ramp(stroke) {
    // Adding up small moves lets a stroke pass due west, where bearings start again.
    bearing = bearing_at(mine.land, stroke.level, view.to_picture(place))
    stroke.swept += sectors_between(stroke.start + stroke.swept, bearing)
  }
}

// The pointer has moved while it's down, too far for a tap. Returns false if that's no order.
pub fn Hand.drag_pointer(edit self, mine: Mine, view: Viewpoint, place: Vec2) -> Bool {
  if copy @grip is :pressing(press) { @begin_drag(mine, view, press) }
  if @grip is :free { @give_up() } else { @move_pointer(mine, view, place) }
  @grip is not :free
}

// A drag carries a shovel that it begins on, and draws a ramp from anywhere else in the pit.
fn Hand.begin_drag(edit self, mine: Mine, view: Viewpoint, press: Press) {
  claim if press.shovel is some(id) { identical(@grip, :dragging(press)) and @held == :shovel(id) }

  if press.shovel is some(id) {
    (@grip, @held) = (:dragging(press), :shovel(id))
  } else if Stroke.from(mine, view.to_picture(press.place)) is some(stroke) {
    (@grip, @held) = (:dragging(press), :ramp(stroke))
  } else {
    @grip = :free
  }
}

// The pointer has been lifted at `place`, without having been dragged.
pub fn Hand.tap(edit self, edit mine: Mine, view: Viewpoint, time: F32, place: Vec2) -> Outcome? {
  :pressing(press) = replace(edit @grip, :free) else return none
  target: Aim = match press.shovel {
    some(id) if mine.works.roster.post(id) is none => return none
    some(id) => :shovel(id)
    none => try aim_at(mine, Sight.of(view, time, place))
  }

  act_on(edit mine, target)
}

// The pointer has been lifted, and it wasn't a tap.
pub fn Hand.lift_pointer(edit self, edit mine: Mine, view: Viewpoint, time: F32) -> Outcome? {
  began_on_shovel = replace(edit @grip, :free) is :dragging(press) and press.shovel is not none
  match (copy @held, began_on_shovel) {
    (:shovel(id), true) => @put_down(edit mine, id, @landing(mine, view, time))
    (:ramp(stroke), false) => @build(edit mine, stroke)
    else => none
  }
}

// ## The keys

// The first key only shows the cursor, so that nothing is changed unseen.
pub fn Hand.press_key(edit self, edit mine: Mine, key: Key) -> Outcome? {
  if mine.is_closed() { return none }
  cursor = copy @cursor else {
    // The keys don't take over from a pointer that's carrying a shovel.
    if @held is not :shovel(_) { (@held, @cursor) = (:nothing, first_cursor) }
    return none
  }

  floor = min(mine.works.stock.pit.depth(), layer_count - 1)
  match (key, copy @held) {
    (:clockwise, _) => @step_round(cursor, 1)
    (:counterclockwise, _) => @step_round(cursor, -1)
    (:up, :nothing | :shovel(_)) => @cursor = Spot { ..cursor, level: max(cursor.level - 1, 0) }
    (:down, :nothing | :shovel(_)) => @cursor = Spot {
      ..cursor,
      level: min(cursor.level + 1, floor),
    }
    (:tap, :nothing) => return act_on(edit mine, try aim_at_spot(mine, cursor))
    (:draw, :nothing) => @held = :ramp(Stroke { level: cursor.level, start: F32(cursor.sector) })
    (:carry, :nothing) => if aim_at_spot(mine, cursor) is some(:shovel(id)) { @held = :shovel(id) }
    (:tap | :draw, :ramp(stroke)) => return @build(edit mine, stroke)
    (:tap | :carry, :shovel(id)) => return @put_down(edit mine, id, cursor)
    (:up | :down | :carry, :ramp(_)) | (:draw, :shovel(_)) => {}
  }

  none
}

fn Hand.step_round(edit self, from: Spot, step: Int) {
  @cursor = Spot { ..from, sector: turned(from.sector, step) }
  if edit @held is :ramp(stroke) { stroke.swept += F32(step) }
}

// ## What either does to the mine

// A stroke keeps to the wall where it begins, so it needn't be drawn neatly. It's none if there's
// no wall at this point of the picture.
fn Stroke.from(mine: Mine, point: Vec2) -> Stroke? {
  if mine.is_closed() { return none }
  level = try layer_at(mine.land, point)
  Stroke { level, start: bearing_at(mine.land, level, point) }
}

fn Stroke.ramp(self, mine: Mine) -> Ramp? {
  turn = try Turn.of(@swept.round().to_int_clamped(-longest_turn, longest_turn))
  Ramp.along(mine.works.stock.pit, @level, sector_at(@start), turn)
}

fn Hand.build(edit self, edit mine: Mine, stroke: Stroke) -> Outcome {
  @held = :nothing
  ramp = stroke.ramp(mine) else return :too_short
  if mine.works.roads.open(ramp) { :built(ramp) } else { :blocked }
}

fn Hand.put_down(edit self, edit mine: Mine, shovel: Int, landing: Spot?) -> Outcome? {
  @held = :nothing
  if mine.works.roster.post(shovel) is none { return none }
  to = try landing
  mine.move_shovel(shovel, to.level, to.sector)
  :moved(to.level)
}

fn act_on(edit mine: Mine, aim: Aim) -> Outcome {
  match aim {
    :layer(level, sector) => if mine.works.roster.place(level, sector) {
      :placed(level)
    } else {
      :none_left
    }
    :shovel(id) => {
      mine.works.roster.remove(id)
      :removed
    }
    :ramp(ramp) => {
      mine.works.roads.close(ramp)
      :closed(ramp)
    }
    :pile(level) => :looked_at_pile(level)
  }
}
