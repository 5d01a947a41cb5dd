// What the player does to the mine. A tap places or removes something, and a drag draws a ramp or
// carries a shovel. The keys can do the same, with a cursor.
import shading { Vec2, modulo }
import ../land/ring { sector_at }
import ../mine/mine { Mine }
import ../rules/compass { sector_count, turned }
import ../rules/geology { Level, layer_count }
import ../rules/ramps { Ramp, Turn, longest_turn }
import ./aim { Aim, Cursor, Sight, aim_at, bearing_at, landing_at, layer_at }

// A ramp that's being drawn. It has swept this many sectors from the bearing where it began.
data Stroke { level: Level, start: F32, swept: F32 = 0 }

// There's only a cursor while the keys are in use. `carried` is the id of a shovel that has been
// picked up, which the mine knows nothing of until it's put down.
pub type Hand {
  stroke: Stroke? = none,
  pub readonly carried: Int? = none,
  pub readonly cursor: Cursor? = none,
}

// This is on the far wall, in full view.
const first_cursor = Cursor { level: 0, sector: 30 }

// `draw` begins a ramp, and then finishes it. `carry` picks up a shovel, and then puts it down.
pub type Key = clockwise | counterclockwise | up | down | tap | draw | carry

pub type Outcome =
  | placed(Level)
  | none_left
  | removed
  | moved(Level)
  | built(Ramp)
  | too_short
  | blocked
  | closed(Ramp)
  | looked_at_pile(Level)

// What the hand is about to do. It's `empty_handed` if the shovel that it picked up has been
// retired.
pub type Intent =
  | tap(Aim)
  | draw(Ramp, is_clear: Bool)
  | begin_drawing
  | carry(shovel: Int, to: Cursor?)
  | empty_handed

pub fn Hand.new() -> Hand { Hand {} }

pub fn Hand.leave(edit self) { (@stroke, @carried, @cursor) = (none, none, none) }

pub fn Hand.move_to(edit self, mine: Mine, point: Vec2) {
  if @cursor is not none { @leave() }
  if edit @stroke is some(stroke) {
    // Adding up small moves lets a stroke pass due west, where bearings start again.
    half = F32(sector_count / 2)
    moved = bearing_at(mine.land, stroke.level, point) - (stroke.start + stroke.swept)
    stroke.swept += modulo(moved + half, 2 * half) - half
  }
}

// A stroke keeps to the wall where it begins, so it needn't be drawn neatly. Returns false if
// there's no wall there.
pub fn Hand.begin_stroke(edit self, mine: Mine, point: Vec2) -> ignorable Bool {
  if mine.is_closed() { return false }
  level = layer_at(mine.land, point) else return false
  @stroke = Stroke { level, start: bearing_at(mine.land, level, point) }
  true
}

fn Stroke.ramp(self, mine: Mine) -> Ramp? {
  turn = try Turn.of(@swept.round().to_int_clamped(-longest_turn, longest_turn))
  Ramp.along(mine.works.stock.pit, @level, sector_at(@start), turn)
}

// `sight` is where the pointer is in the picture, if it's there at all.
pub fn Hand.intent(self, mine: Mine, sight: Sight?) -> Intent? {
  if @carried is some(id) {
    if mine.works.post(id) is none { return :empty_handed }
    if @cursor is some(cursor) { return :carry(id, cursor) }
    return :carry(id, if sight is some(at) { landing_at(mine, at) } else { none })
  }

  stroke = @stroke else {
    if @cursor is some(cursor) { return :tap(try cursor.aim(mine)) }
    return :tap(try aim_at(mine, try sight))
  }

  ramp = stroke.ramp(mine) else return :begin_drawing
  :draw(ramp, mine.works.roads.has_room_for(ramp))
}

pub fn Hand.end_stroke(edit self, edit mine: Mine) -> Outcome? {
  stroke = try @stroke.take()
  ramp = stroke.ramp(mine) else return :too_short
  if mine.works.roads.open(ramp) { :built(ramp) } else { :blocked }
}

pub fn Hand.pick_up(edit self, shovel: Int) { (@stroke, @carried) = (none, shovel) }

// It goes by the hand's intent, so that it does just what the hint and the marker showed.
pub fn Hand.put_down(edit self, edit mine: Mine, sight: Sight?) -> Outcome? {
  intent = @intent(mine, sight)
  @carried = none
  some(:carry(id, some(to))) = intent else return none
  mine.move_shovel(id, to.level, to.sector)
  :moved(to.level)
}

// The first press only shows the cursor, so that nothing is changed unseen.
pub fn Hand.press(edit self, edit mine: Mine, key: Key) -> Outcome? {
  if mine.is_closed() { return none }
  cursor = copy @cursor else {
    // The keys don't take over from a pointer that's carrying a shovel.
    if @carried is not none { return none }
    (@stroke, @cursor) = (none, first_cursor)
    return none
  }

  floor = min(mine.works.depth(), layer_count - 1)
  match key {
    :clockwise => @step_round(cursor, 1)
    :counterclockwise => @step_round(cursor, -1)
    :carry | :tap if @carried is not none => return @put_down(edit mine, none)
    :draw if @carried is not none => {}
    :draw | :tap if @stroke is not none => return @end_stroke(edit mine)
    :up | :down | :carry if @stroke is not none => {}
    :up => @cursor = Cursor { ..cursor, level: max(cursor.level - 1, 0) }
    :down => @cursor = Cursor { ..cursor, level: min(cursor.level + 1, floor) }
    :tap => return act_on(edit mine, try cursor.aim(mine))
    :draw => @stroke = Stroke { level: cursor.level, start: F32(cursor.sector) }
    :carry => if cursor.aim(mine) is some(:shovel(id)) { @pick_up(id) }
  }

  none
}

fn Hand.step_round(edit self, from: Cursor, step: Int) {
  @cursor = Cursor { ..from, sector: turned(from.sector, step) }
  if edit @stroke is some(stroke) { stroke.swept += F32(step) }
}

pub fn act_on(edit mine: Mine, aim: Aim) -> Outcome {
  match aim {
    :layer(level, sector) => if mine.works.place_shovel(level, sector) {
      :placed(level)
    } else {
      :none_left
    }
    :shovel(id) => {
      mine.works.remove_shovel(id)
      :removed
    }
    :ramp(ramp) => {
      mine.works.roads.close(ramp)
      :closed(ramp)
    }
    :pile(level) => :looked_at_pile(level)
  }
}
