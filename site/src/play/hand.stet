// What the player does to the mine. A tap places or removes something, and a drag draws a ramp.
import shading { Vec2, modulo }
import ../land/ring { sector_at }
import ../mine/mine { Mine }
import ../rules/compass { sector_count }
import ../rules/geology { Level }
import ../rules/ramps { Ramp, Turn, longest_turn }
import ./aim { Aim, aim_at, bearing_at, layer_at }

// A ramp that's being drawn. It has swept this many sectors from the bearing where it began.
data Stroke { level: Level, start: F32, swept: F32 = 0 }

pub type Hand { stroke: Stroke? = none }

pub type Outcome =
  | placed(Level)
  | none_left
  | removed
  | built(Ramp)
  | too_short
  | blocked
  | closed(Ramp)

// What the hand is about to do.
pub type Intent = tap(Aim) | draw(Ramp, is_clear: Bool) | begin_drawing

pub fn Hand.new() -> Hand { Hand {} }

pub fn Hand.leave(edit self) { @stroke = none }

pub fn Hand.move_to(edit self, mine: Mine, point: Vec2) {
  if edit @stroke is some(stroke) {
    // Adding up small moves lets a stroke pass due west, where bearings start again.
    half = F32(sector_count / 2)
    moved = bearing_at(mine.land, stroke.level, point) - (stroke.start + stroke.swept)
    stroke.swept += modulo(moved + half, 2 * half) - half
  }
}

// A stroke keeps to the wall where it begins, so it needn't be drawn neatly. Returns false if
// there's no wall there.
pub fn Hand.begin_stroke(edit self, mine: Mine, point: Vec2) -> ignorable Bool {
  if mine.is_closed() { return false }
  level = layer_at(mine.land, point) else return false
  @stroke = Stroke { level, start: bearing_at(mine.land, level, point) }
  true
}

fn Stroke.ramp(self, mine: Mine) -> Ramp? {
  turn = try Turn.of(@swept.round().to_int_clamped(-longest_turn, longest_turn))
  Ramp.along(mine.works.stock.pit, @level, sector_at(@start), turn)
}

// `point` is where the pointer is in the picture, if it's there at all.
pub fn Hand.intent(self, mine: Mine, point: Vec2?) -> Intent? {
  stroke = @stroke else return :tap(try aim_at(mine, try point))
  ramp = stroke.ramp(mine) else return :begin_drawing
  :draw(ramp, mine.works.roads.has_room_for(ramp))
}

pub fn Hand.end_stroke(edit self, edit mine: Mine) -> Outcome? {
  stroke = try @stroke.take()
  ramp = stroke.ramp(mine) else return :too_short
  if mine.works.roads.open(ramp) { :built(ramp) } else { :blocked }
}

pub fn tap(edit mine: Mine, point: Vec2) -> Outcome? {
  match try aim_at(mine, point) {
    :layer(level, sector) => if mine.works.place_shovel(level, sector) {
      :placed(level)
    } else {
      :none_left
    }
    :shovel(id) => {
      mine.works.remove_shovel(id)
      :removed
    }
    :ramp(ramp) => {
      mine.works.roads.close(ramp)
      :closed(ramp)
    }
  }
}
