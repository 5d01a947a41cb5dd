// Which part of the mine the window shows. Places in the window are in CSS pixels.
import shading { Camera2d, Vec2, Vec3, clamp, exp, vec2 }
import ../land/land { Land, plain_index, tier_index }
import ../land/layout
import ../mine/mine { Mine }
import ../picture/lens { Lens, project }
import ../rules/stock { TruckId, truck_count }

const closest_scale: F32 = 12

// Riding along shows about this many meters from the top of the window to the bottom.
const riding_height: F32 = 130

// A view that's free stays where the player has put it.
pub type Focus = whole_mine | free | truck(TruckId)

pub type Viewpoint {
  pub readonly lens: Lens,
  pub readonly window: Vec2,
  pub focus: Focus = :whole_mine,
}

pub fn Viewpoint.new(land: Land, window: Vec2) -> Viewpoint {
  Viewpoint { lens: overview(land, window), window }
}

pub fn Viewpoint.resize(edit self, land: Land, window: Vec2) {
  if window != @window and @focus == :whole_mine { @lens = overview(land, window) }
  @window = window
}

// Glides toward whatever it's focused on.
pub fn Viewpoint.follow(edit self, mine: Mine, seconds: F32, speed: Int) {
  match @focus {
    :whole_mine => @lens.approach(overview(mine.land, @window), 1 - exp(-3 * seconds))
    :free => {}
    :truck(id) => {
      scale = min(min(@window.x, @window.y) / riding_height, closest_scale)
      @lens.approach(
        Lens { center: project(mine.trucks[id].drive.at), scale },
        1 - exp(-2.5 * seconds * F32(max(speed, 1))),
      )
      if mine.trucks[id].duty is :in_garage { @focus = :whole_mine }
    }
  }
}

// Drags the picture by `shift` and zooms it about `place`. Zooming all the way out shows the whole
// mine.
pub fn Viewpoint.move(edit self, land: Land, place: Vec2, shift: Vec2, zoom: F32) {
  widest = overview(land, @window).scale
  held = @to_picture(place - shift)
  @lens.scale = clamp(@lens.scale * zoom, min(widest, closest_scale), closest_scale)
  center = held - (place - @window / 2) / @lens.scale
  (low, high) = bounds(land)
  @lens.center = center.max(low).min(high)
  @focus = if zoom < 1 and @lens.scale <= widest { :whole_mine } else { :free }
}

// Picks a truck that has just set off, and has a long way to go.
pub fn Viewpoint.ride_along(edit self, mine: Mine) {
  ids = List
    .filled_by(truck_count, id => TruckId(id))
    .filter(id => mine.trucks[id].duty is not :in_garage)
  chosen =
    ids.max_by(id => F32(mine.trucks[id].trip()?.level else 0) * 4 - mine.trucks[id].seconds_out)
  if chosen is some(id) { @focus = :truck(id) }
}

pub fn Viewpoint.camera(self) -> Camera2d {
  Camera2d { top_left: @to_picture(Vec2.zero()), size: @window / @lens.scale }
}

pub fn Viewpoint.to_picture(self, place: Vec2) -> Vec2 {
  (place - @window / 2) / @lens.scale + @lens.center
}

pub fn Viewpoint.has_in_window(self, place: Vec2) -> Bool {
  0 <= place.x <= @window.x and 0 <= place.y <= @window.y
}

fn overview(land: Land, window: Vec2) -> Lens {
  (low, high) = bounds(land)
  Lens.fitting(low, high, window)
}

// The corners of the part of the picture that has the pit, both heaps and the piles in it.
fn bounds(land: Land) -> (Vec2, Vec2) {
  var low = vec2(0, 0), high = vec2(layout.last_pile.x + layout.pile_radius + 10, 0)
  for index in [plain_index, tier_index(0, 0), tier_index(1, 0)] {
    ring = land.rings[index]
    radius = ring.mean_radius() * 1.06 + 20
    low = low.min(project(Vec3.of(ring.center - radius, ring.top)))
    high = high.max(project(Vec3.of(ring.center + radius, 0)))
  }

  (low, high)
}
