// Helpers for tests that open the page and look at its picture.
import shading { Rgb, Vec2, Vec3, srgb, vec2 }
import test_tabs { BrowserTab, css, open_blank_tab, wait }
import ./samples { pixel_of }
import ./world { World }

// A tab, and a copy of the world that it opens with, which says where things ought to be drawn.
pub data Visit { tab: BrowserTab, twin: World }

// The software GPU is slow, so nothing is drawn until `draw` is called.
pub fn open(width: Int = 900, height: Int = 600, is_phone: Bool = false) -> Visit {
  tab = open_blank_tab()
  tab.add_gpu()
  if is_phone { tab.add_touch_screen() }
  tab.resize(width, height)
  tab.set_gpu_drawing(false)
  tab.visit("/")
  canvas = tab.bounding_box(css("canvas"))
  Visit { tab, twin: World(vec2(F32(canvas.width), F32(canvas.height))) }
}

pub fn Visit.draw(self) {
  @tab.set_gpu_drawing(true)
  wait(34ms)
  @tab.set_gpu_drawing(false)
}

// The color where a place was last drawn, with channels from 0.0 to 1.0 as in CSS.
pub fn Visit.color_at(self, place: Vec3) -> Rgb { @color_at_pixel(pixel_of(@twin, place)) }

pub fn Visit.color_at_pixel(self, at: Vec2) -> Rgb {
  seen = @tab.color_at(css("canvas"), F64(at.x), F64(at.y))
  shading.rgb(F32(seen.r), F32(seen.g), F32(seen.b)) / 255
}

// Light and shade change how bright a color is, but hardly change its proportions.
pub fn looks_like(seen: Rgb, paint: Rgb) -> Bool {
  (a, b) = (proportions(seen), proportions(paint.to_srgb()))
  (a - b).length() < 0.09
}

fn proportions(color: Rgb) -> Vec3 {
  shading.vec3(color.r, color.g, color.b) / max(color.r + color.g + color.b, 0.01)
}

pub fn Visit.shows(self, place: Vec3, paint: Rgb) -> Bool { looks_like(@color_at(place), paint) }

pub fn Visit.point_at(self, place: Vec3) {
  at = pixel_of(@twin, place)
  @tab.point_at(css("canvas"), F64(at.x), F64(at.y))
}

pub fn Visit.tap(self, place: Vec3) {
  @point_at(place)
  @tab.pointer_down()
  @tab.pointer_up()
}

// Lets a long time pass cheaply, with few frames and no GPU to send them to.
pub fn Visit.skip(self, time: Duration) {
  @tab.lose_gpu(missing_for: time - 3s)
  @tab.set_frame_rate(4)
  wait(time - 250ms)
  @tab.set_frame_rate(60)
  wait(250ms)
}
