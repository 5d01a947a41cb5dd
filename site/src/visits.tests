// Helpers for any test that opens the page: to give it orders, read it and look at its picture.
import shading { Rgb, Vec2, Vec3, vec2 }
import test_tabs { BrowserTab, css, open_blank_tab, wait }
import ./rules/stock { Tonnage }
import ./samples { pixel_of }
import ./world { World }

// A tab, and a copy of the world that it opens with, which says where things ought to be drawn.
pub data Visit { tab: BrowserTab, twin: World }

// The software GPU is slow, so nothing is drawn until `draw` is called.
pub fn open(width: Int = 900, height: Int = 600, is_phone: Bool = false) -> Visit {
  tab = open_blank_tab()
  tab.add_gpu()
  if is_phone { tab.add_touch_screen() }
  tab.resize(width, height)
  tab.set_gpu_drawing(false)
  tab.visit("/")
  canvas = tab.bounding_box(css("canvas"))
  Visit { tab, twin: World(vec2(F32(canvas.width), F32(canvas.height))) }
}

pub fn open_paused(width: Int = 1280, height: Int = 800, is_phone: Bool = false) -> Visit {
  visit = open(width, height, is_phone: is_phone)
  visit.tab.press("p")
  visit
}

// Lets a long time pass cheaply, with few frames and no GPU to send them to.
pub fn Visit.skip(self, time: Duration) {
  @tab.lose_gpu(missing_for: time - 3s)
  @tab.set_frame_rate(4)
  wait(time - 250ms)
  @tab.set_frame_rate(60)
  wait(250ms)
}

// ## Giving orders

pub fn Visit.point_at(self, place: Vec3) { @point_at_pixel(pixel_of(@twin, place)) }

pub fn Visit.point_at_pixel(self, at: Vec2) { @tab.point_at(css("canvas"), F64(at.x), F64(at.y)) }

// Presses the mouse at the first pixel and moves it by the others, but doesn't let go.
pub fn Visit.hold_pixels(self, pixels: [Vec2]) {
  @point_at_pixel(pixels[0])
  @tab.pointer_down()
  for at in pixels[1..] { @point_at_pixel(at) }
}

pub fn Visit.hold(self, places: [Vec3]) { @hold_pixels(places.map(at => pixel_of(@twin, at))) }

pub fn Visit.drag_pixels(self, pixels: [Vec2]) {
  @hold_pixels(pixels)
  @tab.pointer_up()
}

pub fn Visit.click_pixel(self, at: Vec2) { @drag_pixels([at]) }

pub fn Visit.drag(self, places: [Vec3]) { @drag_pixels(places.map(at => pixel_of(@twin, at))) }

pub fn Visit.click(self, place: Vec3) { @drag([place]) }

// Presses the key for each letter in turn.
pub fn Visit.press_keys(self, letters: Str) {
  for letter in letters.chars { @tab.press("{letter}") }
}

pub fn Visit.start_over(self) {
  @tab.click("Start over")
  @tab.click("Start a new one")
}

// ## Reading the page

pub fn Visit.text_of(self, selector: Str) -> Text { @tab.texts(css(selector)).join("") }

pub fn Visit.hint(self) -> Text { @text_of("#hint") }

// This leaves out the buttons that close them.
pub fn Visit.messages(self) -> Text { @text_of(".toast").replace(" ×", "") }

// The digits of a figure, so that "24,280" is 24280 and "0.70%" is 70. It's none for a word.
pub fn number_in(figure: Str) -> Int? {
  figure.replace(",", "").replace("%", "").replace(".", "").to_int()
}

pub fn Visit.numbers(self, selector: Str) -> List<Int> {
  @tab.texts(css(selector)).filter_map(figure => number_in(figure))
}

pub fn Visit.ledger(self) -> Tonnage {
  [in_trucks, in_heaps, in_piles, crushed, dug] =
    @numbers(".ledger dd") else panic("there are five")
  Tonnage { dug, in_trucks, in_heaps, in_piles, crushed }
}

// The cells of each of the board's rows, without the badge on the shovel that's next.
pub fn Visit.board(self) -> List<List<Text>> {
  wait(300ms)
  @tab.click("Dispatch")
  cells = @tab.texts(css(".board tbody tr > *")).map(cell => Text(cell.replace("next", "").trim()))
  @tab.click("Close")
  wait(500ms)
  List.filled_by(cells.size / 5, row => List.filled_by(5, column => cells[row * 5 + column]))
}

// The layer of each of the board's rows.
pub fn Visit.shovels(self) -> List<Text> { @board().map(row => row[0]) }

pub fn Visit.shovels_on(self, layer: Str) -> Int { @shovels().count(name => name == layer) }

// ## Looking at the picture

pub fn Visit.draw(self) {
  @tab.set_gpu_drawing(true)
  wait(34ms)
  @tab.set_gpu_drawing(false)
}

// The color where a place was last drawn, with channels from 0.0 to 1.0 as in CSS.
pub fn Visit.color_at(self, place: Vec3) -> Rgb { @color_at_pixel(pixel_of(@twin, place)) }

pub fn Visit.color_at_pixel(self, at: Vec2) -> Rgb {
  seen = @tab.color_at(css("canvas"), F64(at.x), F64(at.y))
  shading.rgb(F32(seen.r), F32(seen.g), F32(seen.b)) / 255
}

// Light and shade change how bright a color is, but hardly change its proportions.
pub fn looks_like(seen: Rgb, paint: Rgb) -> Bool {
  (a, b) = (proportions(seen), proportions(paint.to_srgb()))
  (a - b).length() < 0.09
}

fn proportions(color: Rgb) -> Vec3 {
  shading.vec3(color.r, color.g, color.b) / max(color.r + color.g + color.b, 0.01)
}

pub fn Visit.shows(self, place: Vec3, paint: Rgb) -> Bool { looks_like(@color_at(place), paint) }
