// The page's state. It runs the world, draws it on each frame, and takes the player's orders.
import browser
import gpu
import graphics
import shading { Vec2, vec2 }
import extra/gestures
import widgets/dialog
import widgets/toasts
import ../play/hand { Key, Outcome }
import ../rules/geology { Grade }
import ../world { World }
import ./report { Report }
import ./words

// In milliseconds.
const report_interval = 250.0

var world = World(vec2(1280, 640))
var screen: HTMLCanvasElement? = none
pub var has_gpu: Bool? = none
pub var speed = 1
var speed_before_pause = 1

pub live focus = @world.view.focus
pub live hint = words.hint(@world.mine, @world.intent(), @focus, @world.is_keyed())

// These take too long to work out on each frame, so they don't follow the world as the hint does.
// They're refreshed every `report_interval`, and at once by an order that changes the mine or the
// foreman.
pub var figures = Report.of(@world.mine, @world.foreman)

fn refresh_figures() { @figures = Report.of(@world.mine, @world.foreman) }

pub fn show_on(canvas: HTMLCanvasElement) { @screen = canvas }

pub fn set_speed(speed: Int) {
  @speed = speed
  if speed > 0 { @speed_before_pause = speed }
}

pub fn toggle_pause() {
  set_speed(if @speed == 0 { @speed_before_pause } else { 0 })
}

pub fn set_target(target: Grade) {
  @world.set_target(target)
  refresh_figures()
}

pub fn set_stockpiles(is_on: Bool) {
  @world.set_stockpiles(is_on)
  refresh_figures()
}

pub fn set_fleet(trucks: Int) {
  @world.set_fleet(trucks)
  refresh_figures()
}

pub fn set_foreman(is_on_duty: Bool) {
  @world.set_foreman(is_on_duty)
  refresh_figures()
}

pub action start_over() {
  skip if running

  is_sure = await dialog.confirm(
    "Start a new mine?",
    detail: "This one will be lost, with its ramps and shovels.",
    accept: "Start a new one",
    decline: "Keep this one",
    is_destructive: true,
  )
  if not is_sure { return }

  // An Undo that was still on offer would build one of the old mine's ramps in the new one.
  announce.stop()
  @world = World(vec2(1280, 640))
  refresh_figures()
}

// Places here are in pixels from the canvas's top left corner.
pub fn press_pointer(place: Vec2) { @world.press_pointer(place) }

pub fn cancel_pointer() { @world.cancel_pointer() }

pub fn move_pointer(place: Vec2) { @world.move_pointer(place) }

pub fn drag_pointer(motion: gestures.Motion) {
  (place, shift, scale) = parts_of(motion)
  @world.drag_pointer(place, shift, scale)
}

pub fn tap(place: Vec2) {
  if @world.tap(place) is some(outcome) { announce(outcome) }
}

pub fn lift_pointer() {
  if @world.lift_pointer() is some(outcome) { announce(outcome) }
}

pub fn press_key(key: Key) {
  if @world.press_key(key) is some(outcome) { announce(outcome) }
}

pub fn give_up() { @world.give_up() }

pub fn move_view(motion: gestures.Motion) {
  (place, shift, scale) = parts_of(motion)
  @world.move_view(place, shift, scale)
}

fn parts_of(motion: gestures.Motion) -> (Vec2, Vec2, F32) {
  (vec2(F32(motion.x), F32(motion.y)), vec2(F32(motion.dx), F32(motion.dy)), F32(motion.scale))
}

// The arrows, + and - move the view.
pub fn move_view_by_key(event: KeyEvent) {
  window = @world.view.window
  if gestures.key(event, F64(window.x), F64(window.y)) is some(motion) { move_view(motion) }
}

pub fn zoom(scale: F64) {
  middle = @world.view.window / 2
  move_view(gestures.Motion { x: F64(middle.x), y: F64(middle.y), scale })
}

pub fn toggle_ride() {
  if @focus is :truck(_) { @world.view.focus = :whole_mine } else { @world.ride_along() }
}

// A ramp is easy to close by mistake, so that can be undone.
action announce(outcome: Outcome) {
  overlap if running

  refresh_figures()
  news = words.news_of(@world.mine, outcome) else return
  :closed(ramp) = outcome else return toasts.show(news)
  if not await toasts.show_with_button(news, "Undo") { return }
  if @world.reopen(ramp) { refresh_figures() } else { toasts.show(words.in_the_way) }
}

// A browser may take its GPU away, as after a long sleep, and then have none for a while.
task find_gpu {
  loop {
    @has_gpu = await gpu.start()
    if @has_gpu == true {
      await gpu.lost()
      @has_gpu = none
    }

    await sleep(2s)
  }
}

// Nothing of the world is kept on the GPU, so it carries on if that's lost.
task play {
  run while @screen is some(canvas)

  var last_frame = await Window.next_frame(), last_report = 0.0
  loop {
    now = await Window.next_frame()

    // A hidden tab gets no frames, so the gap is limited.
    seconds = F32(min(now - last_frame, 250.0) / 1000.0)
    last_frame = now
    @world.resize(size_of(canvas))
    for job in @world.advance(seconds, @speed) {
      if words.news_of_job(job) is some(news) { toasts.show(news) }
    }

    if now - last_report >= report_interval {
      last_report = now
      refresh_figures()
    }

    if @has_gpu == true {
      graphics.resize_to_display(canvas)
      @world.draw(canvas)
    }
  }
}

fn size_of(canvas: HTMLCanvasElement) -> Vec2 {
  vec2(F32(max(canvas.client_width, 1)), F32(max(canvas.client_height, 1)))
}
