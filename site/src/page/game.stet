// The page's state. It runs the world, draws it on each frame, and takes the player's orders.
import browser
import gpu
import graphics
import shading { Vec2, vec2 }
import extra/gestures
import widgets/dialog
import widgets/toasts
import ../play/hand { Key, Outcome }
import ../play/viewpoint { Focus }
import ../rules/geology { Grade }
import ../world { Drag, World }
import ./report { Report }
import ./words

// The figures are brought up to date this often, in milliseconds.
const report_interval = 250.0

var world = World(vec2(1280, 640))
var screen: HTMLCanvasElement? = none
pub var has_gpu: Bool? = none
pub var figures = Report.of(@world.mine)
pub var hint: Text = words.instructions
pub var focus = Focus.whole_mine
pub var speed = 1
var speed_before_pause = 1
pub var has_foreman = true

pub fn show_on(canvas: HTMLCanvasElement) { @screen = canvas }

pub fn set_speed(speed: Int) {
  @speed = speed
  if speed > 0 { @speed_before_pause = speed }
}

pub fn toggle_pause() {
  set_speed(if @speed == 0 { @speed_before_pause } else { 0 })
}

pub fn set_target(target: Grade) {
  @world.set_target(target)
  refresh()
}

pub fn set_stockpiles(is_on: Bool) {
  @world.set_stockpiles(is_on)
  refresh()
}

pub fn set_fleet(trucks: Int) {
  @world.set_fleet(trucks)
  refresh()
}

pub fn set_foreman(is_on_duty: Bool) {
  (@has_foreman, @world.foreman.is_on_duty) = (is_on_duty, is_on_duty)
}

pub action start_over() {
  skip if running

  is_sure = await dialog.confirm(
    "Start a new mine?",
    detail: "This one will be lost, with its ramps and shovels.",
    accept: "Start a new one",
    decline: "Keep this one",
    is_destructive: true,
  )
  if not is_sure { return }

  // An Undo that was still on offer would build one of the old mine's ramps in the new one.
  announce.stop()
  @world = World(vec2(1280, 640))
  set_foreman(true)
  refresh()
}

// Places here are in pixels from the canvas's top left corner.
pub fn point_at(place: Vec2) {
  @world.point_at(place)
  refresh_hint()
}

pub fn let_go() { @world.let_go() }

pub fn press_at(place: Vec2) { @world.press_at(place) }

pub fn release() { @world.release() }

pub fn begin_drag() -> Drag? { @world.begin_drag() }

pub fn end_stroke() {
  if @world.end_stroke() is some(outcome) { announce(outcome) }
}

pub fn put_down() {
  if @world.put_down() is some(outcome) { announce(outcome) } else { refresh_hint() }
}

pub fn tap(place: Vec2) {
  if @world.tap(place) is some(outcome) { announce(outcome) }
}

pub fn press(key: Key) {
  if @world.press(key) is some(outcome) { announce(outcome) } else { refresh() }
}

pub fn put_away_cursor() {
  let_go()
  refresh()
}

pub fn move_view(motion: gestures.Motion) {
  (place, shift) = (vec2(F32(motion.x), F32(motion.y)), vec2(F32(motion.dx), F32(motion.dy)))
  @world.move_view(place, shift, F32(motion.scale))
  refresh()
}

// The arrows, + and - move the view.
pub fn move_view_by_key(event: KeyEvent) {
  window = @world.view.window
  if gestures.key(event, F64(window.x), F64(window.y)) is some(motion) { move_view(motion) }
}

pub fn zoom(scale: F64) {
  middle = @world.view.window / 2
  move_view(gestures.Motion { x: F64(middle.x), y: F64(middle.y), scale })
}

pub fn toggle_ride() {
  if @focus is :truck(_) { @world.view.focus = :whole_mine } else { @world.ride_along() }
  refresh()
}

// A ramp is easy to close by mistake, so that can be undone.
action announce(outcome: Outcome) {
  overlap if running

  refresh()
  news = words.news_of(@world.mine, outcome) else return
  :closed(ramp) = outcome else return toasts.show(news)
  if await toasts.show_with_button(news, "Undo") and not @world.reopen(ramp) {
    toasts.show(words.in_the_way)
  }
}

fn refresh() {
  @figures = Report.of(@world.mine)
  @focus = @world.view.focus
  refresh_hint()
}

fn refresh_hint() {
  @hint = words.hint(@world.mine, @world.intent(), @focus, @world.is_keyed())
}

// A browser may take its GPU away, as after a long sleep, and then have none for a while.
task find_gpu {
  loop {
    @has_gpu = await gpu.start()
    if @has_gpu == true {
      await gpu.lost()
      @has_gpu = none
    }

    await sleep(2s)
  }
}

// Nothing of the world is kept on the GPU, so it carries on if that's lost.
task play {
  run while @screen is some(canvas)

  var last_frame = await Window.next_frame(), last_report = 0.0
  loop {
    now = await Window.next_frame()

    // A hidden tab gets no frames, so the gap is limited.
    seconds = F32(min(now - last_frame, 250.0) / 1000.0)
    last_frame = now
    @world.resize(size_of(canvas))
    for job in @world.advance(seconds, @speed) {
      if words.news_of_job(job) is some(news) { toasts.show(news) }
    }

    if now - last_report >= report_interval {
      last_report = now
      refresh()
    } else {
      // The picture moves beneath the pointer, which may be pressed or let go after any frame.
      refresh_hint()
    }

    if @has_gpu == true {
      graphics.resize_to_display(canvas)
      @world.draw(canvas)
    }
  }
}

fn size_of(canvas: HTMLCanvasElement) -> Vec2 {
  vec2(F32(max(canvas.client_width, 1)), F32(max(canvas.client_height, 1)))
}
