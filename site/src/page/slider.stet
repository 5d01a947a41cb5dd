// The browser's own slider is set as soon as a finger lands on it, before it's known whether that
// finger has come to scroll. This one holds the value back until it's known that it hasn't.

// A browser won't scroll for a finger that has gone this many pixels more across than up or down.
const slide_pixels = 20.0

// `asked` is what the slider will be set to, if this turns out to be a tap or a slide.
type Touch = unsure(x: F64, y: F64, asked: Int?) | sliding | scrolling

pub view Slider(setting: Int, on.set: Int, ...input) {
  var touch: Touch? = none

  fn ask_for(value: Int) {
    match @touch {
      none | some(:sliding) => on.set(value)
      some(:unsure(x, y, _)) => @touch = :unsure(x, y, value)
      some(:scrolling) => {}
    }
  }

  fn press(event: PointerEvent) {
    @touch = if event.touch or event.pen { :unsure(event.x, event.y, none) } else { none }
  }

  fn move(event: PointerEvent) {
    some(:unsure(x, y, _)) = @touch else return
    if (event.x - x).abs() > (event.y - y).abs() + slide_pixels { stop_holding_back() }
  }

  fn stop_holding_back() {
    some(:unsure(_, _, asked)) = @touch else return
    @touch = :sliding
    if asked is some(value) { on.set(value) }
  }

  <input
    ...
    type="range"
    value={setting}
    on.input={ask_for(value)}
    on.pointerdown={press(event)}
    on.pointermove={move(event)}
    on.pointerup={stop_holding_back()}
    on.pointercancel={@touch = :scrolling}
    // A finger that lands during a scroll sends no pointer events.
    on.touchstart={if @touch is none { @touch = :scrolling }}
    on.touchend={@touch = none}
    on.touchcancel={@touch = none}
  />
}
