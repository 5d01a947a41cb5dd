// The picture, and the pointer's way into it. What the pointer then does is all in play/hand.stet.
import browser
import shading { Vec2, vec2 }
import extra/gestures
import extra/zoomable/buttons
import ./game

fn place_of(event: PointerEvent) -> Vec2 { vec2(F32(event.x), F32(event.y)) }

// Its children are the buttons in its corner.
pub view Stage(children: view()) {
  var pointers = gestures.Pointers.new()

  fn press(event: PointerEvent) {
    @pointers.press(event)

    // A browser also sends here a touch that lands just inside the panel, where it's no order.
    if @pointers.count() == 1 and event.button == 0 and event.y < event.height {
      game.press_pointer(place_of(event))
    } else {
      game.cancel_pointer()
    }
  }

  fn move(event: PointerEvent) {
    match @pointers.move(event) {
      some(motion) => game.drag_pointer(motion)
      none => game.move_pointer(place_of(event))
    }
  }

  fn lift(event: PointerEvent) {
    is_tap = @pointers.lift(event) and event.button == 0
    if is_tap { game.tap(place_of(event)) } else { game.lift_pointer() }

    // A finger points at nothing once it's lifted.
    if event.touch { game.give_up() }
  }

  <div class="stage">
    <canvas
      role="img"
      aria-label="An open mine with striped terraces, two waste heaps, a crusher and four stockpiles."
      tabindex="0"
      on.keydown={game.move_view_by_key(event)}
      on.mount={game.show_on(element)}
      on.pointerdown={press(event)}
      on.pointermove={move(event)}
      on.pointerup={lift(event)}
      on.pointercancel={
        @pointers.cancel(event)
        game.cancel_pointer()
      }
      on.pointerleave={game.give_up()}
      on.wheel.prevent={game.move_view(gestures.wheel(event, always_zooms: true))}
      on.contextmenu.prevent={}
    ></canvas>
    <header>
      <h1>"Trucks in the Striped Pit"</h1>
      <p id="hint">{game.hint}</p>
    </header>
    <div class="corners">
      <div class="extras">children()</div>
      <buttons.Buttons
        can_zoom_in={true}
        can_zoom_out={game.focus != :whole_mine}
        on.zoom={game.zoom(value)}
      />
    </div>
    if game.has_gpu == false {
      <p class="notice">"The picture needs a browser that has WebGPU."</p>
    }
  </div>
}
