// The picture, and the pointer's way into it.
import browser
import shading { Vec2, vec2 }
import extra/gestures
import ./game

fn place_of(event: PointerEvent) -> Vec2 { vec2(F32(event.x), F32(event.y)) }

pub view Stage() {
  var pointers = gestures.Pointers.new()

  // Where the pointer went down, until it has moved far enough to be a drag.
  var pressed_at: Vec2? = none

  fn press(event: PointerEvent) {
    @pointers.press(event)
    @pressed_at = if @pointers.count() == 1 and event.button == 0 { place_of(event) } else { none }
    game.let_go()
  }

  fn move(event: PointerEvent) {
    if @pointers.move(event) is not none and @pressed_at.take() is some(start) {
      game.begin_stroke(start)
    }

    game.point_at(place_of(event))
  }

  fn lift(event: PointerEvent) {
    if @pointers.lift(event) and event.button == 0 {
      game.tap(place_of(event))
    } else {
      game.end_stroke()
    }

    if event.touch { game.let_go() }
  }

  <div class="stage">
    <canvas
      role="img"
      aria-label="An open mine with striped terraces, two waste heaps and a crusher."
      on.mount={game.show_on(element)}
      on.pointerdown={press(event)}
      on.pointermove={move(event)}
      on.pointerup={lift(event)}
      on.pointercancel={
        @pointers.cancel(event)
        game.let_go()
      }
      on.pointerleave={game.let_go()}
    ></canvas>
    <header>
      <h1>"Trucks in the Striped Pit"</h1>
      <p id="hint">{game.hint}</p>
    </header>
    if game.has_gpu == false {
      <p class="notice">"The picture needs a browser that has WebGPU."</p>
    }
  </div>
}
