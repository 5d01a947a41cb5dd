// The picture, and the pointer's way into it.
import browser
import shading { Vec2, vec2 }
import extra/gestures
import extra/zoomable/buttons
import ./game

fn place_of(event: PointerEvent) -> Vec2 { vec2(F32(event.x), F32(event.y)) }

type Drag = look | draw | carry

// Its children are the buttons in its corner.
pub view Stage(children: view()) {
  var pointers = gestures.Pointers.new()

  // Where the pointer went down, until it has moved far enough to be a drag.
  var pressed_at: Vec2? = none

  // The shovel that it went down on, which may have crawled away by the time that it's a drag.
  var pressed_shovel: Int? = none
  var drag = Drag.look

  fn press(event: PointerEvent) {
    @pointers.press(event)
    @pressed_at = if @pointers.count() == 1 and event.button == 0 { place_of(event) } else { none }
    @pressed_shovel = game.shovel_at(place_of(event))
    @drag = :look
    game.let_go()
  }

  // A drag carries a shovel that it begins on, and draws a ramp from anywhere else in the pit.
  // Otherwise it moves the view, as a pinch does.
  fn begin_drag(start: Vec2) -> Drag {
    shovel = @pressed_shovel else return if game.begin_stroke(start) { :draw } else { :look }
    game.pick_up(shovel)
    :carry
  }

  fn move(event: PointerEvent) {
    if @pointers.move(event) is some(motion) {
      if @pressed_at.take() is some(start) { @drag = begin_drag(start) }
      if @drag == :look {
        game.let_go()
        return game.move_view(motion)
      }
    }

    game.point_at(place_of(event))
  }

  fn lift(event: PointerEvent) {
    if @pointers.lift(event) and event.button == 0 {
      game.tap(place_of(event))
    } else if @drag == :carry {
      game.put_down()
    } else {
      game.end_stroke()
    }

    if event.touch { game.let_go() }
  }

  <div class="stage">
    <canvas
      role="img"
      aria-label="An open mine with striped terraces, two waste heaps, a crusher and four stockpiles."
      tabindex="0"
      on.keydown={game.move_view_by_key(event)}
      on.mount={game.show_on(element)}
      on.pointerdown={press(event)}
      on.pointermove={move(event)}
      on.pointerup={lift(event)}
      on.pointercancel={
        @pointers.cancel(event)
        game.let_go()
      }
      on.pointerleave={game.let_go()}
      on.wheel.prevent={game.move_view(gestures.wheel(event, always_zooms: true))}
      on.contextmenu.prevent={}
    ></canvas>
    <header>
      <h1>"Trucks in the Striped Pit"</h1>
      <p id="hint">{game.hint}</p>
    </header>
    <div class="extras">children()</div>
    <buttons.Buttons
      can_zoom_in={true}
      can_zoom_out={game.focus != :whole_mine}
      on.zoom={game.zoom(value)}
    />
    if game.has_gpu == false {
      <p class="notice">"The picture needs a browser that has WebGPU."</p>
    }
  </div>
}
