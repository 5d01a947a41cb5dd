// The page: it draws the mine on each frame.
import browser
import gpu
import graphics
import shading { vec2 }
import ./world { World }

var screen: HTMLCanvasElement? = none
var has_gpu: Bool? = none

// A browser may take its GPU away, as after a long sleep, and then have none for a while.
task find_gpu {
  loop {
    @has_gpu = await gpu.start()
    if @has_gpu == true {
      await gpu.lost()
      @has_gpu = none
    }

    await sleep(2s)
  }
}

// The world is kept on the CPU, so it carries on if the GPU is lost.
task play {
  run while @screen is some(canvas)

  var world = World(size_of(canvas))
  var last_frame = await Window.next_frame()
  loop {
    now = await Window.next_frame()

    // A hidden tab gets no frames, so the gap is limited.
    seconds = F32(min(now - last_frame, 250.0) / 1000.0)
    last_frame = now
    world.resize(size_of(canvas))
    world.advance(seconds)
    if @has_gpu == true {
      graphics.resize_to_display(canvas)
      world.draw(canvas)
    }
  }
}

fn size_of(canvas: HTMLCanvasElement) -> shading.Vec2 {
  vec2(F32(max(canvas.client_width, 1)), F32(max(canvas.client_height, 1)))
}

view Page() {
  <main>
    <canvas
      role="img"
      aria-label="An open mine with striped terraces."
      on.mount={@screen = element}
    ></canvas>
    if @has_gpu == false { <p>"This page needs WebGPU."</p> }
  </main>
}
