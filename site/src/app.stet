// The page: it draws the mine on each frame.
import browser
import gpu
import graphics
import shading { vec2 }
import ./land/land { Land }
import ./mine/foreman
import ./picture/lens { Lens }
import ./picture/light { Light }
import ./picture/scene

var screen: HTMLCanvasElement? = none
var has_gpu: Bool? = none

// A browser may take its GPU away, as after a long sleep, and then have none for a while.
task find_gpu {
  loop {
    @has_gpu = await gpu.start()
    if @has_gpu == true {
      await gpu.lost()
      @has_gpu = none
    }

    await sleep(2s)
  }
}

task play {
  run while @has_gpu == true and @screen is some(canvas)

  works = foreman.going_concern()
  land = Land(works.stock, works.roads.ramps)
  loop {
    now = await Window.next_frame()
    graphics.resize_to_display(canvas)
    window = vec2(F32(canvas.width), F32(canvas.height))
    camera = Lens.fitting(vec2(-330, -140), vec2(170, 140), window).camera(window)
    scene.draw(canvas, camera, land, Light.at(F32(now / 1000.0)))
  }
}

view Page() {
  <main>
    <canvas
      role="img"
      aria-label="An open mine with striped terraces."
      on.mount={@screen = element}
    ></canvas>
    if @has_gpu == false { <p>"This page needs WebGPU."</p> }
  </main>
}
