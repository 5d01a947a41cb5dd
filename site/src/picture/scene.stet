// Puts a frame together.
import browser
import graphics { Frame }
import shading { Camera2d, black, transparent }
import ../land/land { Land }
import ./ground
import ./light { Light }

pub fn draw(canvas: HTMLCanvasElement, camera: Camera2d, land: Land, light: Light) {
  var frame = Frame.new(canvas)
  terrain = frame.render_to_texture(frame.width, frame.height, transparent, (edit pass) => {
    pass.camera = camera
    ground.draw(edit pass, land, light)
  })

  frame.render_to_screen(black, (edit pass) => {
    pass.camera = camera
    pass.fill(pixel => terrain.load(pixel.column(), pixel.row()).rgb())
  })
}
