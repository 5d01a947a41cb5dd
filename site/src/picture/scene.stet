// Puts a frame together.
import browser
import graphics { Frame }
import shading { Camera2d, black, transparent }
import ../mine/mine { Mine }
import ../play/hand { Intent }
import ./ground
import ./light { Light }
import ./machines
import ./markers
import ./plant
import ./scenery
import ./sketch { Sketch }

pub fn draw(
  canvas: HTMLCanvasElement,
  camera: Camera2d,
  mine: Mine,
  intent: Intent?,
  light: Light,
) {
  var sketch = Sketch(light)
  scenery.add_all(edit sketch, mine.land, camera)
  plant.add_tower(edit sketch)
  plant.add_crusher(edit sketch, mine.works.stock.crusher)
  machines.add_all(edit sketch, mine)
  plant.add_garage(edit sketch)
  markers.add_all(edit sketch, mine, intent)

  var frame = Frame.new(canvas)
  terrain = frame.render_to_texture(frame.width, frame.height, transparent, (edit pass) => {
    pass.camera = camera
    ground.draw(edit pass, mine.land, light)
  })

  frame.render_to_screen(black, (edit pass) => {
    pass.camera = camera
    pass.fill(pixel => terrain.load(pixel.column(), pixel.row()).rgb())
    sketch.draw(edit pass, terrain)
  })
}
