// Puts a frame together: the lamplight, then the ground, and then all that stands on it.
import browser
import graphics { Frame }
import shading { Camera2d, black, transparent }
import ../mine/mine { Mine }
import ../play/hand { Intent }
import ../rules/pit { Spot }
import ./dust { Dust }
import ./ground
import ./lake
import ./lamps
import ./light { Light }
import ./machines
import ./markers
import ./plant
import ./scenery
import ./sketch { Sketch }
import ./stockyard

pub fn draw(
  canvas: HTMLCanvasElement,
  camera: Camera2d,
  mine: Mine,
  dust: Dust,
  intent: Intent?,
  cursor: Spot?,
  light: Light,
) {
  var frame = Frame.new(canvas)

  // Lamplight is soft, so a third of the pixels each way are enough.
  lamplight = frame.render_to_texture(
    frame.width.ceil_div(3),
    frame.height.ceil_div(3),
    transparent,
    (edit pass) => {
      pass.camera = camera
      if light.night > 0 { lamps.draw(edit pass, lamps.all_in(mine)) }
    },
  )

  terrain = frame.render_to_texture(frame.width, frame.height, transparent, (edit pass) => {
    pass.camera = camera
    ground.draw(edit pass, mine.land, light)
  })

  // The ground's heights are rounded, so a dry pit's water is kept well below its floor.
  water_height = mine.land.rings[0].top + mine.lake - 0.5
  var sketch = sketch_of(camera, mine, dust, intent, light)
  if cursor is some(place) { markers.add_cursor(edit sketch, mine.land, place) }
  frame.render_to_screen(black, (edit pass) => {
    pass.camera = camera
    pass.fill(pixel => {
      vignette = 1.14 - (pixel.uv - 0.5).length_squared() * 0.6
      seen = terrain.load(pixel.column(), pixel.row())
      lit = lake.over(seen.rgb(), water_height - seen.a, pixel.position_2d(), light)
      light.with_lamps(lit, lamplight.sample(pixel.uv).rgb()) * vignette
    })

    sketch.draw(edit pass, terrain, lamplight)
  })
}

fn sketch_of(camera: Camera2d, mine: Mine, dust: Dust, intent: Intent?, light: Light) -> Sketch {
  var sketch = Sketch(light)
  scenery.add_all(edit sketch, mine.land, camera)
  plant.add_tower(edit sketch)
  stockyard.add_all(edit sketch, mine)
  plant.add_crusher(edit sketch, mine.works.stock.crusher)
  dust.add_to(edit sketch)
  machines.add_all(edit sketch, mine)
  plant.add_garage(edit sketch)
  markers.add_all(edit sketch, mine, intent)
  sketch
}
