import ../mine/foreman

const window = vec2(1000, 500)

test "zooming keeps what's under the pointer there, and zooming out shows the whole mine again" {
  land = Mine(foreman.going_concern()).land
  var view = Viewpoint(land, window)
  (pointer, opening) = (vec2(300, 200), copy view.lens)
  held = view.to_picture(pointer)

  view.move(land, pointer, Vec2.zero(), 3)
  expect view.focus == :free and view.lens.scale == opening.scale * 3
  expect (view.to_picture(pointer) - held).length() < 0.01

  view.move(land, pointer, Vec2.zero(), 0)
  expect view.focus == :whole_mine and view.lens.scale == opening.scale
}

test "the mine can't be dragged out of sight" (right: i16, down: i16) {
  land = Mine(foreman.going_concern()).land
  var view = Viewpoint(land, window)
  view.move(land, window / 2, vec2(F32(right), F32(down)), 1)
  expect view.lens.center.length() < 450
}
