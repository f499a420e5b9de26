const bounds = Lot { left: 0, top: 0, width: 36, height: 22 }

test "zoomed out, a window of any shape shows the whole town" {
  camera = Lens { aspect: each(0.4, 1.0, 1.6, 3.5) }.camera(bounds)
  far = camera.top_left + camera.size
  expect camera.top_left.x < 0 and camera.top_left.y < 0 and far.x > 36 and far.y > 22
}

test "the place under the pointer stays there while zooming" {
  var lens = Lens { aspect: 2 }
  before = lens.place_at(bounds, vec2(0.25, 0.75))
  lens.follow(Motion { x: 250, y: 375, scale: 3 }, 1000, 500)
  expect (lens.place_at(bounds, vec2(0.25, 0.75)) - before).length() < 0.001
  expect (lens.camera(bounds).size.y - 7.8).abs() < 0.001

  lens.magnify(0)
  expect lens == Lens { aspect: 2 }
}
