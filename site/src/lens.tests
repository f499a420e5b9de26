const bounds = Lot { left: 0, top: 0, width: 36, height: 22 }

test "zoomed out, a window of any shape shows the whole town" {
  camera = Lens { aspect: each(0.4, 1.0, 1.6, 3.5) }.camera(bounds)
  far = camera.top_left + camera.size
  expect camera.top_left.x < 0 and camera.top_left.y < 0 and far.x > 36 and far.y > 22
}

test "the place under the pointer stays there while zooming" {
  var lens = Lens { aspect: 2 }
  before = lens.place_at(bounds, vec2(0.25, 0.75))
  lens.follow(Motion { x: 250, y: 375, scale: 3 }, 1000, 500)
  expect (lens.place_at(bounds, vec2(0.25, 0.75)) - before).length() < 0.001
  expect (lens.camera(bounds).size.y - 7.8).abs() < 0.001

  lens.magnify(0)
  expect lens == Lens { aspect: 2 }
}

test "any cell can be brought into view, at any zoom" (x: u8, y: u8) {
  var lens = Lens { aspect: each(0.4, 1.6, 3.5) }
  lens.magnify(each(1.0, 2.0, 5.0))
  place = vec2(F32(x % 36), F32(y % 22)) + 0.5
  lens.bring_into_view(bounds, place)
  camera = lens.camera(bounds)
  (near, far) = (place - camera.top_left, camera.top_left + camera.size - place)
  expect min(min(near.x, near.y), min(far.x, far.y)) > 0.5
}
