// Helpers for looking at the page's picture and pointing into it. Places are in cells.
import shading { Vec2 }
import test_tabs { BrowserTab, TestColor, css, wait }
import ../town { Shape }
import ../world { World }
import ./playing { figure }

pub fn look(tab: BrowserTab) {
  tab.set_gpu_drawing(true)
  wait(400ms)
  tab.set_gpu_drawing(false)
}

// The tests' own camera, for a town that's zoomed out. It's worked out apart from the page's, so
// that a mistake there shows.
pub fn pixel_of(tab: BrowserTab, x: F64, y: F64, shape: Shape = :wide) -> (F64, F64) {
  (across, down) = if shape == :wide { (36.0, 22.0) } else { (22.0, 36.0) }
  canvas = tab.bounding_box(css("canvas"))

  // There's a margin of 0.7 cells on each side.
  scale = min(canvas.width / (across + 1.4), canvas.height / (down + 1.4))
  (canvas.width / 2 + (x - across / 2) * scale, canvas.height / 2 + (y - down / 2) * scale)
}

pub fn color(tab: BrowserTab, x: F64, y: F64) -> TestColor {
  (across, down) = pixel_of(tab, x, y)
  tab.color_at(css("canvas"), across, down)
}

// The colors at evenly spaced places on a line.
pub fn colors_along(
  tab: BrowserTab,
  from: (F64, F64),
  to: (F64, F64),
  count: Size,
) -> List<TestColor> {
  List.filled_by(count, k => {
    t = F64(k) / F64(count - 1)
    color(tab, from.0 + (to.0 - from.0) * t, from.1 + (to.1 - from.1) * t)
  })
}

pub fn brightness(color: TestColor) -> Int { (color.r + color.g + color.b) / 3 }

pub fn is_snow(color: TestColor) -> Bool { color.b > color.r + 15 and color.b > 100 }

pub fn is_fiery(color: TestColor) -> Bool { color.r > 200 and color.r > color.b + 50 }

pub fn is_violet(color: TestColor) -> Bool { color.b > color.g + 70 and color.r > color.g + 25 }

pub fn point(tab: BrowserTab, x: F64, y: F64) {
  (across, down) = pixel_of(tab, x, y)
  tab.point_at(css("canvas"), across, down)
}

// Presses at the first place and moves through the rest, without letting go.
pub fn drag_through(tab: BrowserTab, places: [(F64, F64)]) {
  for index, (x, y) in places {
    point(tab, x, y)
    if index == 0 { tab.pointer_down() }
  }
}

// Pauses a page whose pipes haven't been touched, and runs a world of the test's own until its
// books match the page's. That says where everything that moves should be drawn.
pub fn pause_with_twin(tab: BrowserTab) -> World {
  tab.click("Pause")
  wait(600ms)
  shown = (figure(tab, "added"), figure(tab, "delivered"), figure(tab, "lost"))
  var twin = World(1)
  while (twin.works.ledger.added, twin.works.ledger.delivered, twin.works.ledger.lost) < shown {
    twin.step()
  }

  expect (twin.works.ledger.added, twin.works.ledger.delivered, twin.works.ledger.lost) == shown
  twin
}

// A small patch of the picture, since a twin may be a tick or two behind the page.
pub fn colors_around(tab: BrowserTab, at: Vec2) -> List<TestColor> {
  List.filled_by(
    9,
    k => color(tab, F64(at.x) + F64(k % 3 - 1) * 0.05, F64(at.y) + F64(k / 3 - 1) * 0.05),
  )
}
