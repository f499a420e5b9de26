// Helpers for the tests that open the page and look at its picture. Places are in cells of Town(1),
// whose plan is 36 cells by 22.
import shading { Vec2 }
import test_tabs { BrowserTab, TestColor, becomes_true, css, open_blank_tab, role, wait }
import ./records { Record }
import ./world { World }

// The GPU is slow in tests, so the tab only draws when it's asked to look. The usual canvas is 612
// pixels high, and on a smaller one a swimmer's hair is under a pixel wide.
pub fn open_town(width: Int = 1000, height: Int = 760) -> BrowserTab {
  tab = open_blank_tab()
  tab.add_gpu()
  tab.resize(width, height)
  tab.set_frame_rate(5)
  tab.set_gpu_drawing(false)
  tab.visit("/")
  wait(400ms)
  tab
}

// A test's worker takes many seconds over a mark, so most tests begin with the marks that they
// need.
pub fn with_marks(tab: BrowserTab) -> BrowserTab {
  tab.store(:local, "mark/1/wide", `{"edition":2,"score":{"floors":12,"fire":91,"added":92090}}`)
  tab.store(:local, "mark/1/tall", `{"edition":2,"score":{"floors":12,"fire":86,"added":93164}}`)
  tab.store(:local, "mark/2/wide", `{"edition":2,"score":{"floors":11,"fire":88,"added":92607}}`)
  tab
}

// A tab with no GPU, in a browser that has these records.
pub fn open_with(kept: [Record]) -> BrowserTab {
  tab = with_marks(open_blank_tab())
  for record in kept { put(tab, record) }
  tab.visit("/")
  tab
}

pub fn put(tab: BrowserTab, record: Record) { tab.store(:local, key_for(record), record.text()) }

pub fn key_for(record: Record) -> Text {
  (id, score) = (record.id(), record.score())
  "best/{id.seed}/{id.shape.name}/{score.floors}-{score.fire}-{score.added}"
}

pub fn look(tab: BrowserTab) {
  tab.set_gpu_drawing(true)
  wait(400ms)
  tab.set_gpu_drawing(false)
}

// Lets this much of the town's time pass, in a quarter of the frames.
pub fn hurry(tab: BrowserTab, time: Duration) {
  tab.click("Fast forward")
  wait(time / 4)
  tab.click("Play")
}

// The keeper has four circuits to add to the first wide town.
pub fn lay_keepers_pipes(tab: BrowserTab) {
  for _ in 0..4 { tab.click("Ask the keeper") }
}

pub fn choose_weather(tab: BrowserTab, label: Str) {
  tab.click("Weather")
  tab.click(role(:menuitemradio, label))
}

// What the control shows, and what the top reads.
pub fn weather_shown(tab: BrowserTab) -> List<Text> { tab.texts(css("#chosen-weather, .weather")) }

pub fn messages(tab: BrowserTab) -> List<Text> {
  tab.texts(css(".toast")).map(text => text.replace(" ×", ""))
}

pub fn standing(tab: BrowserTab) -> Text { tab.texts(css(".standing > :not(.mark)")).join("") }

pub fn record_keys(tab: BrowserTab) -> List<Text> {
  tab.stored_keys(:local).filter(key => key.starts_with("best/"))
}

pub fn has_verdict(tab: BrowserTab) -> Bool { tab.count(css(".verdict")) == 1 }

// Hurries a trial to its end, and gives the verdict's lines.
pub fn await_verdict(tab: BrowserTab) -> List<Text> {
  tab.click("Fast forward")
  expect becomes_true(25s, () => has_verdict(tab))
  tab.texts(css(".verdict p:not(.mark), .verdict li"))
}

// Plays a whole trial at this fire, and dismisses the verdict.
pub fn try_fire(tab: BrowserTab, fire: Int) -> List<Text> {
  tab.type("Fire", "{fire}")
  tab.click("Face the blizzard")
  lines = await_verdict(tab)
  tab.click("Back to town")
  lines
}

// This is worked out apart from the page's own camera, so that a mistake there shows.
pub fn pixel_of(tab: BrowserTab, x: F64, y: F64) -> (F64, F64) {
  canvas = tab.bounding_box(css("canvas"))
  scale = min(canvas.width / 37.4, canvas.height / 23.4)
  (canvas.width / 2 + (x - 18) * scale, canvas.height / 2 + (y - 11) * scale)
}

pub fn color(tab: BrowserTab, x: F64, y: F64) -> TestColor {
  (across, down) = pixel_of(tab, x, y)
  tab.color_at(css("canvas"), across, down)
}

// The colors at evenly spaced places on a line.
pub fn colors_along(
  tab: BrowserTab,
  from: (F64, F64),
  to: (F64, F64),
  count: Size,
) -> List<TestColor> {
  List.filled_by(count, k => {
    t = F64(k) / F64(count - 1)
    color(tab, from.0 + (to.0 - from.0) * t, from.1 + (to.1 - from.1) * t)
  })
}

pub fn brightness(color: TestColor) -> Int { (color.r + color.g + color.b) / 3 }

pub fn is_snow(color: TestColor) -> Bool { color.b > color.r + 15 and color.b > 100 }

pub fn is_fiery(color: TestColor) -> Bool { color.r > 200 and color.r > color.b + 50 }

pub fn is_violet(color: TestColor) -> Bool { color.b > color.g + 70 and color.r > color.g + 25 }

pub fn point(tab: BrowserTab, x: F64, y: F64) {
  (across, down) = pixel_of(tab, x, y)
  tab.point_at(css("canvas"), across, down)
}

// Presses at the first place and moves through the rest, without letting go.
pub fn drag_through(tab: BrowserTab, places: [(F64, F64)]) {
  for index, (x, y) in places {
    point(tab, x, y)
    if index == 0 { tab.pointer_down() }
  }
}

pub fn figure(tab: BrowserTab, name: Str) -> Int {
  shown = tab.texts(css(".books .{name} dd")).join("")
  shown.replace(",", "").replace("°", "").to_int() else panic("a figure is a number")
}

// Pauses a page whose pipes haven't been touched, and runs a world of the test's own until its
// books match the page's. That says where everything that moves should be drawn.
pub fn pause_with_twin(tab: BrowserTab) -> World {
  tab.click("Pause")
  wait(600ms)
  shown = (figure(tab, "added"), figure(tab, "delivered"), figure(tab, "lost"))
  var twin = World(1)
  while (twin.works.ledger.added, twin.works.ledger.delivered, twin.works.ledger.lost) < shown {
    twin.step()
  }

  expect (twin.works.ledger.added, twin.works.ledger.delivered, twin.works.ledger.lost) == shown
  twin
}

// A small patch of the picture, since a twin may be a tick or two behind the page.
pub fn colors_around(tab: BrowserTab, at: Vec2) -> List<TestColor> {
  List.filled_by(
    9,
    k => color(tab, F64(at.x) + F64(k % 3 - 1) * 0.05, F64(at.y) + F64(k / 3 - 1) * 0.05),
  )
}
