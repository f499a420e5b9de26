// The page in windows of different sizes. test/windows.mjs tries many more, and larger fonts.
import test_tabs { BoundingBox, becomes_true, css, open_blank_tab, wait }
import ./helpers/looking { pixel_of }
import ./helpers/opening { tab_with_gpu }
import ./helpers/playing { has_verdict, messages }
import ./helpers/storing { with_marks }

with test_tabs

fn is_within(inner: BoundingBox, outer: BoundingBox) -> Bool {
  outer.x <= inner.x
    and inner.x + inner.width <= outer.x + outer.width
    and outer.y <= inner.y
    and inner.y + inner.height <= outer.y + outer.height
}

fn window_of(width: Int, height: Int) -> BoundingBox {
  BoundingBox { x: 0, y: 0, width: F64(width), height: F64(height) }
}

test "on a small phone the town can be seen, and a whole trial can be played by touch" {
  set_time_limit(12m)
  (width, height) = each((640, 280), (568, 320), (667, 331), (320, 460))
  (tab, canvas) = (with_marks(tab_with_gpu(width, height)), css("canvas"))
  tab.add_touch_screen()
  tab.set_frame_rate(4)
  tab.visit("/")
  wait(500ms)
  town = tab.bounding_box(canvas)
  expect town.width >= 200 and town.height >= 200 and is_within(town, window_of(width, height))

  // From the furnace to the Poets' Pool.
  (furnace, pool) = (pixel_of(tab, 18, 11), pixel_of(tab, 4, 11))
  tab.finger_down(canvas, furnace.0, furnace.1)
  tab.finger_move(canvas, pool.0, pool.1)
  tab.finger_up()
  for label in ["Zoom in", "Zoom out", "Zoom in"] { tab.tap(label) }
  expect tab.is_enabled("Undo") and tab.is_enabled("Show all")

  tab.type("Fire", "95")
  for label in ["Face the blizzard", "Fast forward"] { tab.tap(label) }
  expect becomes_true(25s, () => has_verdict(tab))
  expect tab.has_text(css(".verdict"), "4 floors at 95°")
  expect not tab.overflows_horizontally(css("html, main, dialog"))
  tab.tap("Back to town")
  expect not has_verdict(tab) and tab.bounding_box(canvas) == town
}

test "a roomy window gives the town all that the masthead and the controls leave" {
  set_time_limit(3m)
  (width, height, town_height) = each((390, 800, "511.2"), (1280, 800, "652.0"))
  tab = open_blank_tab()
  tab.resize(width, height)
  tab.visit("/")
  town = tab.bounding_box(css("canvas"))
  expect (town.width, town.height.to_fixed(1)) == (F64(width), town_height)
}

test "the message that a trial was called off can be read whole, and covers no control" {
  set_time_limit(6m)
  (width, height) = each((390, 800), (768, 1024), (1280, 800), (640, 280))
  tab = with_marks(open_blank_tab())
  if width < 1280 { tab.add_touch_screen() }
  tab.resize(width, height)
  tab.visit("/")
  for label in ["Face the blizzard", "Give up"] { tab.click(label) }
  wait(1s)

  message = tab.bounding_box(css(".toast"))
  expect messages(tab) == ["The trial was called off."]
  expect is_within(message, window_of(width, height))
    and is_within(message, tab.bounding_box(css(".toasts")))
  expect not tab.bounding_boxes(css("input, button:not(.toast *)")).any(it => it.overlaps(message))
}
