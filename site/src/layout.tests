// The page in windows of different sizes. test/windows.mjs tries many more, and larger fonts.
import test_tabs { BoundingBox, BrowserTab, becomes_true, css, open_blank_tab, role, wait }
import ./helpers/boxes { fit_apart, is_within, window_of }
import ./helpers/looking { pixel_of }
import ./helpers/opening { open_town, tab_with_gpu }
import ./helpers/playing {
  await_verdict, choose_weather, figure, has_verdict, lay_keepers_pipes, messages, standing,
  weather_shown,
}
import ./helpers/storing { put, with_marks }
import ./helpers/towns { first_towns_best, second_towns_best }

with test_tabs

test "on a small phone the town can be seen, and a whole trial can be played by touch" {
  set_time_limit(12m)
  (width, height) = each((640, 280), (568, 320), (667, 331), (320, 460))
  (tab, canvas) = (with_marks(tab_with_gpu(width, height)), css("canvas"))
  tab.add_touch_screen()
  tab.set_frame_rate(4)
  tab.visit("/")
  wait(500ms)
  town = tab.bounding_box(canvas)
  expect town.width >= 200 and town.height >= 200 and is_within(town, window_of(width, height))

  // From the furnace to the Poets' Pool.
  (furnace, pool) = (pixel_of(tab, 18, 11), pixel_of(tab, 4, 11))
  tab.finger_down(canvas, furnace.0, furnace.1)
  tab.finger_move(canvas, pool.0, pool.1)
  tab.finger_up()
  for label in ["Zoom in", "Zoom out", "Zoom in"] { tab.tap(label) }
  expect tab.is_enabled("Undo") and tab.is_enabled("Show all")

  tab.type("Fire", "95")
  for label in ["Face the blizzard", "Fast forward"] { tab.tap(label) }
  expect becomes_true(25s, () => has_verdict(tab))
  expect tab.has_text(css(".verdict"), "4 floors at 95°")
  expect not tab.overflows_horizontally(css("html, main, dialog"))
  tab.tap("Back to town")
  expect not has_verdict(tab) and tab.bounding_box(canvas) == town
}

test "a roomy window gives the town all that the masthead and the controls leave" {
  set_time_limit(3m)
  (width, height, town_height) = each((390, 800, "511.2"), (1280, 800, "652.0"))
  tab = open_blank_tab()
  tab.resize(width, height)
  tab.visit("/")
  town = tab.bounding_box(css("canvas"))
  expect (town.width, town.height.to_fixed(1)) == (F64(width), town_height)
}

test "the message that a trial was called off can be read whole, and covers no control" {
  set_time_limit(6m)
  (width, height) = each((390, 800), (768, 1024), (1280, 800), (640, 280))
  tab = with_marks(open_blank_tab())
  if width < 1280 { tab.add_touch_screen() }
  tab.resize(width, height)
  tab.visit("/")
  for label in ["Face the blizzard", "Give up"] { tab.click(label) }
  wait(1s)

  message = tab.bounding_box(css(".toast"))
  expect messages(tab) == ["The trial was called off."]
  expect is_within(message, window_of(width, height))
    and is_within(message, tab.bounding_box(css(".toasts")))
  expect not tab.bounding_boxes(css("input, button:not(.toast *)")).any(it => it.overlaps(message))
}

// Whether all of each match is in a window of 390 by 800, and nothing has to be scrolled sideways.
fn fits_phone(tab: BrowserTab, selector: Str) -> Bool {
  not tab.overflows_horizontally(css("html, dialog, dialog div, .scoreboard"))
    and tab.bounding_boxes(css(selector)).all(box => is_within(box, window_of(390, 800)))
}

test "on a phone, the verdict, the records and the trial all fit, and leave the town its room" {
  set_time_limit(12m)
  tab = with_marks(tab_with_gpu(390, 800))
  for best in [first_towns_best(), second_towns_best()] { put(tab, best) }
  tab.add_touch_screen()
  tab.visit("/")
  wait(400ms)
  stage = tab.bounding_box(css("canvas"))
  expect stage.height > 470

  tab.tap("Face the blizzard")
  lines = await_verdict(tab)
  expect lines[0] == "You held 3 floors at 90°, with 41,270 heat added." and lines.size == 2 + 9
  expect fits_phone(tab, ".verdict, .verdict li, .verdict button")
  tab.tap("Back to town")

  tab.tap("Records")
  expect tab.count(css(".records tbody button")) == 3 and fits_phone(tab, ".records, .records td")

  // The strip is at its fullest with a laurel and a trial.
  tab.tap("Town 1, wide")
  tab.tap("Face the blizzard")
  expect standing(tab).contains("Laurel") and fits_phone(tab, ".scoreboard > *")
  expect tab.bounding_box(css("canvas")) == stage
}

test "on a phone, a finger can choose each weather, and the town keeps its size" {
  set_time_limit(3m)
  (width, height, town_height) = each((390, 800, "475.2"), (320, 640, "234.5"))
  tab = open_blank_tab()
  tab.add_touch_screen()
  tab.resize(width, height)
  tab.visit("/")
  for label in ["Noon", "Night", "Blizzard", "As it comes"] {
    tab.tap("Weather")
    expect is_within(tab.bounding_box(role(:menu)), window_of(width, height))
    tab.tap(role(:menuitemradio, label))
    expect weather_shown(tab)[0] == label

    (town, control) = (tab.bounding_box(css("canvas")), tab.bounding_box("Weather"))
    expect (town.width, town.height.to_fixed(1)) == (F64(width), town_height)
    expect is_within(control, window_of(width, height)) and not control.overlaps(town)
  }
}

test "with Heat added in the millions, the whole masthead can be read from 320 pixels up" {
  set_time_limit(24m)
  tab = open_town()
  lay_keepers_pipes(tab)
  tab.type("Fire", "100")
  choose_weather(tab, "Blizzard")
  tab.set_frame_rate(4)
  tab.click("Fast forward")
  while figure(tab, "delivered") < 1_000_000 { wait(30s) }
  tab.click("Pause")
  choose_weather(tab, "As it comes")

  // These are each width at which style.css lets the masthead take more room, and a common phone's.
  for width in [320, 384, 390, 705, 832, 993, 1088] {
    tab.resize(width, 800)
    masthead = tab.bounding_box(css(".masthead"))
    parts = tab.bounding_boxes(css(".heading > :not([popover]), .advice, .books dt, .books dd"))
    expect parts.size == 14 and not tab.overflows_horizontally(css("html"))
    expect fit_apart(parts, BoundingBox { ..window_of(width, 800), height: masthead.height })
    for name in [".masthead h1", ".added", ".held", ".delivered", ".lost", ".unused"] {
      expect not tab.overflows_horizontally(css(name))
    }
  }
}
