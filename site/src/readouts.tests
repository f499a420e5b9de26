import test_tabs { BrowserTab, css, wait }
import ./looking { drag_through, open_town, point }

with test_tabs

fn names(tab: BrowserTab) -> List<Text> {
  tab.texts(css(".signs .name")).map(name => name.replace(":", ""))
}

fn widths(tab: BrowserTab) -> List<F64> { tab.bounding_boxes(css(".signs li")).map(it => it.width) }

test "just the signs that the advice names or the pointer is on show their names, and grow" {
  set_time_limit(6m)
  tab = open_town()
  tab.click("Pause")
  wait(600ms)
  small = widths(tab)
  expect names(tab).is_empty()

  tab.type("Fire", "60")
  wait(600ms)
  point(tab, 4.5, 5.5)
  expect tab.is_visible("Vulcan's Steam Room needs a fire of at least 73°.")
  expect names(tab) == ["Vulcan's Steam Room", "The Lemon House"]
  for index, width in widths(tab) {
    expect if index is 0 | 7 { width > small[index] + 50 } else { width == small[index] }
  }

  point(tab, 12.5, 6.5)
  expect names(tab) == ["Vulcan's Steam Room"]
}

test "a name stays for as long as the pointer is on its building" {
  set_time_limit(6m)
  tab = open_town()
  point(tab, 17.5, 3.5)
  tab.pointer_down()
  tab.pointer_up()
  tab.press("r")
  expect names(tab) == ["The Sailors' Pool"]

  tab.hover("Ask the keeper")
  expect names(tab).is_empty()

  // The view moves, and the pointer doesn't.
  point(tab, 17.5, 3.5)
  tab.press_in("Zoom in", "enter")
  expect names(tab).is_empty()
}

test "the keys' cursor names the building that it's on, and the pointer still names its own" {
  set_time_limit(6m)
  tab = open_town()
  point(tab, 17.5, 3.5)
  tab.press("escape")
  tab.focus(css("canvas"))
  for _ in 0..6 { tab.press("right") }
  expect names(tab) == ["Vulcan's Steam Room", "The Sailors' Pool"]
  tab.press("left")
  expect names(tab) == ["The Sailors' Pool"]
}

test "the building in a followed parcel's story shows its name" {
  set_time_limit(6m)
  tab = open_town()
  tab.click("Follow a parcel")
  wait(600ms)
  expect tab.has_text(css(".advice"), "Vulcan's") and names(tab) == ["Vulcan's Steam Room"]
}

test "a drag can begin under a named sign" {
  set_time_limit(6m)
  tab = open_town()
  point(tab, 16.5, 3.5)
  drag_through(tab, [(16.5, 2.05), (16.5, 9.5)])
  tab.pointer_up()
  expect tab.is_enabled("Undo")
}
