import test_tabs { BoundingBox, BrowserTab, css, wait }
import ./helpers/boxes { fit_apart }
import ./helpers/looking { drag_through, pixel_of, point }
import ./helpers/opening { open_town }
import ./town { Town }

with test_tabs

fn names(tab: BrowserTab) -> List<Text> {
  tab.texts(css(".signs .name")).map(name => name.replace(":", ""))
}

fn widths(tab: BrowserTab) -> List<F64> { tab.bounding_boxes(css(".signs li")).map(it => it.width) }

test "just the signs that the advice names or the pointer is on show their names, and grow" {
  set_time_limit(6m)
  tab = open_town()
  tab.click("Pause")
  wait(600ms)
  small = widths(tab)
  expect names(tab).is_empty()

  tab.type("Fire", "60")
  wait(600ms)
  point(tab, 4.5, 5.5)
  expect tab.is_visible("Vulcan's Steam Room needs a fire of at least 73°.")
  expect names(tab) == ["Vulcan's Steam Room", "The Lemon House"]
  for index, width in widths(tab) {
    expect if index is 0 | 7 { width > small[index] + 50 } else { width == small[index] }
  }

  point(tab, 12.5, 6.5)
  expect names(tab) == ["Vulcan's Steam Room"]
}

test "a name stays for as long as the pointer is on its building" {
  set_time_limit(6m)
  tab = open_town()
  point(tab, 17.5, 3.5)
  tab.pointer_down()
  tab.pointer_up()
  tab.press("r")
  expect names(tab) == ["The Sailors' Pool"]

  tab.hover("Ask the keeper")
  expect names(tab).is_empty()

  // The view moves, and the pointer doesn't.
  point(tab, 17.5, 3.5)
  tab.press_in("Zoom in", "enter")
  expect names(tab).is_empty()
}

test "the keys' cursor names the building that it's on, and the pointer still names its own" {
  set_time_limit(6m)
  tab = open_town()
  point(tab, 17.5, 3.5)
  tab.press("escape")
  tab.focus(css("canvas"))
  for _ in 0..6 { tab.press("right") }
  expect names(tab) == ["Vulcan's Steam Room", "The Sailors' Pool"]
  tab.press("left")
  expect names(tab) == ["The Sailors' Pool"]
}

test "the building in a followed parcel's story shows its name" {
  set_time_limit(6m)
  tab = open_town()
  tab.click("Follow a parcel")
  wait(600ms)
  expect tab.has_text(css(".advice"), "Vulcan's") and names(tab) == ["Vulcan's Steam Room"]
}

test "a drag can begin under a named sign" {
  set_time_limit(6m)
  tab = open_town()
  point(tab, 16.5, 3.5)
  drag_through(tab, [(16.5, 2.05), (16.5, 9.5)])
  tab.pointer_up()
  expect tab.is_enabled("Undo")
}

// Taps a place in a tall town.
fn tap(tab: BrowserTab, x: F64, y: F64) {
  (across, down) = pixel_of(tab, x, y, :tall)
  tab.finger_down(css("canvas"), across, down)
  tab.finger_up()
}

// Gives the named signs, each of which has to be wholly on the canvas and clear of the others.
fn readable_signs(tab: BrowserTab) -> List<BoundingBox> {
  wait(200ms)
  signs = tab.bounding_boxes(css(".signs li:has(.name)"))
  expect fit_apart(signs, tab.bounding_box(css("canvas")))
  signs
}

test "on a phone, each building's name can be read whole, beside the one that the advice gives" {
  set_time_limit(6m)
  tab = open_town(390, 800)
  tab.click("Pause")
  tab.type("Fire", "60")
  wait(600ms)
  advised = names(tab)
  expect advised.size == 1
  for building in Town(1, :tall).buildings {
    tap(tab, F64(building.lot.left) + 0.5, F64(building.lot.top) + 0.5)
    expect Set.of(names(tab)) == Set.of(advised + [building.name])
    expect readable_signs(tab).size == names(tab).size
  }
}

test "a tap shows a building's name until the next touch, and changes no pipe" {
  set_time_limit(6m)
  tab = open_town(390, 800)
  kept = tab.stored(:local, "town")

  // No building is nearer the right edge.
  tap(tab, 20.5, 17.5)
  expect not tab.is_visible("Hold and drag to lay pipe.")
  wait(5s)
  expect names(tab) == ["Vulcan's Steam Room"] and readable_signs(tab).size == 1
  tap(tab, 12.5, 6.5)
  expect names(tab).is_empty() and tab.is_visible("Hold and drag to lay pipe.")
  wait(3s)

  // This finger slips from one cell of the Lemon House into the next.
  (x, y) = pixel_of(tab, 5, 5.5, :tall)
  tab.finger_down(css("canvas"), x - 2, y)
  tab.finger_move(css("canvas"), x + 2, y)
  tab.finger_up()
  expect names(tab) == ["The Lemon House"]
  tab.tap("Pause")
  expect names(tab).is_empty()
  expect tab.is_disabled("Undo") and kept is not none and tab.stored(:local, "town") == kept

  // A drag that ends on a building is no tap.
  tab.finger_down(css("canvas"), x, y + 50)
  tab.finger_move(css("canvas"), x, y)
  tab.finger_up()
  expect names(tab).is_empty() and tab.is_enabled("Undo")
}

test "with Remove in hand, a finger's tap on a building only names it, and a drag still erases" {
  set_time_limit(6m)
  (tab, canvas) = (open_town(390, 800), css("canvas"))
  kept = tab.stored(:local, "town")
  tab.tap("Remove")

  // A pipe enters Vulcan's Steam Room at (17, 18), from the street to its west.
  tap(tab, 17.5, 18.5)
  expect names(tab) == ["Vulcan's Steam Room"]

  // These fingers slip off the building, and onto it.
  (x, y) = pixel_of(tab, 17, 18.5, :tall)
  for slip in [-2.0, 2.0] {
    tab.finger_down(canvas, x - slip, y)
    tab.finger_move(canvas, x + slip, y)
    tab.finger_up()
    expect names(tab) == ["Vulcan's Steam Room"]
  }

  expect tab.is_disabled("Undo") and kept is not none and tab.stored(:local, "town") == kept

  tab.finger_down(canvas, x + 40, y)
  tab.finger_move(canvas, x + 5, y)
  tab.finger_up()
  expect tab.is_enabled("Undo")

  // A mouse can name a building without a click, so its click still cuts.
  tab.click("Undo")
  tab.point_at(canvas, x + 5, y)
  tab.pointer_down()
  tab.pointer_up()
  expect tab.is_enabled("Undo")
}

test "a named sign stays in view for as long as any of its building does" {
  set_time_limit(6m)
  tab = open_town()
  tab.click("Pause")
  tab.type("Fire", "60")
  tab.click("Zoom in")
  tab.focus(css("canvas"))

  // Vulcan's Steam Room is then at the top of the view, with its northwest corner beyond it.
  for _ in 0..9 { tab.press("down") }
  tab.press("escape")
  wait(600ms)
  expect readable_signs(tab).map(sign => sign.y) == [tab.bounding_box(css("canvas")).y]

  // Once the building has gone, so has its sign.
  tab.click("Zoom in")
  expect tab.bounding_box(css(".signs li:has(.name)")).y < tab.bounding_box(css("canvas")).y - 20
}
