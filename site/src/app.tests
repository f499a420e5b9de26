import shading { vec2 }
import test_tabs { BrowserTab, TestColor, css, open_tab, wait }
import ./art/air
import ./art/parcels { Bead }
import ./art/people
import ./cats { Cat }
import ./grid { Cell, cell }
import ./helpers/looking {
  brightness, color, colors_along, colors_around, drag_through, is_fiery, is_snow, is_violet, look,
  pause_with_twin, pixel_of, point,
}
import ./helpers/opening { open_town, tab_with_gpu, tab_with_late_gpu }
import ./helpers/playing { choose_weather, figure, hurry, messages }
import ./helpers/towns { north_pool, reopen }
import ./town { Town }

with test_tabs

test "a browser with no GPU is told so" {
  tab = open_tab("/")
  wait(1s)
  expect tab.is_visible("This page needs WebGPU.")
}

test "no temperature is given for the returning water until some has come home" {
  expect open_tab("/").texts(css(".books .unused dd")) == ["–"]
}

test "the town has snow, houses with lit windows, and firs" {
  set_time_limit(6m)
  tab = open_town()
  look(tab)
  expect is_snow(color(tab, 12.5, 6.5))
  expect is_fiery(color(tab, 8.05, 2.55)) or is_fiery(color(tab, 8.6, 2.55))
  expect colors_along(tab, (2.6, 1.0), (2.6, 1.7), 8).any(it => it.g > it.r + 10 and it.b < 90)
}

test "night is darker than day, but isn't black" {
  set_time_limit(6m)
  tab = open_town()
  hurry(tab, 50s)
  look(tab)
  night = brightness(color(tab, 0.5, 20.5))
  hurry(tab, 100s)
  look(tab)
  expect 25 < night < brightness(color(tab, 0.5, 20.5)) / 2
}

test "the furnace burns, and the floors on the first circuit glow while the others stay frozen" {
  set_time_limit(6m)
  tab = open_town()
  hurry(tab, 35s)
  look(tab)
  expect brightness(color(tab, 18, 11)) > 220
    and colors_along(tab, (18, 11), (18.6, 11), 7).any(is_fiery)

  (warm_sun, cold_sun) = (color(tab, 26.25, 10.83), color(tab, 11.25, 16.83))
  expect is_fiery(warm_sun) and cold_sun.r < 130

  // Swimmers and steam hide parts of a warm pool.
  water = colors_along(tab, (23, 2.9), (26, 2.9), 12)
  ice = colors_along(tab, (2, 9.9), (5, 9.9), 12)
  expect water.count(it => it.g > it.r + 30 and it.g > 130) >= 6
    and ice.count(it => it.g > 130) <= 1

  expect colors_along(tab, (30.6, 3.9), (33.4, 3.9), 12).any(it => it.g > 120 and it.g > it.b + 40)
  expect colors_along(tab, (17.6, 16.9), (20.4, 16.9), 12).all(it => it.g < it.b + 10)

  // The snow has thawed beside the warm steam room, and not beside the cold one.
  expect not is_snow(color(tab, 28.4, 11.5)) and is_snow(color(tab, 13.6, 16.5))
}

test "pipes carry hot parcels out past a valve, and unused heat shows violet on its way home" {
  set_time_limit(6m)
  tab = open_town()
  look(tab)
  supply = colors_along(tab, (20.6, 11.5), (21.6, 11.5), 12)
  expect supply.any(it => it.r > it.g + 100) and supply.any(it => brightness(it) > 190)
  expect colors_along(tab, (19.9, 11.24), (20.1, 11.24), 4).any(it => is_fiery(it) and it.g > 160)
  expect colors_along(tab, (16.58, 10.7), (16.58, 11.3), 13)
    .any(it => it.b > it.r + 60 and it.b > 180)
  expect not is_violet(color(tab, 21.5, 7.23))

  hurry(tab, 35s)
  look(tab)
  expect is_violet(color(tab, 21.5, 7.23)) and not is_violet(color(tab, 22.5, 11.23))
}

test "a drag is chalked out with its way home, and then warms the floor that it went through" {
  set_time_limit(6m)
  tab = open_town()
  drag_through(tab, [(16.5, 11.5), (14.5, 11.5), (14.5, 14.5), (11.5, 14.5), (11.5, 16.5)])
  look(tab)
  expect is_fiery(color(tab, 14.5, 13.1)) or is_fiery(color(tab, 14.5, 13.35))
  expect colors_along(tab, (13.1, 15.5), (13.9, 15.5), 9).any(it => brightness(it) > 220)
  expect color(tab, 11.25, 16.83).r < 140

  tab.pointer_up()
  hurry(tab, 30s)
  look(tab)
  expect is_fiery(color(tab, 11.25, 16.83))
}

test "the eraser shows in red what it would take up, and Undo puts it back" {
  set_time_limit(6m)
  tab = open_town()
  expect tab.is_disabled("Undo")
  tab.click("Remove")
  point(tab, 28.5, 4.5)
  look(tab)
  doomed = color(tab, 28.5, 7.5)
  expect doomed.r > 200 and doomed.g < 120

  tab.pointer_down()
  tab.pointer_up()
  look(tab)
  expect is_snow(color(tab, 29.5, 7.5))

  tab.click("Undo")
  look(tab)
  expect not is_snow(color(tab, 29.5, 7.5)) and tab.is_enabled("Redo")
}

test "the page shows books that balance, and a sign on each building" {
  set_time_limit(6m)
  tab = open_town()
  hurry(tab, 30s)
  expect tab.texts(css(".masthead strong")) == ["3 of 12 floors warm"] and tab.is_visible("Night 1")
  expect figure(tab, "added")
    == figure(tab, "held") + figure(tab, "delivered") + figure(tab, "lost")

  // Three warm floors hold at least 32 units for each of their 65, 38 and 20 degrees.
  expect figure(tab, "delivered") > 3936 > figure(tab, "lost") > 0
  expect 50 < figure(tab, "unused") < 90
  expect tab.count(css(".signs .warm")) == 3
  expect tab.texts(css(".signs li"))[2].replace(" ", "") == "TheSalamander:0°of65°"

  (sign, canvas) = (tab.bounding_boxes(css(".signs li"))[2], tab.bounding_box(css("canvas")))
  (left, top) = pixel_of(tab, 9, 15)
  expect sign.x < canvas.x + left < sign.x + 10 and sign.y < canvas.y + top < sign.y + sign.height
}

test "each figure and each sign is read back as the ledger has it" {
  set_time_limit(6m)
  tab = open_town()
  hurry(tab, 4s)
  twin = pause_with_twin(tab)
  books = twin.works.ledger
  expect tab.texts(css(".books dt")) == ["Heat added", "Held", "Delivered", "Lost", "Returns at"]
  expect tab.texts(css(".books dd"))[..4]
    == [books.added, books.water.sum(), books.delivered, books.lost].map(it => it.with_commas())
  expect tab.texts(css(".signs b")) == books.floors.map(floor => "{floor.heat / 32}°")
  expect books.floors.count(floor => floor.heat >= 32) >= 2
}

test "time can be paused and hurried, and the fire turned down" {
  set_time_limit(6m)
  tab = open_town()
  tab.click("Pause")
  wait(1s)
  added = figure(tab, "added")
  wait(3s)
  expect figure(tab, "added") == added

  tab.type("Fire", "50")
  tab.click("Fast forward")
  wait(12s)
  expect tab.is_visible("Fire 50°") and tab.is_visible("Night 1") and figure(tab, "unused") < 50
  expect tab.is_visible("Vulcan's Steam Room needs a fire of at least 73°.")
}

test "the keeper pipes the whole town, and leaving it takes a second thought" {
  set_time_limit(6m)
  tab = open_town()
  for _ in 0..5 { tab.click("Ask the keeper") }
  wait(1s)
  expect tab.count(css(".signs .unpiped")) == 0 and tab.is_visible("The keeper has nothing to add.")

  tab.click("Next town")
  tab.click("Leave")

  // The second town's first circuit takes a short cut through a fourth building.
  expect tab.count(css(".signs .unpiped")) == 8 and tab.is_disabled("Undo")
}

test "leaving a town takes a second thought even when its pipes are all in Redo" {
  tab = open_tab("/")
  tab.click("Ask the keeper")
  tab.click("Undo")
  tab.click("Next town")
  expect tab.is_visible("Leave")
  tab.click("Cancel")
  expect tab.is_enabled("Redo")
}

test "on a phone, pipes that are laid before the GPU is ready are kept" {
  set_time_limit(6m)
  tab = tab_with_late_gpu(390, 800)
  tab.visit("/")
  tab.click("Ask the keeper")
  wait(3s)
  expect tab.is_enabled("Undo") and tab.count(css(".signs .unpiped")) == 6
}

test "townsfolk carry lanterns through the night, and swim in the warm pool" {
  set_time_limit(6m)
  tab = open_town()
  hurry(tab, 40s)
  twin = pause_with_twin(tab)
  look(tab)
  figures = people.figures(twin)

  walkers = figures.filter(it => it.is_outdoors)
  expect walkers.size >= 3
  for walker in walkers {
    lantern = colors_around(tab, walker.at + vec2(walker.facing * 0.2, -0.2))
    expect lantern.any(it => it.r > 240 and it.g > 200)
  }

  // Dark hair shows against the bright water, even through the steam.
  swimmers = figures.filter(it => it.pose == :swimming)
  expect swimmers.size > 0
  for swimmer in swimmers {
    expect colors_around(tab, swimmer.at - vec2(0, 0.1))
      .any(it => brightness(it) < 110 and it.r >= it.b)
  }
}

test "cats sleep on the pipes, and plants leaf in the warm greenhouse alone" {
  set_time_limit(6m)
  tab = open_town()
  hurry(tab, 60s)
  twin = pause_with_twin(tab)
  look(tab)

  // The second cat is black, and the third is white.
  expect brightness(color_of_back(tab, twin.cats.all[1])) < 60
  expect brightness(color_of_back(tab, twin.cats.all[2])) > 150

  // The plants rise above the north wall, which has no green of its own.
  expect colors_around(tab, vec2(31.5, 3.05)).any(it => it.g > it.r + 30 and it.g > it.b + 40)
  expect colors_around(tab, vec2(4.5, 4.05)).all(it => it.g < it.b + 10)
}

fn color_of_back(tab: BrowserTab, cat: Cat) -> TestColor {
  color(tab, F64(cat.walker.at.x), F64(cat.walker.at.y) - 0.17)
}

// The ground's own shading is smooth, so a sudden step in brightness is a flake.
fn flakes_seen(tab: BrowserTab) -> Int {
  levels = colors_along(tab, (1, 0.3), (35, 0.3), 400).map(brightness)
  List.filled_by(399, k => levels[k + 1] - levels[k]).count(step => step > 15)
}

test "steam drifts from the warm steam room, and the second night brings a blizzard" {
  set_time_limit(6m)
  tab = open_town()
  hurry(tab, 50s)
  twin = pause_with_twin(tab)
  look(tab)
  calm = flakes_seen(tab)

  // The sun on that floor is all reds and golds, so any blue there is steam.
  over_sun =
    air.wisps(twin, F32(twin.seconds())).filter(it => 0.3 < (it.at - vec2(26, 10.83)).length() < 1)
  expect over_sun.any(wisp => colors_around(tab, wisp.at).all(it => it.b > 90))

  hurry(tab, 200s)
  look(tab)
  expect tab.is_visible("Blizzard on night 2") and flakes_seen(tab) > calm + 3
}

test "a paused town is drawn in the chosen weather's light, and a steady blizzard's snow flies" {
  set_time_limit(6m)
  tab = open_town()
  tab.click("Pause")
  choose_weather(tab, "Noon")
  look(tab)
  noon = brightness(color(tab, 0.5, 20.5))
  choose_weather(tab, "Night")
  look(tab)
  calm = flakes_seen(tab)
  expect 25 < brightness(color(tab, 0.5, 20.5)) < noon / 2

  choose_weather(tab, "Blizzard")
  look(tab)
  expect flakes_seen(tab) > calm + 3
  still = colors_along(tab, (1, 0.3), (35, 0.3), 100)
  tab.click("Play")
  look(tab)
  expect colors_along(tab, (1, 0.3), (35, 0.3), 100) != still
}

test "zooming in enlarges the furnace, and the pointer still finds the cell under it" {
  set_time_limit(6m)
  tab = open_town()
  tab.click("Zoom in")

  // At twice the size, the west steam room's corner is drawn where (4.5, 19.5) was.
  drag_through(tab, [(15, 12), (4.5, 19.5)])
  tab.pointer_up()
  wait(600ms)
  expect tab.count(css(".signs .unpiped")) == 8

  look(tab)
  expect colors_along(tab, (18.4, 10.6), (18.9, 11), 6).any(is_fiery)
  expect not is_snow(color(tab, 21.6, 7.5))
}

test "the wheel zooms in and changes no pipe, and zooms out no farther than the whole town" {
  set_time_limit(6m)
  tab = open_town(1280, 800)
  whole = sign_corners(tab)
  tab.scroll_by(css("canvas"), 0, -100)
  expect tab.is_enabled("Zoom out") and tab.is_disabled("Undo") and sign_corners(tab) != whole

  tab.scroll_by(css("canvas"), 0, 500)
  expect tab.is_disabled("Zoom out") and sign_corners(tab) == whole
}

// Where the signs hang, while the pointer is on no building.
fn sign_corners(tab: BrowserTab) -> List<(F64, F64)> {
  tab.bounding_boxes(css(".signs li")).map(sign => (sign.x, sign.y))
}

test "on a phone the town is tall, one finger draws and two only move the view" {
  set_time_limit(6m)
  tab = tab_with_gpu(390, 800)
  tab.add_touch_screen()
  tab.visit("/")
  wait(400ms)
  signs = tab.bounding_boxes(css(".signs li"))
  expect (signs.map(it => it.y).max() else 0) - (signs.map(it => it.y).min() else 0) > 350
  expect not tab.overflows_horizontally(css("html"))

  canvas = css("canvas")
  tab.finger_down(canvas, 195, 275)
  tab.finger_move(canvas, 110, 360)
  tab.finger_down(canvas, 150, 360, finger: 2)
  tab.finger_move(canvas, 190, 360, finger: 2)
  tab.finger_up(finger: 2)
  tab.finger_up()
  expect tab.is_disabled("Undo") and tab.is_enabled("Zoom out")

  tab.click("Zoom out")
  tab.finger_down(canvas, 195, 275)
  tab.finger_move(canvas, 110, 360)
  tab.finger_up()
  expect tab.is_enabled("Undo")
}

test "a pinch that begins on a pipe doesn't cut it, though the eraser is in hand" {
  set_time_limit(6m)
  (tab, canvas) = (open_town(), css("canvas"))
  (x, y) = pixel_of(tab, 22.5, 11.5)
  tab.click("Remove")
  tab.finger_down(canvas, x, y)
  tab.finger_down(canvas, x + 40, y, finger: 2)
  tab.finger_move(canvas, x + 120, y, finger: 2)
  tab.finger_up(finger: 2)
  tab.finger_up()
  expect tab.is_enabled("Zoom out") and tab.is_disabled("Undo")

  // One finger alone does cut it there.
  tab.click("Show all")
  tab.finger_down(canvas, x, y)
  tab.finger_up()
  expect tab.is_enabled("Undo")
}

test "a followed parcel is ringed, and its story is told" {
  set_time_limit(6m)
  tab = open_town()
  id = pause_with_twin(tab).works.next_waiting() else panic("the cistern isn't empty")
  tab.click("Follow a parcel")
  wait(600ms)
  expect tab.is_visible("This parcel is waiting in the cistern, at 0°.")

  tab.click("Play")
  wait(800ms)
  twin = pause_with_twin(tab)
  water = twin.works.ledger.water[id]
  expect water > 85
    and tab.is_visible("This parcel is at {water}°, and bound for Vulcan's Steam Room.")
  look(tab)
  expect colors_around(tab, Bead.of(twin, id).at - vec2(0, 0.37)).any(it => it.b > 230)

  tab.click("Follow a parcel")
  wait(600ms)
  expect tab.has_text(css(".advice"), "Drag from the furnace")
}

test "the help gives each building's need, and the keys work" {
  tab = open_tab("/")
  tab.click("How it works")
  expect tab.texts(css(".needs li")) == ["Steam room 65°", "Warm pool 38°", "Greenhouse 20°"]
  expect tab.has_text(css(".help"), "rubs out only what you've drawn since the last building")
  tab.click("Back to town")

  tab.press("k")
  expect tab.is_enabled("Undo")
  tab.press("control+z")
  expect tab.is_disabled("Undo")
  tab.press("p")
  expect tab.attribute("Pause", "aria-pressed") == "true"
}

test "the help explains the trial, the mark, the laurel and the records" {
  tab = open_tab("/")
  tab.click("How it works")
  for words in ["Face the blizzard", "A floor holds if", "keeper's mark", "Laurel", "Records"] {
    expect tab.has_text(css(".help"), words)
  }
}

test "the help explains the choice of weather, and what it does to a trial" {
  tab = open_tab("/")
  tab.click("How it works")
  for words in [
    "Noon, Night or Blizzard steady",
    "As it comes",
    "the weather calls the trial off",
  ] {
    expect tab.has_text(css(".help"), words)
  }
}

fn pipe_count(tab: BrowserTab) -> Int? {
  reopen(try tab.stored(:local, "town"))?.works.network.pipes.size
}

test "Space twice only brings a hint, and the keys follow a parcel, ask the keeper, undo and redo" {
  set_time_limit(6m)
  tab = open_town()
  for key in ["tab", "tab"] { tab.press(key) }
  expect tab.is_focused(css("canvas"))
  for key in ["space", "space"] { tab.press(key) }
  expect messages(tab) == ["Move with the arrow keys before you let go."]
    and tab.is_disabled("Undo")

  for is_following in ["true", "false"] {
    tab.press("w")
    expect tab.attribute("Follow a parcel", "aria-pressed") == is_following
  }

  expect pipe_count(tab) == 28
  for (key, count) in [("k", 60), ("control+z", 28), ("control+shift+z", 60)] {
    tab.press(key)
    expect pipe_count(tab) == count
  }
}

test "a circuit can be laid with the keyboard alone" {
  set_time_limit(6m)
  tab = open_town()
  tab.press_in(css("canvas"), "space")
  for _ in 0..6 { tab.press("up") }
  tab.press("space")
  wait(600ms)
  expect tab.count(css(".signs .unpiped")) == 8
}

test "keys that take the tool into a building and straight back give it pipes" {
  set_time_limit(6m)
  tab = open_town()
  tab.press_in(css("canvas"), "left")
  tab.press("space")
  for key in ["up", "down"] {
    for _ in 0..7 { tab.press(key) }
  }

  tab.press("space")
  wait(600ms)
  expect tab.attribute(css(".signs li:nth-child({north_pool + 1})"), "class") == "cold"
}

test "a passing mouse doesn't disturb a drag by keys, and Escape drops it" {
  set_time_limit(6m)
  tab = open_town()
  tab.press_in(css("canvas"), "space")
  for key in ["left", "left", "left", "left", "escape"] { tab.press(key) }
  expect tab.is_disabled("Undo")

  for key in ["right", "right", "space"] { tab.press(key) }
  for _ in 0..6 { tab.press("up") }
  point(tab, 11.5, 16.5)
  tab.hover("Ask the keeper")
  tab.press("space")
  wait(600ms)
  expect tab.count(css(".signs .unpiped")) == 8
  expect tab.attribute(css(".signs li:nth-child({north_pool + 1})"), "class") == "cold"
}

fn press_arrows(tab: BrowserTab, edit at: Cell, to: Cell) {
  for _ in 0..(to.x - at.x).abs() {
    tab.press(if to.x > at.x { "right" } else { "left" })
  }

  for _ in 0..(to.y - at.y).abs() {
    tab.press(if to.y > at.y { "down" } else { "up" })
  }

  at = to
}

test "with the keyboard alone, each building can be brought into view, piped and cut off" {
  set_time_limit(24m)
  (tab, town) = (open_town(), Town(1))

  // A warm floor's sign doesn't tell whether it has pipes, so they're all left to cool first.
  tab.press_in("Remove all pipes", "enter")
  hurry(tab, 20s)
  for label in ["Pause", "Zoom in", "Zoom in"] { tab.press_in(label, "enter") }
  tab.focus(css("canvas"))
  canvas = tab.bounding_box(css("canvas"))
  var at = town.furnace.middle()
  for index, building in town.buildings {
    (lot, sign) = (building.lot, css(".signs li:nth-child({index + 1})"))
    (northwest, southeast) =
      (cell(lot.left - 1, lot.top - 1), cell(lot.left + lot.width, lot.top + lot.height))
    press_arrows(tab, edit at, cell(lot.left, lot.top))
    for key in ["l", "space", "right", "space", "left"] { tab.press(key) }
    wait(400ms)
    expect tab.attribute(sign, "class") == "cold"
    seen = tab.bounding_box(sign)
    expect 0 < seen.x - canvas.x < canvas.width and 0 < seen.y - canvas.y < canvas.height

    // The eraser goes all the way around it.
    press_arrows(tab, edit at, northwest)
    for key in ["r", "enter"] { tab.press(key) }
    for corner in [southeast, northwest] { press_arrows(tab, edit at, corner) }
    tab.press("enter")
    wait(400ms)
    expect tab.attribute(sign, "class") == "unpiped"
  }
}

test "the town and its pipes outlast the loss of the GPU" {
  set_time_limit(6m)
  tab = open_town()
  tab.click("Ask the keeper")
  tab.lose_gpu(missing_for: 1s)
  wait(5s)
  look(tab)
  expect tab.count(css(".signs .unpiped")) == 6 and brightness(color(tab, 18, 11)) > 200
}

test "parcels light the tiles of a floor that has only begun to warm" {
  set_time_limit(6m)
  tab = open_town()
  tab.click("Remove all pipes")
  drag_through(tab, [(17.5, 9.5), (17.5, 3.5)])
  tab.pointer_up()
  look(tab)
  expect colors_along(tab, (15.9, 4.2), (17.4, 4.2), 12).all(it => it.r < 150)

  // An empty pipe is copper, with dark water in it.
  (casing, water) = (color(tab, 17.66, 6.5), color(tab, 17.5, 6.5))
  expect casing.r > casing.b + 20 and brightness(water) < 90

  wait(1400ms)
  look(tab)
  expect colors_along(tab, (15.9, 4.2), (17.4, 4.2), 12).count(it => it.r > 150) >= 4
}

test "walkers leave prints in the snow" {
  set_time_limit(6m)
  tab = open_town()
  hurry(tab, 20s)
  twin = pause_with_twin(tab)
  look(tab)

  // These are fresh, but a few steps behind whoever made them, and far from any thaw.
  prints = twin.townsfolk.prints.filter(print => 1.5 < print.age < 5 and print.at.x < 14)
  dents = prints.count(print => {
    (x, y) = (F64(print.at.x), F64(print.at.y))
    brightness(color(tab, x, y)) + 5
      < min(brightness(color(tab, x - 0.1, y - 0.1)), brightness(color(tab, x + 0.1, y + 0.1)))
  })

  expect prints.size >= 10 and dents * 3 > prints.size
}
