import test_tabs { BrowserTab, css, open_blank_tab, open_tab, wait }
import ./grid { cell }
import ./helpers/looking { color, drag_through, is_snow, look }
import ./helpers/opening { open_town, tab_with_late_gpu }
import ./helpers/playing { choose_weather, figure, hurry }
import ./network { Network, Pipe }
import ./town { Town }
import ./workshop { Workshop }

with test_tabs

const damaged = "The kept town couldn't be opened."
const refused = "This browser won't store anything, so the town won't be kept."

fn kept_by(tab: BrowserTab) -> Keepsake? { Keepsake.read(try tab.stored(:local, key)) }

// What a wide town is like once the keeper has been asked so many times.
fn town_after(seed: u32, asks: Int, fire: Int = 90) -> Keepsake {
  var world = World(seed), workshop = Workshop()
  for _ in 0..asks { expect workshop.ask_keeper(edit world) }
  Keepsake { ..Keepsake.of(world), fire }
}

fn reload(tab: BrowserTab) {
  tab.reload()
  wait(400ms)
}

// Which buildings have no pipes.
fn unpiped(tab: BrowserTab) -> List<Text> { tab.texts(css(".signs .unpiped")) }

// Whether the signs are spread farther across than down.
fn looks_wide(tab: BrowserTab) -> Bool {
  signs = tab.bounding_boxes(css(".signs li"))
  (across, down) = (signs.map(it => it.x).sorted(), signs.map(it => it.y).sorted())
  across[11] - across[0] > down[11] - down[0]
}

test "a reload brings back the town, its shape, its pipes and the fire, and starts the rest afresh" {
  set_time_limit(6m)
  tab = open_town()
  tab.click("Next town")
  for _ in 0..2 { tab.click("Ask the keeper") }
  tab.type("Fire", "77")
  hurry(tab, 40s)
  (bare, added) = (unpiped(tab), figure(tab, "added"))
  expect kept_by(tab) == town_after(2, asks: 2, fire: 77) and tab.is_visible("Night 1")

  tab.resize(390, 800)
  reload(tab)
  expect looks_wide(tab) and unpiped(tab) == bare and 0 < bare.size < 8
  expect tab.is_visible("Fire 77°") and tab.value("Fire") == "77"
  expect tab.is_disabled("Undo") and tab.is_disabled("Redo") and tab.is_visible("Twilight, day 1")
  expect 0 < figure(tab, "added") < added
  expect figure(tab, "added")
    == figure(tab, "held") + figure(tab, "delivered") + figure(tab, "lost")
  expect tab.count(css(".toast")) == 0

  tab.click("Next town")
  tab.click("Leave")
  reload(tab)
  expect kept_by(tab) == Keepsake.of(World(3, :tall)) and not looks_wide(tab)
}

test "after a reload, leaving takes a second thought just if the pipes aren't the town's first" {
  cases: List<(List<Text>, Bool)> = [
    ([], false),
    (["Ask the keeper"], true),
    (["Remove all pipes"], true),
    (["Ask the keeper", "Undo"], false),
    (["Remove all pipes", "Ask the keeper"], false),
  ]

  (deeds, asks) = cases[each(0..5)]
  tab = open_tab("/")
  tab.type("Fire", "60")
  for deed in deeds { tab.click(deed) }
  tab.reload()
  tab.click("Next town")
  expect tab.is_visible("Leave") == asks and kept_by(tab)?.seed == if asks { 1 } else { 2 }
}

test "a town that nobody has touched keeps its shape too" {
  set_time_limit(6m)
  (width, height) = each((1000, 720), (390, 800))
  tab = open_town(width, height)
  tab.resize(height, width)
  reload(tab)
  expect looks_wide(tab) == (width > height)
}

test "each change is kept at once" {
  tab = open_tab("/")
  tab.click("Ask the keeper")
  expect kept_by(tab) == town_after(1, asks: 1)
  tab.click("Undo")
  expect kept_by(tab) == town_after(1, asks: 0)
  tab.click("Redo")
  expect kept_by(tab) == town_after(1, asks: 1)
  tab.type("Fire", "30")
  expect kept_by(tab) == town_after(1, asks: 1, fire: 30)
  tab.click("Remove all pipes")
  expect kept_by(tab) == Keepsake { seed: 1, shape: :wide, pipes: [], fire: 30 }
  tab.click("Next town")
  tab.click("Leave")
  expect kept_by(tab) == town_after(2, asks: 0)
}

test "a drag is kept once it's let go, and not before" {
  set_time_limit(6m)
  tab = open_town()
  drag_through(tab, [(17.5, 9.5), (17.5, 3.5)])
  wait(600ms)
  expect kept_by(tab) == town_after(1, asks: 0)
  tab.pointer_up()
  reload(tab)
  expect unpiped(tab).size == 8
}

test "a town with no pipes comes back cold, and nonsense opens the first town with a message" {
  set_time_limit(6m)
  tab = open_town()
  tab.type("Fire", "55")
  tab.click("Remove all pipes")
  reload(tab)
  expect unpiped(tab).size == 12 and figure(tab, "added") == 0 and not tab.is_visible(damaged)

  tab.store(:local, key, "nonsense")
  reload(tab)
  expect unpiped(tab).size == 9 and tab.is_visible("Fire 90°")
  expect tab.is_visible(damaged) and tab.count(css(".toast")) == 1

  reload(tab)
  expect unpiped(tab).size == 9 and not tab.is_visible(damaged)
}

test "pipes that aren't on a circuit open the first town as on a first visit, so tall on a phone" {
  set_time_limit(6m)
  (tab, kept) = (open_town(390, 800), town_after(2, asks: 1))
  tab.store(:local, key, Keepsake { ..kept, pipes: kept.pipes[1..] }.text())
  reload(tab)
  expect tab.is_visible(damaged) and not looks_wide(tab)
  expect kept_by(tab) == Keepsake.of(World(1, :tall))
}

test "the longest and the deepest nonsense only bring the message" {
  set_time_limit(6m)
  pipe = `{"from":{"x":16,"y":9},"to":{"x":16,"y":8}}`
  start = `{"seed":1,"shape":"wide","fire":77,"pipes":`
  tab = open_blank_tab()
  tab.store(:local, key, match each(0..3) {
    0 => start + "[" + (pipe + ",").repeat(100_000) + pipe + "]}"
    1 => start + "[".repeat(1_000_000) + "]".repeat(1_000_000) + "}"
    else =>
      start + `[{"from":{"x":9223372036854775807,"y":0},"to":{"x":-9223372036854775808,"y":0}}]}`
  })

  tab.visit("/")
  expect tab.is_visible(damaged) and tab.is_visible("Fire 90°")
}

test "a town with pipes in every street opens, and is drawn" {
  set_time_limit(6m)
  town = Town(1)
  var wanted = List<Pipe>()
  for at in town.bounds.cells() {
    wanted.push(Pipe { from: at, to: cell(at.x + 1 - at.y % 2 * 2, at.y) })
    wanted.push(Pipe { from: at, to: cell(at.x, at.y - 1 + at.x % 2 * 2) })
  }

  pipes = Network(town, wanted).pipes.keys()
  expect pipes.size > 900
  tab = open_town()
  tab.store(:local, key, Keepsake { seed: 1, shape: :wide, pipes, fire: 100 }.text())
  reload(tab)
  look(tab)
  expect tab.is_visible("Fire 100°")
    and unpiped(tab).is_empty()
    and not is_snow(color(tab, 12.5, 6.5))
}

test "of two tabs, the latest change wins, and a deed that changes nothing doesn't count" {
  (first, second) = (open_tab("/"), open_tab("/"))
  first.click("Remove all pipes")
  second.click("Ask the keeper")
  first.click("Remove all pipes")
  expect kept_by(first) == town_after(1, asks: 1)

  first.type("Fire", "60")
  expect kept_by(second) == Keepsake { seed: 1, shape: :wide, pipes: [], fire: 60 }
  expect second.is_visible("Fire 90°") and second.is_enabled("Undo")
  second.reload()
  expect second.is_visible("Fire 60°")
}

test "a tab that's slow to draw its first frame doesn't replace another's work" {
  set_time_limit(6m)
  (tab, work) = (tab_with_late_gpu(390, 800), town_after(2, asks: 1))
  tab.visit("/")
  tab.store(:local, key, work.text())
  wait(3s)
  expect not looks_wide(tab) and kept_by(tab) == work
}

test "a browser that keeps nothing is played in as ever, and says so once" {
  tab = open_blank_tab()
  tab.set_storage_full(true)
  tab.visit("/")
  tab.click("Ask the keeper")
  tab.type("Fire", "60")
  expect tab.is_visible(refused) and tab.count(css(".toast")) == 1

  wait(20s)
  tab.click("Undo")
  expect tab.count(css(".toast")) == 0 and tab.is_enabled("Redo") and tab.is_visible("Fire 60°")
  tab.reload()
  expect tab.is_visible("Fire 90°")
}

// A phone in the second before its GPU is ready. With nothing kept, it's a first visit.
fn open_slow_phone(kept: Keepsake? = none) -> BrowserTab {
  tab = tab_with_late_gpu(390, 800)
  tab.store(:local, key, kept?.text())
  tab.visit("/")
  tab
}

test "on a phone's first visit, a fire that's set before the town is drawn stays" {
  set_time_limit(6m)
  tab = open_slow_phone()
  tab.type("Fire", "65")
  wait(3s)
  expected = Keepsake { ..Keepsake.of(World(1, :tall)), fire: 65 }
  expect tab.is_visible("Fire 65°") and not looks_wide(tab) and kept_by(tab) == expected
  reload(tab)
  expect tab.is_visible("Fire 65°") and not looks_wide(tab) and kept_by(tab) == expected
}

test "on a phone, a kept town stays wide, but a next town that's chosen before it's drawn is tall" {
  set_time_limit(6m)
  (tab, moves_on) = (open_slow_phone(Keepsake.of(World(1))), each(true, false))
  if moves_on {
    tab.click("Next town")
    tab.type("Fire", "70")
  }

  wait(3s)
  (town, pipe_count, fire) = if moves_on { (World(2, :tall), 15, 70) } else { (World(1), 28, 90) }
  expect kept_by(tab) == Keepsake { ..Keepsake.of(town), fire }
    and kept_by(tab)?.pipes.size == pipe_count
  expect tab.is_visible("Town {town.town.seed}") and tab.is_visible("Fire {fire}°")
  expect looks_wide(tab) != moves_on
}

// How each control is set, as in "[Remove, on]" or "<Fire: "65">".
fn settings(tab: BrowserTab) -> List<Text> {
  // The masthead's line has the figures in it too.
  controls = tab.screen().lines().filter(line => line.has('[') or line.has('<'))[1..].list()
  controls.map(line => Text(line))
    + tab.texts(css("#chosen-weather"))
    + ["Zoom in", "Zoom out"].filter_map(label => tab.attribute(label, "aria-disabled"))
}

test "every control stays as it was set when a phone's first town turns out to be tall" {
  set_time_limit(6m)
  tab = open_slow_phone()
  tab.type("Fire", "40")
  choose_weather(tab, "Noon")
  for label in ["Remove", "Pause", "Follow a parcel", "Zoom in"] { tab.click(label) }
  before = settings(tab)
  wait(3s)
  expect kept_by(tab)?.shape == :tall and settings(tab) == before
  expect before.any(line => line.contains("[Remove, on]"))
}
