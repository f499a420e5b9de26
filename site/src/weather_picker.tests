import test_tabs { BrowserTab, css, open_tab, role, wait }
import ./floors { Degrees }
import ./helpers/looking { point }
import ./helpers/opening { open_with, tab_with_late_gpu }
import ./helpers/playing { choose_weather, figure, figures, weather_shown }
import ./helpers/towns { first_towns_best, keepers_town }
import ./keepsake { Keepsake }

with test_tabs

const afresh: List<Text> = ["As it comes", "Twilight, day 1"]

// The first wide town on the keeper's pipes, paused at tick 720.
fn open_paused(fire: Degrees = 90) -> BrowserTab {
  tab = tab_with_late_gpu(1000, 760)
  tab.store(:local, "town", Keepsake.of(keepers_town(fire)).text())
  tab.visit("/")
  tab.click("Pause")
  wait(3s)
  tab
}

// Plays just this many ticks, at 240 a second, and gives the figures.
fn play(tab: BrowserTab, ticks: Int) -> List<Int> {
  tab.click("Fast forward")
  wait(1s * ticks / 240)
  tab.click("Pause")
  wait(600ms)
  figures(tab)
}

test "the control offers four weathers, and it and the top show the choice at once" {
  tab = open_tab("/")
  expect weather_shown(tab) == afresh
  tab.click("Weather")
  expect tab.texts(role(:menuitemradio)) == ["As it comes", "Noon", "Night", "Blizzard"]
  tab.press("escape")

  tab.click("Fast forward")
  for (label, reading) in [
    ("Noon", "Steady noon"), ("Night", "Steady night"), ("Blizzard", "Steady blizzard"),
    ("As it comes", "Twilight, day 1"),
  ] {
    choose_weather(tab, label)
    expect weather_shown(tab) == [label, reading]
    tab.click("Weather")
    expect tab.texts(css("[aria-checked=true]")) == [label]
    tab.press("escape")
  }

  expect tab.attribute("Fast forward", "aria-pressed") == "true"
}

test "the page plays a steady blizzard, and the fire can be turned in it" {
  set_time_limit(6m)
  tab = open_paused()
  choose_weather(tab, "Blizzard")
  expect play(tab, 12_000) == [81_979, 6_151, 63_584, 12_244]
  expect tab.texts(css(".signs li:not(.warm)")).map(it => it.replace(" ", ""))
    == ["TheOrangeHouse:14°of20°"]

  tab.type("Fire", "100")
  expect play(tab, 6_000) == [117_250, 6_585, 92_586, 18_079]
  expect tab.is_visible("12 of 12 floors warm") and tab.is_visible("Steady blizzard")
}

// README.md gives this as a fair part of the puzzle.
test "in a steady night at 80°, one of the keeper's circuits starves" {
  set_time_limit(12m)
  tab = open_paused(80)
  frozen: List<Text> = ["TheSailors'Pool:0°of38°", "TheRoseHouse:0°of20°", "TheOrangeHouse:0°of20°"]
  advice = "The Sailors' Pool is still cold. Water that has just left a steam room could warm it."
  choose_weather(tab, "Night")
  expect play(tab, 12_000) == [57_047, 6_812, 41_241, 8_994]
  expect tab.is_visible("8 of 12 floors warm") and tab.is_visible(advice)
  expect signs_at_zero(tab) == frozen

  _ = play(tab, 24_000)
  expect signs_at_zero(tab) == frozen and tab.is_visible(advice)
}

fn signs_at_zero(tab: BrowserTab) -> List<Text> {
  tab.texts(css(".signs li")).map(it => it.replace(" ", "")).filter(it => it.contains(":0°"))
}

test "a choice that's made while paused changes no figure, and the town stays paused" {
  set_time_limit(6m)
  tab = open_paused()
  at_first = figures(tab)
  choose_weather(tab, "Blizzard")
  wait(2s)
  expect weather_shown(tab) == ["Blizzard", "Steady blizzard"] and figures(tab) == at_first
  expect tab.attribute("Pause", "aria-pressed") == "true"

  choose_weather(tab, "As it comes")
  expect play(tab, 12_000) == [63_013, 8_241, 47_322, 7_450]
}

test "Undo and Redo leave the weather alone, and a reload forgets it" {
  set_time_limit(6m)
  tab = open_paused()
  kept = tab.stored(:local, "town")
  choose_weather(tab, "Night")
  expect tab.is_disabled("Undo") and tab.stored(:local, "town") == kept

  tab.click("Remove")
  point(tab, 22.5, 11.5)
  tab.pointer_down()
  tab.pointer_up()
  expect tab.stored(:local, "town") != kept
  for label in ["Undo", "Redo", "Undo"] {
    tab.click(label)
    wait(600ms)
    expect weather_shown(tab) == ["Night", "Steady night"]
  }

  expect tab.is_disabled("Undo") and tab.stored(:local, "town") == kept
  tab.reload()
  expect weather_shown(tab) == afresh
}

test "the keyboard alone chooses a weather, which isn't work and doesn't reach the next town" {
  tab = open_tab("/")
  tab.press("tab")
  expect tab.is_focused("Weather")

  // In the menu, B finds Blizzard and begins no trial.
  keys: List<Str> = each(["enter", "down", "down", "down", "enter"], ["space", "b", "enter"])
  for key in keys { tab.press(key) }
  expect weather_shown(tab) == ["Blizzard", "Steady blizzard"] and tab.is_focused("Weather")
  expect figure(tab, "added") == 7_200

  // The shortcuts work again as soon as the menu has closed.
  tab.press("p")
  expect tab.attribute("Pause", "aria-pressed") == "true"

  tab.press_in("Next town", "enter")
  expect tab.is_visible("Town 2") and weather_shown(tab) == afresh
}

test "a record opens in the weather as it comes" {
  set_time_limit(3m)
  tab = open_with([first_towns_best()])
  choose_weather(tab, "Noon")
  tab.click("Records")
  tab.click(css(".records .row-link"))
  expect tab.is_visible("Fire 88°") and weather_shown(tab) == afresh
}

test "on a phone, a weather that's chosen before the GPU is ready stays, and the town is tall" {
  set_time_limit(6m)
  tab = tab_with_late_gpu(390, 800)
  tab.visit("/")
  choose_weather(tab, "Night")
  wait(3s)
  expect tab.stored(:local, "town") is some(kept) and kept.contains("tall")
  expect weather_shown(tab) == ["Night", "Steady night"]
}
