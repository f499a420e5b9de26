import test_tabs { BrowserTab, css, open_blank_tab, wait }
import ./helpers/opening { open_town, open_with, tab_with_late_gpu }
import ./helpers/playing { await_verdict, lay_keepers_pipes, messages, standing, try_fire }
import ./helpers/storing { mark_text, put, with_marks }
import ./helpers/towns { first_towns_best, record_of, second_towns_best }
import ./world { World }

with test_tabs

fn rows(tab: BrowserTab) -> List<Text> { tab.texts(css(".records tbody tr:has(button)")) }

fn towns(tab: BrowserTab) -> List<Text> { tab.texts(css(".records tbody button")) }

test "with no records, the list says how to get one" {
  set_time_limit(3m)
  tab = open_with([])
  tab.click("Records")
  expect tab.has_text(css(".records"), "There are none yet.") and rows(tab) == []
}

test "each best is listed with its mark and its laurel, even one that another tab has just set" {
  set_time_limit(6m)
  tab = open_with([second_towns_best(), record_of(World(1, :tall), 3, 41_270)])
  put(tab, first_towns_best())
  tab.click("Records")
  expect rows(tab) == [
    "Town 1, wide Laurel 12 floors at 88° 90,792 12 floors at 91°",
    "Town 1, tall 3 floors at 90° 41,270 12 floors at 86°",
    "Town 2, wide 11 floors at 90° 93,172 11 floors at 88°",
  ]
}

test "a record opens its town in its own shape, and a trial there gives the same result" {
  set_time_limit(12m)
  tab = with_marks(open_town())
  put(tab, first_towns_best())
  tab.click("Next town")
  lay_keepers_pipes(tab)
  expect try_fire(tab, 90) == [
    "You held 11 floors at 90°, with 93,172 heat added.",
    "It's a new best.",
    "The Nymphs' Pool 37°",
  ]

  tab.resize(390, 800)
  tab.reload()
  wait(400ms)
  tab.click("Records")
  expect towns(tab) == ["Town 1, wide", "Town 2, wide"]
  expect rows(tab).map(row => row.contains("Laurel")) == [true, false]
  tab.click("Town 1, wide")
  tab.click("Cancel")
  expect standing(tab).starts_with("Town 2")

  tab.click("Town 1, wide")
  tab.click("Leave")
  expect towns(tab) == [] and tab.is_visible("Fire 88°") and tab.is_visible("Twilight, day 1")
  expect tab.is_disabled("Undo") and tab.is_disabled("Redo")
  expect tab.stored(:local, "town") == first_towns_best().town.text()
  tab.click("Face the blizzard")
  expect await_verdict(tab)
    == ["You held 12 floors at 88°, with 90,792 heat added.", "It's no new best."]
}

test "choosing a record by keyboard ends a trial, and asks first just when Next town would" {
  set_time_limit(6m)
  cases: List<(List<Text>, Bool)> = [
    ([], false),
    (["Ask the keeper"], true),
    (["Ask the keeper", "Undo"], true),
  ]

  (deeds, asks) = cases[each(0..3)]
  tab = open_with([first_towns_best()])
  for deed in deeds { tab.click(deed) }
  tab.press("b")
  tab.press_in("Records", "enter")
  tab.press_in("Town 1, wide", "enter")
  expect tab.is_visible("Leave") == asks
  if asks { tab.press_in("Leave", "enter") }
  expect tab.is_visible("Fire 88°") and tab.is_visible("Face the blizzard") and messages(tab) == []
  expect tab.is_disabled("Undo") and tab.is_disabled("Redo") and tab.is_focused("Records")
}

test "a verdict comes over the open list, which then has the new best" {
  set_time_limit(12m)
  tab = with_marks(open_town())
  for label in ["Fast forward", "Face the blizzard", "Records"] { tab.click(label) }
  wait(25s)
  tab.click(css(".verdict button"))
  expect rows(tab) == ["Town 1, wide 3 floors at 90° 40,879 12 floors at 91°"]
}

test "on a phone, a record that's chosen before the GPU is ready keeps its shape" {
  set_time_limit(6m)
  (tab, best) = (with_marks(tab_with_late_gpu(390, 800)), record_of(World(1), 3, 40_879))
  put(tab, best)
  tab.visit("/")
  tab.click("Records")
  tab.click("Town 1, wide")
  wait(3s)
  expect standing(tab).starts_with("Town 1 · Best: 3 floors at 90°")
  expect tab.stored(:local, "town") == best.town.text()
}

test "the last of forty records can be reached by keyboard, on a phone too" {
  set_time_limit(12m)
  tab = open_blank_tab()
  (width, height) = each((1000, 720), (390, 800))
  tab.resize(width, height)
  for seed in 1..=40 {
    put(tab, record_of(World(u32(seed)), 1, 40_000))
    tab.store(:local, "mark/{seed}/wide", mark_text(12, 90, 90_000))
  }

  tab.visit("/")
  tab.click("Records")
  tab.focus("Town 1, wide")
  for seed in 2..=40 {
    tab.press("tab")
    wait(100ms)
    expect tab.is_focused("Town {seed}, wide")
  }

  tab.press("enter")
  expect standing(tab).starts_with("Town 40 · Best: 1 floor at 90°")
}
