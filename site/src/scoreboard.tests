import test_tabs { BrowserTab, becomes_true, css, wait }
import ./helpers/looking { drag_through }
import ./helpers/opening { open_town, open_with, tab_with_late_gpu }
import ./helpers/playing {
  await_verdict, choose_weather, figure, figures, has_verdict, lay_keepers_pipes, messages,
  standing, try_fire, weather_shown,
}
import ./helpers/storing { record_keys, with_marks }

with test_tabs

const called_off = "The trial was called off."

fn progress(tab: BrowserTab) -> List<Text> { tab.texts(css(".progress > *")) }

fn is_on_trial(tab: BrowserTab) -> Bool { tab.count(css(".progress")) == 1 }

test "README.md's first town plays just as it says" {
  set_time_limit(12m)
  tab = with_marks(open_town(1280, 800))
  expect tab.is_visible("Town 1") and tab.is_visible("Fire 90°")
  for _ in 0..4 { tab.click("Ask the keeper") }
  tab.click("Face the blizzard")
  expect tab.count(css(".signs .unpiped")) == 0 and progress(tab)[0] == "1:35 left"
  expect await_verdict(tab) == [
    "You held 11 floors at 90°, with 91,699 heat added.",
    "It's a new best.",
    "The Orange House 17°",
  ]

  tab.click("Back to town")
  expect try_fire(tab, 91)
    == ["You held 12 floors at 91°, with 92,090 heat added.", "It's a new best."]
  expect tab.is_visible("Keeper's mark: 12 floors at 91°")
}

test "a trial skips to the sunset, marks the floor that fails, and ends the same at any pace" {
  set_time_limit(48m)
  tab = open_town()
  lay_keepers_pipes(tab)
  for label in ["Undo", "Redo", "Pause", "Face the blizzard"] { tab.click(label) }
  expect figures(tab) == [63_013, 8_241, 47_322, 7_450]
  expect tab.is_visible("Twilight, day 2") and progress(tab) == ["1:35 left", "12 of 12 hold"]
  expect tab.attribute("Play", "aria-pressed") == "true" and tab.is_enabled("Undo")

  wait(94s)
  expect progress(tab) == ["0:01 left", "11 of 12 hold"] and tab.is_visible("12 of 12 floors warm")
  expect tab.texts(css(".signs .failed")) is [sign] and sign.starts_with("The Orange House")
  wait(2s)
  expect tab.texts(css(".verdict p:not(.mark), .verdict li")) == [
    "You held 11 floors at 90°, with 91,699 heat added.",
    "It's a new best.",
    "The Orange House 17°",
  ]
  expect not is_on_trial(tab) and tab.count(css(".signs .failed")) == 0
  expect tab.texts(css(".verdict .mark")) == ["Keeper's mark: 12 floors at 91°"]

  // The verdict stays, and the town plays on.
  tab.press("space")
  wait(1m)
  expect has_verdict(tab) and figure(tab, "added") > 100_000
  tab.press("escape")
  expect not has_verdict(tab)

  tab.set_frame_rate(7)
  for key in ["f", "b"] { tab.press(key) }
  wait(10s)
  tab.press("p")
  wait(1s)
  paused_at = progress(tab)
  wait(5s)
  tab.press("b")
  expect progress(tab) == paused_at and paused_at[0] is "0:55 left" | "0:56 left"
  expect await_verdict(tab) == [
    "You held 11 floors at 90°, with 91,699 heat added.",
    "It's no new best.",
    "The Orange House 17°",
  ]
}

test "only a deed that changes the pipes or the fire calls a trial off" {
  set_time_limit(12m)
  tab = with_marks(open_town())
  lay_keepers_pipes(tab)
  tab.type("Fire", "91")
  tab.click("Face the blizzard")
  tab.click("Ask the keeper")
  drag_through(tab, [(18.5, 11.5), (11.5, 17.5)])
  tab.press("escape")
  tab.pointer_up()
  wait(1s)
  expect is_on_trial(tab) and messages(tab) == ["The keeper has nothing to add."]

  tab.type("Fire", "92")
  tab.type("Fire", "91")
  expect not is_on_trial(tab) and tab.count(css(".toast"), showing: called_off) == 1
  tab.click("Fast forward")
  wait(25s)
  expect not has_verdict(tab) and tab.is_visible("Twilight, day 3")
  expect standing(tab) == "Town 1"

  tab.click("Remove all pipes")
  lines = try_fire(tab, 91)
  expect lines[..2] == ["You held 0 floors at 91°, with 0 heat added.", "It's no new best."]
  expect standing(tab) == "Town 1" and record_keys(tab).is_empty()
}

test "Give up and each change of the pipes call a trial off, with one message" {
  set_time_limit(3m)
  tab = open_with([])
  for label in ["Ask the keeper", "Ask the keeper", "Undo", "Face the blizzard"] {
    tab.click(label)
  }

  expect is_on_trial(tab) and tab.is_enabled("Undo") and tab.is_enabled("Redo")
  tab.click(each("Give up", "Undo", "Redo", "Ask the keeper", "Remove all pipes"))
  tab.type("Fire", "60")
  expect not is_on_trial(tab) and messages(tab) == [called_off]
  expect tab.is_visible("Twilight, day 2") and tab.is_visible("Face the blizzard")
}

test "the eraser calls a trial off once it's let go, and not while it's held" {
  set_time_limit(6m)
  tab = with_marks(open_town())
  for label in ["Face the blizzard", "Remove"] { tab.click(label) }
  drag_through(tab, [(22.5, 11.5)])
  wait(1s)
  expect is_on_trial(tab) and messages(tab) == []

  tab.pointer_up()
  expect not is_on_trial(tab) and messages(tab) == [called_off]
  expect tab.stored(:local, "town") == `{"seed":1,"shape":"wide","pipes":[],"fire":90}`
}

test "a trial begins in the weather as it comes, and choosing a steady one calls it off" {
  set_time_limit(3m)
  tab = open_with([])
  choose_weather(tab, "Noon")
  tab.click("Face the blizzard")
  expect weather_shown(tab) == ["As it comes", "Twilight, day 2"]
  choose_weather(tab, "As it comes")
  expect is_on_trial(tab) and messages(tab).is_empty()

  choose_weather(tab, "Blizzard")
  expect not is_on_trial(tab) and messages(tab) == [called_off]
  expect weather_shown(tab) == ["Blizzard", "Steady blizzard"]
}

test "a reload or the next town ends a trial, and the town's number always shows" {
  set_time_limit(3m)
  tab = open_with([])
  tab.press("b")
  expect is_on_trial(tab) and tab.is_visible("Town 1")
  tab.reload()
  expect not is_on_trial(tab) and tab.is_visible("Twilight, day 1")
  tab.press("b")
  tab.click("Next town")
  expect not is_on_trial(tab) and tab.is_visible("Town 2") and tab.count(css(".toast")) == 0
}

test "a trial can be begun and given up from the keyboard, which keeps its place" {
  set_time_limit(3m)
  tab = open_with([])
  tab.press_in("Face the blizzard", "enter")
  expect tab.is_focused("Give up")
  tab.press("enter")
  expect tab.is_focused("Face the blizzard") and tab.is_visible(called_off)
}

test "on a phone, a trial that's begun before the GPU is ready goes on" {
  set_time_limit(24m)
  tab = with_marks(tab_with_late_gpu(390, 800))
  tab.visit("/")
  tab.click("Face the blizzard")
  wait(10s)
  expect progress(tab)[1] == "3 of 12 hold"
}

test "a verdict that comes in the middle of a drag leaves no finger stuck down" {
  set_time_limit(12m)
  (tab, canvas) = (with_marks(open_town()), css("canvas"))
  for key in ["b", "f"] { tab.press(key) }
  tab.finger_down(canvas, 100, 200)
  tab.finger_move(canvas, 100, 300)
  expect becomes_true(25s, () => has_verdict(tab))
  tab.finger_up()
  expect has_verdict(tab)
  tab.tap("Back to town")

  tab.tap("Remove all pipes")
  tab.finger_down(canvas, 480, 280)
  tab.finger_move(canvas, 480, 120)
  tab.finger_up()
  expect tab.stored(:local, "town") is some(kept) and kept.contains("from")
}
