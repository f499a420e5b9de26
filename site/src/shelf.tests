import test_tabs { BrowserTab, css, open_blank_tab, open_tab, wait }
import ./helpers { improved_town, keepers_town, verdict_on }
import ./keepsake { Keepsake }
import ./looking {
  await_verdict, drag_through, lay_keepers_pipes, messages, open_town, record_keys, standing,
  try_fire,
}
import ./world { World }

with test_tabs

const new_best = "It's a new best."
const no_new_best = "It's no new best."

fn record_of(world: World) -> Record { Record.of(verdict_on(world)) }

fn put(tab: BrowserTab, record: Record) { tab.store(:local, key_of(record), record.text()) }

// A tab with no GPU, in a browser that has these records.
fn open_with(kept: [Record]) -> BrowserTab {
  tab = open_blank_tab()
  for record in kept { put(tab, record) }
  tab.visit("/")
  tab
}

test "a better result replaces the best, and a worse one doesn't" {
  set_time_limit(20m)
  tab = open_town()
  lay_keepers_pipes(tab)
  expect try_fire(tab, 100) == ["You held 12 floors at 100°, with 94,853 heat added.", new_best]
  expect try_fire(tab, 91) == ["You held 12 floors at 91°, with 92,252 heat added.", new_best]
  expect try_fire(tab, 70) == [
    "You held 6 floors at 70°, with 74,086 heat added.",
    no_new_best,
    "Vulcan's Steam Room 60°",
    "The Sun Rotunda 50°",
    "The Salamander 57°",
    "The Sailors' Pool 9°",
    "The Rose House 3°",
    "The Orange House 1°",
  ]
  expect standing(tab) == "Town 1 · Best: 12 floors at 91°, 92,252 added"

  drag_through(tab, [(18.5, 11.5), (11.5, 17.5), (19.5, 17.5)])
  tab.pointer_up()
  expect try_fire(tab, 91) == ["You held 12 floors at 91°, with 91,779 heat added.", new_best]
  expect try_fire(tab, 88) == ["You held 12 floors at 88°, with 90,718 heat added.", new_best]

  tab.click("Remove all pipes")
  tab.reload()
  expect standing(tab) == "Town 1 · Best: 12 floors at 88°, 90,718 added"
  expect record_keys(tab) is [key]
    and tab.stored(:local, key) == record_of(improved_town(88)).text()
}

test "of two tabs, the better result wins, whether they finish in turn or together" {
  set_time_limit(20m)
  first = open_town()
  lay_keepers_pipes(first)
  second = open_town()
  if each(true, false) {
    expect try_fire(first, 91)[1] == new_best and try_fire(second, 90)[1] == no_new_best
  } else {
    first.type("Fire", "91")
    for tab in [second, first] {
      for key in ["f", "b"] { tab.press(key) }
    }

    expect await_verdict(first)[1] == new_best
  }

  for tab in [first, second] {
    tab.reload()
    expect standing(tab) == "Town 1 · Best: 12 floors at 91°, 92,252 added"
  }

  expect record_keys(first).size == 1
}

test "if two tabs each stored a best before it heard of the other's, the better one counts" {
  tab = open_with([record_of(keepers_town(100)), record_of(keepers_town(91)), record_of(World(1))])
  expect standing(tab) == "Town 1 · Best: 12 floors at 91°, 92,252 added" and messages(tab) == []
}

test "a best that another tab has set shows on coming to its town, and only in its own shape" {
  tab = open_with([record_of(World(1, :tall))])
  expect standing(tab) == "Town 1"
  put(tab, record_of(keepers_town(90, 2)))
  tab.click("Next town")
  expect standing(tab) == "Town 2 · Best: 12 floors at 90°, 93,444 added"
}

test "a record with a pipe taken out is dropped with one message, and costs nothing else" {
  (first, second) = (record_of(improved_town(88)), record_of(keepers_town(90, 2)))
  tab = open_with([first, second])
  tab.click("Ask the keeper")
  town = tab.stored(:local, "town")

  cut = Keepsake { ..second.town, pipes: second.town.pipes[1..] }
  tab.store(:local, key_of(second), second.text().replace(second.town.text(), cut.text()))
  tab.reload()
  expect messages(tab) == ["1 damaged record was dropped."] and record_keys(tab) == [key_of(first)]
  expect tab.stored(:local, key_of(first)) == first.text()
  expect town is not none and tab.stored(:local, "town") == town
  expect standing(tab) == "Town 1 · Best: 12 floors at 88°, 90,718 added"

  tab.reload()
  expect messages(tab) == []
}

test "several damaged records get one message between them, and a damaged town costs no record" {
  set_time_limit(6m)
  best = record_of(keepers_town(91))
  tab = open_with([best])
  tab.store(:local, "best/", "")
  tab.store(:local, "best/2/wide/deep", "[".repeat(1_000_000))
  tab.store(:local, "best/3/wide/misplaced", best.text())
  tab.store(:local, "town", "nonsense")
  tab.reload()
  expect messages(tab).sorted()
    == ["3 damaged records were dropped.", "The kept town couldn't be opened."]
  expect record_keys(tab) == [key_of(best)]
}

test "a best that the browser refuses lasts for the visit, with one warning, and is stored later" {
  set_time_limit(12m)
  tab = open_town()
  tab.set_storage_full(true)
  tab.click("Face the blizzard")
  expect await_verdict(tab)[1] == new_best
  expect messages(tab) == ["This browser won't store anything, so the town won't be kept."]
  tab.click("Back to town")
  expect try_fire(tab, 95)[1] == no_new_best and messages(tab) == []
  expect standing(tab).starts_with("Town 1 · Best: 3 floors at 90°") and record_keys(tab) == []

  tab.set_storage_full(false)
  expect try_fire(tab, 95)[1] == no_new_best and record_keys(tab) == [key_of(record_of(World(1)))]
}
