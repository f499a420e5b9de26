// What browsers have stored today, letter for letter. No other test spells out the edition, so
// after raising it, change it here.
import test_tabs { open_blank_tab, wait }
import ./helpers/playing { messages, standing }
import ./helpers/towns { reopen }
import ./keepers_mark
import ./keepsake { Keepsake }
import ./records { Record }
import ./score { Score }

// The north pool's circuit. The figures are made up, so it would show if they were worked out
// again.
const town_text = `{"seed":1,"shape":"wide","pipes":[`
  + `{"from":{"x":16,"y":6},"to":{"x":16,"y":5}},{"from":{"x":16,"y":7},"to":{"x":16,"y":6}},`
  + `{"from":{"x":17,"y":5},"to":{"x":17,"y":6}},{"from":{"x":16,"y":8},"to":{"x":16,"y":7}},`
  + `{"from":{"x":17,"y":6},"to":{"x":17,"y":7}},{"from":{"x":16,"y":9},"to":{"x":16,"y":8}},`
  + `{"from":{"x":17,"y":7},"to":{"x":17,"y":8}},{"from":{"x":17,"y":8},"to":{"x":17,"y":9}}`
  + `],"fire":77}`

const best_text = `{"town":` + town_text + `,"floors":1,"added":20000,"edition":2}`
const keepers_text = `{"edition":2,"score":{"floors":7,"fire":55,"added":44444}}`

test "a town, a best and a mark are written just as they were read" {
  expect reopen(town_text).map(world => Keepsake.of(world).text()) == town_text
  expect Record.read(best_text)?.text() == best_text
  expect keepers_mark.text_of(Score { floors: 7, fire: 55, added: 44_444 }) == keepers_text
}

test "the page opens on what's stored today, and works none of it out again" with test_tabs {
  set_time_limit(3m)
  stored: List<(Text, Text)> = [
    ("town", town_text),
    ("best/1/wide/1-77-20000", best_text),
    ("mark/1/wide", keepers_text),
  ]
  tab = open_blank_tab()
  for (key, text) in stored { tab.store(:local, key, text) }
  tab.visit("/")
  wait(10s)
  expect standing(tab) == "Town 1 · Best: 1 floor at 77°, 20,000 added" and messages(tab) == []
  expect tab.is_visible("Keeper's mark: 7 floors at 55°") and tab.is_visible("Fire 77°")
  expect tab.stored_keys(:local).size == 3
  for (key, text) in stored { expect tab.stored(:local, key) == text }
}
