import test_tabs { BrowserTab, becomes_true, css, open_blank_tab, open_tab, wait }
import ./helpers/playing { messages, standing }
import ./helpers/storing { mark_text, put }
import ./helpers/towns { first_towns_best }
import ./keepsake { Keepsake }
import ./world { World }

with test_tabs

const mark_key = "mark/1/wide"

// The first town's best is 12 floors at 88°. A test works a mark out on the page's own thread,
// which takes longer than a page may take to load. So this opens the town before it, and then moves
// on.
fn open_with_mark(kept: Str?) -> BrowserTab {
  tab = open_blank_tab()
  put(tab, first_towns_best())
  tab.store(:local, mark_key, kept)
  tab.store(:local, "town", Keepsake.of(World(0)).text())
  tab.visit("/")
  tab.click("Next town")
  tab
}

fn mark_shown(tab: BrowserTab) -> List<Text> { tab.texts(css(".standing .mark")) }

test "a mark that's missing or damaged is worked out and kept, with no message" {
  set_time_limit(12m)
  tab = open_with_mark(each(none, some("nonsense")))

  // The page goes on meanwhile.
  tab.click("Ask the keeper")
  expect mark_shown(tab) == ["Keeper's mark: being worked out…"] and tab.is_enabled("Undo")
  expect not standing(tab).ends_with("Laurel")
  expect becomes_true(1m, () => mark_shown(tab) == ["Keeper's mark: 12 floors at 91°"])
  expect messages(tab) == []
  expect standing(tab).ends_with("Laurel")
  expect tab.stored(:local, mark_key) == mark_text(12, 91, 92_090)
}

test "a mark that's kept isn't worked out again, and less heat alone earns no laurel" {
  set_time_limit(3m)
  tab = open_with_mark(mark_text(12, 88, 99_999))
  expect mark_shown(tab) == ["Keeper's mark: 12 floors at 88°"]
  expect standing(tab) == "Town 1 · Best: 12 floors at 88°, 90,792 added"

  tab.reload()
  expect mark_shown(tab) == ["Keeper's mark: 12 floors at 88°"]
}

test "a town that has had no trial shows no mark, and none is worked out" {
  set_time_limit(3m)
  tab = open_tab("/")
  wait(10s)
  expect mark_shown(tab) == [] and tab.stored(:local, mark_key) is none
}
