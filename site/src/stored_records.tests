import test_tabs { BrowserTab, becomes_true, css, open_blank_tab, wait }
import ./helpers/looking { drag_through }
import ./helpers/opening { open_town, open_with }
import ./helpers/playing { await_verdict, lay_keepers_pipes, messages, standing, try_fire }
import ./helpers/storing { key_for, mark_text, put, record_keys, with_marks }
import ./helpers/towns { first_towns_best, keepers_town, record_of, second_towns_best, verdict_on }
import ./keepsake { Keepsake }
import ./score { Score }
import ./world { World }

with test_tabs

const new_best = "It's a new best."
const no_new_best = "It's no new best."

test "a better result replaces the best, and a worse one doesn't" {
  set_time_limit(20m)
  tab = with_marks(open_town())
  lay_keepers_pipes(tab)
  expect try_fire(tab, 100) == ["You held 12 floors at 100°, with 94,955 heat added.", new_best]
  expect try_fire(tab, 91) == ["You held 12 floors at 91°, with 92,090 heat added.", new_best]
  expect try_fire(tab, 70) == [
    "You held 6 floors at 70°, with 74,086 heat added.",
    no_new_best,
    "Vulcan's Steam Room 60°",
    "The Sun Rotunda 50°",
    "The Salamander 57°",
    "The Sailors' Pool 9°",
    "The Rose House 3°",
    "The Orange House 1°",
  ]
  expect standing(tab) == "Town 1 · Best: 12 floors at 91°, 92,090 added"

  drag_through(tab, [(18.5, 11.5), (11.5, 17.5), (19.5, 17.5)])
  tab.pointer_up()
  expect try_fire(tab, 91) == ["You held 12 floors at 91°, with 91,630 heat added.", new_best]
  expect try_fire(tab, 88) == [
    "You held 12 floors at 88°, with 90,792 heat added.",
    "It's a new best, and it beats the keeper! Laurel",
  ]

  tab.click("Remove all pipes")
  tab.reload()
  expect standing(tab) == "Town 1 · Best: 12 floors at 88°, 90,792 added Laurel"
  expect record_keys(tab) is [key] and tab.stored(:local, key) == first_towns_best().text()
}

test "of two tabs, the better result wins, whether they finish in turn or together" {
  set_time_limit(20m)
  first = with_marks(open_town())
  lay_keepers_pipes(first)
  second = open_town()
  if each(true, false) {
    expect try_fire(first, 91)[1] == new_best and try_fire(second, 90)[1] == no_new_best
  } else {
    first.type("Fire", "91")
    for tab in [second, first] {
      for key in ["f", "b"] { tab.press(key) }
    }

    expect await_verdict(first)[1] == new_best
  }

  for tab in [first, second] {
    tab.reload()
    expect standing(tab) == "Town 1 · Best: 12 floors at 91°, 92,090 added"
  }

  expect record_keys(first).size == 1
}

test "if two tabs each stored a best before it heard of the other's, the better one counts" {
  set_time_limit(3m)
  tab = open_with([
    record_of(keepers_town(100), 12, 94_955), record_of(keepers_town(91), 12, 92_090),
    record_of(World(1), 3, 40_879),
  ])
  expect standing(tab) == "Town 1 · Best: 12 floors at 91°, 92,090 added" and messages(tab) == []
}

test "a best that another tab has set shows on coming to its town, and only in its own shape" {
  set_time_limit(3m)
  tab = open_with([record_of(World(1, :tall), 3, 41_270)])
  expect standing(tab) == "Town 1"
  put(tab, second_towns_best())
  tab.click("Next town")
  expect standing(tab) == "Town 2 · Best: 11 floors at 90°, 93,172 added"
}

test "a record with a pipe taken out is dropped with one message, and costs nothing else" {
  set_time_limit(3m)
  (first, second) = (first_towns_best(), second_towns_best())
  tab = open_with([first, second])
  tab.click("Ask the keeper")
  town = tab.stored(:local, "town")

  cut = Keepsake { ..second.town, pipes: second.town.pipes[1..] }
  tab.store(:local, key_for(second), second.text().replace(second.town.text(), cut.text()))
  tab.reload()
  expect messages(tab) == ["1 damaged record was dropped."] and record_keys(tab) == [key_for(first)]
  expect tab.stored(:local, key_for(first)) == first.text()
  expect town is not none and tab.stored(:local, "town") == town
  expect standing(tab) == "Town 1 · Best: 12 floors at 88°, 90,792 added Laurel"

  tab.reload()
  expect messages(tab) == []
}

test "several damaged records get one message between them, and a damaged town costs no record" {
  set_time_limit(6m)
  best = record_of(keepers_town(91), 12, 92_090)
  tab = open_with([best])
  tab.store(:local, "best/", "")
  tab.store(:local, "best/2/wide/deep", "[".repeat(1_000_000))
  tab.store(:local, "best/3/wide/misplaced", best.text())
  tab.store(:local, "town", "nonsense")
  tab.reload()
  expect messages(tab).sorted()
    == ["3 damaged records were dropped.", "The kept town couldn't be opened."]
  expect record_keys(tab) == [key_for(best)]
}

test "a best that the browser refuses lasts for the visit, with one warning, and is stored later" {
  set_time_limit(12m)
  tab = with_marks(open_town())
  tab.set_storage_full(true)
  tab.click("Face the blizzard")
  expect await_verdict(tab)[1] == new_best
  expect messages(tab) == ["This browser won't store anything, so the town won't be kept."]
  tab.click("Back to town")
  expect try_fire(tab, 95)[1] == no_new_best and messages(tab) == []
  expect standing(tab).starts_with("Town 1 · Best: 3 floors at 90°") and record_keys(tab) == []

  tab.set_storage_full(false)
  expect try_fire(tab, 95)[1] == no_new_best
    and record_keys(tab) == [key_for(record_of(World(1), 3, 40_879))]
}

// Stores a best as it was before there were editions, when pipes were kept in the order of laying.
fn put_old(tab: BrowserTab, world: World, floors: Int, added: Int) {
  kept = Keepsake { ..Keepsake.of(world), pipes: world.works.network.pipes.keys().reversed() }
  tab.store(
    :local,
    "best/{kept.seed}/{kept.shape.name}/{floors}-{kept.fire}-{added}",
    "\{\"town\":{kept.text()},\"floors\":{floors},\"added\":{added}}",
  )
}

test "a best and a mark from before take the figures that they now give, and never show the old" {
  set_time_limit(12m)
  (tab, ninth) = (open_blank_tab(), keepers_town(86, 9, :tall))
  put_old(tab, ninth, 12, 93_504)
  tab.store(:local, "mark/9/tall", `{"floors":12,"fire":87,"added":93504}`)
  tab.visit("/")
  always(
    () => not tab.screen().contains("93,504") and not tab.screen().contains("Laurel"),
    () => {
      tab.click("Records")
      expect tab.has_text(css(".records"), "being tried again")
      expect becomes_true(
        1m,
        () => tab.texts(css(".records tbody tr:has(button)"))
          == ["Town 9, tall 11 floors at 86° 93,463 12 floors at 87°"],
      )
      tab.click("Town 9, tall")
    },
  )

  expect standing(tab) == "Town 9 · Best: 11 floors at 86°, 93,463 added" and messages(tab) == []
  expect tab.stored(:local, "town") == Keepsake.of(ninth).text()
  expect Keepsake.of(ninth).pipes.size == 122 and record_keys(tab) == ["best/9/tall/11-86-93463"]
  expect verdict_on(ninth).score == Score { floors: 11, fire: 86, added: 93_463 }
  expect tab.stored(:local, "mark/9/tall") == mark_text(12, 87, 93_851)
}

test "a best from before is tried again just once, and goes without a word if it holds no floor" {
  set_time_limit(6m)
  tab = with_marks(open_blank_tab())
  var too_cool = World(3)
  too_cool.stoke(30)
  put_old(tab, World(1), 3, 40_879)
  put_old(tab, keepers_town(90, 2), 12, 93_444)
  put_old(tab, too_cool, 1, 5_000)
  tab.visit("/")

  // The town that's open doesn't wait its turn.
  expect standing(tab) == "Town 1 · Best: 3 floors at 90°, 40,879 added"
  renewed: List<Text> = ["best/1/wide/3-90-40879", "best/2/wide/11-90-93172"]
  expect becomes_true(2s, () => record_keys(tab) == renewed) and messages(tab) == []

  tab.reload()
  tab.click("Records")
  expect tab.count(css(".records tbody button")) == 2
    and not tab.has_text(css(".records"), "being tried again")
}

test "a best from before isn't lost while the browser refuses to store its new figures" {
  set_time_limit(6m)
  tab = with_marks(open_blank_tab())
  put_old(tab, keepers_town(90), 11, 91_630)
  tab.set_storage_full(true)
  tab.visit("/")
  wait(1s)
  expect standing(tab) == "Town 1 · Best: 11 floors at 90°, 91,699 added"
  expect record_keys(tab) == ["best/1/wide/11-90-91630"]

  tab.set_storage_full(false)
  tab.reload()
  expect record_keys(tab) == ["best/1/wide/11-90-91699"]
}

test "a verdict is weighed against the new figures of a best that an older tab has just stored" {
  set_time_limit(12m)
  tab = with_marks(open_town())
  tab.click("Face the blizzard")
  put_old(tab, keepers_town(90), 1, 91_630)
  expect await_verdict(tab)[1] == no_new_best
  expect record_keys(tab) == ["best/1/wide/11-90-91699"]
}

test "a verdict that beats a best which an older tab has just stored is the only one that's kept" {
  set_time_limit(12m)
  (tab, hotter) = (with_marks(open_town()), keepers_town(100))
  lay_keepers_pipes(tab)
  tab.type("Fire", "91")
  tab.click("Face the blizzard")
  put_old(tab, hotter, 12, 94_853)
  expect await_verdict(tab)[1] == new_best and record_keys(tab) == ["best/1/wide/12-91-92090"]
}

test "a best from a later edition is tried again too" {
  set_time_limit(6m)
  later = record_of(keepers_town(95), 1, 50_000, edition: trial.edition + 1)
  tab = open_with([later])
  expect standing(tab) == "Town 1 · Best: 12 floors at 95°, 93,491 added" and messages(tab) == []
  expect later.town.pipes.size == 94 and record_keys(tab) == ["best/1/wide/12-95-93491"]
}
