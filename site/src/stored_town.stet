// The town that the browser keeps. Each tab plays its own, so it's only opened as the page loads.
import ./browser_store
import ./keepsake { Keepsake }
import ./world { World }

const key = "town"

// What this tab last found there, or put there.
var last_seen = Storage.get(:local, key)

// What was there as the page loaded, if that could be read.
var found: Keepsake? = if @last_seen is some(text) { Keepsake.read(text) } else { none }

pub fn is_empty() -> Bool { @last_seen is none }

// It's none on a first visit, and if what was kept can't be opened.
pub fn reopen() -> World? { (try @found).open() }

// Whether this is the town that was there as the page loaded.
pub fn held(world: World) -> Bool { @found is some(kept) and kept.tells_of(world) }

pub fn has_another_tabs_town() -> Bool { Storage.get(:local, key) != @last_seen }

pub fn keep(kept: Keepsake) {
  text = kept.text()
  if browser_store.write(key, text) { @last_seen = text }
}
