// Where the browser keeps the town. Each tab plays its own, so this is only read as the page opens.
import widgets/toasts
import ./keepsake { Keepsake }
import ./world { World }

const key = "town"

// What this tab last found there, or put there.
var last_seen = Storage.get(:local, key)

var has_been_refused = false

// It's none on a first visit, and if what was kept can't be opened.
pub fn take_out() -> World? { keepsake.reopen(try @last_seen) }

// Whether what was kept tells of this world's town, pipes and fire.
pub fn holds(world: World) -> Bool { @last_seen is some(text) and keepsake.tells_of(text, world) }

pub fn has_another_tabs_town() -> Bool { Storage.get(:local, key) != @last_seen }

pub fn is_empty() -> Bool { @last_seen is none }

pub fn put_away(kept: Keepsake) {
  text = kept.text()
  if store(key, text) { @last_seen = text }
}

// Returns false if the browser refuses, and says so the first time.
pub fn store(name: Str, text: Str) -> Bool {
  if Storage.set(:local, name, text) { return true }
  if not replace(edit @has_been_refused, true) {
    toasts.show("This browser won't store anything, so the town won't be kept.", kind: :warning)
  }

  false
}
