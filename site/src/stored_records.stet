// The records that the browser keeps. Each has a key of its own, made from its town and its result,
// so two tabs that finish at the same moment can't write over each other. Readers take the better.
import worker
import widgets/toasts
import ./browser_store
import ./records { Record, Records }
import ./town { TownId }
import ./trial { Verdict }

const all_towns = "best/"

// It has those that the browser refused to store too.
pub var known = Records()

// The stored bests of another edition that are still to be tried again, by key.
pub var outdated = Map<Text, Record>()

// Takes in what any tab has stored. Those that are out of date follow later.
pub fn read_all() {
  Found { sound, damaged } = find(all_towns)
  remove(damaged)
  for key, record in sound {
    if record.is_current() { @known.offer(record) } else { @outdated[key] = record }
  }

  tell_of_dropped(damaged.size)
  renew_outdated()
}

// Takes in what any tab has stored for one town. Those that are out of date are tried again at
// once, since a verdict has to be weighed against them.
pub fn read_town(id: TownId) {
  Found { sound, damaged } = find(prefix_of(id))
  remove(damaged)
  for key, record in sound {
    if record.is_current() { @known.offer(record) } else { renew(key, record.tried_again()) }
  }

  tell_of_dropped(damaged.size)
}

// Returns whether it's a new best. An older best is stored again, in case it was refused before.
pub fn enter(verdict: Verdict) -> Bool {
  id = verdict.town.id()

  // These are listed first, so that one which another tab stores meanwhile isn't removed unread.
  var rivals = keys_under(prefix_of(id))
  read_town(id)
  if @known.bests.get(id) is some(best) { rivals.push(key_of(best)) }

  is_new_best = @known.offer(Record.of(verdict))
  store_best(id, in_place_of: rivals)
  is_new_best
}

// Each trial would hold the page up, so they're left to another thread if there is one.
action renew_outdated() {
  skip if running

  while @outdated.keys().first() is some(key) {
    record = copy (@outdated.get(key) else panic("it's one of the keys"))
    renew(key, await worker.run(() => record.tried_again()) else record.tried_again())
  }
}

// Replaces the out-of-date best under this key with what its pipes and fire now give.
fn renew(key: Str, tried: Record) {
  @outdated.swap_remove(key)
  @known.offer(tried)
  store_best(tried.id(), in_place_of: [key])
}

// Stores a town's best, if it has one. The other keys stay if the browser refuses it.
fn store_best(id: TownId, in_place_of: [Text]) {
  best = copy @known.bests.get(id)
  if best is some(it) and not browser_store.write(key_of(it), it.text()) { return }
  remove(in_place_of.filter(key => key != best.map(key_of)))
}

// The sound records by key, and the keys of those that can't be read or are under another town.
data Found { sound: Map<Text, Record> = Map(), damaged: List<Text> = [] }

fn find(prefix: Str) -> Found {
  var found = Found {}
  for key in keys_under(prefix) {
    text = Storage.get(:local, key) else continue
    if Record.read(text) is some(record) and key.starts_with(prefix_of(record.id())) {
      found.sound[key] = record
    } else {
      found.damaged.push(key)
    }
  }

  found
}

fn remove(keys: [Text]) {
  for key in keys { _ = Storage.set(:local, key, none) }
}

fn tell_of_dropped(count: Int) {
  if count == 0 { return }
  damaged = count.with_noun("damaged record was", "damaged records were")
  toasts.show("{damaged} dropped.", kind: :warning)
}

fn keys_under(prefix: Str) -> List<Text> {
  Storage.keys(:local).filter(key => key.starts_with(prefix))
}

fn prefix_of(id: TownId) -> Text { "{all_towns}{id.seed}/{id.shape.name}/" }

fn key_of(record: Record) -> Text {
  score = record.score()
  "{prefix_of(record.id())}{score.floors}-{score.fire}-{score.added}"
}
