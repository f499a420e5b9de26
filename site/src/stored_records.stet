// Where the browser keeps the records. Each has a key of its own, made from its town and its
// result, so two tabs that finish at the same moment can't write over each other. Readers take the
// better.
import worker
import widgets/toasts
import ./browser_store
import ./records { Record, Records }
import ./town { TownId }
import ./trial { Verdict }

const all_towns = "best/"

// It has those that the browser refused to store too.
pub var records = Records()

// The stored bests of another edition that are still to be tried again, by key.
pub var outdated = Map<Text, Record>()

fn prefix_of(id: TownId) -> Text { "{all_towns}{id.seed}/{id.shape.name}/" }

fn key_of(record: Record) -> Text {
  score = record.score()
  "{prefix_of(record.id())}{score.floors}-{score.fire}-{score.added}"
}

// Takes in what any tab has stored for one town, or for all, and returns the sound records' keys.
// One town's are all there by the time it returns, since a verdict has to be weighed against them.
pub fn catch_up(id: TownId? = none) -> ignorable List<Text> {
  prefix = id.map(prefix_of) else all_towns
  var sound = List<Text>(), dropped = 0
  for key in Storage.keys(:local).filter(key => key.starts_with(prefix)) {
    text = Storage.get(:local, key) else continue
    if Record.read(text) is some(record) and key.starts_with(prefix_of(record.id())) {
      if record.is_current() {
        @records.offer(record)
        sound.push(key)
      } else if id is none {
        @outdated[key] = record
      } else {
        tried = record.tried_again()
        renew(key, tried)
        sound.extend([key, key_of(tried)])
      }
    } else {
      _ = Storage.set(:local, key, none)
      dropped += 1
    }
  }

  if dropped > 0 {
    count = dropped.with_noun("damaged record was", "damaged records were")
    toasts.show("{count} dropped.", kind: :warning)
  }

  try_outdated()
  sound
}

// Each trial would hold the page up, so they're left to another thread if there is one.
action try_outdated() {
  skip if running

  while @outdated.keys().first() is some(key) {
    record = copy (@outdated.get(key) else panic("it's one of the keys"))
    renew(key, await worker.run(() => record.tried_again()) else record.tried_again())
  }
}

pub fn renew(key: Str, tried: Record) {
  @outdated.swap_remove(key)
  @records.offer(tried)
  put_away(tried.id(), [key])
}

// Returns whether it's a new best. An older best is stored again, in case it was refused before.
pub fn enter(verdict: Verdict) -> Bool {
  id = verdict.town.id()
  stored = catch_up(id)
  is_new_best = @records.offer(Record.of(verdict))
  put_away(id, stored)
  is_new_best
}

// Stores a town's best, if it has one, in place of these. They stay if the browser refuses it.
fn put_away(id: TownId, stored: [Text]) {
  best = copy @records.bests.get(id)
  if best is some(it) and not browser_store.write(key_of(it), it.text()) { return }
  for key in stored.filter(key => key != best.map(key_of)) { _ = Storage.set(:local, key, none) }
}
