// The keeper's marks that the page knows. Each takes seconds to work out, so that's done on another
// thread, and the browser keeps the answer. One that's lost, damaged or out of date is just worked
// out again.
import worker
import ./keepers_mark
import ./score { Score }
import ./town { Town, TownId }

pub var known = Map<TownId, Score>()

pub fn describe(id: TownId) -> Text { @known.get(id)?.describe() else "being worked out…" }

// It's false until the mark is known.
pub fn earns_laurel(id: TownId, best: Score) -> Bool {
  @known.get(id) is some(keepers) and best.earns_laurel(keepers)
}

pub action read_or_work_out(id: TownId) {
  skip if running for id

  key = "mark/{id.seed}/{id.shape.name}"
  if keepers_mark.read(Storage.get(:local, key) else "") is some(kept) { @known[id] = kept }
  while not @known.has(id) {
    if await worker.run(() => keepers_mark.work_out(Town(id.seed, id.shape))) is some(found) {
      @known[id] = found
      _ = Storage.set(:local, key, keepers_mark.text_of(found))
    } else {
      // The worker's script couldn't be fetched, as when the network is down.
      await sleep(5s)
    }
  }
}
