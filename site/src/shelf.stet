// Where the browser keeps the records. Each has a key of its own, made from its town and its
// result, so two tabs that finish at the same moment can't write over each other. Readers take the
// better.
import widgets/toasts
import ./cupboard
import ./records { Record, Records }
import ./town { TownId }
import ./trial { Verdict }

const all_towns = "best/"

// It has those that the browser refused to store too.
pub var records = Records()

fn prefix_of(id: TownId) -> Text { "{all_towns}{id.seed}/{id.shape.name}/" }

fn key_of(record: Record) -> Text {
  score = record.score()
  "{prefix_of(record.id())}{score.floors}-{score.fire}-{score.added}"
}

// Takes in what any tab has stored for one town, or for all, and returns the sound records' keys.
pub fn catch_up(id: TownId? = none) -> ignorable List<Text> {
  prefix = id.map(prefix_of) else all_towns
  var sound = List<Text>(), dropped = 0
  for key in Storage.keys(:local).filter(key => key.starts_with(prefix)) {
    text = Storage.get(:local, key) else continue
    if Record.read(text) is some(record) and key.starts_with(prefix_of(record.id())) {
      @records.offer(record)
      sound.push(key)
    } else {
      _ = Storage.set(:local, key, none)
      dropped += 1
    }
  }

  if dropped > 0 {
    count = dropped.with_noun("damaged record was", "damaged records were")
    toasts.show("{count} dropped.", kind: :warning)
  }

  sound
}

// Returns whether it's a new best. An older best is stored again, in case it was refused before.
pub fn enter(verdict: Verdict) -> Bool {
  id = verdict.town.id()
  stored = catch_up(id)
  is_new_best = @records.offer(Record.of(verdict))
  if @records.bests.get(id) is some(best) and cupboard.store(key_of(best), best.text()) {
    for key in stored.filter(key => key != key_of(best)) { _ = Storage.set(:local, key, none) }
  }

  is_new_best
}
