// Each town's best result, and the pipes that gave it.
import json { Json }
import ./floors { mass }
import ./keepsake { Keepsake }
import ./score { Score }
import ./town { Town, TownId }
import ./trial { Verdict, last_tick }
import ./waterworks { ticks_between_parcels }

// Other modules get one from a finished trial, or from text that was kept. `edition` is the one
// that its figures are from, and the first wasn't written down.
pub type Record { pub readonly town: Keepsake, floors: Int, added: Int, edition: Int = 1 }
Record is Json { is_saved = true }

pub fn Record.of(verdict: Verdict) -> Record {
  claim result.id() == verdict.town.id() and result.town.pipes == verdict.pipes
  claim result.score() == verdict.score and result.is_current()

  Score { floors, fire, added } = verdict.score
  town = Keepsake { seed: verdict.town.seed, shape: verdict.town.shape, pipes: verdict.pipes, fire }
  Record { town, floors, added, edition: trial.edition }
}

pub fn Record.is_current(self) -> Bool { @edition == trial.edition }

// The same pipes and fire, with the figures that they now give, even if those are worse.
pub fn Record.tried_again(self) -> Record {
  claim result.town == @town and result.is_current()

  town = Town(@town.seed, @town.shape)
  Score { floors, added, .. } = trial.run_unseen(town, @town.pipes, @town.fire).score
  Record { town: @town, floors, added, edition: trial.edition }
}

pub fn Record.id(self) -> TownId { TownId { seed: @town.seed, shape: @town.shape } }

pub fn Record.score(self) -> Score { Score { floors: @floors, fire: @town.fire, added: @added } }

pub fn Record.text(self) -> Text {
  claim json.spells(result, self)

  json.encode(self)
}

// It's none if the text is damaged, or has pipes or figures that no trial could have had.
pub fn Record.read(text: Str) -> Record? {
  // Nothing is patched up.
  claim result is none or result == json.try_decode<Record>(text)

  record = try json.try_decode<Record>(text)
  if record.is_possible() { record } else { none }
}

// A floor can only hold if it has pipes and the fire is as hot as it needs, and then it has had all
// that heat from the furnace. The furnace heats one parcel at each beat of the pump.
fn Record.is_possible(self) -> Bool {
  town = Town(@town.seed, @town.shape)
  network = @town.network_in(town) else return false
  needs = town.buildings
    .filter(it => network.reaches(it.lot.middle()) and it.kind.need <= @town.fire)
    .map(it => Int(it.kind.need))
    .sorted()

  1 <= @floors <= needs.size
    and needs[..@floors].sum() * mass <= @added <= last_tick / ticks_between_parcels * @town.fire
}

pub type Records { pub readonly bests: Map<TownId, Record> = Map() }
  // Each best is its own town's, and held a floor.
  claim every id, best in @bests { best.id() == id and best.score().floors > 0 }
  // The page shows only these, so it never shows the figures of another edition.
  claim every _, best in @bests { best.is_current() }
  // No best is ever lost, or changed unless it's for the better.
  claim every method {
    every id, was in old @bests {
      @bests.get(id) is some(now) and (now == was or now.score().beats(was.score()))
    }
  }

pub fn Records.new() -> Records { Records {} }

// Returns whether it's a new best.
pub fn Records.offer(edit self, record: Record) -> ignorable Bool {
  spec best = (old @bests).get(record.id())
  claim result
    == (record.is_current()
      and record.score().floors > 0
      and if best is some(it) { record.score().beats(it.score()) })
  claim if result { @bests.get(record.id()) == record } else { identical(self, old self) }
  claim every id: TownId { id == record.id() or @bests.get(id) == (old @bests).get(id) }

  if record.floors <= 0 or not record.is_current() { return false }
  if @bests.get(record.id()) is some(rival) and not record.score().beats(rival.score()) {
    return false
  }

  @bests[record.id()] = record
  true
}

// By town number, and wide before tall.
pub fn Records.in_order(self) -> List<Record> {
  claim is_permutation(result, @bests.values())
  claim every k in 1..result.size {
    (before, after) = (result[k - 1].town, result[k].town)
    before.seed < after.seed
      or (before.seed == after.seed and (before.shape == :wide or after.shape == :tall))
  }

  @bests.values().sorted_by(best => (best.town.seed, Int(best.town.shape)))
}
