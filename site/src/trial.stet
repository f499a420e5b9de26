// Judges pipes and a fire by which floors they keep warm through the first blizzard.
import ./floors { Degrees }
import ./network { Network, Pipe }
import ./replay { Replay }
import ./score { Score }
import ./town { Town }
import ./waterworks { Waterworks, ticks_per_second }
import ./weather { Weather }

// These count from a fresh start, head start and all. trial.tests compares them with the weather.
pub const sunset_tick = 12_720
const first_tick = 13_036
pub const last_tick = 18_404

// Raise this with any change to the water, the weather or the keeper that could change a result.
// Marks and bests that were kept under another edition are then worked out again.
pub const edition = 2

// `lowest` is each floor's lowest temperature in the blizzard so far.
pub type Trial {
  pub readonly town: Town,
  pub readonly pipes: List<Pipe>,
  pub readonly fire: Degrees,
  lowest: List<Int>,
}
  claim @lowest.size == @town.buildings.size

pub spec fn Trial.replay(self) -> Replay { Replay { town: @town, pipes: @pipes, fire: @fire } }

// Whether it has seen each tick of its own replay, up to this one.
pub spec fn Trial.has_watched(self, tick: Int) -> Bool {
  every b in 0..@town.buildings.size { @has_failed(b) == not @replay().holds(b, tick) }
}

// Whether these waterworks are its replay so far, and it has missed none of that.
pub spec fn Trial.follows(self, works: Waterworks) -> Bool {
  works.ticks < last_tick
    and identical(@replay().works_at(works.ticks), some(works))
    and @has_watched(works.ticks)
}

// A floor that didn't hold.
pub data Failure { key name: Text, lowest: Int }

pub type Verdict {
  pub readonly town: Town,
  pub readonly pipes: List<Pipe>,
  pub readonly score: Score,
  pub readonly failures: List<Failure>,
}
  // Every verdict is true: a town that's played from its first tick, on these pipes and at this
  // fire, gives just this result.
  claim (Replay { town: @town, pipes: @pipes, fire: @score.fire }).gives(@score)
  claim @score.floors + @failures.size == @town.buildings.size

// No floor is ever as hot as 100°, so the blizzard's first tick replaces that.
pub fn Trial.new(town: Town, pipes: List<Pipe>, fire: Degrees) -> Trial {
  Trial { town, pipes, fire, lowest: List.filled(town.buildings.size, 100) }
}

// Takes in the tick that has just passed, and gives the verdict if it was the blizzard's last.
pub fn Trial.watch(edit self, works: Waterworks) -> Verdict? {
  proved require works.ticks <= last_tick and @has_watched(works.ticks - 1)
  proved require identical(@replay().works_at(works.ticks), some(works))
  proved require works.ledger.floors.size == @town.buildings.size
  proved require every b, floor in works.ledger.floors { floor.kind == @town.buildings[b].kind }
  claim identical(@replay(), old @replay()) and @has_watched(works.ticks)
  claim (result is not none) == (works.ticks == 18_404)
  claim if result is some(verdict) {
    identical(verdict.town, @town) and verdict.pipes == @pipes and verdict.score.fire == @fire
  }

  if works.ticks < first_tick { return none }
  for index, floor in works.ledger.floors { @lowest[index] = min(@lowest[index], floor.degrees()) }
  if works.ticks < last_tick { none } else { @verdict(works.ledger.added) }
}

pub fn Trial.has_failed(self, building: Size) -> Bool {
  @lowest[building] < @town.buildings[building].kind.need
}

fn Trial.verdict(self, added: Int) -> Verdict {
  proved require @has_watched(last_tick) and added == @replay().works_at(last_tick)?.ledger.added

  var failures = List<Failure>()
  for index, building in @town.buildings {
    if @has_failed(index) {
      failures.push(Failure { name: building.name, lowest: @lowest[index] })
    }
  }

  score = Score { floors: @town.buildings.size - failures.size, fire: @fire, added }
  Verdict { town: @town, pipes: @pipes, score, failures }
}

// A trial that nobody watches. It's six times as quick without the townsfolk and the traces.
pub fn run_unseen(town: Town, pipes: List<Pipe>, fire: Degrees) -> Verdict {
  claim (Replay { town, pipes, fire }).gives(result.score)

  var works = Waterworks(town), trial = Trial(town, pipes, fire)
  works.relay(Network(town, pipes))
  loop {
    invariant identical(trial.replay(), Replay { town, pipes, fire }) and trial.follows(works)
    invariant identical(works.network.town, town)
      and works.ledger.floors.size == town.buildings.size
    invariant every b, floor in works.ledger.floors { floor.kind == town.buildings[b].kind }

    _ = works.tick(town, fire, Weather.at_tick(works.ticks).cold())
    if trial.watch(works) is some(verdict) { return verdict }
  }
}

// It's rounded up, so a trial that's still going never has none.
pub fn seconds_left(works: Waterworks) -> Int {
  (last_tick - works.ticks).ceil_div(ticks_per_second)
}
