// Judges pipes and a fire by which floors they keep warm through the first blizzard.
import ./floors { Degrees }
import ./network { Pipe }
import ./score { Score }
import ./town { Town }
import ./waterworks { Waterworks, ticks_per_second }

// These count from a fresh start, head start and all. trial.tests compares them with the weather.
pub const sunset_tick = 12_720
const first_tick = 13_036
pub const last_tick = 18_404

// `lowest` is each floor's lowest temperature in the blizzard so far.
pub type Trial {
  town: Town,
  pub readonly pipes: List<Pipe>,
  pub readonly fire: Degrees,
  lowest: List<Int>,
}

// A floor that didn't hold.
pub data Failure { key name: Text, lowest: Int }

pub type Verdict {
  pub readonly town: Town,
  pub readonly pipes: List<Pipe>,
  pub readonly score: Score,
  pub readonly failures: List<Failure>,
}

// No floor is ever as hot as 100°, so the blizzard's first tick replaces that.
pub fn Trial.new(town: Town, pipes: List<Pipe>, fire: Degrees) -> Trial {
  Trial { town, pipes, fire, lowest: List.filled(town.buildings.size, 100) }
}

// Takes in the tick that has just passed, and gives the verdict if it was the blizzard's last.
pub fn Trial.watch(edit self, works: Waterworks) -> Verdict? {
  if works.ticks < first_tick { return none }
  for index, floor in works.ledger.floors { @lowest[index] = min(@lowest[index], floor.degrees()) }
  if works.ticks < last_tick { none } else { @verdict(works.ledger.added) }
}

pub fn Trial.has_failed(self, building: Size) -> Bool {
  @lowest[building] < @town.buildings[building].kind.need
}

fn Trial.verdict(self, added: Int) -> Verdict {
  var failures = List<Failure>()
  for index, building in @town.buildings {
    if @has_failed(index) {
      failures.push(Failure { name: building.name, lowest: @lowest[index] })
    }
  }

  score = Score { floors: @town.buildings.size - failures.size, fire: @fire, added }
  Verdict { town: @town, pipes: @pipes, score, failures }
}

// It's rounded up, so a trial that's still going never has none.
pub fn seconds_left(works: Waterworks) -> Int {
  (last_tick - works.ticks).ceil_div(ticks_per_second)
}
