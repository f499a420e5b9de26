// A town, its waterworks and its weather. The page steps this, and art/ draws it.
import shading { saturate }
import ./cats { Cats }
import ./floors { Degrees }
import ./keeper
import ./ledger { ParcelId }
import ./network { Network }
import ./town { Shape, Town }
import ./townsfolk { Townsfolk }
import ./traces { Traces }
import ./trial { Trial, Verdict, sunset_tick }
import ./waterworks { Waterworks, ticks_per_second }
import ./weather { Weather, WeatherChoice, head_start_seconds }

// The player can't turn the fire any lower.
pub const lowest_fire = 30

const tick_seconds: F32 = 1.0 / ticks_per_second

const seconds_to_bloom: F32 = 40

// `growth` is how far each building's plants have come, from 0 to 1, if it's a greenhouse.
// `followed` is the parcel that the player is keeping an eye on. Any change to the pipes, the fire
// or the choice of weather calls off the `trial`.
pub type World {
  pub readonly town: Town,
  pub readonly works: Waterworks,
  pub readonly traces: Traces = Traces(),
  pub readonly townsfolk: Townsfolk,
  pub readonly cats: Cats,
  pub readonly growth: List<F32>,
  pub readonly fire: Degrees,
  pub readonly weather_choice: WeatherChoice = :as_it_comes,
  pub readonly trial: Trial? = none,
  pub followed: ParcelId? = none,
}
  // The pipes were laid in this town, so all that's claimed of a Network is true here.
  claim identical(@works.network.town, @town)
  // Each building has one floor in the books, of its own kind.
  claim @works.ledger.floors.size == @town.buildings.size
  claim every b, building in @town.buildings { @works.ledger.floors[b].kind == building.kind }
  // During a trial, the water and the floors are just what its pipes and fire give from a fresh
  // start.
  claim if @trial is some(trial) {
    identical(trial.town, @town) and trial.fire == @fire and trial.follows(@works)
  }
  // So a trial is never in steady weather, which would give another result.
  claim @trial is none or @weather_choice == :as_it_comes

pub fn World.new(seed: u32, shape: Shape = :wide) -> World {
  town = Town(seed, shape)
  World.start(town, founding_network(town), 90)
}

// The town of the same number in another shape, newly founded, with all that the player has set.
pub fn World.reshaped(self, shape: Shape) -> World {
  var world = World(@town.seed, shape)
  world.stoke(@fire)
  world.choose_weather(@weather_choice)
  world.followed = @followed
  world
}

// A town is founded with one circuit, which the keeper has laid.
fn founding_network(town: Town) -> Network {
  bare = Network(town)
  bare.with_path(town, keeper.next_circuit(town, bare) else [])
}

// The clock, the water and the floors begin afresh, on these pipes and at this fire.
pub fn World.start(town: Town, take network: Network, fire: Degrees) -> World {
  proved require identical(network.town, town)
  claim identical(result.town, town) and identical(result.works.network, old network)
  claim result.fire == fire and result.trial is none and result.weather_choice == :as_it_comes

  var world = World.cold(town, network, fire)
  for _ in 0..head_start_seconds * ticks_per_second { world.step() }
  world
}

// A town before its first tick.
fn World.cold(town: Town, take network: Network, fire: Degrees) -> World {
  proved require identical(network.town, town)

  var world = World {
    town: copy town,
    works: Waterworks(town),
    townsfolk: Townsfolk(town),
    cats: Cats(town),
    growth: List.filled(town.buildings.size, 0.0),
    fire,
  }

  world.relay(network)
  world
}

// Begins afresh as a reload would, and plays as far as the sunset before the first blizzard.
pub fn World.face_blizzard(edit self) {
  claim identical(@town, old @town) and @fire == old @fire and @works.ticks == 12_720
  claim @trial is some(trial) and trial.pipes == old @works.network.pipes.keys()

  pipes = @works.network.pipes.keys()
  self = World.cold(@town, Network(@town, pipes), @fire)
  @trial = Trial(@town, pipes, @fire)
  for tick in 0..sunset_tick {
    invariant identical(@town, old @town) and @fire == old @fire and @works.ticks == tick
    invariant @trial is some(trial) and trial.pipes == pipes

    @step()
  }
}

pub fn World.give_up(edit self) { @trial = none }

pub fn World.stoke(edit self, fire: Degrees) {
  claim @fire == fire and identical(@works, old @works) and @weather_choice == old @weather_choice
  claim if fire == old @fire { identical(@trial, old @trial) } else { @trial is none }

  if fire != @fire { (@fire, @trial) = (fire, none) }
}

pub fn World.choose_weather(edit self, choice: WeatherChoice) {
  // No heat or parcel moves, nor the clock, nor anything else in the town.
  claim identical(self, World { ..old self, weather_choice: choice, trial: @trial })
  claim if choice == old @weather_choice { identical(@trial, old @trial) } else { @trial is none }

  if choice != @weather_choice { (@weather_choice, @trial) = (choice, none) }
}

pub fn World.has_founding_pipes(self) -> Bool {
  @works.network.pipes == founding_network(@town).pipes
}

pub fn World.relay(edit self, take network: Network) {
  proved require identical(network.town, @town)
  claim identical(@works.ledger, old @works.ledger) and identical(@works.network, old network)
  claim @trial is none

  @trial = none
  @traces.keep(network.pipes)
  @works.relay(network)
}

pub fn World.seconds(self) -> F64 { F64(@works.ticks) / ticks_per_second }

pub fn World.weather(self) -> Weather { Weather.chosen(@weather_choice, @works.ticks) }

// Gives a verdict if this tick ends a trial.
pub fn World.step(edit self) -> ignorable Verdict? {
  claim identical(@town, old @town) and @fire == old @fire
  claim identical(@works.network, old @works.network) and @works.ticks == old @works.ticks + 1

  // The water and the floors feel the weather that the world shows, and no choice passes by itself.
  claim before Waterworks.tick(_, _, _, cold) { cold == (old self).weather().cold() }
  claim @weather_choice == old @weather_choice

  // A trial goes on until the blizzard's last tick, and nothing else gives a verdict.
  claim (result is not none) == (old @trial is not none and @works.ticks == 18_404)
  claim if result is some(verdict) {
    identical(verdict.town, @town) and verdict.pipes == (old @trial)?.pipes and @trial is none
  } else {
    @trial?.pipes == (old @trial)?.pipes
  }

  @traces.follow(@works.tick(@town, @fire, @weather().cold()))
  @townsfolk.step(@town, @works.ledger.floors, tick_seconds)
  @cats.step(@town, @works.network, @traces, tick_seconds)
  for index, floor in @works.ledger.floors {
    change = if floor.is_warm() { tick_seconds } else { -tick_seconds }
    @growth[index] = saturate(@growth[index] + change / seconds_to_bloom)
  }

  verdict = if edit @trial is some(trial) { trial.watch(@works) } else { none }
  if verdict is not none { @trial = none }
  verdict
}
