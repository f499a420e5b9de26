import random
import ./helpers/towns { keepers_town }
import ./keepsake { Keepsake }

test "a new town already has warmth arriving in three buildings at most" {
  world = World(1)
  expect 1 <= world.works.ledger.floors.count(floor => floor.heat > 0) <= 3
  expect world.weather().describe() == "Twilight, day 1"
}

test "plants bloom in a warm greenhouse, and wither once its pipes are gone" {
  (lily_house, lemon_house) = (10, 7)
  var world = World(1)
  for _ in 0..60 * ticks_per_second { world.step() }
  expect world.growth[lily_house] == 1 and world.growth[lemon_house] == 0

  world.relay(Network(world.town))
  for _ in 0..70 * ticks_per_second { world.step() }
  expect world.growth[lily_house] == 0
}

fn warm_count(world: World) -> Int { world.works.ledger.floors.count(floor => floor.is_warm()) }

test "a fire of 60° warms most of the keeper's town" {
  var world = keepers_town(60)
  for _ in 0..150 * ticks_per_second { world.step() }
  expect warm_count(world) >= 7
}

test "a fire of 100° warms all of the keeper's town, and keeps it so through the first blizzard" {
  var world = keepers_town(100), has_stormed = false
  for _ in 0..150 * ticks_per_second { world.step() }
  while not has_stormed or world.weather().storm > 0 {
    expect warm_count(world) == 12
    world.step()
    if world.weather().storm == 1 { has_stormed = true }
  }
}

test "the waterworks run on the player's fire and the hour's weather, through a blizzard" {
  var world = World(1), works = copy world.works, coldest = 0
  world.stoke(70)
  for tick in 0..260 * ticks_per_second {
    cold = Weather.at(F64(tick + 12 * 60) / 60 - 12).cold()
    coldest = max(coldest, cold)
    _ = works.tick(world.town, 70, cold)
    world.step()
  }

  expect coldest == 165 and world.works.ledger == works.ledger
}

// The first town on the keeper's pipes at 90°, just after a reload.
fn reloaded() -> World {
  Keepsake.of(keepers_town(90)).open() else panic("it was refused")
}

// Plays as far as this tick, and gives the heat that's added, held, delivered and lost.
fn play_to(edit world: World, tick: Int) -> List<Int> {
  while world.works.ticks < tick { world.step() }
  books = world.works.ledger
  [books.added, books.held(), books.delivered, books.lost]
}

test "a steady blizzard leaves the Orange House cold at 90°, and no floor at 100°" {
  orange_house = 9
  var world = reloaded()
  expect world.works.ticks == 720
  world.choose_weather(:blizzard)
  expect play_to(edit world, 12_720) == [81_979, 6_151, 63_584, 12_244]
  expect warm_count(world) == 11 and world.works.ledger.floors[orange_house].degrees() == 14

  world.stoke(100)
  expect play_to(edit world, 18_720) == [117_250, 6_585, 92_586, 18_079]
  expect warm_count(world) == 12 and world.weather().describe() == "Steady blizzard"
}

test "a steady noon and a steady night don't pass" {
  (choice, darkness, figures) = each(
    (WeatherChoice.noon, F32(0), [58_645, 8_359, 43_730, 6_556]),
    (:night, 1, [67_780, 6_931, 52_485, 8_364]),
  )

  var world = reloaded()
  world.choose_weather(choice)
  while world.works.ticks < 12_720 {
    world.step()
    expect world.weather().night == darkness
  }

  expect play_to(edit world, 12_720) == figures
}

test "the clock runs on under a steady weather" {
  var world = reloaded()
  world.choose_weather(:noon)
  expect play_to(edit world, 15_720) == [67_636, 8_395, 51_145, 8_096]
  expect world.weather().storm == 0

  world.choose_weather(:as_it_comes)
  expect world.weather().describe() == "Blizzard on night 2"
  expect play_to(edit world, 18_720) == [82_117, 6_953, 64_386, 10_778]
  expect world.weather().describe() == "Twilight, day 3"
}

test "a choice that's taken back before the next tick leaves no trace" {
  var world = reloaded()
  for choice in [WeatherChoice.blizzard, :as_it_comes] { world.choose_weather(choice) }
  expect play_to(edit world, 12_720) == [63_013, 8_241, 47_322, 7_450]
}

test "the waterworks feel each choice from the next tick, and the town lives on in it" (
  choices: [WeatherChoice; 4],
) {
  set_time_limit(120s)
  start = World(1)
  var world = copy start, works = copy start.works
  for choice in choices {
    world.choose_weather(choice)
    for _ in 0..100 {
      cold = match choice {
        :as_it_comes => Weather.at(F64(works.ticks) / 60 - 12).cold()
        :noon => 85
        :night => 115
        :blizzard => 165
      }

      _ = works.tick(world.town, 90, cold)
      world.step()
    }

    expect world.works.ledger == works.ledger and world.works.parcels == works.parcels
  }

  expect world.townsfolk.people != start.townsfolk.people and world.cats.all != start.cats.all
}

test "in any town, the water does the same whatever order the pipes were laid in" (
  seed: u32,
  shape: Shape,
  fire: Degrees,
  shuffle: u32,
) {
  set_time_limit(120s)
  town = Town(seed, shape)
  in_turn = keeper.all_circuits(town)
  var pipes = in_turn.pipes.keys(), rng = random.new(shuffle)
  rng.shuffle(edit pipes)
  (one, other) = (World.start(town, in_turn, fire), World.start(town, Network(town, pipes), fire))
  expect one.works.parcels == other.works.parcels and one.works.ledger == other.works.ledger
}
