test "a new town already has warmth arriving in three buildings at most" {
  world = World(1)
  expect 1 <= world.works.ledger.floors.count(floor => floor.heat > 0) <= 3
  expect world.weather().describe() == "Twilight, day 1"
}

test "plants bloom in a warm greenhouse, and wither once its pipes are gone" {
  (lily_house, lemon_house) = (10, 7)
  var world = World(1)
  for _ in 0..60 * ticks_per_second { world.step() }
  expect world.growth[lily_house] == 1 and world.growth[lemon_house] == 0

  world.relay(Network(world.town))
  for _ in 0..70 * ticks_per_second { world.step() }
  expect world.growth[lily_house] == 0
}

// The first town, with all that the keeper would add before any time has passed.
fn fully_piped(fire: Degrees) -> World {
  var world = World(1)
  while keeper.next_circuit(world.town, world.works.network) is some(circuit) {
    world.relay(world.works.network.with_path(world.town, circuit))
  }

  world.stoke(fire)
  world
}

fn warm_count(world: World) -> Int { world.works.ledger.floors.count(floor => floor.is_warm()) }

test "a fire of 60° warms most of the keeper's town" {
  var world = fully_piped(60)
  for _ in 0..150 * ticks_per_second { world.step() }
  expect warm_count(world) >= 7
}

test "a fire of 100° warms all of the keeper's town, and keeps it so through the first blizzard" {
  var world = fully_piped(100), has_stormed = false
  for _ in 0..150 * ticks_per_second { world.step() }
  while not has_stormed or world.weather().storm > 0 {
    expect warm_count(world) == 12
    world.step()
    if world.weather().storm == 1 { has_stormed = true }
  }
}

test "the waterworks run on the player's fire and the hour's weather, through a blizzard" {
  var world = World(1), works = copy world.works, coldest = 0
  world.stoke(70)
  for tick in 0..260 * ticks_per_second {
    cold = Weather.at(F64(tick + 12 * 60) / 60 - 12).cold()
    coldest = max(coldest, cold)
    _ = works.tick(world.town, 70, cold)
    world.step()
  }

  expect coldest == 165 and world.works.ledger == works.ledger
}
