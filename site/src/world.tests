test "a new town already has warmth arriving in three buildings at most" {
  world = World(1)
  expect 1 <= world.works.ledger.floors.count(floor => floor.heat > 0) <= 3
  expect world.weather().describe() == "Twilight, day 1"
}

test "plants bloom in a warm greenhouse, and wither once its pipes are gone" {
  (lily_house, lemon_house) = (10, 7)
  var world = World(1)
  for _ in 0..60 * ticks_per_second { world.step() }
  expect world.growth[lily_house] == 1 and world.growth[lemon_house] == 0

  world.relay(Network(world.town))
  for _ in 0..70 * ticks_per_second { world.step() }
  expect world.growth[lily_house] == 0
}

test "the waterworks run on the player's fire and the hour's weather, through a blizzard" {
  var world = World(1), works = copy world.works, coldest = 0
  world.fire = 70
  for tick in 0..260 * ticks_per_second {
    cold = Weather.at(F64(tick + 12 * 60) / 60 - 12).cold()
    coldest = max(coldest, cold)
    _ = works.tick(world.town, 70, cold)
    world.step()
  }

  expect coldest == 165 and world.works.ledger == works.ledger
}
