test "a new town already has warmth arriving in three buildings at most" {
  world = World(1)
  expect 1 <= world.works.ledger.floors.count(floor => floor.heat > 0) <= 3
  expect world.weather().describe() == "Twilight, day 1"
}
