import ./waterworks { ticks_per_second }
import ./world { World }

test "cats move onto pipes that carry unused heat, and back to the furnace when there are none" {
  var world = World(1)
  for _ in 0..90 * ticks_per_second { world.step() }
  for cat in world.cats.all {
    expect world.works.network.pipes.any(
      pipe => pipe.to == cat.bed and world.traces.of(pipe).unused > 0
    )
  }

  expect Set.of(world.cats.all.map(cat => cat.bed)).size == 5

  world.relay(Network(world.town))
  for _ in 0..40 * ticks_per_second { world.step() }
  expect world.cats.all.all(cat => hearthside(world.town).has(cat.bed))
}
