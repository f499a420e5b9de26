import ../waterworks { ticks_per_second }

test "a bead never jumps, through bends, forks and floors, from the furnace until it's home" {
  var world = World(1), moves = 0
  for _ in 0..10 * ticks_per_second {
    (was, before) = (copy world.works.parcels, beads(world))
    world.step()
    for id, bead in beads(world) {
      if was[id].leg is none or world.works.parcels[id].leg is none { continue }
      expect 0 < (bead.at - before[id].at).length() < 0.2
      moves += 1
    }
  }

  expect moves > 10_000
}
