import ./grid { cell }
import ./helpers { north_pool }

fn drag(edit workshop: Workshop, edit world: World, cells: [Cell]) -> Outcome {
  workshop.press(edit world, cells[0])
  for at in cells { workshop.move(edit world, at) }
  workshop.release(edit world)
}

fn has_pipes(world: World, building: Size) -> Bool {
  world.works.network.reaches(world.town.buildings[building].lot.middle())
}

test "a drag lays a circuit, which can be undone and redone" {
  var world = World(1), workshop = Workshop()
  expect drag(edit workshop, edit world, [cell(16, 9), cell(16, 4)]) == :done
  expect has_pipes(world, north_pool)
  workshop.undo(edit world)
  expect not has_pipes(world, north_pool) and not workshop.history.can_undo()
  workshop.redo(edit world)
  expect has_pipes(world, north_pool)
}

test "a tap, a canceled drag and a drag that's taken back lay nothing" {
  var world = World(1), workshop = Workshop()
  expect drag(edit workshop, edit world, [cell(16, 4)]) == :tapped
  expect drag(edit workshop, edit world, [cell(12, 5), cell(12, 6), cell(12, 5)]) == :tapped
  workshop.press(edit world, cell(16, 9))
  workshop.move(edit world, cell(16, 4))
  workshop.cancel()
  expect workshop.release(edit world) == :done and not workshop.history.can_undo()
}

test "a cut takes up just the pipes that hovering showed" {
  var world = World(1), workshop = Workshop()
  before = copy world.works.network.pipes
  workshop.pick_up(:remove)
  workshop.move(edit world, cell(28, 4))
  doomed = copy workshop.draft.doomed
  expect 0 < doomed.size < before.size and world.works.network.pipes == before

  _ = drag(edit workshop, edit world, [cell(28, 4)])
  expect world.works.network.pipes == before.difference(doomed)
}

test "changing the pipes neither makes nor loses heat" {
  var world = World(1), workshop = Workshop()
  before = copy world.works.ledger
  expect workshop.ask_keeper(edit world)
  workshop.clear(edit world)
  expect world.works.network.pipes.is_empty() and world.works.ledger == before
}

test "a quick sweep of the eraser cuts a pipe that it jumped over, but hovering doesn't" {
  var world = World(1), workshop = Workshop()
  workshop.pick_up(:remove)
  workshop.move(edit world, cell(20, 14))
  workshop.move(edit world, cell(20, 9))
  expect workshop.draft.doomed.is_empty() and has_pipes(world, 0)

  _ = drag(edit workshop, edit world, [cell(20, 9), cell(20, 14)])
  expect world.works.network.pipes.is_empty()
}
