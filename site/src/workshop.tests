import ./grid { cell }
import ./helpers/dragging { drag, hold }
import ./helpers/inputs { Asks, Column, Row }
import ./helpers/towns { asked_town }
import ./network { pipes_along }
import ./town { Shape, Town }

// The names of the buildings that have pipes.
fn piped(world: World) -> Set<Text> {
  reached = world.town.buildings.filter(it => world.works.network.reaches(it.lot.middle()))
  Set.of(reached.map(it => it.name))
}

test "a drag lays a circuit, which can be undone and redone" {
  var world = World(1), workshop = Workshop()
  expect drag(edit workshop, edit world, [cell(16, 9), cell(16, 4)]) == :done
  expect piped(world).has("The Sailors' Pool")
  workshop.undo(edit world)
  expect not piped(world).has("The Sailors' Pool") and not workshop.history.can_undo()
  workshop.redo(edit world)
  expect piped(world).has("The Sailors' Pool")
}

test "a quick drag pipes a building that the pointer jumped over" {
  var world = World(1), workshop = Workshop()
  _ = drag(edit workshop, edit world, [cell(14, 5), cell(20, 5)])
  expect piped(world).has("The Sailors' Pool")
}

test "a flick from a building to beyond the town's wall lays pipe as far as the wall" {
  var world = World(1), workshop = Workshop()
  expect drag(edit workshop, edit world, [cell(16, 2), cell(16, -3)]) == :done
  expect piped(world).has("The Sailors' Pool") and world.works.network.reaches(cell(16, 0))
}

test "a flick from a building around a house and onto a pipe isn't taken for a tap" {
  var world = World(14, :tall), workshop = Workshop()
  expect drag(edit workshop, edit world, [cell(9, 8), cell(8, 18)]) == :done
  expect piped(world).has("Neptune's Pool")
}

test "a pointer that grazes a building and steps back onto its own chalk keeps that building" {
  world = World(1000)
  var workshop = Workshop()
  workshop.press(world, cell(2, 20))
  for at in cell(2, 20).line_to(cell(36, 0)) {
    workshop.move(world, at)
    if at == cell(24, 8) { break }
  }

  // The stroke has gone around a house, and come into the building from the north.
  expect workshop.draft.stroke?.path is some([.., a, b]) and (a, b) == (cell(24, 7), cell(24, 8))
  workshop.move(world, cell(24, 7))
  expect workshop.draft.stroke?.path is some([.., a, b]) and (a, b) == (cell(24, 7), cell(24, 8))
}

test "a tap, a canceled drag and a drag that's taken back lay nothing" {
  var world = World(1), workshop = Workshop()
  expect drag(edit workshop, edit world, [cell(16, 4)]) == :tapped
  expect drag(edit workshop, edit world, [cell(12, 5), cell(12, 6), cell(12, 5)]) == :tapped
  hold(edit workshop, world, [cell(16, 9), cell(16, 4)])
  workshop.cancel()
  expect workshop.release(edit world) == :done and not workshop.history.can_undo()
}

test "a cut takes up just the pipes that hovering showed" {
  var world = World(1), workshop = Workshop()
  before = copy world.works.network.pipes
  workshop.pick_up(:remove)
  workshop.move(world, cell(28, 4))
  doomed = copy workshop.draft.doomed
  expect 0 < doomed.size < before.size and world.works.network.pipes == before

  _ = drag(edit workshop, edit world, [cell(28, 4)])
  expect world.works.network.pipes == before.difference(doomed)
}

test "changing the pipes neither makes nor loses heat" {
  var world = World(1), workshop = Workshop()
  before = copy world.works.ledger
  expect workshop.ask_keeper(edit world)
  workshop.clear(edit world)
  expect world.works.network.pipes.is_empty() and world.works.ledger == before
}

test "a quick sweep of the eraser cuts a pipe that it jumped over, but hovering doesn't" {
  var world = World(1), workshop = Workshop()
  workshop.pick_up(:remove)
  workshop.move(world, cell(20, 14))
  workshop.move(world, cell(20, 9))
  expect workshop.draft.doomed.is_empty() and piped(world).has("Vulcan's Steam Room")

  _ = drag(edit workshop, edit world, [cell(20, 9), cell(20, 14)])
  expect world.works.network.pipes.is_empty()
}

test "letting go over a pipe cuts nothing if the press was elsewhere" {
  var world = World(1), workshop = Workshop()
  workshop.pick_up(:remove)
  workshop.move(world, cell(22, 11))
  expect not workshop.draft.doomed.is_empty()
  expect workshop.release(edit world) == :done and piped(world).has("Vulcan's Steam Room")
}

test "one Undo puts back all that one sweep of the eraser took" {
  var world = World(1), workshop = Workshop()
  before = copy world.works.network.pipes
  workshop.pick_up(:remove)

  // The first cut takes the branch to the pool, and the second takes the rest.
  _ = drag(edit workshop, edit world, [cell(28, 4), cell(28, 10), cell(22, 11)])
  expect world.works.network.pipes.is_empty()
  workshop.undo(edit world)
  expect world.works.network.pipes == before and not workshop.history.can_undo()
}

test "Undo goes back 100 steps and no more, and Redo retraces them" {
  var world = World(1), workshop = Workshop(), undone = 0, redone = 0
  for change in 0..101 {
    if change % 2 == 0 {
      workshop.clear(edit world)
    } else {
      expect workshop.ask_keeper(edit world)
    }
  }

  while workshop.history.can_undo() {
    workshop.undo(edit world)
    undone += 1
  }

  // The first change took up the founding pipes, and can't be taken back.
  expect undone == 100 and world.works.network.pipes.is_empty()
  while workshop.history.can_redo() {
    workshop.redo(edit world)
    redone += 1
  }

  expect redone == 100 and world.works.network.pipes.is_empty()
}

type Places = [(Column, Row); 3]

type Deed =
  | lay(Places)
  | erase(u8)
  | sweep(Places)
  | drop(Tool, Places)
  | keeper
  | clear
  | undo
  | redo

fn cells_at(places: Places) -> List<Cell> { places.map(((x, y)) => cell(x, y)) }

// Draws through these places, and expects to get the old pipes and those that were chalked out.
fn lay(edit workshop: Workshop, edit world: World, places: Places) {
  workshop.pick_up(:lay)
  hold(edit workshop, world, cells_at(places))
  chalked = pipes_along(workshop.draft.circuit else [])
    .filter(pipe => world.town.junction_of(pipe.from) != world.town.junction_of(pipe.to))
  expected = Set.of(world.works.network.pipes.keys() + chalked)
  _ = workshop.release(edit world)
  expect world.works.network.pipes == expected
}

// Hovers over a pipe and clicks, and expects to lose just the pipes that were shown in red.
fn erase(edit workshop: Workshop, edit world: World, at: Cell) {
  workshop.pick_up(:remove)
  workshop.move(world, at)
  expected = world.works.network.pipes.difference(workshop.draft.doomed)
  _ = drag(edit workshop, edit world, [at])
  expect world.works.network.pipes == expected and not expected.any(pipe => pipe.to == at)
}

// Sweeps the eraser through these places, and expects to lose the pipes that were shown in red,
// which are those that a click on each cell of the way would have taken.
fn sweep(edit workshop: Workshop, edit world: World, places: Places) {
  cells = cells_at(places)
  var expected = copy world.works.network
  for at in cells[0].line_to(cells[1]) + cells[1].line_to(cells[2]) {
    if expected.pipes.any(pipe => pipe.from == at or pipe.to == at) {
      expected = expected.cut_at(world.town, [at])
    }
  }

  workshop.pick_up(:remove)
  hold(edit workshop, world, cells)
  expect world.works.network.pipes.difference(workshop.draft.doomed) == expected.pipes
  _ = workshop.release(edit world)
  expect world.works.network.pipes == expected.pipes
}

test "whatever the player does, they get what was chalked, and Undo and Redo retrace it" (
  seed: u32,
  deeds: [Deed; 12],
) {
  set_time_limit(120s)
  var world = World(seed), workshop = Workshop()
  var versions: List<Set<Pipe>> = [copy world.works.network.pipes], now = 0
  for deed in deeds {
    match deed {
      :lay(places) => lay(edit workshop, edit world, places)
      :erase(k) => if not versions[now].is_empty() {
        erase(edit workshop, edit world, versions[now].key_at(k % versions[now].size).to)
      }
      :sweep(places) => sweep(edit workshop, edit world, places)
      :drop(tool, places) => {
        workshop.pick_up(tool)
        hold(edit workshop, world, cells_at(places))
        workshop.cancel()
        _ = workshop.release(edit world)
        expect world.works.network.pipes == versions[now]
      }
      :keeper => {
        before = piped(world).size
        expect workshop.ask_keeper(edit world) == (piped(world).size > before)
      }
      :clear => workshop.clear(edit world)
      :undo => {
        workshop.undo(edit world)
        now = max(now - 1, 0)
      }
      :redo => {
        workshop.redo(edit world)
        now = min(now + 1, versions.size - 1)
      }
    }

    if deed is not (:undo | :redo) and world.works.network.pipes != versions[now] {
      now += 1
      versions.truncate(now)
      versions.push(copy world.works.network.pipes)
    }

    expect world.works.network.pipes == versions[now]
    expect workshop.history.can_undo() == (now > 0)
    expect workshop.history.can_redo() == (now < versions.size - 1)
    for _ in 0..30 { world.step() }
  }
}

test "a slow drag enters each building under the pointer, and a quick one draws the same" (
  seed: u32,
  shape: Shape,
  places: Places,
) {
  set_time_limit(120s)
  world = World(seed, shape)
  bounds = world.town.bounds
  cells = places.map(((x, y)) => cell(x % (bounds.width + 1), y % (bounds.height + 1)))
  var slow = Workshop(), quick = Workshop()
  slow.press(world, cells[0])
  quick.press(world, cells[0])
  for k in 1..cells.size {
    for at in cells[k - 1].line_to(cells[k]) {
      slow.move(world, at)
      if slow.draft.stroke is some(stroke) and world.town.ground_at(at) is :building(_) {
        expect stroke.tip() == at
      }
    }

    quick.move(world, cells[k])
    expect quick.draft == slow.draft
  }
}

fn cells_of(corners: [(Int, Int)]) -> List<Cell> { corners.map(((x, y)) => cell(x, y)) }

// Each cell that a slow hand passes over, going straight from the middle of each corner to the
// next.
fn slowly(corners: [Cell]) -> List<Cell> {
  var passed: List<Cell> = [corners[0]]
  for k in 1..corners.size {
    (from, to) = (corners[k - 1], corners[k])
    for t in 1..=1000 {
      at = from.x * 1000 + 500 + (to.x - from.x) * t
      down = from.y * 1000 + 500 + (to.y - from.y) * t
      under = cell(at.floor_div(1000), down.floor_div(1000))
      if passed.last() != under { passed.push(under) }
    }
  }

  passed
}

test "a drag that turns sharply in a building gives it pipes, and one Undo takes them back" {
  cases: List<(u32, Shape, List<(Int, Int)>, List<Text>)> = [
    (1, :wide, [(18, 11), (12, 2), (17, 4)], ["The Rose House", "The Sailors' Pool"]),
    (1, :wide, [(18, 11), (31, 18), (24, 16)], ["The Nymphs' Pool", "The Violet House"]),
    (
      2,
      :tall,
      [(11, 18), (12, 32), (18, 31), (5, 31)],
      ["The Salamander", "The Sailors' Pool", "The Rose House"],
    ),
    (1, :wide, [(18, 11), (3, 11), (18, 11)], ["The Poets' Pool"]),
    (1, :wide, [(17, 11), (17, 4), (17, 11)], ["The Sailors' Pool"]),
  ]

  (seed, shape, corners, names) = cases[each(0..5)]
  var world = World(seed, shape), workshop = Workshop()
  expect not piped(world).has_any(Set.of(names))
  expect drag(edit workshop, edit world, each(cells_of(corners), slowly(cells_of(corners))))
    == :done
  expect piped(world).has_all(Set.of(names))
  workshop.undo(edit world)
  expect world.has_founding_pipes() and not workshop.history.can_undo()
}

test "a drag that goes into no building and comes straight back lays nothing" {
  var world = World(1), workshop = Workshop()
  corners = cells_of([(18, 11), (14, 11), (18, 11)])
  expect drag(edit workshop, edit world, each(corners, slowly(corners))) == :tapped
  expect world.has_founding_pipes()
}

// A stop is anywhere, or in a building, or back where the drag came from.
type Stop = anywhere(Column, Row) | indoors(building: u8, spot: u8) | back

fn corners_of(town: Town, start: Cell, stops: [Stop]) -> List<Cell> {
  var corners: List<Cell> = [start]
  for stop in stops {
    corners.push(match stop {
      :anywhere(x, y) => cell(x % (town.bounds.width + 1), y % (town.bounds.height + 1))
      :indoors(building, spot) => {
        cells = town.buildings[building % town.buildings.size].lot.cells()
        cells[spot % cells.size]
      }
      :back => corners[max(corners.size - 2, 0)]
    })
  }

  corners
}

test "each building that a drag goes into gets pipes, wherever it goes from there" (
  seed: u32,
  shape: Shape,
  asks: Asks,
  from_pipe: u8?,
  stops: [Stop; 5],
  is_slow: Bool,
) {
  set_time_limit(120s)

  // The keeper's pipes are there to be crossed, shared and run against.
  var world = asked_town(asks, seed, shape), workshop = Workshop()
  (town, pipes) = (copy world.town, world.works.network.pipes.keys())
  start = if from_pipe is some(k) { pipes[k % pipes.size].to } else { town.furnace.middle() }
  corners = corners_of(town, start, stops)
  moves = if is_slow { slowly(corners) } else { corners }
  expect drag(edit workshop, edit world, moves) != :no_way_home

  reached = piped(world)
  for k in 1..moves.size {
    for at in moves[k - 1].line_to(moves[k]) {
      if town.name_at(at) is some(name) { expect reached.has(name) }
    }
  }
}
