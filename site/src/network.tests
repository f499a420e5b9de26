import ./grid { cell }
import ./helpers/towns { east_circuit, near_steam_room, north_circuit, north_pool, path_through }

fn east_network(town: Town) -> Network { Network(town).with_path(town, east_circuit()) }

// A Network has no `==`, since its town is only kept for proofs.
fn is_same(a: Network, b: Network) -> Bool {
  a.pipes == b.pipes
    and a.exits == b.exits
    and a.ways_home == b.ways_home
    and a.ways_to == b.ways_to
}

test "a circuit leads to the buildings on it, and home again" {
  town = Town(1)
  network = east_network(town)
  expect network.pipes.size == 16
  expect network.way_to(near_steam_room, town.furnace.middle())
    == Way { first: Pipe { from: cell(19, 11), to: cell(20, 11) }, distance: 5 }
  expect network.way_to(north_pool, town.furnace.middle()) is none
  expect network.way_home(cell(20, 11))?.distance == 15
}

test "water that has passed a building can't reach it again through the furnace" {
  town = Town(1)
  expect east_network(town).way_to(near_steam_room, cell(25, 13)) is none
}

test "only the pipes after the last building run home" {
  town = Town(1)
  network = east_network(town)
  returning = network.pipes.keys().filter(pipe => network.runs_home(town, pipe))
  expect returning
    == in_order(pipes_along(path_through([(22, 16), (21, 16), (21, 14), (18, 14), (18, 12)])))
}

test "a pipe that doesn't come back isn't laid" {
  town = Town(1)
  expect Network(town).with_path(town, path_through([(19, 11), (25, 11)])).pipes.is_empty()
}

test "a loop that doesn't meet the furnace isn't laid" {
  town = Town(1)
  loop_path = path_through([(11, 10), (13, 10), (13, 11), (11, 11), (11, 10)])
  expect Network(town).with_path(town, loop_path).pipes.is_empty()
}

test "a circuit can't run through a house, or against the flow of another" {
  town = Town(1)
  through_house = path_through([(19, 9), (23, 9), (23, 11), (19, 11)])
  expect Network(town).with_path(town, through_house).pipes.is_empty()
  expect is_same(east_network(town).with_path(town, east_circuit().reversed()), east_network(town))
}

test "a cut takes up the circuit that it breaks, and leaves the others" {
  town = Town(1)
  both = east_network(town).with_path(town, north_circuit())
  expect is_same(both.cut_at(town, [cell(21, 11)]), Network(town).with_path(town, north_circuit()))
}

test "a cut branch goes, and the circuit that fed it stays" {
  town = Town(1)
  forked = east_network(town).with_path(town, path_through([(20, 11), (20, 14)]))
  expect forked.exits_from(cell(20, 11)).size == 2
  expect is_same(forked.cut_at(town, [cell(20, 13)]), east_network(town))
}

// The junctions that water can get to from this one, by a slow and obvious search.
fn downstream(town: Town, pipes: [Pipe], start: Cell) -> Set<Cell> {
  var reached = Set.of([start]), known = 0
  while reached.size > known {
    known = reached.size
    for pipe in pipes {
      if reached.has(town.junction_of(pipe.from)) { reached.add(town.junction_of(pipe.to)) }
    }
  }

  reached
}

type Heading = Int where 0 <= it < 4

test "whatever is scribbled, just the pipes on closed circuits are kept" (
  walks: List<List<Heading>>,
) {
  town = Town(1)
  var wanted = List<Pipe>()
  for walk in walks {
    var path: List<Cell> = [cell(16, 12)]
    for heading in walk { path.push(path[path.size - 1].neighbors()[heading]) }
    wanted.append(pipes_along(path))
  }

  (network, laid, furnace) = (Network(town, wanted), layable(town, wanted), town.furnace.middle())
  fed = downstream(town, laid, furnace)
  for pipe in laid {
    drains = downstream(town, laid, town.junction_of(pipe.to)).has(furnace)
    expect network.pipes.has(pipe) == (fed.has(town.junction_of(pipe.from)) and drains)
  }
}

test "a branch that's fed but doesn't drain, or drains but isn't fed, isn't laid" {
  town = Town(1)
  spur = path_through([(20, 11), (20, 13)])
  expect is_same(
    east_network(town).with_path(town, each(spur, spur.reversed())),
    east_network(town),
  )
}
