import ./helpers/inputs { Column, Row }
import ./helpers/towns { east_circuit, near_steam_room, north_pool, path_through }
import ./network { pipes_along }

fn drawn(town: Town, network: Network, cells: [Cell]) -> Stroke {
  var stroke = Stroke.start(town, cells[0]) else panic("the stroke starts on a house")
  for at in cells { stroke.extend(town, network, at) }
  stroke
}

test "a circuit that's drawn in full is left as it is" {
  (town, circuit) = (Town(1), east_circuit())
  expect drawn(town, Network(town), circuit).closed(town, Network(town)) == circuit
}

test "a stroke that stops in a building is led home" {
  town = Town(1)
  stroke = drawn(town, Network(town), [cell(19, 11), cell(25, 11)])
  network = Network(town).with_path(town, stroke.closed(town, Network(town)) else [])
  expect network.way_to(near_steam_room, town.furnace.middle())?.distance == 5
}

test "a stroke goes around a house, and can't start on one" {
  town = Town(1)
  stroke = drawn(town, Network(town), path_through([(20, 8), (23, 8)]))
  expect stroke.path == path_through([(20, 8), (20, 7), (23, 7), (23, 8)])
  expect Stroke.start(town, cell(21, 8)) is none
}

test "moving back takes the stroke back" {
  town = Town(1)
  stroke = drawn(town, Network(town), path_through([(0, 0), (9, 0), (4, 0)]))
  expect stroke.path == path_through([(0, 0), (4, 0)])
}

test "moving back rubs out what's been drawn since the last building, and no more" {
  town = Town(1)
  stroke = drawn(town, Network(town), path_through([(17, 9), (17, 0), (17, 7)]))
  expect stroke.path == path_through([(17, 9), (17, 5)])
}

test "a stroke that comes straight back from a building goes home beside itself" {
  town = Town(1)
  stroke = drawn(town, Network(town), path_through([(17, 9), (17, 4), (17, 9)]))
  network = Network(town).with_path(town, stroke.closed(town, Network(town)) else [])
  expect network.pipes.size == 8
    and network.way_to(north_pool, town.furnace.middle())?.distance == 4
}

test "a staircase is straightened" {
  town = Town(1)
  stroke = drawn(town, Network(town), [cell(11, 5), cell(12, 5), cell(12, 6), cell(13, 6)])
  expect stroke.path == path_through([(11, 5), (13, 5), (13, 6)])
}

test "a stroke doesn't weave along a pipe that flows the other way" {
  town = Town(1)
  network = Network(town).with_path(town, east_circuit())
  expect drawn(town, network, path_through([(18, 14), (21, 14)])).path == [cell(18, 14)]
}

test "a stroke that turns back sharply never meets itself head on" {
  town = Town(0)
  pipes = pipes_along(drawn(town, Network(town), [cell(0, 0), cell(11, 20), cell(0, 0)]).path)
  expect pipes.size > 60 and not pipes.any(pipe => pipes.has(pipe.reversed()))
}

test "every pipe of a closed stroke is laid, wherever the pointer went" (
  seed: u32,
  points: [(Column, Row); 8],
) {
  town = Town(seed)
  var network = Network(town)
  for gesture in points.chunks(4) {
    cells = gesture.map(((x, y)) => cell(x, y))
    if town.ground_at(cells[0]) == :blocked { continue }
    circuit = drawn(town, network, cells).closed(town, network) else continue
    network = network.with_path(town, circuit)
    for pipe in pipes_along(circuit) {
      expect network.pipes.has(pipe) or town.junction_of(pipe.from) == town.junction_of(pipe.to)
    }
  }
}
