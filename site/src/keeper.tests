import ./town { Shape }
import ./waterworks { Waterworks, ticks_per_second }

test "the first circuit goes from a steam room to a pool to a greenhouse" {
  town = Town(1)
  network = Network(town).with_path(town, next_circuit(town, Network(town)) else [])
  var stops = List<(Int, Kind)>()
  for index, building in town.buildings {
    if network.way_to(index, town.furnace.middle()) is some(way) {
      stops.push((way.distance, building.kind))
    }
  }

  expect stops.sorted_by(stop => stop.0).map(stop => stop.1)
    == [:steam_room, :warm_pool, :greenhouse]
}

test "the keeper reaches every building of any town, and then stops" (seed: u32, shape: Shape) {
  set_time_limit(120s)
  town = Town(seed, shape)

  // It never takes more circuits than there are buildings.
  var network = Network(town)
  for _ in town.buildings {
    network = network.with_path(town, next_circuit(town, network) else [])
  }

  expect town.buildings.all(building => network.reaches(building.lot.middle()))
  expect next_circuit(town, network) is none
}

test "the keeper's circuits warm the whole of the first town in ordinary weather" {
  town = Town(1)
  var works = Waterworks(town)
  works.relay(all_circuits(town))
  for _ in 0..180 * ticks_per_second { _ = works.tick(town, 95, 100) }
  expect works.ledger.floors.all(floor => floor.is_warm())
}
