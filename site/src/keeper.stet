// The bath keeper's own plans, for the first circuit and for anyone who'd rather watch.
import ./floors { Kind }
import ./grid { Cell }
import ./network { Network }
import ./router { Survey }
import ./town { Town }

// A circuit through the nearest steam room, pool and greenhouse that have no pipes yet, in that
// order, so that each uses what the last one left. It's none once every building has pipes, or if
// there's no way through.
pub fn next_circuit(town: Town, network: Network) -> List<Cell>? {
  furnace = town.furnace.middle()
  var stops = List<Cell>()
  for kind in Kind.all {
    from = stops.last() else furnace
    waiting = town.buildings.filter(it => it.kind == kind and not network.reaches(it.lot.middle()))
    if waiting.min_by(it => it.lot.middle().steps_to(from)) is some(nearest) {
      stops.push(nearest.lot.middle())
    }
  }

  if stops.is_empty() { return none }

  var circuit: List<Cell> = [furnace]
  for stop in stops + [furnace] {
    route = try Survey(network, circuit).route(town, circuit[circuit.size - 1], stop)
    circuit.extend(route[1..])
  }

  circuit
}

// The pipes that a new town has once the keeper has nothing to add.
pub fn all_circuits(town: Town) -> Network {
  var network = Network(town)
  while next_circuit(town, network) is some(circuit) { network = network.with_path(town, circuit) }
  network
}
