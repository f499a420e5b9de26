// Which pipes are on closed circuits through the furnace, so that water can't be stranded in them.
import ./grid { Cell }
import ./network { Pipe, are_in_order }
import ./town { Town }
import ./ways { Way, ways_to }

part proofs/circuits

// Whether water can get from the furnace to a junction by at most this many pipes.
pub spec fn is_fed(town: Town, pipes: [Pipe], junction: Cell, steps: Int) -> Bool {
  if junction == town.furnace.middle() { return true }
  steps >= 1 and any pipe in pipes {
    town.junction_of(pipe.to) == junction
      and is_fed(town, pipes, town.junction_of(pipe.from), steps - 1)
  }
}

// Whether water can get from a junction to the furnace by at most this many pipes.
pub spec fn drains(town: Town, pipes: [Pipe], junction: Cell, steps: Int) -> Bool {
  if junction == town.furnace.middle() { return true }
  steps >= 1 and any pipe in pipes {
    town.junction_of(pipe.from) == junction
      and drains(town, pipes, town.junction_of(pipe.to), steps - 1)
  }
}

// Whether water can get to a pipe from the furnace, and back to the furnace from it.
pub spec fn is_on_circuit(town: Town, pipes: [Pipe], pipe: Pipe) -> Bool {
  (any steps: Int { is_fed(town, pipes, town.junction_of(pipe.from), steps) })
    and (any steps: Int { drains(town, pipes, town.junction_of(pipe.to), steps) })
}

pub fn on_circuits(town: Town, pipes: [Pipe]) -> List<Pipe> {
  // No pipe that's on a circuit is dropped.
  claim every pipe in pipes {
    if is_on_circuit(town, pipes, pipe) { result.has(pipe) }
  }

  // Those that are kept make closed circuits by themselves.
  claim every pipe in result { pipes.has(pipe) and is_on_circuit(town, result, pipe) }
  claim if are_in_order(pipes) { are_in_order(result) }

  furnace = town.furnace.middle()
  backward = pipes.map(pipe => pipe.reversed())
  drained = ways_to(town, pipes, furnace)
  fed = ways_to(town, backward, furnace)
  kept = pipes.filter(pipe => {
    (from, to) = (town.junction_of(pipe.from), town.junction_of(pipe.to))
    (from == furnace or fed.has(from)) and (to == furnace or drained.has(to))
  })

  prove every pipe in pipes { backward.has(pipe.reversed()) }
  prove every pipe in backward { pipes.has(pipe.reversed()) }
  spec search = Search { town, pipes, fed, drained, kept }
  prove search.is_right()
  prove every pipe in pipes {
    if kept.has(pipe) {
      is_on_circuit(town, kept, pipe)
    } else {
      not is_on_circuit(town, pipes, pipe)
    }
  } by {
    search.keeps_just_circuits(pipe)
  }

  kept
}
