// The pipes of a town, and the ways through them.
import json { Json }
import ./circuits { is_on_circuit, on_circuits }
import ./grid { Cell }
import ./town { Town }
import ./ways { Way, are_shortest, ways_to }

// A pipe carries water one way, from a cell to its neighbor.
pub data Pipe is Json { from: Cell, to: Cell }

pub fn Pipe.reversed(self) -> Pipe { Pipe { from: @to, to: @from } }

// Every tie between pipes goes to the one that leads farthest north, and then farthest west. No two
// that leave one junction lead to the same cell, so the rest is only for putting a list in order.
pub fn Pipe.rank(self) -> (Int, Int, Int, Int) { (@to.y, @to.x, @from.y, @from.x) }

pub fn in_order(pipes: [Pipe]) -> List<Pipe> { pipes.sorted_by(pipe => pipe.rank()) }

pub spec fn are_in_order(pipes: [Pipe]) -> Bool {
  every later in 0..pipes.size {
    every earlier in 0..later { pipes[earlier].rank() < pipes[later].rank() }
  }
}

// The pipes that would join up a path.
pub fn pipes_along(path: [Cell]) -> List<Pipe> {
  List.filled_by(max(path.size - 1, 0), k => Pipe { from: path[k], to: path[k + 1] })
}

// The maps are keyed by junction, and there's one map of ways for each building. `town` is the one
// that it was laid in.
pub type Network {
  pub readonly pipes: Set<Pipe>,
  exits: Map<Cell, List<Pipe>>,
  ways_home: Map<Cell, Way>,
  ways_to: List<Map<Cell, Way>>,
  pub readonly town: ProofOnly<Town>,
}
  // Every pipe is on a closed circuit through the furnace.
  claim every pipe in @pipes { is_on_circuit(@town, @pipes.keys(), pipe) }
  // No pipe is on blocked ground, or meets another head on.
  claim every pipe in @pipes { can_lay(@town, pipe) and not @pipes.has(pipe.reversed()) }
  // Nothing is left of the order in which they were laid.
  claim are_in_order(@pipes.keys())
  claim every _, exits in @exits { are_in_order(exits) }
  // A junction's exits are just the pipes that leave it.
  claim every junction, exits in @exits {
    exits.size > 0 and every pipe in exits {
      @pipes.has(pipe) and @town.junction_of(pipe.from) == junction
    }
  }
  claim every pipe in @pipes {
    @exits.get(@town.junction_of(pipe.from)) is some(exits) and exits.has(pipe)
  }
  // It has the shortest way home, and to each building, from wherever there is one.
  claim are_shortest(@town, @pipes.keys(), @town.furnace.middle(), @ways_home)
  claim @ways_to.size == @town.buildings.size
  claim every b, ways in @ways_to {
    are_shortest(@town, @pipes.keys(), @town.buildings[b].lot.middle(), ways)
  }

// A pipe joins two neighboring cells that aren't blocked, and that aren't in the same building.
spec fn can_lay(town: Town, pipe: Pipe) -> Bool {
  (pipe.from.x - pipe.to.x).abs() + (pipe.from.y - pipe.to.y).abs() == 1
    and town.ground_at(pipe.from) != :blocked
    and town.ground_at(pipe.to) != :blocked
    and town.junction_of(pipe.from) != town.junction_of(pipe.to)
}

// Makes a network of as many of these pipes as can be laid and are on closed circuits.
pub fn Network.new(town: Town, wanted: [Pipe] = []) -> Network {
  claim identical(result.town, town)
  claim every pipe in result.pipes { wanted.has(pipe) }

  pipes = on_circuits(town, layable(town, wanted))
  laid = Set.of(pipes)
  proof circuits.more_pipes_keep_circuits(town, pipes, laid.keys())
  Network {
    pipes: laid,
    exits: exits_of(town, pipes),
    ways_home: ways_to(town, pipes, town.furnace.middle()),
    ways_to: town.buildings.map(building => ways_to(town, pipes, building.lot.middle())),
    town: proof_only(town),
  }
}

// Networks that have the same pipes list them in the same way.
pub proof fn same_pipes_same_list(one: Network, other: Network) {
  require one.pipes == other.pipes
  claim identical(one.pipes.keys(), other.pipes.keys())

  same_members_sorted(one.pipes.keys(), other.pipes.keys(), (a, b) => a.rank() < b.rank())
}

fn exits_of(town: Town, pipes: [Pipe]) -> Map<Cell, List<Pipe>> {
  proved require are_in_order(pipes)
  claim every _, leaving in result { are_in_order(leaving) }
  claim every junction, leaving in result {
    leaving.size > 0
      and every pipe in leaving { pipes.has(pipe) and town.junction_of(pipe.from) == junction }
  }

  claim every pipe in pipes {
    result.get(town.junction_of(pipe.from)) is some(leaving) and leaving.has(pipe)
  }

  var exits = Map<Cell, List<Pipe>>()
  for pipe in pipes {
    exits.get_or_insert(town.junction_of(pipe.from), []).push(pipe)
  }

  exits
}

// Of two pipes that would meet head on, the earlier one stays.
fn layable(town: Town, wanted: [Pipe]) -> List<Pipe> {
  claim are_in_order(result)
  claim every pipe in result {
    wanted.has(pipe) and can_lay(town, pipe) and not result.has(pipe.reversed())
  }

  claim every pipe in wanted {
    if can_lay(town, pipe) { result.has(pipe) or result.has(pipe.reversed()) }
  }

  var laid = Set<Pipe>()
  for done, pipe in wanted {
    invariant every kept in laid {
      wanted.has(kept) and can_lay(town, kept) and not laid.has(kept.reversed())
    }

    invariant every seen in wanted[..done] {
      if can_lay(town, seen) { laid.has(seen) or laid.has(seen.reversed()) }
    }

    if town.ground_at(pipe.from) == :blocked or town.ground_at(pipe.to) == :blocked { continue }
    is_indoors = town.junction_of(pipe.from) == town.junction_of(pipe.to)
    if pipe.from.steps_to(pipe.to) == 1 and not is_indoors and not laid.has(pipe.reversed()) {
      laid.add(pipe)
    }
  }

  in_order(laid.keys())
}

pub fn Network.with_path(self, town: Town, path: [Cell]) -> Network {
  Network(town, @pipes.keys() + pipes_along(path))
}

// Takes up the pipes that touch these cells, and all those that are then no longer on a circuit.
pub fn Network.cut_at(self, town: Town, cells: [Cell]) -> Network {
  Network(town, @pipes.keys().filter(pipe => not cells.has(pipe.from) and not cells.has(pipe.to)))
}

pub fn Network.exits_from(self, junction: Cell) -> [Pipe] { @exits.get(junction) else [] }

pub fn Network.reaches(self, junction: Cell) -> Bool { @exits.has(junction) }

pub fn Network.way_home(self, junction: Cell) -> Way? { @ways_home.get(junction) }

pub fn Network.way_to(self, building: Size, junction: Cell) -> Way? {
  claim result == @shortest_way(building, junction)

  @ways_to[building].get(junction)
}

// The same for claims, which can ask about a building that isn't there.
pub spec fn Network.shortest_way(self, building: Size, junction: Cell) -> Way? {
  if building < @ways_to.size { @ways_to[building].get(junction) } else { none }
}

// Whether a pipe is past the last building on its way back to the furnace.
pub fn Network.runs_home(self, town: Town, pipe: Pipe) -> Bool {
  var at = pipe.to
  while town.ground_at(at) == :street { at = (@way_home(at) else return false).first.to }
  town.ground_at(at) == :furnace
}
