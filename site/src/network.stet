// The pipes of a town, and the ways through them.
import ./grid { Cell }
import ./town { Town }
import ./ways { Way, ways_to }

// A pipe carries water one way, from a cell to its neighbor.
pub data Pipe { from: Cell, to: Cell }

pub fn Pipe.reversed(self) -> Pipe { Pipe { from: @to, to: @from } }

// The pipes that would join up a path.
pub fn pipes_along(path: [Cell]) -> List<Pipe> {
  List.filled_by(max(path.size - 1, 0), k => Pipe { from: path[k], to: path[k + 1] })
}

// Every pipe in a Network is on a closed circuit through the furnace, so water can't be stranded.
// The maps are keyed by junction, and there's one map of ways for each building.
pub type Network {
  pub readonly pipes: Set<Pipe>,
  exits: Map<Cell, List<Pipe>>,
  ways_home: Map<Cell, Way>,
  ways_to: List<Map<Cell, Way>>,
}

// Makes a network of as many of these pipes as can be laid and are on closed circuits.
pub fn Network.new(town: Town, wanted: [Pipe] = []) -> Network {
  pipes = on_circuits(town, layable(town, wanted))
  var exits = Map<Cell, List<Pipe>>()
  for pipe in pipes {
    exits.get_or_insert(town.junction_of(pipe.from), []).push(pipe)
  }

  Network {
    pipes: Set.of(pipes),
    exits,
    ways_home: ways_to(town, pipes, town.furnace.middle()),
    ways_to: town.buildings.map(building => ways_to(town, pipes, building.lot.middle())),
  }
}

// Of two pipes that would meet head on, the earlier one stays.
fn layable(town: Town, wanted: [Pipe]) -> List<Pipe> {
  var laid = Set<Pipe>()
  for pipe in wanted {
    if town.ground_at(pipe.from) == :blocked or town.ground_at(pipe.to) == :blocked { continue }
    is_indoors = town.junction_of(pipe.from) == town.junction_of(pipe.to)
    if pipe.from.steps_to(pipe.to) == 1 and not is_indoors and not laid.has(pipe.reversed()) {
      laid.add(pipe)
    }
  }

  laid.keys()
}

// Water can get to these pipes from the furnace, and back to it from them.
fn on_circuits(town: Town, pipes: [Pipe]) -> List<Pipe> {
  furnace = town.furnace.middle()
  drained = ways_to(town, pipes, furnace)
  fed = ways_to(town, pipes.map(pipe => pipe.reversed()), furnace)
  pipes.filter(pipe => {
    (from, to) = (town.junction_of(pipe.from), town.junction_of(pipe.to))
    (from == furnace or fed.has(from)) and (to == furnace or drained.has(to))
  })
}

pub fn Network.with_path(self, town: Town, path: [Cell]) -> Network {
  Network(town, @pipes.keys() + pipes_along(path))
}

// Takes up the pipes that touch these cells, and all those that are then no longer on a circuit.
pub fn Network.cut_at(self, town: Town, cells: [Cell]) -> Network {
  Network(town, @pipes.keys().filter(pipe => not cells.has(pipe.from) and not cells.has(pipe.to)))
}

pub fn Network.exits_from(self, junction: Cell) -> [Pipe] { @exits.get(junction) else [] }

pub fn Network.reaches(self, junction: Cell) -> Bool { @exits.has(junction) }

pub fn Network.way_home(self, junction: Cell) -> Way? { @ways_home.get(junction) }

pub fn Network.way_to(self, building: Size, junction: Cell) -> Way? {
  @ways_to[building].get(junction)
}

// Whether a pipe is past the last building on its way back to the furnace.
pub fn Network.runs_home(self, town: Town, pipe: Pipe) -> Bool {
  var at = pipe.to
  while town.ground_at(at) == :street { at = (@way_home(at) else return false).first.to }
  town.ground_at(at) == :furnace
}
