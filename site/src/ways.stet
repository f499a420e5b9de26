// The shortest ways through a set of pipes.
import ./grid { Cell }
import ./network { Pipe }
import ./town { Town }

// The shortest way from a junction to somewhere: the pipe to take first, and how many there are.
pub data Way { first: Pipe, distance: Int }

// Whether water can get from a junction to the goal by at most this many pipes, without passing the
// furnace.
pub spec fn leads(town: Town, pipes: [Pipe], junction: Cell, goal: Cell, steps: Int) -> Bool {
  steps >= 1 and any pipe in pipes {
    next = town.junction_of(pipe.to)
    town.junction_of(pipe.from) == junction
      and (next == goal
        or (next != town.furnace.middle() and leads(town, pipes, next, goal, steps - 1)))
  }
}

// How many pipes are left for water that has just come to a junction. It's none at the furnace,
// where a trip ends.
pub spec fn pipes_left(town: Town, goal: Cell, ways: Map<Cell, Way>, junction: Cell) -> Int? {
  if junction == goal { return 0 }
  if junction == town.furnace.middle() { return none }
  ways.get(junction)?.distance
}

// Each way begins with a pipe that leaves its junction, and that takes the water one step nearer.
pub spec fn are_ways(town: Town, pipes: [Pipe], goal: Cell, ways: Map<Cell, Way>) -> Bool {
  every junction, way in ways {
    junction != goal
      and way.distance >= 1
      and pipes.has(way.first)
      and town.junction_of(way.first.from) == junction
      and pipes_left(town, goal, ways, town.junction_of(way.first.to)) == way.distance - 1
  }
}

// Whether a pipe would give its junction a way that it lacks, or a shorter one, or one as short
// that wins the tie.
pub spec fn is_short_cut(town: Town, goal: Cell, ways: Map<Cell, Way>, pipe: Pipe) -> Bool {
  junction = town.junction_of(pipe.from)
  left = pipes_left(town, goal, ways, town.junction_of(pipe.to)) else return false
  junction != goal
    and not (ways.get(junction) is some(way)
      and (way.distance, way.first.to.y, way.first.to.x) <= (left + 1, pipe.to.y, pipe.to.x))
}

pub spec fn are_shortest(town: Town, pipes: [Pipe], goal: Cell, ways: Map<Cell, Way>) -> Bool {
  are_ways(town, pipes, goal, ways)
    and every pipe in pipes { not is_short_cut(town, goal, ways, pipe) }
}

// A junction has a way just if the pipes lead from there to the goal, and no trip is shorter.
pub proof fn ways_tell_where_pipes_lead(
  town: Town,
  pipes: [Pipe],
  goal: Cell,
  ways: Map<Cell, Way>,
  junction: Cell,
  steps: Int,
) {
  require are_shortest(town, pipes, goal, ways) and junction != goal
  claim leads(town, pipes, junction, goal, steps)
    == (ways.get(junction) is some(way) and way.distance <= steps)

  if steps >= 1 {
    prove every pipe in pipes {
      next = town.junction_of(pipe.to)
      if next != goal {
        leads(town, pipes, next, goal, steps - 1)
          == (ways.get(next) is some(way) and way.distance <= steps - 1)
      }
    } by {
      ways_tell_where_pipes_lead(town, pipes, goal, ways, town.junction_of(pipe.to), steps - 1)
    }
  }
}

// Searches upstream from the goal. No way leads through the furnace, since a trip ends there.
pub fn ways_to(town: Town, pipes: [Pipe], goal: Cell) -> Map<Cell, Way> {
  claim are_shortest(town, pipes, goal, result)

  entrances = entrances_of(town, pipes)
  var ways = Map<Cell, Way>(), frontier = Deque<(Cell, Int)>()
  frontier.push_back((goal, 0))
  while frontier.first() is some((junction, distance)) {
    invariant are_ways(town, pipes, goal, ways) and is_nearest_first(town, goal, ways, frontier)
    invariant every pipe in pipes {
      if is_short_cut(town, goal, ways, pipe) { is_waiting(frontier, town.junction_of(pipe.to)) }
    }

    spec queue = frontier
    frontier.pop_front()
    prove every i in 0..frontier.size { frontier[i] == queue[i + 1] }

    arriving = entrances.get(junction) else []
    for done, pipe in arriving {
      invariant are_ways(town, pipes, goal, ways) and is_nearest_first(town, goal, ways, frontier)
      invariant pipes_left(town, goal, ways, junction) == distance
      invariant every i in 0..frontier.size { distance <= frontier[i].1 <= distance + 1 }
      invariant every _, way in ways { way.distance <= distance + 1 }
      invariant every other in arriving[..done] { not is_short_cut(town, goal, ways, other) }
      invariant every other in pipes {
        next = town.junction_of(other.to)
        if is_short_cut(town, goal, ways, other) { next == junction or is_waiting(frontier, next) }
      }

      upstream = town.junction_of(pipe.from)
      if upstream == goal { continue }
      if edit ways.get(upstream) is some(known) {
        if known.distance > distance and pipe.rank() < known.first.rank() { known.first = pipe }
        continue
      }

      ways[upstream] = Way { first: pipe, distance: distance + 1 }
      if upstream != town.furnace.middle() { frontier.push_back((upstream, distance + 1)) }
    }
  }

  ways
}

// The frontier has each junction's true distance, in order, and no way has run ahead of it.
spec fn is_nearest_first(
  town: Town,
  goal: Cell,
  ways: Map<Cell, Way>,
  frontier: Deque<(Cell, Int)>,
) -> Bool {
  every i in 0..frontier.size {
    pipes_left(town, goal, ways, frontier[i].0) == frontier[i].1
      and (every later in i..frontier.size { frontier[i].1 <= frontier[later].1 })
      and (every _, way in ways { way.distance <= frontier[i].1 + 1 })
  }
}

spec fn is_waiting(frontier: Deque<(Cell, Int)>, junction: Cell) -> Bool {
  any i in 0..frontier.size { frontier[i].0 == junction }
}

fn entrances_of(town: Town, pipes: [Pipe]) -> Map<Cell, List<Pipe>> {
  claim every junction, arriving in result {
    every pipe in arriving { pipes.has(pipe) and town.junction_of(pipe.to) == junction }
  }

  claim every pipe in pipes {
    result.get(town.junction_of(pipe.to)) is some(arriving) and arriving.has(pipe)
  }

  var entrances = Map<Cell, List<Pipe>>()
  for pipe in pipes {
    entrances.get_or_insert(town.junction_of(pipe.to), []).push(pipe)
  }

  entrances
}
