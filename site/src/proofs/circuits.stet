// Why on_circuits keeps just the pipes that are on closed circuits.
part of circuits

// A search never records its own goal, which here is the furnace.
spec fn is_reached(town: Town, ways: Map<Cell, Way>, at: Cell) -> Bool {
  town.junction_of(at) == town.furnace.middle() or ways.has(town.junction_of(at))
}

spec fn steps_of(town: Town, ways: Map<Cell, Way>, at: Cell) -> Int {
  if town.junction_of(at) == town.furnace.middle() { return 0 }
  ways.get(town.junction_of(at))?.distance else 0
}

// Whether a way's first pipe leaves its junction, for one that's a step nearer to the furnace.
spec fn leads_nearer(town: Town, ways: Map<Cell, Way>, junction: Cell, way: Way) -> Bool {
  town.junction_of(way.first.from) == junction
    and way.distance >= 1
    and is_reached(town, ways, way.first.to)
    and steps_of(town, ways, way.first.to) == way.distance - 1
}

// All that on_circuits has, once it has searched both ways.
spec data Search {
  town: Town,
  pipes: [Pipe],
  fed: Map<Cell, Way>,
  drained: Map<Cell, Way>,
  kept: [Pipe],
}

spec fn Search.feeds(self, at: Cell) -> Bool { is_reached(@town, @fed, at) }

spec fn Search.empties(self, at: Cell) -> Bool { is_reached(@town, @drained, at) }

spec fn Search.is_right(self) -> Bool {
  (every at, way in @fed {
    @pipes.has(way.first.reversed()) and leads_nearer(@town, @fed, at, way)
  })
    and (every at, way in @drained {
      @pipes.has(way.first) and leads_nearer(@town, @drained, at, way)
    })
    and (every pipe in @pipes {
      if @feeds(pipe.from) { @feeds(pipe.to) }
    })
    and (every pipe in @pipes {
      if @empties(pipe.to) { @empties(pipe.from) }
    })
    and (every pipe in @pipes { @kept.has(pipe) == (@feeds(pipe.from) and @empties(pipe.to)) })
}

// From a place that both searches reached, each pipe on the way back to the furnace was kept.
proof fn Search.kept_pipes_feed(self, at: Cell) {
  require @is_right() and @feeds(at) and @empties(at)
  claim is_fed(@town, @kept, @town.junction_of(at), steps_of(@town, @fed, at))
  decreases steps_of(@town, @fed, at)

  junction = @town.junction_of(at)
  if junction != @town.furnace.middle() and @fed.get(junction) is some(way) {
    @kept_pipes_feed(way.first.to)
  }
}

// And so was each pipe on the way onward to it.
proof fn Search.kept_pipes_drain(self, at: Cell) {
  require @is_right() and @feeds(at) and @empties(at)
  claim drains(@town, @kept, @town.junction_of(at), steps_of(@town, @drained, at))
  decreases steps_of(@town, @drained, at)

  junction = @town.junction_of(at)
  if junction != @town.furnace.middle() and @drained.get(junction) is some(way) {
    @kept_pipes_drain(way.first.to)
  }
}

// The searches reach every place that a trip of any length does.
proof fn Search.misses_nothing(self, at: Cell, steps: Int) {
  require @is_right()
  claim if is_fed(@town, @pipes, @town.junction_of(at), steps) { @feeds(at) }
  claim if drains(@town, @pipes, @town.junction_of(at), steps) { @empties(at) }

  if steps < 1 { return }
  prove every next: Cell {
    (if is_fed(@town, @pipes, @town.junction_of(next), steps - 1) { @feeds(next) })
      and (if drains(@town, @pipes, @town.junction_of(next), steps - 1) { @empties(next) })
  } by {
    @misses_nothing(next, steps - 1)
  }
}

proof fn Search.keeps_just_circuits(self, pipe: Pipe) {
  require @is_right() and @pipes.has(pipe)
  claim if is_on_circuit(@town, @pipes, pipe) { @kept.has(pipe) }
  claim if @kept.has(pipe) { is_on_circuit(@town, @kept, pipe) }

  prove every steps: Int {
    (if is_fed(@town, @pipes, @town.junction_of(pipe.from), steps) { @feeds(pipe.from) })
      and (if drains(@town, @pipes, @town.junction_of(pipe.to), steps) { @empties(pipe.to) })
  } by {
    @misses_nothing(pipe.from, steps)
    @misses_nothing(pipe.to, steps)
  }

  if @kept.has(pipe) {
    @kept_pipes_feed(pipe.from)
    @kept_pipes_drain(pipe.to)
  }
}

proof fn more_pipes_keep_trips(town: Town, few: [Pipe], more: [Pipe], junction: Cell, steps: Int) {
  require every pipe in few { more.has(pipe) }
  claim if is_fed(town, few, junction, steps) { is_fed(town, more, junction, steps) }
  claim if drains(town, few, junction, steps) { drains(town, more, junction, steps) }

  if steps < 1 { return }
  prove every next: Cell {
    (if is_fed(town, few, next, steps - 1) { is_fed(town, more, next, steps - 1) })
      and (if drains(town, few, next, steps - 1) { drains(town, more, next, steps - 1) })
  } by {
    more_pipes_keep_trips(town, few, more, next, steps - 1)
  }
}

// A circuit stays closed, whatever pipes are added and whatever order they're listed in.
pub proof fn more_pipes_keep_circuits(town: Town, few: [Pipe], more: [Pipe]) {
  require every pipe in few { more.has(pipe) }
  claim every pipe in few {
    if is_on_circuit(town, few, pipe) { is_on_circuit(town, more, pipe) }
  }

  prove every pipe in few {
    if is_on_circuit(town, few, pipe) { is_on_circuit(town, more, pipe) }
  } by {
    (from, to) = (town.junction_of(pipe.from), town.junction_of(pipe.to))
    prove every steps: Int {
      (if is_fed(town, few, from, steps) { is_fed(town, more, from, steps) })
        and (if drains(town, few, to, steps) { drains(town, more, to, steps) })
    } by {
      more_pipes_keep_trips(town, few, more, from, steps)
      more_pipes_keep_trips(town, few, more, to, steps)
    }
  }
}
