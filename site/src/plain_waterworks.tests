// A slow and obvious waterworks, to run beside the real one. It has its own numbers, search and
// valves, and only shares the town's plan and the list of pipes. Don't make it share more.
import ./floors { Degrees }
import ./grid { Cell }
import ./helpers/inputs { Spot, cell_in }
import ./keeper
import ./network { Pipe }
import ./stroke { Stroke }
import ./town { Shape, Town }
import ./waterworks { Cold, Waterworks }

data Trip { entrance: Pipe, exit: Pipe, errand: Int?, ticks_left: Int }
data Drop { heat: Int = 0, chill: Int = 0, trip: Trip? = none }
data Slab { need: Int, draft: Int, middle: Cell, heat: Int = 0, chill: Int = 0 }

// `distances` is keyed by a junction and a goal.
type Plain {
  town: Town,
  slabs: List<Slab>,
  drops: List<Drop> = List.filled(120, Drop {}),
  pipes: List<Pipe> = [],
  distances: Map<(Cell, Cell), Int> = Map(),
  ticks: Int = 0,
  next_out: Int = 0,
  added: Int = 0,
  delivered: Int = 0,
  lost: Int = 0,
}

fn Plain.new(town: Town) -> Plain {
  slabs = town.buildings.map(building => {
    (need, draft) = match building.kind {
      :steam_room => (65, 9)
      :warm_pool => (38, 14)
      :greenhouse => (20, 19)
    }

    Slab { need, draft, middle: building.lot.middle() }
  })

  Plain { town, slabs }
}

fn Plain.relay(edit self, pipes: [Pipe]) {
  @pipes = pipes
  for edit drop in @drops {
    if drop.trip is some(trip) and not (pipes.has(trip.entrance) and pipes.has(trip.exit)) {
      drop.trip = none
    }
  }

  // Each round finds the junctions that are one pipe farther from the goal.
  @distances = Map()
  links = pipes.map(pipe => (@town.junction_of(pipe.from), @town.junction_of(pipe.to)))
  for goal in @slabs.map(slab => slab.middle) + [@town.furnace.middle()] {
    var ring: List<Cell> = [goal], distance = 0
    while not ring.is_empty() {
      distance += 1
      ring = links
        .filter(((from, to)) => ring.has(to) and from != goal and not @distances.has((from, goal)))
        .map(link => link.0)
      for junction in ring { @distances[(junction, goal)] = distance }
      ring.retain(junction => junction != @town.furnace.middle())
    }
  }
}

// They lead from the north to the south, and then from the west to the east.
fn Plain.exits(self, junction: Cell) -> List<Pipe> {
  leaving = @pipes.filter(pipe => @town.junction_of(pipe.from) == junction)
  leaving.sorted_by(pipe => pipe.to.y * 100 + pipe.to.x)
}

// How far it is to a building that this parcel can still help.
fn Plain.distance_to_help(self, id: Int, junction: Cell, building: Int) -> Int? {
  slab = @slabs[building]
  distance = if junction == slab.middle { 0 } else { try @distances.get((junction, slab.middle)) }
  var promised = 0
  for other, drop in @drops {
    if other != id
        and drop.trip is some(trip)
        and trip.errand == building
        and @distances.get((@town.junction_of(trip.entrance.to), slab.middle)) is some(left)
        and left <= distance {
      promised += 24
    }
  }

  has_room = slab.heat + promised + 24 <= (slab.need + 8) * 32
  is_hot_enough = if junction == slab.middle {
    @drops[id].heat * 32 - slab.heat >= 64
  } else {
    @drops[id].heat * 32 - (slab.heat + promised) >= 256
  }

  if has_room and is_hot_enough { distance } else { none }
}

fn Plain.best(self, id: Int, junction: Cell, leaving: Int? = none) -> Int? {
  var ranks = List<(Int, Int, Int)>()
  for building, slab in @slabs {
    if leaving != building and @distance_to_help(id, junction, building) is some(distance) {
      ranks.push((-slab.need, distance, building))
    }
  }

  ranks.min().map(rank => rank.2)
}

// The first exit that begins a shortest way.
fn Plain.exit_toward(self, junction: Cell, errand: Int?) -> Pipe {
  goal = if errand is some(building) { @slabs[building].middle } else { @town.furnace.middle() }
  distance = @distances.get((junction, goal)) else panic("the pipes don't lead there")
  @exits(junction).first_where(exit => {
    next = @town.junction_of(exit.to)
    next == goal
      or (next != @town.furnace.middle() and @distances.get((next, goal)) == distance - 1)
  }) else panic("some exit is a step nearer")
}

fn Plain.tick(edit self, fire: Int, cold: Int) {
  @ticks += 1
  if @ticks % 9 == 0 { @pump(fire, cold) }
  for id in 0..120 {
    edit trip = @drops[id].trip else continue
    trip.ticks_left -= 1
    if trip.ticks_left == 0 { @enter(id, copy trip.exit, copy trip.errand, cold) }
  }

  for edit slab in @slabs {
    slab.chill += slab.heat / 32 * slab.draft * cold
    slab.heat -= slab.chill / 240_000
    slab.chill %= 240_000
  }
}

fn Plain.pump(edit self, fire: Int, cold: Int) {
  (furnace, turns) = (@town.furnace.middle(), List.filled_by(120, k => (@next_out + k) % 120))
  exits = @exits(furnace)
  if exits.is_empty() { return }
  id = turns.first_where(it => @drops[it].trip is none) else return
  @next_out = id + 1
  @added += max(fire - @drops[id].heat, 0)
  @drops[id].heat = max(fire, @drops[id].heat)

  errand = @best(id, furnace)
  exit = if errand is none { exits[@ticks / 9 % exits.size] } else { @exit_toward(furnace, errand) }
  @enter(id, exit, errand, cold)
}

fn Plain.enter(edit self, id: Int, entrance: Pipe, errand_so_far: Int?, cold: Int) {
  edit drop = @drops[id]
  drop.chill += drop.heat * cold
  leaked = drop.chill / 26_000
  drop.chill %= 26_000
  drop.heat -= leaked
  drop.trip = none
  @lost += leaked
  if @town.furnace.has(entrance.to) { return }

  junction = @town.junction_of(entrance.to)
  var errand = errand_so_far, is_visit = false
  if @slabs.find_where(slab => slab.middle == junction) is some(building) {
    is_visit = @best(id, junction) == building
    if is_visit { @warm(id, building) }
    errand = @best(id, junction, leaving: building)
  } else if @exits(junction).size > 1
      or (errand is some(building) and not @distances.has((junction, @slabs[building].middle))) {
    errand = @best(id, junction)
  }

  exit = @exit_toward(junction, errand)
  ticks_left = if is_visit { 150 } else { 18 * entrance.to.steps_to(exit.to) }
  @drops[id].trip = Trip { entrance, exit, errand, ticks_left }
}

// Heat crosses a unit at a time, for as long as that leaves the water at least as hot as the floor.
fn Plain.warm(edit self, id: Int, building: Int) {
  edit drop = @drops[id]
  edit slab = @slabs[building]
  for _ in 0..24 {
    if (drop.heat - 1) * 32 < slab.heat + 1 { return }
    drop.heat -= 1
    slab.heat += 1
    @delivered += 1
  }
}

fn run_both(edit works: Waterworks, edit plain: Plain, ticks: Int, fire: Degrees, cold: Cold) {
  plain.relay(works.network.pipes.keys())
  for _ in 0..ticks {
    _ = works.tick(plain.town, fire, cold)
    plain.tick(fire, cold)
    books = works.ledger
    expect (books.added, books.delivered, books.lost) == (plain.added, plain.delivered, plain.lost)
    expect books.floors.map(floor => Int(floor.heat)) == plain.slabs.map(slab => slab.heat)
    for id, drop in plain.drops {
      leg = works.parcels[id].leg
      expect books.water[id] == drop.heat
        and leg?.exit == drop.trip?.exit
        and leg?.errand == drop.trip?.errand
    }
  }
}

fn ask_keeper(edit works: Waterworks, town: Town) {
  works.relay(works.network.with_path(town, keeper.next_circuit(town, works.network) else []))
}

test "a whole town agrees with a plain model, from frozen to warm and through a blizzard" {
  set_time_limit(120s)
  town = Town(1)
  var works = Waterworks(town), plain = Plain(town)
  for _ in 0..5 { ask_keeper(edit works, town) }
  run_both(edit works, edit plain, 10_800, fire: 95, cold: 100)
  expect works.ledger.floors.all(floor => floor.is_warm())
  run_both(edit works, edit plain, 1800, fire: 60, cold: 165)
}

type Change = keep | keeper | draw(from_pipe: u8, x: Spot, y: Spot) | cut(pipe: u8)
data Turn { change: Change, fire: Degrees, cold: Cold }

// Strokes start on a pipe, so that they make forks.
fn apply(edit works: Waterworks, town: Town, change: Change) {
  pipes = works.network.pipes.keys()
  match change {
    :keep => {}
    :draw(k, x, y) if not pipes.is_empty() => {
      var stroke = Stroke.start(town, pipes[k % pipes.size].to) else return
      stroke.extend(town, works.network, cell_in(town, x, y))
      works.relay(works.network.with_path(town, stroke.closed(town, works.network) else []))
    }
    :cut(k) if not pipes.is_empty() =>
      works.relay(works.network.cut_at(town, [pipes[k % pipes.size].to]))
    else => ask_keeper(edit works, town)
  }
}

test "any town agrees with a plain model, while its pipes, fire and weather change" (
  seed: u32,
  shape: Shape,
  turns: [Turn; 6],
) {
  set_time_limit(120s)
  town = Town(seed, shape)
  var works = Waterworks(town), plain = Plain(town)
  ask_keeper(edit works, town)
  run_both(edit works, edit plain, 900, fire: 90, cold: 100)
  for turn in turns {
    apply(edit works, town, turn.change)
    run_both(edit works, edit plain, 250, turn.fire, turn.cold)
  }
}
