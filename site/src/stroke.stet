// Turns the wandering of a pointer into a closed circuit.
import ./grid { Cell, cell, is_bend }
import ./network { Network, Pipe }
import ./router { Survey }
import ./town { Town }

// Moving back onto one of this many latest cells takes the stroke back to there.
const retrace_reach = 4

// The cells that have been drawn through so far.
pub type Stroke { pub readonly path: List<Cell> } where path.size > 0

// It's none if no pipe can start there.
pub fn Stroke.start(town: Town, at: Cell) -> Stroke? {
  if town.ground_at(at) == :blocked { none } else { Stroke { path: [at] } }
}

pub fn Stroke.tip(self) -> Cell { @path[@path.size - 1] }

spec fn Stroke.enters(self, town: Town, building: Size) -> Bool {
  any at in @path { town.ground_at(at) == :building(building) }
}

// Follows the pointer to a cell, going around whatever is in the way.
pub fn Stroke.extend(edit self, town: Town, network: Network, to: Cell) {
  // Wherever the pointer goes next, the stroke keeps each building that it has been into.
  claim every building: Size {
    if (old self).enters(town, building) { @enters(town, building) }
  }

  door = @last_door(town)
  if @path.find_last_where(at => at == to) is some(index)
      and index >= max(door, @path.size - retrace_reach) {
    @path.truncate(index + 1)
    return
  }

  route = Survey(network, @path).route(town, @tip(), to) else return

  // A pointer that runs up a pipe against its flow would weave in and out at every cell. So the
  // stroke waits until the pointer has left that pipe, or the chalk that can't be rubbed out.
  is_detour = route.size - 1 > @tip().steps_to(to)
  is_taken = network.reaches(to) or @path[..door].has(to)
  if is_detour and town.ground_at(to) == :street and is_taken { return }

  @path.extend(route[1..])
  @straighten(town, network)
}

// Where in the path it last went into a building, or 0 if it hasn't. It's never taken back past
// there.
fn Stroke.last_door(self, town: Town) -> Size {
  // Any building that comes later in the path is the one there.
  claim result < @path.size and every k in result..@path.size {
    town.ground_at(@path[k]) is not :building(_)
      or town.ground_at(@path[k]) == town.ground_at(@path[result])
  }

  for k in reverse 1..@path.size {
    ground = town.ground_at(@path[k])
    if ground is :building(_) and ground != town.ground_at(@path[k - 1]) { return k }
  }

  0
}

// A slanting stroke would be a staircase of single steps. This merges them into longer ones.
fn Stroke.straighten(edit self, town: Town, network: Network) {
  [.., a, b, c, d] = @path else return
  corner = cell(b.x + d.x - c.x, b.y + d.y - c.y)
  is_stair = is_bend(a, b, c) and is_bend(b, c, d) and not is_bend(a, b, corner)
  is_clear = [c, corner].all(at => town.ground_at(at) == :street and not network.reaches(at))
  if is_stair and is_clear and not @path.has(corner) { @path[@path.size - 2] = corner }
}

// The stroke, led from the furnace and back to it wherever an end doesn't already meet the network.
// It's none if there's no room for that.
pub fn Stroke.closed(self, town: Town, network: Network) -> List<Cell>? {
  furnace = town.furnace.middle()
  var circuit = copy @path
  if not is_connected(town, network, @path[0]) {
    supply = try Survey(network, circuit).route(town, furnace, @path[0])
    circuit = supply + circuit[1..]
  }

  if not is_connected(town, network, @tip()) {
    drain = try Survey(network, circuit).route(town, @tip(), furnace)
    circuit.extend(drain[1..])
  }

  circuit
}

fn is_connected(town: Town, network: Network, at: Cell) -> Bool {
  town.ground_at(at) == :furnace or network.reaches(town.junction_of(at))
}
