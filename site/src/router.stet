// Finds a good line between two cells, for new pipe or for someone on foot.
import ./grid { Cell, is_bend }
import ./network { Network, Pipe, pipes_along }
import ./town { Town }

// A route would rather share a pipe than dig a new one, and it avoids bends, crossings and other
// people's buildings.
const shared_cost = 2
const digging_cost = 4
const bend_cost = 3
const crossing_cost = 8
const trespass_cost = 30

// The pipes that a route has to fit in with, and the cells that they pass through.
pub type Survey { pipes: Set<Pipe> = Set(), piped: Set<Cell> = Set() }

pub fn Survey.open_ground() -> Survey { Survey {} }

// `path` is pipe that's planned but not yet laid.
pub fn Survey.new(network: Network, path: [Cell] = []) -> Survey {
  var survey = Survey {}
  for pipe in network.pipes.keys() + pipes_along(path) {
    survey.pipes.add(pipe)
    survey.piped.add(pipe.to)
  }

  survey
}

// The cheapest path from one cell to another, with both ends. It's none if the way is blocked.
pub fn Survey.route(self, town: Town, start: Cell, goal: Cell) -> List<Cell>? {
  if town.ground_at(start) == :blocked or town.ground_at(goal) == :blocked { return none }

  // A bend's cost depends on the step before it, so the search goes over steps and not cells.
  standing = Pipe { from: start, to: start }
  var came_from = Map<Pipe, Pipe>(), frontier = Heap<Lead>()
  frontier.push(Lead { step: standing, before: standing, cost: 0, estimate: 0 }, is_better)
  while frontier.pop(is_better) is some(lead) {
    if came_from.has(lead.step) { continue }
    came_from[lead.step] = lead.before
    at = lead.step.to
    if at == goal { return retrace(came_from, lead.step) }

    for next in at.neighbors() {
      step = Pipe { from: at, to: next }
      if next == lead.step.from or came_from.has(step) { continue }
      step_cost = @cost_of(town, step, goal) else continue
      cost = lead.cost + step_cost + (if is_bend(lead.step.from, at, next) { bend_cost } else { 0 })
      estimate = cost + next.steps_to(goal) * shared_cost
      frontier.push(Lead { step, before: lead.step, cost, estimate }, is_better)
    }
  }

  none
}

data Lead { step: Pipe, before: Pipe, cost: Int, estimate: Int }

fn is_better(a: Lead, b: Lead) -> Bool { a.estimate < b.estimate }

// It's none where a pipe can't go.
fn Survey.cost_of(self, town: Town, step: Pipe, goal: Cell) -> Int? {
  ground = town.ground_at(step.to)
  if ground == :blocked { return none }
  if ground != :street and ground == town.ground_at(step.from) { return shared_cost }
  if @pipes.has(step.reversed()) { return none }

  is_trespass = ground != :street and ground != town.ground_at(goal)
  if is_trespass and ground == :furnace { return trespass_cost * 10 }
  if @pipes.has(step) { return shared_cost }
  if is_trespass { return trespass_cost }
  if ground == :street and @piped.has(step.to) { return digging_cost + crossing_cost }
  digging_cost
}

fn retrace(came_from: Map<Pipe, Pipe>, last: Pipe) -> List<Cell> {
  var path: List<Cell> = [last.to], step = last
  while step.from != step.to {
    path.push(step.from)
    step = came_from.get(step) else panic("every step that was taken has one before it")
  }

  path.reversed()
}
