// Laying pipe and taking it up, by pointer or by key, with undo.
import extra/undo
import ./grid { Cell }
import ./keeper
import ./network { Network, Pipe }
import ./stroke { Stroke }
import ./world { World }

pub type Tool = lay | remove

// What the pointer is about to do, for the picture to show. `circuit` is the stroke with its ends
// led to the furnace, and `doomed` is the pipe that a cut at the `swept` cells would take up.
pub data Draft {
  cursor: Cell? = none,
  stroke: Stroke? = none,
  circuit: List<Cell>? = none,
  swept: Set<Cell> = Set(),
  doomed: Set<Pipe> = Set(),
}

// What came of letting go.
pub type Outcome = done | tapped | no_way_home

// The history keeps pipes and not whole networks, so that Undo can only lay them in the present
// town.
pub type Workshop {
  pub readonly tool: Tool = :lay,
  pub readonly draft: Draft = Draft {},
  pub readonly history: undo.History<List<Pipe>>,
  pub readonly is_pressed: Bool = false,
}

// Whatever the player does to the pipes, no heat is made, lost or moved, and the weather stays.
spec fn keeps_books_and_weather(now: World, was: World) -> Bool {
  identical(now.works.ledger, was.works.ledger) and now.weather_choice == was.weather_choice
}

pub fn Workshop.new() -> Workshop { Workshop { history: undo.History<List<Pipe>>.new(100) } }

// Whether the player has changed this town's pipes, even if they've undone it for now, or did it on
// an earlier visit.
pub fn Workshop.has_work(self, world: World) -> Bool {
  @history.can_undo() or @history.can_redo() or not world.has_founding_pipes()
}

pub fn Workshop.pick_up(edit self, tool: Tool) {
  @cancel()
  @tool = tool
}

// A drag only reads the world until it's released, so one that's canceled leaves no trace.
pub fn Workshop.press(edit self, world: World, at: Cell) {
  @cancel()
  @is_pressed = true
  if @tool == :lay { @draft.stroke = Stroke.start(world.town, at) }
  @move(world, at)
}

pub fn Workshop.move(edit self, world: World, to: Cell) {
  from = replace(edit @draft.cursor, to)
  if from == to { return }

  // A quick pointer jumps several cells at a time, and a tool should still work on them all.
  crossed = (from else to).line_to(to)
  match @tool {
    :lay => @draw_through(world, crossed)
    :remove => @sweep_to(world, to, crossed)
  }
}

fn Workshop.draw_through(edit self, world: World, crossed: [Cell]) {
  (town, network) = (world.town, world.works.network)
  if edit @draft.stroke is some(stroke) {
    for at in crossed { stroke.extend(town, network, at) }
    @draft.circuit = if stroke.path.size > 1 { stroke.closed(town, network) } else { none }
  }
}

fn Workshop.sweep_to(edit self, world: World, to: Cell, crossed: [Cell]) {
  network = world.works.network
  @draft.swept = Set.of(if @is_pressed { @draft.swept.keys() + crossed } else { [to] })
  @draft.doomed = network.pipes.difference(network.cut_at(world.town, @draft.swept.keys()).pipes)
}

pub fn Workshop.release(edit self, edit world: World) -> Outcome {
  claim keeps_books_and_weather(world, old world)

  Draft { stroke, circuit, swept, .. } = replace(edit @draft, Draft {})
  if not replace(edit @is_pressed, false) { return :done }
  if @tool == :remove {
    @change(edit world, world.works.network.cut_at(world.town, swept.keys()))
    return :done
  }

  if (stroke else return :done).path.size == 1 { return :tapped }

  @change(edit world, world.works.network.with_path(world.town, circuit else return :no_way_home))
  :done
}

pub fn Workshop.cancel(edit self) { (@draft, @is_pressed) = (Draft {}, false) }

// Returns false if every building already has pipes, or the keeper can't get to the next.
pub fn Workshop.ask_keeper(edit self, edit world: World) -> Bool {
  claim keeps_books_and_weather(world, old world)

  @cancel()
  circuit = keeper.next_circuit(world.town, world.works.network) else return false
  @change(edit world, world.works.network.with_path(world.town, circuit))
  true
}

pub fn Workshop.clear(edit self, edit world: World) {
  claim keeps_books_and_weather(world, old world)

  @cancel()
  @change(edit world, Network(world.town))
}

pub fn Workshop.undo(edit self, edit world: World) {
  claim keeps_books_and_weather(world, old world)

  @cancel()
  var pipes = world.works.network.pipes.keys()
  if @history.undo(edit pipes) { world.relay(Network(world.town, pipes)) }
}

pub fn Workshop.redo(edit self, edit world: World) {
  claim keeps_books_and_weather(world, old world)

  @cancel()
  var pipes = world.works.network.pipes.keys()
  if @history.redo(edit pipes) { world.relay(Network(world.town, pipes)) }
}

fn Workshop.change(edit self, edit world: World, take network: Network) {
  proved require identical(network.town, world.town)

  if network.pipes == world.works.network.pipes { return }
  @history.record(world.works.network.pipes.keys())
  world.relay(network)
}
