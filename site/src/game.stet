// The page's state, and all that a person can do to it.
import shading { Camera2d, vec2 }
import widgets/toasts
import ./grid { Cell }
import ./places
import ./waterworks { ticks_per_second }
import ./workshop { Tool, Workshop }
import ./world { World }

pub var world = World(1)
pub var workshop = Workshop()

// Starting part of the way through a tick keeps frames at 60 a second from getting none or two.
var ticks_due = 0.25

pub fn advance(seconds: F64) {
  @ticks_due += seconds * ticks_per_second
  while @ticks_due >= 1 {
    @world.step()
    @ticks_due -= 1
  }
}

pub fn view(width: F64, height: F64) -> Camera2d {
  places.view_of(@world.town.bounds, F32(max(width, 1.0) / max(height, 1.0)))
}

fn cell_under(event: PointerEvent) -> Cell {
  camera = view(event.width, event.height)
  across = vec2(F32(event.x / max(event.width, 1.0)), F32(event.y / max(event.height, 1.0)))
  places.cell_under(camera.top_left + across * camera.size)
}

pub fn press(event: PointerEvent) {
  if event.button == 0 { @workshop.press(edit @world, cell_under(event)) }
}

pub fn move(event: PointerEvent) { @workshop.move(edit @world, cell_under(event)) }

pub fn release() {
  match @workshop.release(edit @world) {
    :done | :tapped => {}
    :no_way_home => toasts.show("There's no room to close that circuit.", kind: :warning)
  }
}

pub fn cancel() { @workshop.cancel() }

pub fn pick_up(tool: Tool) { @workshop.pick_up(tool) }

pub fn undo() { @workshop.undo(edit @world) }

pub fn redo() { @workshop.redo(edit @world) }

pub fn clear() { @workshop.clear(edit @world) }

pub fn ask_keeper() {
  if not @workshop.ask_keeper(edit @world) { toasts.show("The keeper has nothing to add.") }
}
