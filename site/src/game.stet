// The page's state, and all that a person can do to it.
import shading { vec2 }
import widgets/toasts
import ./floors { Degrees }
import ./grid { Cell }
import ./places
import ./report { Report }
import ./waterworks { ticks_per_second }
import ./workshop { Tool, Workshop }
import ./world { World }

// Figures that changed at every frame couldn't be read.
const seconds_between_reports = 0.25

pub table Pace | label: Str     | factor: F64 {
  paused       | "Pause"        | 0.0
  normal       | "Play"         | 1.0
  fast         | "Fast forward" | 4.0
}

pub var world = World(1)
pub var workshop = Workshop()
pub var report = Report.of(@world)
pub var pace = Pace.normal

// The canvas's width over its height, once it's known.
var aspect: F32? = none
pub live camera = places.view_of(@world.town.bounds, @aspect else 1.6)

// Starting part of the way through a tick keeps frames at 60 a second from getting none or two.
var ticks_due = 0.25
var report_age = 0.0

pub fn advance(seconds: F64) {
  @ticks_due += seconds * @pace.factor * ticks_per_second
  while @ticks_due >= 1 {
    @world.step()
    @ticks_due -= 1
  }

  @report_age += seconds
  if @report_age >= seconds_between_reports { (@report, @report_age) = (Report.of(@world), 0.0) }
}

// The first town is built again if the window turns out to be tall. After that it's left alone, so
// that turning a phone doesn't lose anyone's pipes.
pub fn resize(width: Int, height: Int) {
  is_first = @aspect is none
  @aspect = F32(max(width, 1)) / F32(max(height, 1))
  if is_first and height > width { found_town(@world.town.seed) }
}

pub fn next_town() { found_town(@world.town.seed +% 1) }

fn found_town(seed: u32) {
  @world = World(seed, if (@aspect else 1.6) < 1 { :tall } else { :wide })
  @workshop = Workshop()
  @report = Report.of(@world)
}

pub fn set_pace(chosen: Pace) { @pace = chosen }

pub fn stoke(degrees: Int) { @world.fire = Degrees.of(degrees) else return }

fn cell_under(event: PointerEvent) -> Cell {
  across = vec2(F32(event.x / max(event.width, 1.0)), F32(event.y / max(event.height, 1.0)))
  places.cell_under(@camera.top_left + across * @camera.size)
}

pub fn press(event: PointerEvent) {
  if event.button == 0 { @workshop.press(edit @world, cell_under(event)) }
}

pub fn move(event: PointerEvent) { @workshop.move(edit @world, cell_under(event)) }

pub fn release() {
  match @workshop.release(edit @world) {
    :done | :tapped => {}
    :no_way_home => toasts.show("There's no room to close that circuit.", kind: :warning)
  }
}

pub fn cancel() { @workshop.cancel() }

pub fn pick_up(tool: Tool) { @workshop.pick_up(tool) }

pub fn undo() { @workshop.undo(edit @world) }

pub fn redo() { @workshop.redo(edit @world) }

pub fn clear() { @workshop.clear(edit @world) }

pub fn ask_keeper() {
  if not @workshop.ask_keeper(edit @world) { toasts.show("The keeper has nothing to add.") }
}
