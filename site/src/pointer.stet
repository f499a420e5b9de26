// Sorts out what the pointers on the canvas mean. One finger or the main button works the tool. Two
// fingers, the wheel and the other buttons move the view.
import shading { Vec2, vec2 }
import extra/gestures
import ./game
import ./grid { Cell }
import ./viewport { cell_under }

var pointers = gestures.Pointers.new()
var is_panning = false
var pressed_across = vec2(0, 0)

// Where the pointer is on the canvas. The draft's cursor won't do, since each deed drops it, and
// the view can move under a pointer that's still.
var pointer_across: Vec2? = none
pub live pointed_at: Cell? = @pointer_across.map(cell_under)

// The cell of a building that was tapped, if that was the latest touch.
pub var tapped: Cell? = none

fn across(event: PointerEvent) -> Vec2 {
  vec2(F32(event.x / max(event.width, 1.0)), F32(event.y / max(event.height, 1.0)))
}

// A mouse that's only passing mustn't disturb a drag that's being made with the keys.
fn is_key_drag() -> Bool { game.workshop.is_pressed and @pointers.count() == 0 }

// Two fingers aren't pointing at anything.
fn track(event: PointerEvent) {
  @pointer_across = if @pointers.count() > 1 { none } else { across(event) }
}

pub fn press(event: PointerEvent) {
  @pointers.press(event)
  track(event)
  @pressed_across = across(event)
  @is_panning = event.button != 0 or @pointers.count() > 1
  if @is_panning { game.cancel() } else { game.press(cell_under(across(event))) }
}

pub fn move(event: PointerEvent) {
  track(event)
  if is_key_drag() { return }
  motion = @pointers.move(event)
  if not @is_panning {
    game.move(cell_under(across(event)))
  } else if motion is some(pan) {
    viewport.follow(pan, event.width, event.height)
  }
}

pub fn lift(event: PointerEvent) {
  is_tap = @pointers.lift(event)
  if is_tap and not @is_panning and (event.touch or event.pen) {
    tap(@pressed_across, across(event))
  }

  if not @is_panning { game.release("Hold and drag to lay pipe.") }
  if @pointers.count() == 0 { @is_panning = false }
}

// A tap on a building only asks for its name, whichever tool is in hand. So it changes no pipe if
// the finger slips on or off the building, and gets no hint, since a few of those would cover the
// town.
fn tap(pressed: Vec2, lifted: Vec2) {
  town = game.world.town
  @tapped = [lifted, pressed].map(cell_under).first_where(at => town.name_at(at) is not none)
  if @tapped is not none { game.cancel() }
}

pub fn forget_tap() { @tapped = none }

pub fn leave() {
  @pointer_across = none
  if not is_key_drag() { game.cancel() }
}

pub fn cancel(event: PointerEvent) {
  @pointers.cancel(event)
  game.cancel()
  if @pointers.count() == 0 { @is_panning = false }
}

pub fn turn_wheel(event: PointerEvent) {
  event.prevent_default()
  viewport.follow(gestures.wheel(event, always_zooms: true), event.width, event.height)
}
