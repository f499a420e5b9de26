// Sorts out what the pointers on the canvas mean. One finger or the main button works the tool. Two
// fingers, the wheel and the other buttons move the view.
import shading { Vec2, vec2 }
import extra/gestures
import ./game

var pointers = gestures.Pointers.new()
var is_panning = false
var pressed_across = vec2(0, 0)

fn across(event: PointerEvent) -> Vec2 {
  vec2(F32(event.x / max(event.width, 1.0)), F32(event.y / max(event.height, 1.0)))
}

// A mouse that's only passing mustn't disturb a drag that's being made with the keys.
fn is_key_drag() -> Bool { game.workshop.is_pressed and @pointers.count() == 0 }

// Two fingers aren't pointing at anything.
fn track(event: PointerEvent) {
  game.point_at(if @pointers.count() > 1 { none } else { across(event) })
}

pub fn press(event: PointerEvent) {
  @pointers.press(event)
  track(event)
  @pressed_across = across(event)
  @is_panning = event.button != 0 or @pointers.count() > 1
  if @is_panning { game.cancel() } else { game.press(across(event)) }
}

pub fn move(event: PointerEvent) {
  track(event)
  if is_key_drag() { return }
  motion = @pointers.move(event)
  if not @is_panning {
    game.move(across(event))
  } else if motion is some(pan) {
    game.move_view(pan, event.width, event.height)
  }
}

pub fn lift(event: PointerEvent) {
  is_tap = @pointers.lift(event)
  if is_tap and not @is_panning and (event.touch or event.pen) {
    game.tap(@pressed_across, across(event))
  }

  if not @is_panning { game.release("Hold and drag to lay pipe.") }
  if @pointers.count() == 0 { @is_panning = false }
}

pub fn leave() {
  game.point_at(none)
  if not is_key_drag() { game.cancel() }
}

pub fn cancel(event: PointerEvent) {
  @pointers.cancel(event)
  game.cancel()
  if @pointers.count() == 0 { @is_panning = false }
}

pub fn turn_wheel(event: PointerEvent) {
  event.prevent_default()
  game.move_view(gestures.wheel(event, always_zooms: true), event.width, event.height)
}
