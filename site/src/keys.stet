// The keyboard's shortcuts, and the keys that stand in for a pointer on the canvas.
import widgets/shortcuts { Command }
import ./clock
import ./game
import ./grid { Cell, cell }
import ./viewport

pub type Shortcut = lay | remove | drop | undo | redo | keeper | trial | pause | hurry | follow

pub live commands: List<Command<Shortcut>> = [
  Command { id: :lay, label: "Lay pipe", keys: "l" },
  Command { id: :remove, label: "Remove pipe", keys: "r" },
  Command { id: :drop, label: "Drop what you're drawing or removing", keys: "escape" },
  Command { id: :undo, label: "Undo", keys: "mod+z" },
  Command { id: :redo, label: "Redo", keys: "mod+shift+z" },
  Command { id: :keeper, label: "Ask the keeper", keys: "k" },
  Command { id: :trial, label: "Face the blizzard", keys: "b" },
  Command { id: :pause, label: "Pause or play", keys: "p" },
  Command { id: :hurry, label: "Fast forward or play", keys: "f" },
  Command { id: :follow, label: "Follow a parcel", keys: "w" },
]

var listener = shortcuts.Listener()

// Where the keys last put the cursor. They go on from here when the draft has none.
var cursor = game.world.town.furnace.middle()

// The cell that the keys' cursor is on, while it's the one that shows.
pub live pointed_at: Cell? = if game.workshop.draft.cursor == @cursor { @cursor } else { none }

pub fn press(event: KeyEvent) {
  shortcut = @listener.press(event, @commands) else return
  match shortcut {
    :lay => game.pick_up(:lay)
    :remove => game.pick_up(:remove)
    :drop => game.cancel()
    :undo => game.undo()
    :redo => game.redo()
    :keeper => game.ask_keeper()
    :trial => game.face_blizzard()
    :pause => clock.toggle(:paused)
    :hurry => clock.toggle(:fast)
    :follow => game.toggle_following()
  }
}

pub fn press_on_canvas(event: KeyEvent) {
  if event.ctrl or event.alt or event.meta { return }
  match event.key {
    "ArrowLeft" => step_cursor(-1, 0)
    "ArrowRight" => step_cursor(1, 0)
    "ArrowUp" => step_cursor(0, -1)
    "ArrowDown" => step_cursor(0, 1)
    " " | "Enter" => if not event.repeat { toggle_press() }
    else => return
  }

  event.prevent_default()
}

pub fn reset_cursor() { @cursor = game.world.town.furnace.middle() }

// Moves the cursor by whole cells, as far as the town's wall, and has the view follow it.
fn step_cursor(east: Int, south: Int) {
  bounds = game.world.town.bounds
  if game.workshop.draft.cursor is some(at) and bounds.has(at) { @cursor = at }
  next = cell(@cursor.x + east, @cursor.y + south)
  if bounds.has(next) { @cursor = next }
  game.move(@cursor)
  viewport.bring_into_view(@cursor)
}

// Puts the tool down at the cursor, or lets go if it's down already.
fn toggle_press() {
  step_cursor(0, 0)
  if game.workshop.is_pressed {
    game.release("Move with the arrow keys before you let go.")
    step_cursor(0, 0)
  } else {
    game.press(@cursor)
  }
}
