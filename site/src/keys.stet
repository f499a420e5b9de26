// The keyboard's shortcuts, and the keys that stand in for a pointer on the canvas.
import widgets/shortcuts { Command }
import ./clock
import ./game

pub type Shortcut = lay | remove | drop | undo | redo | keeper | trial | pause | hurry | follow

pub live commands: List<Command<Shortcut>> = [
  Command { id: :lay, label: "Lay pipe", keys: "l" },
  Command { id: :remove, label: "Remove pipe", keys: "r" },
  Command { id: :drop, label: "Drop what you're drawing or removing", keys: "escape" },
  Command { id: :undo, label: "Undo", keys: "mod+z" },
  Command { id: :redo, label: "Redo", keys: "mod+shift+z" },
  Command { id: :keeper, label: "Ask the keeper", keys: "k" },
  Command { id: :trial, label: "Face the blizzard", keys: "b" },
  Command { id: :pause, label: "Pause or play", keys: "p" },
  Command { id: :hurry, label: "Fast forward or play", keys: "f" },
  Command { id: :follow, label: "Follow a parcel", keys: "w" },
]

var listener = shortcuts.Listener()

pub fn press(event: KeyEvent) {
  shortcut = @listener.press(event, @commands) else return
  match shortcut {
    :lay => game.pick_up(:lay)
    :remove => game.pick_up(:remove)
    :drop => game.cancel()
    :undo => game.undo()
    :redo => game.redo()
    :keeper => game.ask_keeper()
    :trial => game.face_blizzard()
    :pause => clock.toggle(:paused)
    :hurry => clock.toggle(:fast)
    :follow => game.toggle_following()
  }
}

pub fn press_on_canvas(event: KeyEvent) {
  if event.ctrl or event.alt or event.meta { return }
  match event.key {
    "ArrowLeft" => game.step_cursor(-1, 0)
    "ArrowRight" => game.step_cursor(1, 0)
    "ArrowUp" => game.step_cursor(0, -1)
    "ArrowDown" => game.step_cursor(0, 1)
    " " | "Enter" => if not event.repeat { game.toggle_press() }
    else => return
  }

  event.prevent_default()
}
