// How fast the town's time passes.
import ./waterworks { ticks_per_second }

pub table Pace | label: Str     | factor: F64 {
  paused       | "Pause"        | 0.0
  normal       | "Play"         | 1.0
  fast         | "Fast forward" | 4.0
}

pub var pace = Pace.normal

// Starting part of the way through a tick keeps frames at 60 a second from getting none or two.
var ticks_due = 0.25

pub fn set_pace(chosen: Pace) { @pace = chosen }

// Changes to this pace, or back from it to Play.
pub fn toggle(chosen: Pace) {
  @pace = if @pace == chosen { :normal } else { chosen }
}

pub fn resume() {
  if @pace == :paused { @pace = :normal }
}

// Lets this much of the player's time pass, and calls `tick` for each of the town's ticks in it.
pub fn advance(seconds: F64, tick: fn()) {
  @ticks_due += seconds * @pace.factor * ticks_per_second
  while @ticks_due >= 1 {
    tick()
    @ticks_due -= 1
  }
}
