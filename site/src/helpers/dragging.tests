// Helpers for working the tool that's in hand, with no page.
import ../grid { Cell }
import ../workshop { Outcome, Workshop }
import ../world { World }

// Presses at the first cell and moves through the rest, without letting go.
pub fn hold(edit workshop: Workshop, world: World, cells: [Cell]) {
  workshop.press(world, cells[0])
  for at in cells { workshop.move(world, at) }
}

pub fn drag(edit workshop: Workshop, edit world: World, cells: [Cell]) -> Outcome {
  hold(edit workshop, world, cells)
  workshop.release(edit world)
}
