// The part of the town that the canvas shows. `across` runs from (0, 0) to (1, 1) over the canvas.
import shading { Vec2 }
import extra/gestures { Motion }
import ./game
import ./grid { Cell }
import ./lens { Lens }
import ./places
import ./town { Shape }

pub var lens = Lens {}
pub live camera = @lens.camera(game.world.town.bounds)

pub fn resize(width: Int, height: Int) { @lens.aspect = F32(max(width, 1)) / F32(max(height, 1)) }

// The shape of town that suits the canvas. It's wide until the canvas has been measured.
pub fn shape() -> Shape {
  if @lens.aspect < 1 { :tall } else { :wide }
}

pub fn follow(motion: Motion, width: F64, height: F64) { @lens.follow(motion, width, height) }

pub fn magnify(scale: F64) { @lens.magnify(scale) }

pub fn show_all() { @lens.magnify(0) }

pub fn bring_into_view(at: Cell) {
  @lens.bring_into_view(game.world.town.bounds, places.center_of(at))
}

pub fn cell_under(across: Vec2) -> Cell {
  places.cell_under(@lens.place_at(game.world.town.bounds, across))
}
