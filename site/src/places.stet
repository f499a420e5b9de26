// Places in the picture. One unit is one cell, and a cell's own numbers are its top left corner.
import shading { Camera2d, Vec2, vec2 }
import ./grid { Cell, Lot, cell }

pub fn center_of(at: Cell) -> Vec2 { vec2(F32(at.x) + 0.5, F32(at.y) + 0.5) }

pub fn cell_under(at: Vec2) -> Cell {
  cell(at.x.floor().to_int_clamped(-999, 999), at.y.floor().to_int_clamped(-999, 999))
}

// A lot as the shaders take it. `half` reaches from its center to its bottom right corner.
pub data Footprint { center: Vec2, half: Vec2 }

pub fn Footprint.of(lot: Lot) -> Footprint {
  half = vec2(F32(lot.width), F32(lot.height)) / 2
  Footprint { center: vec2(F32(lot.left), F32(lot.top)) + half, half }
}

// The view that shows all of a town, and a little around it, in a window of this shape.
pub fn view_of(bounds: Lot, aspect: F32) -> Camera2d {
  town = Footprint.of(bounds)
  height = max(town.half.y * 2 + 1.4, (town.half.x * 2 + 1.4) / aspect)
  size = vec2(height * aspect, height)
  Camera2d { top_left: town.center - size / 2, size }
}

expect cell_under(center_of(cell(-3, 7))) == cell(-3, 7)
