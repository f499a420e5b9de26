// Places in the picture. One unit is one cell, and a cell's own numbers are its top left corner.
import shading { Vec2, vec2 }
import ./grid { Cell, Lot, cell }

pub fn center_of(at: Cell) -> Vec2 { vec2(F32(at.x) + 0.5, F32(at.y) + 0.5) }

pub fn cell_under(at: Vec2) -> Cell {
  cell(at.x.floor().to_int_clamped(-999, 999), at.y.floor().to_int_clamped(-999, 999))
}

// A lot as the shaders take it. `half` reaches from its center to its bottom right corner.
pub data Footprint { center: Vec2, half: Vec2 }

pub fn Footprint.of(lot: Lot) -> Footprint {
  half = vec2(F32(lot.width), F32(lot.height)) / 2
  Footprint { center: vec2(F32(lot.left), F32(lot.top)) + half, half }
}

expect cell_under(center_of(cell(-3, 7))) == cell(-3, 7)
