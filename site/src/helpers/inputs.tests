// The types of generated inputs that several tests share.
import ../grid { Cell, cell }
import ../town { Town }

// Where a pointer can be in a wide town, which is as far as one cell beyond its wall.
pub type Column = Int where -1 <= it <= 36
pub type Row = Int where -1 <= it <= 22

// Two of these make any cell inside a town of either shape, by `cell_in`.
pub type Spot = Int where 0 <= it < 36

pub fn cell_in(town: Town, x: Spot, y: Spot) -> Cell {
  cell(x % town.bounds.width, y % town.bounds.height)
}

// Any fire that the player can set.
pub type Fire = Int where 30 <= it <= 100

// How many times the keeper is asked for another circuit.
pub type Asks = Int where 0 <= it <= 4
