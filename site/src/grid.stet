// The squares that the town is laid out on. x runs east and y runs south.
import json { Json }

pub data Cell is Json { x: Int, y: Int }

pub fn cell(x: Int, y: Int) -> Cell { Cell { x, y } }

pub fn Cell.neighbors(self) -> [Cell; 4] {
  [cell(@x + 1, @y), cell(@x, @y + 1), cell(@x - 1, @y), cell(@x, @y - 1)]
}

// The number of steps between two cells, if nothing is in the way.
pub fn Cell.steps_to(self, other: Cell) -> Int { (@x - other.x).abs() + (@y - other.y).abs() }

// The cells on a straight line from this one to another, with both ends.
pub fn Cell.line_to(self, end: Cell) -> List<Cell> {
  steps = max(@steps_to(end), 1)
  List.filled_by(steps + 1, k => cell(@x + (end.x - @x) * k / steps, @y + (end.y - @y) * k / steps))
}

// Whether a path through these three cells bends at the middle one.
pub fn is_bend(before: Cell, at: Cell, after: Cell) -> Bool {
  at.x - before.x != after.x - at.x or at.y - before.y != after.y - at.y
}

// A rectangle of cells.
pub data Lot { left: Int, top: Int, width: Int, height: Int }

pub fn Lot.has(self, at: Cell) -> Bool {
  @left <= at.x < @left + @width and @top <= at.y < @top + @height
}

pub fn Lot.middle(self) -> Cell { cell(@left + @width / 2, @top + @height / 2) }

pub fn Lot.cells(self) -> List<Cell> {
  claim every at in result {
    @left <= at.x < @left + @width and @top <= at.y < @top + @height
  }

  var cells = List<Cell>()
  for y in @top..@top + @height {
    for x in @left..@left + @width { cells.push(cell(x, y)) }
  }

  cells
}

// The lot together with the ring of cells around it.
pub fn Lot.with_margin(self) -> Lot {
  Lot { left: @left - 1, top: @top - 1, width: @width + 2, height: @height + 2 }
}

expect Lot { left: 3, top: 5, width: 2, height: 1 }.cells() == [cell(3, 5), cell(4, 5)]
expect Lot { left: 3, top: 5, width: 2, height: 1 }.with_margin().has(cell(5, 6))
expect not Lot { left: 3, top: 5, width: 2, height: 1 }.has(cell(5, 5))
expect is_bend(cell(0, 0), cell(1, 0), cell(1, 1))
expect not is_bend(cell(0, 0), cell(1, 0), cell(2, 0))
expect cell(2, 5).line_to(cell(2, 3)) == [cell(2, 5), cell(2, 4), cell(2, 3)]
