// Paths through Town(1), for the tests to share. Its furnace covers (16, 9) to (19, 12).
import ./grid { Cell, cell }

pub const near_steam_room = 0    // It covers (24, 9) to (27, 12).
pub const north_pool = 6         // It covers (15, 2) to (19, 5).
pub const south_greenhouse = 11  // It covers (22, 15) to (25, 17).

// The cells along straight lines from each corner to the next.
pub fn path_through(corners: [(Int, Int)]) -> List<Cell> {
  var path = List<Cell>()
  for (x, y) in corners {
    if path.is_empty() { path.push(cell(x, y)) }
    while path.last() is some(at) and at != cell(x, y) {
      path.push(cell(at.x + (x - at.x).clamp(-1, 1), at.y + (y - at.y).clamp(-1, 1)))
    }
  }

  path
}

// Through the near steam room and then the south greenhouse.
pub fn east_circuit() -> List<Cell> {
  path_through([(19, 11), (25, 11), (25, 16), (21, 16), (21, 14), (18, 14), (18, 12)])
}

// Through the north pool.
pub fn north_circuit() -> List<Cell> { path_through([(16, 9), (16, 5), (17, 5), (17, 9)]) }
