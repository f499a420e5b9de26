import ./grid { cell }
import ./helpers/towns { east_circuit, north_circuit, path_through }
import ./network { pipes_along }

test "the way from a fork is the shorter branch, whichever was laid first" {
  town = Town(1)
  (long, short) = (pipes_along(east_circuit()), pipes_along(path_through([(20, 11), (20, 14)])))
  ways = ways_to(town, each(long + short, short + long), town.furnace.middle())
  expect ways.get(cell(20, 11)) == Way { first: short[0], distance: 7 }
}

test "of two ways that are as short, the one whose pipe leads north wins, and then west" {
  (fork, goal) = (cell(13, 6), cell(14, 5))
  (north, east) = (pipes_along([fork, cell(13, 5), goal]), pipes_along([fork, cell(14, 6), goal]))
  expect ways_to(Town(1), each(north + east, east + north), goal).get(fork)?.first == north[0]

  south = cell(13, 7)
  by_west = pipes_along([fork, cell(12, 6), cell(12, 7), south])
  by_east = pipes_along([fork, cell(14, 6), cell(14, 7), south])
  ways = ways_to(Town(1), each(by_west + by_east, by_east + by_west), south)
  expect ways.get(fork)?.first == by_west[0]
}

test "a way can start at the furnace, but can't pass through it" {
  town = Town(1)
  ways = ways_to(town, pipes_along(east_circuit()) + pipes_along(north_circuit()), cell(16, 7))
  expect ways.keys() == [cell(16, 8), town.furnace.middle()]
}

expect ways_to(Town(1), [], cell(0, 0)).is_empty()
