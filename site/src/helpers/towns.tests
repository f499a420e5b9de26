// Paths, towns, trials and records for the tests to share. Town(1)'s furnace covers (16, 9) to (19,
// 12).
import ../floors { Degrees }
import ../grid { Cell, cell }
import ../keepsake { Keepsake }
import ../records { Record }
import ../town { Shape }
import ../trial { Verdict }
import ../workshop { Workshop }
import ../world { World }
import ./dragging { drag }
import ./inputs { Asks }

pub const near_steam_room = 0    // It covers (24, 9) to (27, 12).
pub const north_pool = 6         // It covers (15, 2) to (19, 5).
pub const south_greenhouse = 11  // It covers (22, 15) to (25, 17).

// The cells along straight lines from each corner to the next.
pub fn path_through(corners: [(Int, Int)]) -> List<Cell> {
  var path = List<Cell>()
  for (x, y) in corners {
    if path.is_empty() { path.push(cell(x, y)) }
    while path.last() is some(at) and at != cell(x, y) {
      path.push(cell(at.x + (x - at.x).clamp(-1, 1), at.y + (y - at.y).clamp(-1, 1)))
    }
  }

  path
}

// Through the near steam room and then the south greenhouse.
pub fn east_circuit() -> List<Cell> {
  path_through([(19, 11), (25, 11), (25, 16), (21, 16), (21, 14), (18, 14), (18, 12)])
}

// Through the north pool.
pub fn north_circuit() -> List<Cell> { path_through([(16, 9), (16, 5), (17, 5), (17, 9)]) }

// A new town once the keeper has been asked so many times.
pub fn asked_town(asks: Asks, seed: u32, shape: Shape) -> World {
  var world = World(seed, shape), workshop = Workshop()
  for _ in 0..asks { _ = workshop.ask_keeper(edit world) }
  world
}

// A new town once the keeper has been asked until there's nothing to add.
pub fn keepers_town(fire: Degrees, seed: u32 = 1, shape: Shape = :wide) -> World {
  var world = World(seed, shape), workshop = Workshop()
  while workshop.ask_keeper(edit world) {}
  world.stoke(fire)
  world
}

// The first town on the keeper's pipes, and one drag through the Salamander and the Orange House.
pub fn improved_town(fire: Degrees) -> World {
  var world = keepers_town(fire), workshop = Workshop()
  expect drag(edit workshop, edit world, [cell(18, 11), cell(11, 17), cell(19, 17)]) == :done
  world
}

// The town that a page would open on, if its browser had kept this text.
pub fn reopen(text: Str) -> World? { (try Keepsake.read(text)).open() }

pub fn finish_trial(edit world: World) -> Verdict {
  loop {
    expect world.trial is not none
    if world.step() is some(verdict) { return verdict }
  }
}

pub fn verdict_on(take world: World) -> Verdict {
  world.face_blizzard()
  finish_trial(edit world)
}

// A record with these figures, which is quicker to make than by a trial.
pub fn record_of(world: World, floors: Int, added: Int, edition: Int = trial.edition) -> Record {
  town = Keepsake.of(world).text()
  text = "\{\"town\":{town},\"floors\":{floors},\"added\":{added},\"edition\":{edition}}"
  Record.read(text) else panic("those figures are impossible")
}

pub fn first_towns_best() -> Record { record_of(improved_town(88), 12, 90_792) }

pub fn second_towns_best() -> Record { record_of(keepers_town(90, 2), 11, 93_172) }
