import ./grid { cell }
import ./helpers/dragging { drag }
import ./helpers/inputs { Fire, Spot, cell_in }
import ./helpers/towns { north_circuit, path_through, reopen }
import ./network { pipes_along }
import ./workshop { Tool, Workshop }

// The north pool's circuit in the first town, with its pipes in the order of laying, as a browser
// may still have them.
fn north_text() -> Text {
  steps = [
    (16, 9, 8), (16, 8, 7), (16, 7, 6), (16, 6, 5), (17, 5, 6), (17, 6, 7), (17, 7, 8), (17, 8, 9),
  ]
  pipes = steps.map(
    ((x, y, to_y)) => json.fill(`{"from":{"x":?,"y":?},"to":{"x":?,"y":?}}`, x, y, x, to_y)
  )
  `{"seed":1,"shape":"wide","pipes":[` + pipes.join(",") + `],"fire":77}`
}

fn north_pipes() -> List<Pipe> {
  town = Town(1)
  Network(town).with_path(town, north_circuit()).pipes.keys()
}

fn with_pipes(pipes: [Pipe]) -> Text { Keepsake { seed: 1, shape: :wide, pipes, fire: 77 }.text() }

test "a town that was kept opens on its pipes and at its fire" {
  world = reopen(north_text()) else panic("it was refused")
  expect Keepsake.of(world) == Keepsake { seed: 1, shape: :wide, pipes: north_pipes(), fire: 77 }

  // Only the pool has been warmed, and by nothing hotter than the kept fire.
  books = world.works.ledger
  expect books.floors.count(floor => floor.heat > 0) == 1 and books.water.max() == 77
}

test "a town opens the same whatever order its pipes were kept in" {
  expect reopen(with_pipes(north_pipes().reversed()))?.works.network.pipes.keys() == north_pipes()
}

test "a keepsake tells of the world that it opens, and of no other" {
  kept = Keepsake { seed: 1, shape: :wide, pipes: north_pipes().reversed(), fire: 77 }
  world = kept.open() else panic("it was refused")
  backward = kept.pipes.map(pipe => pipe.reversed())
  expect kept.tells_of(world) and not kept.tells_of(World(1))
  expect not each(Keepsake { ..kept, fire: 78 }, Keepsake { ..kept, pipes: backward })
    .tells_of(world)
}

test "a town that was left as it was founded begins just as a new one does" {
  var world = World(7, :tall)
  for _ in 0..600 { world.step() }
  (reopened, fresh) =
    (reopen(Keepsake.of(world).text()) else panic("it was refused"), World(7, :tall))
  expect reopened.works.ledger == fresh.works.ledger
    and reopened.works.parcels == fresh.works.parcels
  expect reopened.seconds() == fresh.seconds()
}

test "a town with no pipes opens with no heat" {
  expect reopen(with_pipes([]))?.works.ledger.added == 0
}

test "damaged text is refused" {
  good = north_text()
  expect reopen(
    each(
      Text(""),
      "nonsense",
      "null",
      "\{}",
      "[".repeat(100_000),
      good.first_bytes(good.size - 1),
      good.replace(`"seed":1`, `"seed":-1`),
      good.replace(`"seed":1`, `"seed":4294967296`),
      good.replace("wide", "round"),
      good.replace("pipes", "popes"),
      good.replace(`"x":17`, `"x":1e99`),
      good.replace(":77", ":29"),
      good.replace(":77", ":101"),
      good.replace(":77", ":77.5"),
    )
  ) is none
}

test "pipes that couldn't have been laid are refused, and not mended" {
  good = north_pipes()
  (far, farther) = (cell(Int.max_value(), Int.min_value()), cell(Int.min_value(), Int.max_value()))
  expect reopen(with_pipes(good)) is not none
  expect reopen(
    with_pipes(
      each(
        good[1..].list(),
        good + [good[0]],
        good + [good[0].reversed()],
        good + [Pipe { from: cell(16, 8), to: cell(17, 6) }],
        good + [Pipe { from: cell(16, 4), to: cell(17, 4) }],
        good + [Pipe { from: far, to: farther }],
        good + pipes_along(path_through([(12, 5), (13, 5), (13, 6), (12, 6), (12, 5)])),
      )
    )
  ) is none

  // They fit the first wide town, and no other.
  expect reopen(north_text().replace("wide", "tall")) is none
}

type Deed = drag(Tool, [(Spot, Spot); 3]) | keeper | undo | redo | stoke(Fire)

test "whatever a player leaves is opened just as it was" (
  seed: u32,
  shape: Shape,
  deeds: [Deed; 6],
) {
  set_time_limit(120s)
  var world = World(seed, shape), workshop = Workshop()
  for deed in deeds {
    match deed {
      :drag(tool, spots) => {
        workshop.pick_up(tool)
        cells = spots.map(((x, y)) => cell_in(world.town, x, y))
        _ = drag(edit workshop, edit world, cells)
      }
      :keeper => _ = workshop.ask_keeper(edit world)
      :undo => workshop.undo(edit world)
      :redo => workshop.redo(edit world)
      :stoke(fire) => world.stoke(fire)
    }
  }

  reopened = reopen(Keepsake.of(world).text()) else panic("it was refused")
  expect reopened.town == world.town and reopened.fire == world.fire
  expect reopened.works.network.pipes.keys() == world.works.network.pipes.keys()
}

test "text that's been tampered with is refused, or opens a town that runs" (at: u16, byte: u8) {
  set_time_limit(120s)
  var bytes = north_text().into_bytes()
  bytes[at % bytes.size] = "0123456789-,:[]\"e"[byte % 17]
  var world = reopen(bytes.utf8_lossy()) else return
  for _ in 0..60 { world.step() }
  expect world.works.network.pipes.size == 8
}
