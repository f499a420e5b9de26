import ./grid { cell }
import ./helpers/inputs { Spot, cell_in }
import ./helpers/towns {
  east_circuit, near_steam_room, north_circuit, north_pool, path_through, south_greenhouse,
}
import ./stroke { Stroke }

fn piped(town: Town, paths: [List<Cell>]) -> Waterworks {
  var works = Waterworks(town)
  for path in paths { works.relay(works.network.with_path(town, path)) }
  works
}

fn run(edit works: Waterworks, town: Town, seconds: Int, fire: Degrees = 95) -> List<Event> {
  var events = List<Event>()
  for _ in 0..seconds * ticks_per_second { events.append(works.tick(town, fire, 100)) }
  events
}

fn warm_floors(works: Waterworks) -> List<Int> {
  List.filled_by(works.ledger.floors.size, b => b).filter(b => works.ledger.floors[b].is_warm())
}

fn unused_heat(events: [Event]) -> Int {
  events.sum(event => if event is :came_home(water) { water } else { 0 })
}

test "with no pipes, nothing is heated" {
  town = Town(1)
  var works = Waterworks(town)
  expect run(edit works, town, 5).is_empty() and works.ledger.added == 0
}

test "a circuit warms the floors on it, and no others" {
  town = Town(1)
  var works = piped(town, [east_circuit()])
  _ = run(edit works, town, 40)
  expect warm_floors(works) == [near_steam_room, south_greenhouse]
  expect works.ledger.floors.count(floor => floor.heat > 0) == 2
  expect works.ledger.lost > 0 and works.ledger.enjoyed > 0
}

test "water too cool to open a steam room still warms the greenhouse after it" {
  town = Town(1)
  var works = piped(town, [east_circuit()])
  _ = run(edit works, town, 90, fire: 50)
  expect warm_floors(works) == [south_greenhouse]
  expect 40 < works.ledger.floors[near_steam_room].degrees() < 50
}

test "hot water passes a cold greenhouse on its way to a cold steam room" {
  town = Town(1)
  var works = piped(town, [east_circuit().reversed()])
  _ = run(edit works, town, 10)
  expect works.ledger.floors[near_steam_room].heat > 500
  expect works.ledger.floors[south_greenhouse].heat == 0
}

test "the furnace's valve serves the steam room's circuit first, and the pool's after it" {
  town = Town(1)
  var works = piped(town, [north_circuit(), east_circuit()])
  _ = run(edit works, town, 10)
  expect works.ledger.floors[north_pool].heat == 0

  _ = run(edit works, town, 50)
  expect warm_floors(works) == [near_steam_room, north_pool, south_greenhouse]
}

test "a steam room that never fills doesn't starve a pool on another circuit" {
  fire = each(Degrees(50), 60, 70)
  town = Town(1)
  var works = piped(town, [east_circuit(), north_circuit()])
  _ = run(edit works, town, 120, fire: fire)
  expect warm_floors(works) == [north_pool, south_greenhouse]
}

test "a parcel that's 2° hotter than the floor that it's crossing gives it a unit" {
  (water, gift) = each((Degrees(62), 1), (61, 0))
  town = Town(1)
  var works = piped(town, [east_circuit()])
  for id in 1..=80 {
    works.ledger.heat(id, 100)
    works.ledger.deliver(id, near_steam_room)
  }

  expect works.ledger.floors[near_steam_room].heat == 1920
  works.ledger.heat(0, water)
  door = Pipe { from: cell(23, 11), to: cell(24, 11) }
  expect works.cross_building(town, 0, door, near_steam_room).gift == gift
}

test "a fork's valve sends water that can help nobody home by the short cut" {
  town = Town(1)
  short_cut = Pipe { from: cell(20, 11), to: cell(20, 12) }
  var works = piped(town, [east_circuit(), path_through([(20, 11), (20, 12), (19, 12)])])
  expect not run(edit works, town, 10)
    .any(event => event is :entered(pipe, _, _) and pipe == short_cut)
  expect run(edit works, town, 40)
    .any(event => event is :entered(pipe, _, true) and pipe == short_cut)
}

test "water that can help nobody goes around each circuit in turn" {
  town = Town(1)
  var works = piped(town, [east_circuit(), north_circuit()])

  // At one degree, it's too cool even for a frozen floor.
  sent = run(edit works, town, 1, fire: 1).filter_map(event => {
    if event is :entered(pipe, _, _) and town.furnace.has(pipe.from) { pipe.to } else { none }
  })

  // The north pipe has the even beats, since it leads farther north, and the first beat is odd.
  (east, north) = (cell(20, 11), cell(16, 8))
  expect sent == [east, north, east, north, east, north] and works.ledger.delivered == 0
}

test "more heat comes home unused once the floors are warm" {
  town = Town(1)
  var works = piped(town, [east_circuit()])
  _ = run(edit works, town, 10)
  while_cold = unused_heat(run(edit works, town, 5))
  _ = run(edit works, town, 40)
  expect 0 < while_cold and while_cold * 4 < unused_heat(run(edit works, town, 5)) * 3
}

test "the legs tell of all the heat that's given, and the events of what comes home unused" {
  town = Town(1)
  var works = piped(town, [east_circuit()]), events = List<Event>(), given = 0
  for _ in 0..700 {
    events.append(works.tick(town, 90, 0))
    given += works.parcels
      .filter_map(it => it.leg)
      .filter(leg => leg.elapsed == 0)
      .sum(leg => leg.gift)
  }

  // The first parcel gives 24 units to the steam room and 24 to the greenhouse, and has 42 left.
  var told = List<(Int, Bool)>(), seen = Set<Pipe>()
  for event in events {
    :entered(pipe, water, is_returning) = event else continue
    if not seen.has(pipe) { told.push((water, is_returning)) }
    seen.add(pipe)
  }

  expect told
    == List.filled(5, (90, false)) + List.filled(3, (66, false)) + List.filled(8, (42, true))
  expect events.first_where(event => event is :came_home(_)) == Event.came_home(42)
  expect given == works.ledger.delivered
}

test "a parcel loses heat in step with the cold, all the way up to a blizzard's" {
  (cold, leaked) = each((Cold(0), 0), (50, 3), (100, 6), (165, 9), (200, 11))
  var works = Waterworks(Town(1))
  works.ledger.heat(0, 100)
  for _ in 0..16 { works.chill(0, cold) }
  expect works.ledger.lost == leaked and works.ledger.water[0] == 100 - leaked
}

test "a blizzard takes more from the pipes and the floors than an ordinary day does" {
  town = Town(1)
  var ordinary = piped(town, [east_circuit()]), stormy = copy ordinary
  for _ in 0..60 * ticks_per_second {
    _ = ordinary.tick(town, 95, 100)
    _ = stormy.tick(town, 95, 165)
  }

  expect stormy.ledger.lost * 10 > ordinary.ledger.lost * 15
  expect stormy.ledger.enjoyed * 10 > ordinary.ledger.enjoyed * 15
}

test "when a circuit is cut, its water drains to the cistern and its floors cool" {
  town = Town(1)
  var works = piped(town, [east_circuit()])
  _ = run(edit works, town, 40)
  expect works.parcels.count(parcel => parcel.leg is not none) > 20

  works.relay(works.network.cut_at(town, [cell(22, 11)]))
  expect works.parcels.all(parcel => parcel.leg is none)
  _ = run(edit works, town, 90)
  expect warm_floors(works).is_empty()
}

test "water that was bound for a building is sent home once the pipe to it is cut" {
  town = Town(1)
  var works = piped(town, [east_circuit(), path_through([(22, 11), (22, 14), (21, 14)])])
  _ = run(edit works, town, 2)
  works.relay(works.network.cut_at(town, [cell(23, 11)]))
  expect works.parcels.count(parcel => parcel.leg?.errand == near_steam_room) == 4

  // The fork is gone, so no valve is left to turn them. Their heat still has to show as unused.
  events = run(edit works, town, 1)
  expect works.parcels.all(parcel => parcel.leg?.errand is none)
  expect not events.any(event => event is :entered(pipe, _, false) and pipe.to == cell(22, 12))
}

type Turn = draw(Spot, Spot, Spot, Spot) | cut(u8) | stoke(Degrees)

fn play(edit works: Waterworks, town: Town, turn: Turn) {
  if turn is :draw(x, y, to_x, to_y) {
    var stroke = Stroke.start(town, cell_in(town, x, y)) else return
    stroke.extend(town, works.network, cell_in(town, to_x, to_y))
    works.relay(works.network.with_path(town, stroke.closed(town, works.network) else []))
  }

  if turn is :cut(k) and not works.network.pipes.is_empty() {
    works.relay(works.network.cut_at(town, [
      works.network.pipes.key_at(k % works.network.pipes.size).to,
    ]))
  }
}

test "however the pipes are changed, each parcel is in a pipe that's there, and comes home" (
  seed: u32,
  turns: [Turn; 5],
  cold: Cold,
) {
  set_time_limit(120s)
  town = Town(seed)
  var works = Waterworks(town), fire: Degrees = 95
  for turn in turns {
    play(edit works, town, turn)
    if turn is :stoke(heat) { fire = heat }
    for _ in 0..300 { _ = works.tick(town, fire, cold) }
    for leg in works.parcels.filter_map(parcel => parcel.leg) {
      expect works.network.pipes.has(leg.entrance) and works.network.pipes.has(leg.exit)
      expect town.junction_of(leg.entrance.to) == town.junction_of(leg.exit.from)
    }
  }

  var away = Set.of(List.filled_by(parcel_count, id => id))
  for _ in 0..600 * ticks_per_second {
    away.retain(id => works.parcels[id].leg is not none)
    if away.is_empty() { break }
    _ = works.tick(town, fire, cold)
  }

  expect away.is_empty()
}
