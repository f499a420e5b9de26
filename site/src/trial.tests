import ./grid { Cell, cell }
import ./helpers/dragging { drag, hold }
import ./helpers/towns { finish_trial, improved_town, keepers_town, reopen, verdict_on }
import ./keepsake { Keepsake }
import ./town { Shape }
import ./weather { WeatherChoice }
import ./workshop { Workshop }
import ./world { World }

fn reads_blizzard(weather: Weather) -> Bool { weather.describe().starts_with("Blizzard") }

test "a trial begins at a sunset, and judges just the ticks at which the first blizzard is read" {
  // The first sunset ends the head start, and this one is a day later.
  expect sunset_tick == (12 + 200) * 60 and Weather.at_tick(sunset_tick).twilight == 1
  for tick in 0..last_tick + 10_000 {
    expect reads_blizzard(Weather.at_tick(tick)) == (first_tick <= tick <= last_tick)
  }
}

test "the keeper's pipes at 90° lose the Orange House, though it's warm again by the end" {
  var world = keepers_town(90)
  world.face_blizzard()
  books = copy world.works.ledger
  expect (books.added, books.held(), books.delivered, books.lost) == (63_013, 8_241, 47_322, 7_450)
  expect world.works.ticks == 12_720 and seconds_left(world.works) == 95

  verdict = finish_trial(edit world)
  expect verdict.score == Score { floors: 11, fire: 90, added: 91_699 }
  expect verdict.failures == [Failure { name: "The Orange House", lowest: 17 }]
  expect world.works.ticks == 18_404 and world.works.ledger.floors.all(floor => floor.is_warm())

  // The town plays on with no second verdict, and what was played makes no difference to the next.
  for _ in 0..60 * ticks_per_second { expect world.step() is none }
  expect verdict_on(world) == verdict
}

test "the keeper's pipes hold every floor at 100° and at 91°, and one more drag does so at 88°" {
  (world, added) = match each(0..4) {
    0 => (keepers_town(100), 94_955)
    1 => (keepers_town(91), 92_090)
    2 => (improved_town(91), 91_630)
    else => (improved_town(88), 90_792)
  }

  verdict = verdict_on(world)
  expect verdict.score == Score { floors: 12, fire: world.fire, added } and verdict.failures == []
}

test "at 70°, six floors fail" {
  verdict = verdict_on(keepers_town(70))
  expect verdict.score == Score { floors: 6, fire: 70, added: 74_086 }
  expect verdict.failures.map(it => "{it.name} {it.lowest}") == [
    "Vulcan's Steam Room 60", "The Sun Rotunda 50", "The Salamander 57", "The Sailors' Pool 9",
    "The Rose House 3", "The Orange House 1",
  ]
}

test "with no pipes, no floor holds and no heat is added" {
  var world = World(1)
  world.relay(Network(world.town))
  verdict = verdict_on(world)
  expect verdict.score == Score { floors: 0, fire: 90, added: 0 } and verdict.failures.size == 12
}

test "a trial is just what someone would see who reloaded the town and watched it" {
  set_time_limit(120s)
  var tried = match each(0..3) {
    0 => improved_town(77)
    1 => keepers_town(85, 3, :tall)
    else => World(8)
  }

  for _ in 0..777 { tried.step() }
  tried.followed = 3
  var watched = reopen(Keepsake.of(tried).text()) else panic("it was refused")
  tried.face_blizzard()
  while watched.works.ticks < 12_720 { watched.step() }

  expect tried.works.ledger == watched.works.ledger and tried.works.parcels == watched.works.parcels
  expect tried.traces == watched.traces and tried.followed is none
  expect tried.townsfolk.people == watched.townsfolk.people and tried.cats.all == watched.cats.all
  expect tried.growth == watched.growth

  var failed = Set<Text>(), added = 0
  while not reads_blizzard(watched.weather()) { watched.step() }
  while reads_blizzard(watched.weather()) {
    for index, floor in watched.works.ledger.floors {
      if not floor.is_warm() { failed.add(watched.town.buildings[index].name) }
    }

    added = watched.works.ledger.added
    watched.step()
  }

  verdict = finish_trial(edit tried)
  expect verdict.score == Score { floors: 12 - failed.size, fire: watched.fire, added }
  expect Set.of(verdict.failures.map(it => it.name)) == failed
}

test "a trial that's begun in steady weather is in the weather as it comes" {
  var world = keepers_town(90)
  world.choose_weather(each(WeatherChoice.noon, :night, :blizzard))
  world.face_blizzard()
  expect world.weather().describe() == "Twilight, day 2"
  expect finish_trial(edit world).score == Score { floors: 11, fire: 90, added: 91_699 }
}

test "a deed that changes nothing leaves a trial going" {
  var world = keepers_town(91), workshop = Workshop()
  world.face_blizzard()
  expect not workshop.ask_keeper(edit world)
  world.stoke(91)
  world.choose_weather(:as_it_comes)
  workshop.undo(edit world)
  workshop.redo(edit world)
  hold(edit workshop, world, [cell(18, 11), cell(11, 17)])
  workshop.cancel()
  workshop.pick_up(:remove)
  expect drag(edit workshop, edit world, [cell(0, 0)]) == :done
  expect finish_trial(edit world).score == Score { floors: 12, fire: 91, added: 92_090 }
}

test "giving up or any change calls a trial off, even if it's taken back" {
  var world = World(1), workshop = Workshop()
  expect workshop.ask_keeper(edit world)
  world.face_blizzard()
  match each(0..5) {
    0 => world.give_up()
    1 => for fire in [Degrees(92), 90] { world.stoke(fire) }
    2 => {
      workshop.undo(edit world)
      workshop.redo(edit world)
    }
    3 => for choice in [WeatherChoice.noon, :as_it_comes] { world.choose_weather(choice) }
    else => {
      workshop.clear(edit world)
      workshop.undo(edit world)
    }
  }

  expect world.trial is none and world.works.ticks == sunset_tick
  while world.works.ticks <= last_tick { expect world.step() is none }
}

test "the keeper's pipes give the same verdict once one has been removed and put back" {
  set_time_limit(120s)
  cases: List<(u32, Shape, Degrees, Cell, Int, Int)> = [
    (2, :wide, 90, cell(15, 9), 2, 85),
    (9, :tall, 86, cell(11, 15), 1, 122),
  ]

  (seed, shape, fire, cut, asks, pipe_count) = cases[each(0..2)]
  var world = keepers_town(fire, seed, shape), workshop = Workshop()
  first = verdict_on(world)

  workshop.pick_up(:remove)
  expect drag(edit workshop, edit world, [cut]) == :done
  for _ in 0..asks { expect workshop.ask_keeper(edit world) }
  second = verdict_on(world)
  expect Set.of(second.pipes) == Set.of(first.pipes) and second.pipes.size == pipe_count
  expect second.score == first.score and second.failures == first.failures
}
