import ./floors { Degrees }
import ./helpers/towns { east_circuit, keepers_town, north_circuit }
import ./network { Network }
import ./waterworks { ticks_per_second }
import ./workshop { Workshop }

fn run(edit world: World, seconds: Int) {
  for _ in 0..seconds * ticks_per_second { world.step() }
}

test "the signs tell warm floors from cold ones, and from those with no pipes" {
  var world = World(1)
  expect Report.of(world).signs[0].condition == :cold
  run(edit world, 30)
  report = Report.of(world)
  expect report.signs.filter(sign => sign.condition == :warm).map(sign => sign.name)
    == ["Vulcan's Steam Room", "Neptune's Pool", "The Lily House"]
  expect report.warm_count() == 3 and report.signs.count(sign => sign.condition == :unpiped) == 9
}

test "each figure is the ledger's own" {
  world = World(1)
  (report, ledger) = (Report.of(world), world.works.ledger)
  figures = [report.added, report.held, report.delivered, report.lost]
  expect figures == [ledger.added, ledger.water.sum(), ledger.delivered, ledger.lost]

  // They all differ, so no two could have been swapped.
  expect Set.of(figures).size == 4
}

test "the advice follows the game" {
  var world = World(1), workshop = Workshop()
  expect Report.of(world).advice.starts_with("Drag from the furnace")

  world.stoke(60)
  expect Report.of(world).advice == "Vulcan's Steam Room needs a fire of at least 73°."

  world.stoke(100)
  while workshop.ask_keeper(edit world) {}
  expect Report.of(world).advice.starts_with("The Sun Rotunda is still cold.")

  run(edit world, 170)
  expect Report.of(world).advice.starts_with("Every floor is warm.")
}

test "once every floor is warm, the advice suggests a trial, unless one is going" {
  suggestion = "Every floor is warm. Face the blizzard, and see how low a fire will keep them so."
  var world = keepers_town(100)
  world.face_blizzard()
  expect Report.of(world).advice == "Every floor is warm, and the blizzard is coming."
  run(edit world, 30)
  expect Report.of(world).advice == "Every floor is warm, even in the blizzard."
  world.give_up()
  expect Report.of(world).advice == suggestion
  run(edit world, 90)
  expect Report.of(world).advice == suggestion
}

test "a failed floor's sign stays marked until the trial ends, even once it's warm again" {
  orange_house = 9
  var world = keepers_town(90), has_been_cold = false
  world.face_blizzard()
  while world.trial is not none {
    report = Report.of(world)
    is_cold = report.signs[orange_house].condition == :cold
    if is_cold and report.weather.starts_with("Blizzard") { has_been_cold = true }
    expect report.signs[orange_house].has_failed == has_been_cold
    expect report.holding_count() == if has_been_cold { 11 } else { 12 }
    expect report.seconds_left is some(1..=95)
    world.step()
  }

  report = Report.of(world)
  expect has_been_cold and report.warm_count() == 12
  expect report.holding_count() == 12 and report.seconds_left is none
}

test "the advice names the fire that a cold floor takes, until the fire is that hot" {
  (fire, advice) = each(
    (Degrees(45), "The Sailors' Pool needs a fire of at least 46°."),
    (46, "Drag from the furnace through cold buildings, hottest first. The circuit closes itself."),
  )

  // The steam rooms have no pipes, so no fire would help them.
  var world = World(1)
  world.relay(Network(world.town).with_path(world.town, north_circuit()))
  world.stoke(fire)
  expect Report.of(world).advice == advice
}

test "at 60°, the pool and the greenhouse are warm, and the advice is about the steam room" {
  var world = World(1)
  world.relay(Network(world.town))
  while world.works.ledger.floors.any(floor => floor.degrees() > 0) { world.step() }
  for path in [east_circuit(), north_circuit()] {
    world.relay(world.works.network.with_path(world.town, path))
  }

  world.stoke(60)
  run(edit world, 120)
  report = Report.of(world)
  expect report.signs.filter(sign => sign.condition == :warm).map(sign => sign.name)
    == ["The Sailors' Pool", "The Violet House"]
  expect report.advice == "Vulcan's Steam Room needs a fire of at least 73°."
}

fn spoken_of(world: World) -> List<Text> {
  report = Report.of(world)
  report.signs.filter(sign => report.speaks_of(sign)).map(sign => sign.name)
}

test "the advice speaks of just the building that it's about, in a parcel's story too" {
  var world = World(1), story = List<List<Text>>()
  expect spoken_of(world).is_empty()
  world.stoke(72)
  expect spoken_of(world) == ["Vulcan's Steam Room"]

  world.stoke(90)
  world.followed = 40
  while world.works.parcels[40].leg is not none {
    if story.last() != spoken_of(world) { story.push(spoken_of(world)) }
    world.step()
  }

  // It leaves the pool with no errand, but its way home crosses a greenhouse that can use it.
  expect story == [["Neptune's Pool"], [], ["The Lily House"], []]
  names = world.town.buildings.map(building => building.name)
  expect names.all(name => names.count(other => other.contains(name)) == 1)
}

// The temperatures of the parcels that come home in one step.
fn step_and_collect(edit world: World) -> List<Int> {
  before = copy world.works.parcels
  world.step()
  List
    .filled_by(before.size, id => id)
    .filter(id => before[id].leg is not none and world.works.parcels[id].leg is none)
    .map(id => Int(world.works.ledger.water[id]))
}

test "the first water to come home is shown at its own temperature" {
  var world = World(1), home = List<Int>()
  while home.is_empty() { home = step_and_collect(edit world) }
  expect home == [15] and Report.of(world).returning == 15
}

test "the water is only said to return at a temperature within those that it has" (
  seed: u32,
  fires: [Degrees; 3],
) {
  set_time_limit(120s)
  var world = World(seed), workshop = Workshop(), home = List<Int>()
  workshop.clear(edit world)
  workshop.undo(edit world)
  for fire in fires {
    world.stoke(fire)
    for _ in 0..8 * ticks_per_second {
      arrivals = step_and_collect(edit world)
      home.extend(arrivals)
      expect (world.traces.returning() is none) == home.is_empty()
      if arrivals.is_empty() { continue }
      shown = Report.of(world).returning else panic("some water has come home")
      expect home.any(water => water <= shown) and home.any(water => water >= shown)
    }
  }
}
