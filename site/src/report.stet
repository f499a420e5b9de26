// What the page says about the world, in words and figures.
import ./diary
import ./floors { Kind }
import ./places { Footprint }
import ./trial
import ./valve { lead_to_send }
import ./world { World }

pub type Condition = unpiped | cold | warm

// The sign over a building. `has_failed` is only for a trial that's still going.
pub data Sign {
  key name: Text,
  kind: Kind,
  degrees: Int,
  condition: Condition,
  has_failed: Bool,
  ground: Footprint,
}

// `returning` is the temperature of the water that comes back to the furnace, if any has.
// `seconds_left` is none outside a trial.
pub data Report {
  signs: List<Sign>,
  weather: Text,
  added: Int,
  held: Int,
  delivered: Int,
  lost: Int,
  returning: Int?,
  seconds_left: Int?,
  advice: Text,
}

pub fn Report.of(world: World) -> Report {
  spec books = world.works.ledger

  // The figures that are shown add up, and each is the ledger's own.
  claim result.added == result.held + result.delivered + result.lost
  claim result.added == books.added and result.held == books.water.sum()
  claim result.delivered == books.delivered and result.lost == books.lost

  // The weather that's read is the one that the next tick will be in.
  claim result.weather == world.weather().describe()

  // Each building has one sign, which tells of its own floor.
  claim result.signs.size == world.town.buildings.size
  claim every b, sign in result.signs {
    sign.name == world.town.buildings[b].name
      and sign.kind == books.floors[b].kind
      and sign.degrees == books.floors[b].heat / 32
      and (sign.condition == :warm) == (sign.degrees >= sign.kind.need)
  }

  // A sign is marked just if a trial is going, and its floor has been cold in that blizzard.
  claim every b, sign in result.signs {
    sign.has_failed
      == (world.trial is some(going) and not going.replay().holds(b, world.works.ticks))
  }

  ledger = world.works.ledger
  signs = List.filled_by(world.town.buildings.size, index => Sign.of(world, index))
  Report {
    advice: advice(world, signs),
    signs,
    weather: world.weather().describe(),
    added: ledger.added,
    held: ledger.held(),
    delivered: ledger.delivered,
    lost: ledger.lost,
    returning: world.traces.returning().map(degrees => degrees.round().to_int_clamped()),
    seconds_left: if world.trial is none { none } else { trial.seconds_left(world.works) },
  }
}

pub fn Report.warm_count(self) -> Int { @signs.count(sign => sign.condition == :warm) }

pub fn Report.holding_count(self) -> Int { @signs.count(sign => not sign.has_failed) }

// No building's name is a part of another's.
pub fn Report.speaks_of(self, sign: Sign) -> Bool { @advice.contains(sign.name) }

fn Sign.of(world: World, index: Size) -> Sign {
  (building, floor) = (world.town.buildings[index], world.works.ledger.floors[index])
  has_pipes = world.works.network.reaches(building.lot.middle())
  Sign {
    name: building.name,
    kind: building.kind,
    degrees: floor.degrees(),
    condition: if floor.is_warm() { :warm } else if has_pipes { :cold } else { :unpiped },
    has_failed: world.trial?.has_failed(index) else false,
    ground: Footprint.of(building.lot),
  }
}

// The most useful thing to tell the player now.
fn advice(world: World, signs: [Sign]) -> Text {
  if world.followed is some(id) { return diary.entry(world.town, world.works, id) }

  cold = signs.filter(sign => sign.condition == :cold)
  if cold.first_where(sign => sign.kind.need + lead_to_send > world.fire) is some(sign) {
    return "{sign.name} needs a fire of at least {sign.kind.need + lead_to_send}°."
  }

  if signs.any(sign => sign.condition == :unpiped) {
    return "Drag from the furnace through cold buildings, hottest first. The circuit closes itself."
  }

  if cold.min_by(sign => sign.degrees - sign.kind.need) is some(sign) {
    return if sign.kind == :steam_room {
      "{sign.name} is still cold. A hotter fire or a shorter pipe would help."
    } else {
      "{sign.name} is still cold. Water that has just left a steam room could warm it."
    }
  }

  if world.trial is none {
    return "Every floor is warm. Face the blizzard, and see how low a fire will keep them so."
  }

  if world.weather().storm > 0.3 { return "Every floor is warm, even in the blizzard." }
  "Every floor is warm, and the blizzard is coming."
}
