// Moves the parcels through the pipes, one tick at a time.
import ./arrival { Arrival }
import ./dispatch { choose_errand, exit_toward, is_uphill }
import ./floors { Degrees }
import ./grid { Cell }
import ./ledger { Ledger, ParcelId, is_same_except, parcel_count }
import ./network { Network, Pipe }
import ./town { Town }

pub const ticks_per_second = 60

pub const ticks_between_parcels = 9
const ticks_per_cell = 18
const ticks_under_floor = 150

// A parcel's temperature times the cold is added up for each cell that it crosses, and it loses a
// unit whenever the sum passes this. So hot water leaks faster than cool. Floors work the same way.
const pipe_insulation = 26_000
const floor_insulation = 240_000

// How hard the weather pulls heat away, as a percentage of an ordinary winter's day.
pub type Cold = Int where 0 <= it <= 200

// A parcel's way across one junction. `errand` is the building that it was last sent to, and it has
// none on its way home. `gift` is what it gave to this junction's floor, if it went under it.
pub data Leg {
  junction: Cell,
  entrance: Pipe,
  exit: Pipe,
  errand: Size?,
  gift: Int = 0,
  ticks: Int,
  elapsed: Int = 0,
}

// A parcel with no leg is waiting in the furnace's cistern.
pub data Parcel { leg: Leg? = none, chill: Int = 0 }

// What happened during a tick, for whoever shows it. A parcel `is_returning` once it has no errand
// and no building left to pass.
pub type Event = entered(pipe: Pipe, water: Degrees, is_returning: Bool) | came_home(water: Degrees)

pub type Waterworks {
  pub readonly ledger: Ledger,
  pub readonly network: Network,
  pub readonly parcels: List<Parcel>,
  pub readonly ticks: Int = 0,
  floor_chills: List<Int>,
  next_out: ParcelId = 0,
}
  // Each parcel is in just one place, and none is ever made or dropped.
  claim @parcels.size == parcel_count
  // Time runs forward, and each floor has its own tally of the cold.
  claim @ticks >= 0 and @floor_chills.size == @ledger.floors.size
  // The cold never runs up a debt of a whole unit, so none of its effect is put off or dropped.
  claim every parcel in @parcels { 0 <= parcel.chill < pipe_insulation }
  claim every chill in @floor_chills { 0 <= chill < floor_insulation }
  // A parcel that's out is between two pipes that exist, and that meet at its junction.
  claim every parcel in @parcels {
    if parcel.leg is some(leg) { is_in_pipes(@network, leg) }
  }
  // No floor comes or goes, or changes its kind.
  claim every method {
    @ledger.floors.size == old @ledger.floors.size
      and every b, floor in @ledger.floors { floor.kind == old @ledger.floors[b].kind }
  }

spec fn is_in_pipes(network: Network, leg: Leg) -> Bool {
  network.pipes.has(leg.entrance)
    and network.pipes.has(leg.exit)
    and network.town.junction_of(leg.entrance.to) == leg.junction
    and network.town.junction_of(leg.exit.from) == leg.junction
}

pub fn Waterworks.new(town: Town) -> Waterworks {
  Waterworks {
    ledger: Ledger(town.buildings.map(building => building.kind)),
    network: Network(town),
    parcels: List.filled(parcel_count, Parcel {}),
    floor_chills: List.filled(town.buildings.size, 0),
  }
}

// Parcels in pipes that have been taken up drain back to the cistern, and keep their heat.
pub fn Waterworks.relay(edit self, take network: Network) {
  proved require identical(network.town, @network.town)
  claim identical(@ledger, old @ledger) and identical(@network, old network)

  // Every other parcel carries on as it was.
  claim every id, was in old @parcels {
    is_drained = was.leg is some(leg) and not is_in_pipes(@network, leg)
    @parcels[id] == if is_drained { Parcel { ..was, leg: none } } else { was }
  }

  for edit parcel in @parcels {
    if parcel.leg is some(leg)
        and not (network.pipes.has(leg.entrance) and network.pipes.has(leg.exit)) {
      parcel.leg = none
    }
  }

  @network = network
}

pub fn Waterworks.tick(edit self, town: Town, fire: Degrees, cold: Cold) -> List<Event> {
  proved require identical(town, @network.town)
  claim identical(@network, old @network) and @ticks == old @ticks + 1

  // The furnace and the weather act at the strength that was asked for.
  claim before Ledger.heat(_, _, degrees) { degrees == fire }
  claim before Waterworks.chill(_, _, felt) { felt == cold }
  claim before Waterworks.cool_floors(_, felt) { felt == cold }

  // There's one furnace, so water that's out in the pipes never gets hotter.
  claim @heats_only_cistern(old self)

  // A floor is only warmed by a parcel that's crossing its building.
  claim never uses Ledger.deliver except [Waterworks.cross_building]

  var events = List<Event>()
  @ticks += 1
  if @ticks % ticks_between_parcels == 0 { @pump(town, fire, cold, edit events) }
  for id in 0..parcel_count {
    invariant @heats_only_cistern(old self)

    if edit @parcels[id].leg is some(leg) { leg.elapsed += 1 }
    if @parcels[id].leg is some(leg) and leg.elapsed >= leg.ticks {
      @enter(town, id, leg.exit, leg.errand, cold, edit events)
    }
  }

  @cool_floors(cold)
  events
}

// Whether each parcel that's hotter than it was had been waiting in the cistern.
spec fn Waterworks.heats_only_cistern(self, was: Waterworks) -> Bool {
  every id in 0..parcel_count {
    @ledger.water[id] <= was.ledger.water[id] or was.parcels[id].leg is none
  }
}

// The furnace heats the next waiting parcel, and its valve sends it out. The pump never rests, so
// water that can help nobody goes around each circuit in turn.
fn Waterworks.pump(edit self, town: Town, fire: Degrees, cold: Cold, edit events: List<Event>) {
  proved require identical(town, @network.town)
  claim @heats_only_cistern(old self)

  furnace = town.furnace.middle()
  if not @network.reaches(furnace) { return }
  id = @next_waiting() else return
  @next_out = (id + 1) % parcel_count
  @ledger.heat(id, fire)

  errand = choose_errand(self, id, furnace)
  exits = @network.exits_from(furnace)
  exit = if errand is none {
    exits[@ticks / ticks_between_parcels % exits.size]
  } else {
    exit_toward(self, id, errand, furnace)
  }

  @enter(town, id, exit, errand, cold, edit events)
}

pub fn Waterworks.next_waiting(self) -> ParcelId? {
  claim if result is some(id) { @parcels[id].leg is none }

  for k in 0..parcel_count {
    id = (@next_out + k) % parcel_count
    if @parcels[id].leg is none { return id }
  }

  none
}

// A parcel goes through a pipe, and sets out across the junction at its end.
fn Waterworks.enter(
  edit self,
  town: Town,
  id: ParcelId,
  pipe: Pipe,
  errand: Size?,
  cold: Cold,
  edit events: List<Event>,
) {
  proved require identical(town, @network.town) and @network.pipes.has(pipe)

  // Every caller has to prove that this is the pipe that the parcel was sent down.
  proved require @was_sent(id, pipe, errand)

  // Only the furnace ends a trip. Any other junction's valve has sent the parcel the right way.
  claim (@parcels[id].leg is none) == (town.ground_at(pipe.to) == :furnace)
  claim if @parcels[id].leg is some(leg) {
    leg.entrance == pipe and leg.elapsed == 0 and @is_on_course(id, leg, errand)
  }

  claim is_same_except(@parcels, old @parcels, id)
  claim every other in 0..parcel_count { @ledger.water[other] <= old @ledger.water[other] }

  @chill(id, cold)
  events.push(:entered(pipe, @ledger.water[id], errand is none and @network.runs_home(town, pipe)))
  leg: Leg? = match town.ground_at(pipe.to) {
    :street => @cross_street(id, pipe, errand)
    :building(index) => @cross_building(town, id, pipe, index)
    :furnace => {
      events.push(:came_home(@ledger.water[id]))
      none
    }
    :blocked => panic("no pipe is laid on blocked ground")
  }

  spec arrival = Arrival.at(self, id, town.junction_of(pipe.to))
  @parcels[id].leg = leg
  proof arrival.ignores_own_leg(Arrival.at(self, id, arrival.junction), leg?.errand)
}

// A parcel leaves a junction by its leg's exit, and the cistern by the pipe that leads to the best
// errand. If there's none, the furnace's pipes take turns, one for each beat of the pump.
spec fn Waterworks.was_sent(self, id: ParcelId, pipe: Pipe, errand: Size?) -> Bool {
  if @parcels[id].leg is some(leg) {
    return pipe == leg.exit and errand == leg.errand and leg.elapsed >= leg.ticks
  }

  arrival = Arrival.at(self, id, @network.town.furnace.middle())
  if errand is not none { return arrival.is_well_sent(errand, pipe) }
  exits = @network.exits_from(arrival.junction)
  arrival.is_best(none)
    and exits.size > 0
    and pipe == exits[@ticks / ticks_between_parcels % exits.size]
}

// A new leg is a valve's right choice. In a street that doesn't fork, it may instead keep the
// errand that it came with, if the only exit leads there.
spec fn Waterworks.is_on_course(self, id: ParcelId, leg: Leg, errand_so_far: Size?) -> Bool {
  arrival = Arrival.at(self, id, leg.junction)
  arrival.is_well_sent(leg.errand, leg.exit)
    or (@network.town.ground_at(leg.entrance.to) == :street
      and @network.exits_from(leg.junction) == [leg.exit]
      and leg.errand == errand_so_far
      and (leg.errand is none or arrival.heads_for(leg.errand, leg.exit)))
}

// There's a valve wherever a pipe forks. Elsewhere a parcel keeps its errand, unless the pipes to
// that building have been taken up since it was sent.
fn Waterworks.cross_street(self, id: ParcelId, entrance: Pipe, errand_so_far: Size?) -> Leg {
  proved require @network.pipes.has(entrance) and @network.town.ground_at(entrance.to) == :street
  claim is_in_pipes(@network, result) and @is_on_course(id, result, errand_so_far)
  claim @network.exits_from(entrance.to).size == 1 or not is_uphill(@ledger, id, result.errand)

  junction = entrance.to
  is_cut_off = errand_so_far is some(building) and @network.way_to(building, junction) is none
  if @network.exits_from(junction) is [only] and not is_cut_off {
    return Leg { junction, entrance, exit: only, errand: errand_so_far, ticks: ticks_per_cell }
  }

  errand = choose_errand(self, id, junction)
  Leg {
    junction,
    entrance,
    exit: exit_toward(self, id, errand, junction),
    errand,
    ticks: ticks_per_cell,
  }
}

// A building's valve sends the parcel under the floor, or straight past it to somewhere else.
fn Waterworks.cross_building(
  edit self,
  town: Town,
  id: ParcelId,
  entrance: Pipe,
  building: Size,
) -> Leg {
  proved require identical(town, @network.town) and @network.pipes.has(entrance)
  proved require town.ground_at(entrance.to) == :building(building)
  claim is_in_pipes(@network, result)
  claim if result.gift != 0 { not is_uphill(old @ledger, id, building) }
  claim not is_uphill(@ledger, id, result.errand)

  // It goes under the floor just when it should, and its gift is what that floor gained.
  claim (result.gift > 0) == Arrival.at(old self, id, result.junction).should_visit(building)
  claim if result.gift == 0 {
    identical(@ledger, old @ledger)
  } else {
    @ledger.floors[building].heat == old @ledger.floors[building].heat + result.gift
      and @ledger.water[id] == old @ledger.water[id] - result.gift
      and is_same_except(@ledger.floors, old @ledger.floors, building)
      and is_same_except(@ledger.water, old @ledger.water, id)
  }

  // It leaves for the most demanding building that it can help with what it has left.
  claim Arrival.at(self, id, result.junction).is_well_sent(result.errand, result.exit)

  junction = town.junction_of(entrance.to)
  before = @ledger.water[id]
  if choose_errand(self, id, junction, here: building) == building { @ledger.deliver(id, building) }

  gift = before - @ledger.water[id]
  errand = choose_errand(self, id, junction)
  exit = exit_toward(self, id, errand, junction)
  ticks = if gift > 0 { ticks_under_floor } else { entrance.to.steps_to(exit.to) * ticks_per_cell }
  Leg { junction, entrance, exit, errand, gift, ticks }
}

fn Waterworks.chill(edit self, id: ParcelId, cold: Cold) {
  // All of the cold counts, and what it takes from the parcel is booked as lost.
  spec water = old @ledger.water[id]
  claim (water - @ledger.water[id]) * pipe_insulation + @parcels[id].chill
    == old @parcels[id].chill + water * cold
  claim @ledger.lost == old @ledger.lost + water - @ledger.water[id]

  @parcels[id].chill += @ledger.water[id] * cold
  if @parcels[id].chill >= pipe_insulation {
    @parcels[id].chill -= pipe_insulation
    @ledger.leak(id)
  }
}

fn Waterworks.cool_floors(edit self, cold: Cold) {
  // All of the cold counts for each floor too, and none of it touches the water.
  claim every b, was in old @ledger.floors {
    (was.heat - @ledger.floors[b].heat) * floor_insulation + @floor_chills[b]
      == old @floor_chills[b] + was.degrees() * was.kind.draft * cold
  }

  claim identical(@ledger.water, old @ledger.water) and @ledger.lost == old @ledger.lost

  for building in 0..@floor_chills.size {
    floor = @ledger.floors[building]
    @floor_chills[building] += floor.degrees() * floor.kind.draft * cold
    if @floor_chills[building] >= floor_insulation {
      @floor_chills[building] -= floor_insulation
      @ledger.radiate(building)
    }
  }
}
