// What it means for a valve to be right, in README.md's words and numbers. The claims of
// dispatch.stet and waterworks.stet are stated with this. None of it runs, and it mustn't call the
// code that chooses, or one slip would change both.
import ./floors { Floor }
import ./grid { Cell }
import ./ledger { ParcelId, is_same_except }
import ./network { Network, Pipe }
import ./waterworks { Parcel, Waterworks }

// A parcel at a valve. `here` is the building whose floor the valve could send it under, if any.
pub spec data Arrival {
  network: Network,
  floors: [Floor],
  parcels: [Parcel],
  id: ParcelId,
  water: Int,
  junction: Cell,
  here: Size? = none,
}

pub spec fn Arrival.at(works: Waterworks, id: ParcelId, junction: Cell) -> Arrival {
  Arrival {
    network: works.network,
    floors: works.ledger.floors,
    parcels: works.parcels,
    id,
    water: works.ledger.water[id],
    junction,
  }
}

// Whether a parcel is bound for a building, and has no farther than this to go.
pub spec fn is_bound_within(
  network: Network,
  parcel: Parcel,
  building: Size,
  distance: Int,
) -> Bool {
  parcel.leg is some(leg)
    and leg.errand == building
    and network.shortest_way(building, leg.junction) is some(way)
    and way.distance <= distance
}

// It's none if the pipes don't lead there.
pub spec fn Arrival.distance_to(self, building: Size) -> Int? {
  if @here == building { 0 } else { @network.shortest_way(building, @junction)?.distance }
}

// A parcel is never ahead of itself, and nobody is ahead of one that's at the door.
pub spec fn Arrival.parcels_ahead(self, building: Size) -> Int {
  if @here == building { return 0 }
  distance = @distance_to(building) else return 0
  @parcels.count(parcel => is_bound_within(@network, parcel, building, distance))
    - Int(is_bound_within(@network, @parcels[@id], building, distance))
}

// A parcel has to be 8° hotter than a floor will be, or 2° if it's crossing that building.
pub spec fn Arrival.can_help(self, building: Size) -> Bool {
  lead = if @here == building { 2 } else { 8 }
  building < @floors.size
    and @distance_to(building) is not none
    and @water * 32 >= @floors[building].heat + @parcels_ahead(building) * 24 + lead * 32
    and @floors[building].heat + (@parcels_ahead(building) + 1) * 24
      <= (@floors[building].kind.need + 8) * 32
}

// The more demanding building comes first, then the nearer, and then the earlier in the town's
// list.
pub spec fn Arrival.comes_before(self, a: Size, b: Size) -> Bool {
  (need_a, need_b) = (@floors[a].kind.need, @floors[b].kind.need)
  (far_a, far_b) = (@distance_to(a) else 0, @distance_to(b) else 0)
  need_a > need_b or (need_a == need_b and (far_a < far_b or (far_a == far_b and a < b)))
}

// Whether this is the first of the buildings that the parcel can help, or none if there are none.
pub spec fn Arrival.is_best(self, errand: Size?) -> Bool {
  opaque

  (if errand is some(chosen) { @can_help(chosen) }) and every other in 0..@floors.size {
    if @can_help(other) and errand != other {
      errand is some(chosen) and @comes_before(chosen, other)
    }
  }
}

// Whether a pipe is the first of the shortest way to an errand, or of the way home if there's none.
pub spec fn Arrival.heads_for(self, errand: Size?, exit: Pipe) -> Bool {
  way = if errand is some(building) {
    @network.shortest_way(building, @junction)
  } else {
    @network.way_home(@junction)
  }

  way?.first == exit
}

// Whether a valve chose the best errand, and opened the pipe that leads to it.
pub spec fn Arrival.is_well_sent(self, errand: Size?, exit: Pipe) -> Bool {
  @is_best(errand) and @heads_for(errand, exit)
}

// Whether a parcel at a building's door should go under its floor: it can help that one, and none
// downstream that's more demanding.
pub spec fn Arrival.should_visit(self, building: Size) -> Bool {
  Arrival { ..self, here: building }.can_help(building) and every other in 0..@floors.size {
    if @floors[other].kind.need > @floors[building].kind.need { not @can_help(other) }
  }
}

// A parcel's own leg has no say in a valve's choice, so recording that choice doesn't change it.
pub proof fn Arrival.ignores_own_leg(self, later: Arrival, errand: Size?) {
  require @floors.size <= Size.largest() and @id < @parcels.size
  require is_same_except(later.parcels, @parcels, @id)
  require identical(later, Arrival { ..self, parcels: later.parcels })
  claim later.is_best(errand) == @is_best(errand)

  prove later.parcels == @parcels.with_item_at(@id, later.parcels[@id])
  prove every building: Size { later.parcels_ahead(building) == @parcels_ahead(building) }
}
