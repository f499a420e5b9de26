// What a valve can see from where it stands, and which pipe it opens.
import ./arrival { Arrival, is_bound_within }
import ./floors { mass }
import ./grid { Cell }
import ./ledger { Ledger, ParcelId }
import ./network { Pipe }
import ./valve { Approach }
import ./waterworks { Waterworks }

// Whether this errand would send a parcel to a floor that's at least as hot as it is.
pub spec fn is_uphill(ledger: Ledger, id: ParcelId, errand: Size?) -> Bool {
  errand is some(building)
    and (building >= ledger.floors.size or ledger.floors[building].heat >= ledger.water[id] * mass)
}

// Every valve decides by this. It chooses among the buildings downstream of the junction, and the
// one that it's `here` in, if any.
pub fn choose_errand(works: Waterworks, id: ParcelId, junction: Cell, here: Size? = none) -> Size? {
  claim not is_uphill(works.ledger, id, result)
  claim Arrival { ..Arrival.at(works, id, junction), here }.is_best(result)

  approaches = List.filled_by(
    works.ledger.floors.size,
    building => approach(works, id, building, junction, here),
  )

  valve.choose(works.ledger.water[id], works.ledger.floors, approaches)
}

fn approach(
  works: Waterworks,
  id: ParcelId,
  building: Size,
  junction: Cell,
  here: Size?,
) -> Approach? {
  spec arrival = Arrival { ..Arrival.at(works, id, junction), here }
  claim result?.distance == arrival.distance_to(building)
  claim if result is some(way) { way.parcels_ahead == arrival.parcels_ahead(building) }

  if here == building { return Approach { distance: 0 } }

  distance = (try works.network.way_to(building, junction)).distance
  var parcels_ahead = 0
  for other, parcel in works.parcels {
    invariant parcels_ahead
      == works.parcels[..other].count(it => is_bound_within(works.network, it, building, distance))
        - Int(id < other and is_bound_within(works.network, works.parcels[id], building, distance))

    leg = parcel.leg else continue
    if other == id or leg.errand != building { continue }
    if works.network.way_to(building, leg.junction) is some(way) and way.distance <= distance {
      parcels_ahead += 1
    }
  }

  Approach { distance, parcels_ahead }
}

// The pipe that leads to an errand, or home if there's none. It's how any valve sends a parcel
// toward a building, so each has to prove that the parcel is hotter than that floor.
pub fn exit_toward(works: Waterworks, id: ParcelId, errand: Size?, junction: Cell) -> Pipe {
  proved require not is_uphill(works.ledger, id, errand)
  claim Arrival.at(works, id, junction).heads_for(errand, result)
  claim works.network.pipes.has(result) and works.network.town.junction_of(result.from) == junction

  way = if errand is some(building) {
    works.network.way_to(building, junction)
  } else {
    works.network.way_home(junction)
  }

  (way else panic("valves only choose what the pipes lead to")).first
}
