// All the heat in the town, and where each unit went. Other modules can only change a Ledger
// through these methods, so its rules hold whatever they do.
import ./floors { Degrees, Floor, Kind, mass }

pub const parcel_count = 120

pub type ParcelId = Int where 0 <= it < parcel_count

// `water` is the heat in each parcel. `enjoyed` is what the floors have passed on to their rooms.
pub type Ledger {
  pub readonly water: List<Degrees>,
  pub readonly floors: List<Floor>,
  pub readonly added: Int = 0,
  pub readonly delivered: Int = 0,
  pub readonly lost: Int = 0,
  pub readonly enjoyed: Int = 0,
}
  // The number of parcels never changes.
  claim @water.size == 120
  // Heat added equals heat held, delivered and lost through the pipes.
  claim @added == @water.sum() + @delivered + @lost
  // What was delivered is still in a floor, or has warmed the room above it.
  claim @delivered == @floors.sum(floor => floor.heat) + @enjoyed
  // The books can't be balanced by a negative entry.
  claim @lost >= 0 and @enjoyed >= 0
  // Nothing that has been booked is ever taken back.
  claim every method {
    @added >= old @added
      and @delivered >= old @delivered
      and @lost >= old @lost
      and @enjoyed >= old @enjoyed
  }
  // No floor comes or goes, or changes its kind.
  claim every method {
    @floors.size == old @floors.size
      and every b, floor in @floors { floor.kind == old @floors[b].kind }
  }
  // A floor only gains heat from a parcel, which is still at least as hot as the floor afterward.
  claim every method {
    every b, floor in @floors {
      floor.heat <= old @floors[b].heat or any id in 0..parcel_count {
        @water[id] < old @water[id] and @water[id] * mass >= floor.heat
      }
    }
  }

// Whether two lists are the same, apart from the item at one index.
pub spec fn is_same_except<T: Exact>(now: [T], was: [T], index: Int) -> Bool {
  now.size == was.size and every other in 0..now.size { other == index or now[other] == was[other] }
}

// Everything begins as cold as the snow.
pub fn Ledger.new(kinds: [Kind]) -> Ledger {
  claim result.added == 0 and result.floors.size == kinds.size
  claim every b, floor in result.floors { floor == Floor { kind: kinds[b], heat: 0 } }

  Ledger { water: List.filled(parcel_count, 0), floors: kinds.map(kind => Floor { kind }) }
}

pub fn Ledger.held(self) -> Int {
  claim @added == result + @delivered + @lost

  @water.sum()
}

// The furnace brings a parcel up to the fire's temperature. It never cools one.
pub fn Ledger.heat(edit self, parcel: ParcelId, fire: Degrees) {
  claim @water[parcel] == max(old @water[parcel], fire)
  claim @added - old @added == @water[parcel] - old @water[parcel]
  claim identical(self, Ledger { ..old self, water: @water, added: @added })
  claim is_same_except(@water, old @water, parcel)

  gain = max(fire - @water[parcel], 0)
  @water[parcel] += gain
  @added += gain
}

// A parcel loses one unit through the wall of a pipe, if it has any.
pub fn Ledger.leak(edit self, parcel: ParcelId) {
  claim @water[parcel] == max(old @water[parcel] - 1, 0)
  claim @lost - old @lost == old @water[parcel] - @water[parcel]
  claim identical(self, Ledger { ..old self, water: @water, lost: @lost })
  claim is_same_except(@water, old @water, parcel)

  if @water[parcel] == 0 { return }
  @water[parcel] -= 1
  @lost += 1
}

// A parcel passes under a floor. Every caller has to prove that the parcel is the hotter of the
// two.
pub fn Ledger.deliver(edit self, parcel: ParcelId, building: Size) {
  proved require building < @floors.size and @water[parcel] * mass > @floors[building].heat
  spec gift = (old @floors[building]).gift_from(old @water[parcel])
  claim @water[parcel] == old @water[parcel] - gift
  claim @floors[building].heat == old @floors[building].heat + gift
  claim @delivered == old @delivered + gift

  // Nothing else changes: no other parcel, no other floor, and no other figure in the books.
  claim is_same_except(@water, old @water, parcel)
  claim is_same_except(@floors, old @floors, building)
  claim @added == old @added and @lost == old @lost and @enjoyed == old @enjoyed

  // A visit never chills a floor, or leaves it hotter than the water that warmed it.
  claim old @floors[building].heat <= @floors[building].heat <= @water[parcel] * mass

  floor = @floors[building]
  given = floor.gift_from(@water[parcel])
  @floors[building] = Floor { ..floor, heat: floor.heat + given }
  @water[parcel] -= given
  @delivered += given
}

// A floor gives one unit to the room above it, if it has any.
pub fn Ledger.radiate(edit self, building: Size) {
  require building < @floors.size
  claim @floors[building].heat == max(old @floors[building].heat - 1, 0)
  claim identical(self, Ledger { ..old self, floors: @floors, enjoyed: @enjoyed })
  claim is_same_except(@floors, old @floors, building)

  floor = @floors[building]
  if floor.heat == 0 { return }
  @floors[building] = Floor { ..floor, heat: floor.heat - 1 }
  @enjoyed += 1
}
