// The story of one parcel, for someone who has asked to follow it.
import ./ledger { ParcelId }
import ./town { Town }
import ./waterworks { Waterworks }

// It's told afresh from where the parcel is, so it needs no memory.
pub fn entry(town: Town, works: Waterworks, id: ParcelId) -> Text {
  water = works.ledger.water[id]
  leg = works.parcels[id].leg else return "This parcel is waiting in the cistern, at {water}°."
  if leg.gift > 0 and town.ground_at(leg.junction) is :building(index) {
    gift = leg.gift.with_noun("unit", "units")
    return "This parcel gives {gift} to {town.buildings[index].name}, and leaves at {water}°."
  }

  errand = leg.errand else return "This parcel can help nobody at {water}°, so it's going home."
  "This parcel is at {water}°, and bound for {town.buildings[errand].name}."
}
