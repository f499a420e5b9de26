// The one decision that every valve makes: which building a parcel should go to.
import ./floors { Degrees, Floor, mass, portion }

// How many degrees hotter than a floor a parcel has to be, to be sent on to it, and to go under it
// once it's there. The difference allows for the heat that's lost on the way.
pub const lead_to_send = 8
const lead_to_visit = 2

// How a building is reached from a valve. `distance` is 0 for the one that the parcel is crossing.
// `parcels_ahead` are bound for it, and will get there first.
pub data Approach { distance: Int, parcels_ahead: Size = 0 }

// A parcel can still help a floor if, once the parcels ahead have each given it a portion, the
// floor will be enough cooler than the parcel, and have room for another.
pub fn can_help(water: Degrees, floor: Floor, approach: Approach?) -> Bool {
  claim result
    == (approach is some(way)
      and water * 32
        >= floor.heat + way.parcels_ahead * 24 + (if way.distance == 0 { 2 } else { 8 }) * 32
      and floor.heat + (way.parcels_ahead + 1) * portion <= floor.kind.capacity())

  Approach { distance, parcels_ahead } = approach else return false
  lead = if distance == 0 { lead_to_visit } else { lead_to_send }
  parcels_ahead < floor.room() / portion
    and (water - lead) * mass >= floor.heat + parcels_ahead * portion
}

// Picks the most demanding building that the parcel can still help, and the nearest of those that
// are equally demanding. A building has no approach if the pipes don't lead there.
pub fn choose(water: Degrees, floors: [Floor], approaches: [Approach?]) -> Size? {
  require approaches.size == floors.size

  // A parcel is only sent home when it can help nobody.
  claim (result is none)
    == every b in 0..floors.size { not can_help(water, floors[b], approaches[b]) }
  claim if result is some(chosen) {
    chosen < floors.size and can_help(water, floors[chosen], approaches[chosen])
  }

  claim if result is some(chosen) {
    every b in 0..floors.size {
      if can_help(water, floors[b], approaches[b]) {
        floors[b].kind.need <= floors[chosen].kind.need
      }
    }
  }

  // Of those that are as demanding, it's the nearest, and then the earliest.
  claim if result is some(chosen) {
    every b in 0..floors.size {
      if can_help(water, floors[b], approaches[b])
          and floors[b].kind.need == floors[chosen].kind.need {
        (approaches[chosen]?.distance else 0, chosen) <= (approaches[b]?.distance else 0, b)
      }
    }
  }

  // It's never sent to a floor that's hotter than it is, or to one that would take nothing from it.
  claim if result is some(chosen) {
    floors[chosen].heat < water * mass and floors[chosen].gift_from(water) > 0
  }

  // Nor is it sent on for a unit or two. As hot as it is now, it would still have 7 to give after
  // the parcels ahead had given all that they can.
  claim if result is some(chosen) and approaches[chosen] is some(way) and way.distance > 0 {
    every later: Floor {
      if later.kind == floors[chosen].kind
          and later.heat <= floors[chosen].heat + way.parcels_ahead * 24 {
        later.gift_from(water) >= 7
      }
    }
  }

  var best: Size? = none
  for b, floor in floors {
    if not can_help(water, floor, approaches[b]) { continue }
    if best is some(rival)
        and rank(floors[rival], approaches[rival]) >= rank(floor, approaches[b]) {
      continue
    }

    best = b
  }

  best
}

fn rank(floor: Floor, approach: Approach?) -> (Int, Int) {
  (floor.kind.need, -(approach?.distance else 0))
}
