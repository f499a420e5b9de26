// The one decision that every valve makes: which building a parcel should go to.
import ./floors { Degrees, Floor, mass, portion }

// How a building is reached from a valve. `parcels_ahead` are bound for it, and will get there
// first.
pub data Approach { distance: Int, parcels_ahead: Size = 0 }

// A parcel can still help a floor if it's at least two degrees hotter, and if the floor will have
// room for a whole portion after the parcels ahead have each given theirs.
pub fn can_help(water: Degrees, floor: Floor, approach: Approach?) -> Bool {
  claim result
    == (approach is some(way)
      and water * mass >= floor.heat + 2 * mass
      and floor.heat + (way.parcels_ahead + 1) * portion <= floor.kind.capacity())

  parcels_ahead = approach?.parcels_ahead else return false
  (water - 2) * mass >= floor.heat and parcels_ahead < floor.room() / portion
}

// Picks the most demanding building that the parcel can still help, and the nearest of those that
// are equally demanding. A building has no approach if the pipes don't lead there.
pub fn choose(water: Degrees, floors: [Floor], approaches: [Approach?]) -> Size? {
  require approaches.size == floors.size

  // A parcel is only sent home when it can help nobody.
  claim (result is none)
    == every b in 0..floors.size { not can_help(water, floors[b], approaches[b]) }
  claim if result is some(chosen) {
    chosen < floors.size and can_help(water, floors[chosen], approaches[chosen])
  }

  claim if result is some(chosen) {
    every b in 0..floors.size {
      if can_help(water, floors[b], approaches[b]) {
        floors[b].kind.need <= floors[chosen].kind.need
      }
    }
  }

  // Of those that are as demanding, it's the nearest, and then the earliest.
  claim if result is some(chosen) {
    every b in 0..floors.size {
      if can_help(water, floors[b], approaches[b])
          and floors[b].kind.need == floors[chosen].kind.need {
        (approaches[chosen]?.distance else 0, chosen) <= (approaches[b]?.distance else 0, b)
      }
    }
  }

  // It's never sent to a floor that's hotter than it is, or to one that would take nothing from it.
  claim if result is some(chosen) {
    floors[chosen].heat < water * mass and floors[chosen].gift_from(water) > 0
  }

  var best: Size? = none
  for b, floor in floors {
    if not can_help(water, floor, approaches[b]) { continue }
    if best is some(rival)
        and rank(floors[rival], approaches[rival]) >= rank(floor, approaches[b]) {
      continue
    }

    best = b
  }

  best
}

fn rank(floor: Floor, approach: Approach?) -> (Int, Int) {
  (floor.kind.need, -(approach?.distance else 0))
}
