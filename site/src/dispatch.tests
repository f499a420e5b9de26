import ./grid { cell }
import ./helpers/towns { east_circuit, near_steam_room, north_pool, south_greenhouse }
import ./town { Town }

// Six parcels are bound for the near steam room: 0 and 1 at (22, 11), 2 and 3 at (21, 11), and 4
// and 5 at (20, 11).
fn six_on_their_way(town: Town) -> Waterworks {
  var works = Waterworks(town)
  works.relay(works.network.with_path(town, east_circuit()))
  for _ in 0..54 { _ = works.tick(town, 90, 0) }
  expect works.parcels.filter_map(parcel => parcel.leg?.junction.x) == [22, 22, 21, 21, 20, 20]
  works
}

test "the parcels ahead are the others that are level or nearer, and not those behind" {
  town = Town(1)
  works = six_on_their_way(town)
  expect approach(works, 0, near_steam_room, cell(23, 11), none)
    == Approach { distance: 1, parcels_ahead: 0 }
  expect approach(works, 0, near_steam_room, cell(22, 11), none)
    == Approach { distance: 2, parcels_ahead: 1 }
  expect approach(works, 2, near_steam_room, cell(21, 11), none)
    == Approach { distance: 3, parcels_ahead: 3 }
  expect approach(works, 6, near_steam_room, town.furnace.middle(), none)
    == Approach { distance: 5, parcels_ahead: 6 }
}

test "parcels that are bound elsewhere aren't counted, and nobody is ahead at the door" {
  town = Town(1)
  (works, door) = (six_on_their_way(town), town.buildings[near_steam_room].lot.middle())
  expect approach(works, 5, south_greenhouse, cell(20, 11), none)?.parcels_ahead == 0
  expect approach(works, 5, near_steam_room, door, near_steam_room) == Approach { distance: 0 }
  expect approach(works, 5, north_pool, cell(20, 11), none) is none
}
