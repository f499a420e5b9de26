import ./floors { Kind }

fn floor_at(kind: Kind, degrees: Degrees) -> Floor { Floor { kind, heat: degrees * mass } }

fn away(distance: Int, parcels_ahead: Size = 0) -> Approach? {
  Approach { distance, parcels_ahead }
}

test "as water cools, it's sent to the steam room, the pool, the greenhouse and then home" {
  town = [floor_at(:greenhouse, 15), floor_at(:steam_room, 60), floor_at(:warm_pool, 35)]
  approaches = [away(1), away(30), away(9)]
  expect choose(90, town, approaches) == 1
  expect choose(68, town, approaches) == 1
  expect choose(67, town, approaches) == 2
  expect choose(43, town, approaches) == 2
  expect choose(42, town, approaches) == 0
  expect choose(23, town, approaches) == 0
  expect choose(22, town, approaches) is none
}

test "a parcel is only sent on if it's 8° hotter than the floor will be after those ahead" {
  (ahead, coolest) = each((Size(0), Degrees(68)), (1, 69), (4, 71))
  steam_room = Floor { kind: :steam_room, heat: 1920 }
  expect can_help(coolest, steam_room, away(1, parcels_ahead: ahead))
  expect not can_help(coolest - 1, steam_room, away(1, parcels_ahead: ahead))
}

test "one unit in the floor counts, though it doesn't show in degrees" {
  steam_room = Floor { kind: :steam_room, heat: 1921 }
  expect not can_help(68, steam_room, away(1)) and not can_help(62, steam_room, away(0))
}

test "in the building that it's crossing, a parcel only has to be 2° hotter" {
  steam_room = Floor { kind: :steam_room, heat: 1920 }
  expect choose(62, [steam_room], [away(0)]) == 0 and steam_room.gift_from(62) == 1
  expect choose(61, [steam_room], [away(0)]) is none
}

test "a building that the pipes don't reach is passed over" {
  town = [floor_at(:steam_room, 0), floor_at(:greenhouse, 0)]
  expect choose(90, town, [none, away(5)]) == 1
  expect choose(90, town, [none, none]) is none
}

test "the nearer of two equally demanding buildings comes first, and then the earlier" {
  town = [floor_at(:warm_pool, 0), floor_at(:warm_pool, 30)]
  expect choose(90, town, [away(8), away(3)]) == 1
  expect choose(90, town, [away(3), away(8)]) == 0
  expect choose(90, town, [away(3), away(3)]) == 0
}

test "a floor is passed over once enough water is on its way" {
  // The steam room takes heat up to 73 degrees, so it has room for 96 units, or four portions.
  town = [floor_at(:steam_room, 70), floor_at(:greenhouse, 0)]
  expect choose(90, town, [away(5, parcels_ahead: 3), away(5)]) == 0
  expect choose(90, town, [away(5, parcels_ahead: 4), away(5)]) == 1
}

expect choose(100, [], []) is none
