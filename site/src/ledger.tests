test "water that has warmed one floor goes on to warm the next" {
  var ledger = Ledger([Kind.steam_room, Kind.greenhouse])
  ledger.heat(7, 40)
  ledger.leak(7)
  ledger.deliver(7, 0)
  ledger.deliver(7, 1)
  ledger.radiate(0)

  expect ledger.floors.map(floor => floor.heat) == [23, 14]
  expect (ledger.added, ledger.held(), ledger.delivered, ledger.lost) == (40, 1, 38, 1)
  expect ledger.enjoyed == 1
}

test "the furnace only adds what a parcel lacks" {
  var ledger = Ledger([Kind.warm_pool])
  ledger.heat(0, 60)
  ledger.heat(0, 90)
  ledger.heat(0, 50)
  expect ledger.water[0] == 90 and ledger.added == 90
}

test "cold water and cold floors have nothing to lose" {
  var ledger = Ledger([Kind.warm_pool])
  ledger.leak(0)
  ledger.radiate(0)
  expect ledger == Ledger([Kind.warm_pool])
}

test "a visit touches one parcel and one floor, and books nothing as added or lost" {
  var ledger = Ledger([Kind.steam_room, Kind.warm_pool, Kind.greenhouse])
  for (parcel, fire) in [(ParcelId(0), Degrees(50)), (1, 70), (2, 90)] { ledger.heat(parcel, fire) }
  ledger.leak(0)
  ledger.deliver(2, 0)
  ledger.deliver(1, 1)

  expect ledger.water[..4] == [49, 46, 66, 0]
  expect ledger.floors.map(floor => floor.heat) == [24, 24, 0]
  expect (ledger.added, ledger.delivered, ledger.lost, ledger.enjoyed) == (210, 48, 1, 0)
}
