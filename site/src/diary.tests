import ./helpers/towns { east_circuit }

test "a parcel's diary tells of each floor that it warms" {
  town = Town(1)
  var works = Waterworks(town), told = List<Text>()
  works.relay(works.network.with_path(town, east_circuit()))
  for _ in 0..700 {
    line = entry(town, works, 0)
    if told.last() != line { told.push(line) }
    _ = works.tick(town, 90, 0)
  }

  expect told == [
    "This parcel is waiting in the cistern, at 0°.",
    "This parcel is at 90°, and bound for Vulcan's Steam Room.",
    "This parcel gives 24 units to Vulcan's Steam Room, and leaves at 66°.",
    "This parcel is at 66°, and bound for The Violet House.",
    "This parcel gives 24 units to The Violet House, and leaves at 42°.",
    "This parcel can help nobody at 42°, so it's going home.",
    "This parcel is waiting in the cistern, at 42°.",
  ]
}
