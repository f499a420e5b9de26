test "every town has one furnace, three steam rooms, four pools and five greenhouses" (
  seed: u32,
  shape: Shape,
) {
  town = Town(seed, shape)
  expect Kind.all.map(kind => town.buildings.count(it => it.kind == kind)) == [3, 4, 5]
  expect town.bounds.cells().count(at => town.ground_at(at) == :furnace) == 16
  expect town.houses.size >= 2
}

test "everything in town has street on all sides" (seed: u32, shape: Shape) {
  town = Town(seed, shape)
  for lot in town.buildings.map(it => it.lot) + town.houses + town.trees + [town.furnace] {
    expect lot.with_margin().cells().all(at => lot.has(at) != (town.ground_at(at) == :street))
  }
}

// The claims about pipes and valves rest on ground_at and junction_of.
test "each cell belongs to whatever stands on it, in any town" (seed: u32, shape: Shape) {
  town = Town(seed, shape)
  for at in town.bounds.with_margin().cells() {
    is_blocked = not town.bounds.has(at) or (town.houses + town.trees).any(lot => lot.has(at))
    expected = if town.buildings.find_where(it => it.lot.has(at)) is some(index) {
      (Ground.building(index), town.buildings[index].lot.middle())
    } else if town.furnace.has(at) {
      (Ground.furnace, town.furnace.middle())
    } else {
      (if is_blocked { Ground.blocked } else { :street }, at)
    }

    expect (town.ground_at(at), town.junction_of(at)) == expected
    expect town.ground_at(town.junction_of(at)) == town.ground_at(at)
  }
}

test "a seed always gives the same town, and another seed gives another" {
  expect Town(1) == Town(1)
  expect Town(1).buildings != Town(2).buildings
}

test "a building is one junction, and the land outside town is blocked" {
  town = Town(1)
  lot = town.buildings[4].lot
  expect lot.cells().all(at => town.junction_of(at) == lot.middle())
  expect town.junction_of(cell(0, 0)) == cell(0, 0)
  expect town.ground_at(cell(-1, 3)) == :blocked and town.ground_at(cell(36, 3)) == :blocked
}
