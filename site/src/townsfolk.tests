import ./floors { mass }
import ./helpers/towns { north_pool }

fn floors_with_warm(town: Town, warm: Size?) -> List<Floor> {
  List.filled_by(town.buildings.size, index => {
    kind = town.buildings[index].kind
    Floor { kind, heat: if warm == index { kind.need * mass } else { 0 } }
  })
}

fn run(edit folk: Townsfolk, town: Town, warm: Size?, seconds: Int) {
  floors = floors_with_warm(town, warm)
  for _ in 0..seconds * 10 { folk.step(town, floors, 0.1) }
}

test "nobody goes out while every floor is cold" {
  town = Town(1)
  var folk = Townsfolk(town)
  run(edit folk, town, none, 60)
  expect folk.people.all(person => person.doing == :at_home) and folk.prints.is_empty()
}

test "people visit the one warm pool, and go home when it cools" {
  town = Town(1)
  var folk = Townsfolk(town)
  run(edit folk, town, north_pool, 60)
  bathers = folk.people.filter(person => person.doing is :visiting(_))
  expect bathers.size >= 5 and folk.prints.size > 100
  expect bathers.all(person => town.buildings[north_pool].lot.has(cell_under(person.walker.at)))

  run(edit folk, town, none, 120)
  expect folk.people.all(person => person.doing == :at_home) and folk.prints.is_empty()
}

test "nobody walks through a house or a tree" (seed: u32) {
  set_time_limit(120s)
  town = Town(seed)
  floors = floors_with_warm(town, Int(seed) % 12)
  var folk = Townsfolk(town)
  for _ in 0..600 {
    folk.step(town, floors, 0.1)
    expect folk.people.all(person => town.ground_at(cell_under(person.walker.at)) != :blocked)
  }
}
