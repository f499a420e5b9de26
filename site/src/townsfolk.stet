// The people of the town, who stay at home until somewhere is warm enough to visit.
import math { tau }
import random
import shading { Vec2, direction, vec2 }
import ./floors { Floor }
import ./grid { Cell, Lot, cell }
import ./places { Footprint, cell_under, center_of }
import ./town { Building, Town }
import ./walker { Walker }

const population = 44
const walking_speed: F32 = 1.05
const indoor_speed: F32 = 0.3
const stride: F32 = 0.27
pub const seconds_to_fill_a_print: F32 = 25

pub type Doing = at_home | going_to(Size) | visiting(Size) | going_home

// `patience` is how many seconds are left at home or on a visit. `glow` is the warmth that someone
// carries home, from 0 to 1.
pub data Person {
  home: Cell,
  walker: Walker,
  doing: Doing = :at_home,
  patience: F32,
  glow: F32 = 0,
}

pub data Print { at: Vec2, age: F32 = 0 }

pub type Townsfolk {
  pub readonly people: List<Person>,
  pub readonly prints: List<Print> = [],
  rng: random.Rng,
}

pub fn Townsfolk.new(town: Town) -> Townsfolk {
  people = List.filled_by(population, k => {
    home = doorstep(town.houses[k % town.houses.size])
    Person { home, walker: Walker(center_of(home)), patience: F32(k) * 0.3 }
  })

  Townsfolk { people, rng: random.new(town.seed) }
}

// Every door faces south.
fn doorstep(lot: Lot) -> Cell { cell(lot.middle().x, lot.top + lot.height) }

pub fn Townsfolk.step(edit self, town: Town, floors: [Floor], seconds: F32) {
  for edit print in @prints { print.age += seconds }
  @prints.retain(print => print.age < seconds_to_fill_a_print)

  for edit person in @people {
    person.decide(town, floors, seconds, edit @rng)
    if person.walk(town, seconds) is some(print) { @prints.push(print) }
  }
}

fn Person.decide(edit self, town: Town, floors: [Floor], seconds: F32, edit rng: random.Rng) {
  @patience -= seconds
  match @doing {
    :at_home => if @patience <= 0 { @go_out(town, floors, edit rng) }
    :going_to(index) => if not @walker.is_walking() {
      (@doing, @patience) = (:visiting(index), 20 + F32(rng.float()) * 30)
    }
    :visiting(index) => {
      building = town.buildings[index]
      @glow = min(@glow + seconds / 8, 1)
      if @patience <= 0 or floors[index].degrees() < building.kind.need - 4 {
        @doing = :going_home
        @walker.travel(town, @home, center_of(@home) - vec2(0, 0.45))
      } else if not @walker.is_walking() and rng.chance(F64(seconds) / 6) {
        @walker.stroll(spot_in(building, edit rng))
      }
    }
    :going_home => {
      @glow = max(@glow - seconds / 25, 0)
      if not @walker.is_walking() {
        (@doing, @patience, @glow) = (:at_home, 4 + F32(rng.float()) * 16, 0)
      }
    }
  }
}

// People prefer what's near, and go out more often when more is open.
fn Person.go_out(edit self, town: Town, floors: [Floor], edit rng: random.Rng) {
  @patience = 2 + F32(rng.float()) * 3
  index = rng.below(floors.size)
  building = town.buildings[index]
  if not floors[index].is_warm() or rng.below(45) < @home.steps_to(building.lot.middle()) { return }

  @doing = :going_to(index)
  spot = spot_in(building, edit rng)
  @walker.travel(town, cell_under(spot), spot)
}

// Bathers sit around the edge of a steam room, and go anywhere in a pool or a greenhouse.
fn spot_in(building: Building, edit rng: random.Rng) -> Vec2 {
  ground = Footprint.of(building.lot)
  (across, down) = rng.float32_pair()
  offset = match building.kind {
    :steam_room => direction(across * tau) * 1.3
    :warm_pool => vec2(across * 2 - 1, down * 2 - 1) * (ground.half - 1)
    :greenhouse => vec2(across * 2.6 - 1.3, down * 0.6 - 0.2)
  }

  ground.center + offset - vec2(0, 0.1)
}

// Returns the footprint that this leaves in the snow, if any.
fn Person.walk(edit self, town: Town, seconds: F32) -> Print? {
  before = (@walker.walked / stride).floor()
  @walker.advance(seconds * (if @doing is :visiting(_) { indoor_speed } else { walking_speed }))
  steps = (@walker.walked / stride).floor()
  if steps == before or town.ground_at(cell_under(@walker.at)) != :street { return none }

  left_or_right = shading.modulo(steps, 2) - 0.5
  Print { at: @walker.at + @walker.heading.perpendicular() * (left_or_right * 0.11) }
}
