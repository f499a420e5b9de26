// The three kinds of floor, and how much heat each one takes from the water.
//
// Heat comes in whole units. One unit warms a parcel of water by one degree, and a floor is
// heavier, so it takes `mass` units for each degree. Nothing is ever colder than the snow, at 0
// degrees.

pub const mass = 32

// The most that a parcel gives to a floor in one visit. It's why hot water has some left for the
// next building.
pub const portion = 24

// A floor takes heat until it's this many degrees above what it needs, which tides it over until
// the next parcel comes.
const headroom = 8

pub type Degrees = Int where 0 <= it <= 100

// `need` is the temperature at which the building opens. The higher it is, the more demanding the
// building. `draft` is how fast it lets heat go, which is slowest under stone and fastest under
// glass.
pub table Kind | title: Str   | need: Degrees | draft: Int {
  steam_room   | "Steam room" | 65            | 9
  warm_pool    | "Warm pool"  | 38            | 14
  greenhouse   | "Greenhouse" | 20            | 19
}

pub fn Kind.capacity(self) -> Int {
  // The claims in this file spell out README.md's numbers, so that they don't follow a constant.
  claim result == (@need + 8) * 32

  (@need + headroom) * mass
}

// No floor is ever scalding, or colder than the snow.
pub data Floor { kind: Kind, heat: Int = 0 } where 0 <= heat <= (kind.need + headroom) * mass

pub fn Floor.degrees(self) -> Int { @heat / mass }

pub fn Floor.is_warm(self) -> Bool {
  claim result == (@heat >= @kind.need * 32)

  @degrees() >= @kind.need
}

// How many more units the floor would take.
pub fn Floor.room(self) -> Int { @kind.capacity() - @heat }

// How many units a parcel at this temperature gives when it passes under the floor.
pub fn Floor.gift_from(self, water: Degrees) -> Int {
  claim 0 <= result <= min(24, water) and @heat + result <= @kind.capacity()

  // Heat only runs downhill: the water that leaves is still at least as hot as the floor.
  claim result == 0 or (water - result) * 32 >= @heat + result

  // The floor takes all that it can. One more unit would be more than a portion, or overfill it, or
  // leave it hotter than the water.
  claim result == 24
    or @heat + result == @kind.capacity()
    or (water - result - 1) * 32 < @heat + result + 1

  // A floor that has room takes something from any water that's two degrees hotter.
  claim if @room() > 0 and (water - 2) * 32 >= @heat { result > 0 }

  until_level = max(water * mass - @heat, 0) / (mass + 1)
  min(min(portion, until_level), @room())
}

expect Floor { kind: :steam_room }.gift_from(95) == 24
expect Floor { kind: :steam_room, heat: 60 * mass }.gift_from(70) == 9
expect Floor { kind: :steam_room, heat: 60 * mass }.gift_from(60) == 0
expect Floor { kind: :steam_room, heat: 60 * mass }.gift_from(40) == 0
expect Floor { kind: :greenhouse, heat: 28 * mass - 5 }.gift_from(95) == 5
expect Floor { kind: :warm_pool, heat: 38 * mass }.is_warm()
expect not Floor { kind: :warm_pool, heat: 38 * mass - 1 }.is_warm()
