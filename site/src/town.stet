// The plan of a town, which a seed settles and nothing changes afterward.
import json { Json }
import random
import ./floors { Kind }
import ./grid { Cell, Lot, cell }

// The town is divided into square plots, with at most one large building in each.
const plot_size = 7

const tenants: List<(Kind, Text)> = [
  (:steam_room, "Vulcan's Steam Room"),
  (:steam_room, "The Sun Rotunda"),
  (:steam_room, "The Salamander"),
  (:warm_pool, "Neptune's Pool"),
  (:warm_pool, "The Nymphs' Pool"),
  (:warm_pool, "The Poets' Pool"),
  (:warm_pool, "The Sailors' Pool"),
  (:greenhouse, "The Lemon House"),
  (:greenhouse, "The Rose House"),
  (:greenhouse, "The Orange House"),
  (:greenhouse, "The Lily House"),
  (:greenhouse, "The Violet House"),
]

pub const building_count = tenants.size

// A tall town suits a phone.
pub type Shape = wide | tall
Shape is Json

// A town's number and its shape, which together settle its plan.
pub data TownId { seed: u32, shape: Shape }

pub data Building { name: Text, kind: Kind, lot: Lot }

// What stands on a cell. Pipes can go anywhere that isn't blocked.
pub type Ground = street | furnace | building(Size) | blocked

pub type Town {
  pub readonly seed: u32,
  pub readonly shape: Shape,
  pub readonly bounds: Lot,
  pub readonly furnace: Lot,
  pub readonly buildings: List<Building> = [],
  pub readonly houses: List<Lot> = [],
  pub readonly trees: List<Lot> = [],
  taken: Map<Cell, Ground> = Map(),
}
  // Each building that stands on a cell is in the list, and no sum on a lot can overflow.
  claim every _, ground in @taken {
    if ground is :building(index) { index < @buildings.size }
  }
  claim is_small(@bounds) and is_small(@furnace)
  claim every building in @buildings { is_small(building.lot) }

spec fn is_small(lot: Lot) -> Bool {
  0 <= lot.left <= 99 and 0 <= lot.top <= 99 and 0 <= lot.width <= 99 and 0 <= lot.height <= 99
}

pub fn Town.new(seed: u32, shape: Shape = :wide) -> Town {
  claim result.seed == seed and result.shape == shape

  (across, down) = if shape == :wide { (5, 3) } else { (3, 5) }
  bounds = Lot { left: 0, top: 0, width: across * plot_size + 1, height: down * plot_size + 1 }
  furnace = Lot { left: bounds.middle().x - 2, top: bounds.middle().y - 2, width: 4, height: 4 }
  var town = Town { seed, shape, bounds, furnace }, rng = random.new(seed)
  town.occupy(furnace, :furnace)

  var plots = Lot { left: 0, top: 0, width: across, height: down }.cells()
  plots.retain(plot => plot != cell(across / 2, down / 2))
  rng.shuffle(edit plots)
  prove every plot in plots { 0 <= plot.x < 5 and 0 <= plot.y < 5 }
  for index, (kind, name) in tenants {
    invariant town.buildings.size == index

    lot = place_in_plot(plots[index], kind, edit rng)
    town.buildings.push(Building { name, kind, lot })
    town.occupy(lot, :building(index))
  }

  town.houses = town.scatter([(3, 2), (2, 3), (2, 2)], 12, edit rng)
  town.trees = town.scatter([(1, 1)], 9, edit rng)
  town
}

pub fn Town.id(self) -> TownId { TownId { seed: @seed, shape: @shape } }

// A plot's first row and column are left clear, so a street runs between any two buildings.
fn place_in_plot(plot: Cell, kind: Kind, edit rng: random.Rng) -> Lot {
  (width, height) = match kind {
    :steam_room => (4, 4)
    :warm_pool => (5, 4)
    :greenhouse => (4, 3)
  }

  left = plot.x * plot_size + 1 + rng.below(plot_size - width)
  top = plot.y * plot_size + 1 + rng.below(plot_size - height)
  Lot { left, top, width, height }
}

// Places up to `count` obstacles. Each has street on all sides, so none can wall off a part of
// town.
fn Town.scatter(edit self, sizes: [(Int, Int)], count: Int, edit rng: random.Rng) -> List<Lot> {
  var placed = List<Lot>(), corners = @bounds.cells()
  rng.shuffle(edit corners)
  for corner in corners {
    if placed.size == count { break }
    (width, height) = sizes[placed.size % sizes.size]
    lot = Lot { left: corner.x, top: corner.y, width, height }
    if lot.with_margin().cells().all(at => @ground_at(at) == :street) {
      @occupy(lot, :blocked)
      placed.push(lot)
    }
  }

  placed
}

fn Town.occupy(edit self, lot: Lot, ground: Ground) {
  proved require if ground is :building(index) { index < @buildings.size }

  for at in lot.cells() { @taken[at] = ground }
}

pub fn Town.ground_at(self, at: Cell) -> Ground {
  claim never panics

  if @bounds.has(at) { @taken.get(at) else :street } else { :blocked }
}

pub fn Town.name_at(self, at: Cell) -> Text? {
  if @ground_at(at) is :building(index) { @buildings[index].name } else { none }
}

// Where pipes meet. All the pipes of a building or of the furnace meet in its middle, and a cell of
// street is a junction by itself.
pub fn Town.junction_of(self, at: Cell) -> Cell {
  claim never panics

  match @ground_at(at) {
    :furnace => @furnace.middle()
    :building(index) => @buildings[index].lot.middle()
    :street | :blocked => at
  }
}
