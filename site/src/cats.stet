// The town's cats, who know where heat is going to waste, and sleep on those pipes.
import random
import ./grid { Cell }
import ./network { Network, Pipe }
import ./places { center_of }
import ./town { Town }
import ./traces { Traces }
import ./walker { Walker }

const cat_count = 5
const speed: F32 = 1.5

// A pipe has to carry this many unused units a second to be worth lying on.
const cozy: F32 = 70

// `nap` is the seconds left before it thinks about moving.
pub data Cat { walker: Walker, bed: Cell, nap: F32 }

pub type Cats { pub readonly all: List<Cat>, rng: random.Rng }

pub fn Cats.new(town: Town) -> Cats {
  beds = hearthside(town)
  all = List.filled_by(cat_count, k => {
    bed = beds[k * beds.size / cat_count]
    Cat { walker: Walker(center_of(bed)), bed, nap: 13 + F32(k) * 2 }
  })

  Cats { all, rng: random.new(town.seed) }
}

fn hearthside(town: Town) -> List<Cell> {
  town.furnace.with_margin().cells().filter(at => not town.furnace.has(at))
}

pub fn Cats.step(edit self, town: Town, network: Network, traces: Traces, seconds: F32) {
  for index in 0..@all.size {
    edit cat = @all[index]
    cat.walker.advance(speed * seconds)
    if not cat.walker.is_walking() { cat.nap -= seconds }
    if cat.nap <= 0 { @settle(index, town, network, traces) }
  }
}

// A cat stays on a cozy pipe, or else finds a free one, or else goes back to the furnace.
fn Cats.settle(edit self, index: Size, town: Town, network: Network, traces: Traces) {
  @all[index].nap = 6 + F32(@rng.float()) * 10
  cozy_beds = network.pipes.filter_map(pipe => bed_on(pipe, town, traces))
  beds = if cozy_beds.is_empty() { hearthside(town) } else { cozy_beds }
  if beds.has(@all[index].bed) and @rng.chance(0.8) { return }

  free = beds.filter(bed => @all.all(cat => cat.bed != bed))
  bed = @rng.choice(free) else return
  @all[index].bed = bed
  @all[index].walker.travel(town, bed, center_of(bed))
}

fn bed_on(pipe: Pipe, town: Town, traces: Traces) -> Cell? {
  if traces.of(pipe).unused >= cozy and town.ground_at(pipe.to) == :street { pipe.to } else { none }
}
