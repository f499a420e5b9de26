// What's kept of a town between visits, and how a world is made from it again.
import json { Json }
import ./floors { Degrees }
import ./network { Network, Pipe, in_order }
import ./town { Shape, Town }
import ./world { World, lowest_fire }

// The pipes can be in any order.
pub data Keepsake { seed: u32, shape: Shape, pipes: List<Pipe>, fire: Degrees }
Keepsake is Json { is_saved = true }

pub fn Keepsake.of(world: World) -> Keepsake {
  Keepsake {
    seed: world.town.seed,
    shape: world.town.shape,
    pipes: world.works.network.pipes.keys(),
    fire: world.fire,
  }
}

pub fn Keepsake.text(self) -> Text {
  claim json.spells(result, self)

  json.encode(self)
}

// It's none if the text is damaged. Whether its pipes and its fire are possible is up to `open`.
pub fn Keepsake.read(text: Str) -> Keepsake? {
  claim result == json.try_decode<Keepsake>(text)

  json.try_decode<Keepsake>(text)
}

// It's none if no player could have left these pipes and this fire.
pub fn Keepsake.open(self) -> World? {
  // Nothing is patched up. What opens is just the town, the pipes and the fire that were kept.
  claim if result is some(world) {
    Keepsake.of(world) == Keepsake { ..self, pipes: in_order(@pipes) } and world.trial is none
  }

  town = Town(@seed, @shape)
  World.start(town, try @network_in(town), @fire)
}

// Whether it has just this world's town, pipes and fire. It's far quicker than `open`.
pub fn Keepsake.tells_of(self, world: World) -> Bool {
  @pipes.size == world.works.network.pipes.size
    and Keepsake { ..self, pipes: in_order(@pipes) } == Keepsake.of(world)
}

// It's none if no player could have left these pipes and this fire there.
pub fn Keepsake.network_in(self, town: Town) -> Network? {
  network = Network(town, @pipes)
  if network.pipes.keys() != in_order(@pipes) or @fire < lowest_fire { none } else { network }
}

// A town that opens is the one that was left, with the same pipes and the same fire.
pub proof fn reopens_as_it_was_left(left: World) {
  claim if Keepsake.read(Keepsake.of(left).text()) is some(kept) and kept.open() is some(world) {
    world.town.seed == left.town.seed
      and world.town.shape == left.town.shape
      and world.works.network.pipes.keys() == left.works.network.pipes.keys()
      and world.fire == left.fire
  }
}
