// What it means for a result to be true. It's only for claims, which replay the town from its first
// tick, so nothing here can depend on the pace, the frames or what was played before.
import ./floors { Degrees }
import ./network { Network, Pipe }
import ./score { Score }
import ./town { Town }
import ./waterworks { Waterworks }
import ./weather { Weather }

pub data Replay { town: Town, pipes: List<Pipe>, fire: Degrees }

// The waterworks after this many ticks. It's only none if some tick would panic.
pub spec fn Replay.works_at(self, tick: Int) -> Waterworks? {
  if tick <= 0 { return unlit(@town, @pipes) }
  works = try @works_at(tick - 1)
  if identical(works.network.town, @town) { ticked(works, @town, @fire) } else { none }
}

// Whether a floor is warm at each tick of the blizzard, up to this one.
pub spec fn Replay.holds(self, building: Size, until: Int) -> Bool {
  every tick in 13_036..=until {
    @works_at(tick) is some(works)
      and building < works.ledger.floors.size
      and works.ledger.floors[building].is_warm()
  }
}

pub spec fn Replay.gives(self, score: Score) -> Bool {
  score.floors == range_list(0, @town.buildings.size).count(b => b >= 0 and @holds(b, 18_404))
    and score.fire == @fire
    and score.added == @works_at(18_404)?.ledger.added
}

// The same pipes give the same result, however they came to be there.
pub proof fn same_pipes_agree(
  town: Town,
  fire: Degrees,
  one: Network,
  other: Network,
  score: Score,
) {
  require one.pipes == other.pipes
  claim (Replay { town, pipes: one.pipes.keys(), fire }).gives(score)
    == (Replay { town, pipes: other.pipes.keys(), fire }).gives(score)

  network.same_pipes_same_list(one, other)
}

fn unlit(town: Town, pipes: [Pipe]) -> Waterworks? {
  var works = Waterworks(town)
  works.relay(Network(town, pipes))
  works
}

fn ticked(was: Waterworks, town: Town, fire: Degrees) -> Waterworks? {
  proved require identical(was.network.town, town)

  var works = copy was
  _ = works.tick(town, fire, Weather.at_tick(works.ticks).cold())
  works
}
