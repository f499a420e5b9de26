// The keeper's mark, which is the result that a player tries to beat.
import json { Json }
import ./keeper
import ./network { Network, Pipe }
import ./replay { Replay }
import ./score { Score }
import ./town { Town, building_count }
import ./trial { edition }
import ./world { lowest_fire }

// It takes seconds. Every fire is tried, since a hotter one may hold fewer floors.
pub fn work_out(town: Town) -> Score { mark_of(town, keeper.all_circuits(town)) }

fn mark_of(town: Town, keepers: Network) -> Score {
  // Those pipes never earn a laurel, whoever laid them and in whatever order.
  claim every laid: Network {
    every score: Score {
      replay = Replay { town, pipes: laid.pipes.keys(), fire: score.fire }
      if laid.pipes == keepers.pipes and score.fire >= 30 and replay.gives(score) {
        not score.earns_laurel(result)
      }
    }
  } by {
    if laid.pipes == keepers.pipes { network.same_pipes_same_list(laid, keepers) }
  }

  best_of(town, keepers.pipes.keys())
}

fn best_of(town: Town, pipes: List<Pipe>) -> Score {
  // These pipes give it at some fire, and nothing better at any other.
  claim result.fire >= 30 and (Replay { town, pipes, fire: result.fire }).gives(result)
  claim every score: Score {
    if score.fire >= 30 and (Replay { town, pipes, fire: score.fire }).gives(score) {
      not score.beats(result)
    }
  }

  var best = trial.run_unseen(town, pipes, lowest_fire).score
  for fire in lowest_fire + 1..=100 {
    invariant every tried: Score {
      if 30 <= tried.fire < fire and (Replay { town, pipes, fire: tried.fire }).gives(tried) {
        not tried.beats(best)
      }
    }

    score = trial.run_unseen(town, pipes, fire).score
    if score.beats(best) { best = score }
  }

  best
}

data KeptMark { edition: Int, score: Score }
KeptMark is Json { is_saved = true }

pub fn text_of(score: Score) -> Text { json.encode(KeptMark { edition, score }) }

// It's none if the text is damaged or of another edition, or isn't a mark that a town could have.
pub fn read(text: Str) -> Score? {
  kept = try json.try_decode<KeptMark>(text)
  Score { floors, fire, added } = kept.score
  is_possible = 1 <= floors <= building_count and fire >= lowest_fire and added > 0
  if kept.edition == edition and is_possible { kept.score } else { none }
}
