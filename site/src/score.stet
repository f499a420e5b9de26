// The result of a trial, and which of two is the better.
import json { Json }
import ./floors { Degrees }

// `floors` is how many held, and `added` is the heat added by the blizzard's last tick.
pub data Score { floors: Int, fire: Degrees, added: Int }
Score is Json

// More floors is better, then a lower fire, then less heat.
pub fn Score.beats(self, other: Score) -> Bool {
  claim result
    == (@floors > other.floors
      or (@floors == other.floors
        and (@fire < other.fire or (@fire == other.fire and @added < other.added))))

  (other.floors, @fire, @added) < (@floors, other.fire, other.added)
}

pub fn Score.earns_laurel(self, mark: Score) -> Bool {
  claim result == (@floors > mark.floors or (@floors == mark.floors and @fire < mark.fire))

  // No laurel goes to a result that the keeper's is as good as.
  claim if result { @beats(mark) }

  (mark.floors, @fire) < (@floors, mark.fire)
}

pub fn Score.describe(self) -> Text { "{@floors.with_noun("floor", "floors")} at {@fire}°" }

const sample = Score { floors: 11, fire: 90, added: 500 }

expect Score { floors: 12, fire: 100, added: 900 }.beats(sample)
expect Score { floors: 11, fire: 89, added: 900 }.beats(sample)
expect Score { ..sample, added: 499 }.beats(sample) and not sample.beats(sample)
expect Score { floors: 12, fire: 100, added: 900 }.earns_laurel(sample)
expect Score { floors: 11, fire: 89, added: 900 }.earns_laurel(sample)
expect not Score { ..sample, added: 499 }.earns_laurel(sample)
expect not Score { floors: 10, fire: 30, added: 1 }.earns_laurel(sample)
expect Score { ..sample, floors: 1 }.describe() == "1 floor at 90°"
