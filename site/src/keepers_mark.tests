import ./helpers/storing { mark_text }
import ./helpers/towns { keepers_town, verdict_on }
import ./town { Shape }

test "the keeper's mark is the best that the keeper's pipes do at any fire" {
  set_time_limit(6m)
  marks: List<(u32, Shape, Text)> = [
    (1, :wide, "12 floors at 91°"),
    (1, :tall, "12 floors at 86°"),
    (3, :tall, "11 floors at 90°"),
    (2, :wide, "11 floors at 88°"),
  ]

  (seed, shape, expected) = marks[each(0..4)]
  mark = work_out(Town(seed, shape))
  expect mark.describe() == expected

  // A player who asks the keeper gets just that.
  expect verdict_on(keepers_town(mark.fire, seed, shape)).score == mark
}

test "the third tall town's keeper holds fewer floors at 100° than at the mark's 90°" {
  expect verdict_on(keepers_town(100, 3, :tall)).score.floors == 10
  expect verdict_on(keepers_town(90, 3, :tall)).score
    == Score { floors: 11, fire: 90, added: 91_891 }
}

test "the mark is worked out on the pipes that asking the keeper lays" (seed: u32, shape: Shape) {
  set_time_limit(120s)
  expect keeper.all_circuits(Town(seed, shape)).pipes.keys()
    == keepers_town(90, seed, shape).works.network.pipes.keys()
}

test "a kept mark is read back unless it's damaged or impossible" {
  good = mark_text(12, 91, 92_090)
  expect read(good) == Score { floors: 12, fire: 91, added: 92_090 }
  (was, now) = each((":12", ":13"), (":12", ":0"), (":91", ":29"), (":92", ":-92"), ("}", ""))
  expect read(good.replace(was, now)) is none
}

test "a mark of another edition isn't read, and nor is one from before there were editions" {
  first = Text(`{"floors":12,"fire":91,"added":92252}`)
  expect read(each(first, mark_text(12, 91, 92_252, edition: edition + 1))) is none
}
