import ./floors { Degrees }
import ./helpers/inputs { Asks, Fire }
import ./helpers/towns { asked_town, improved_town, keepers_town, north_circuit, verdict_on }
import ./network { Network }
import ./town { Shape }
import ./world { World }

fn record(floors: Int, fire: Degrees, added: Int, seed: u32 = 1, shape: Shape = :wide) -> Record {
  Record { town: Keepsake { seed, shape, pipes: [], fire }, floors, added, edition: trial.edition }
}

test "more floors is better, then a lower fire, then less heat, and no floors is no best" {
  var records = Records()
  expect not records.offer(record(0, 30, 0)) and records.bests.is_empty()
  expect records.offer(record(11, 90, 91_630)) and not records.offer(record(11, 90, 91_630))
  expect records.offer(record(12, 100, 94_853)) and records.offer(record(12, 91, 92_252))
  expect not records.offer(record(6, 70, 74_086)) and not records.offer(record(12, 92, 50_000))
  expect records.offer(record(12, 91, 91_779)) and records.offer(record(12, 88, 99_999))
  expect records.in_order() == [record(12, 88, 99_999)]
}

test "an exact tie keeps the older pipes" {
  older = record(3, 90, 40_000)
  var records = Records()
  records.offer(older)
  expect not records.offer(Record { ..older, town: Keepsake.of(World(1)) })
  expect records.in_order() == [older]
}

test "each town and shape has its own best, and they're listed by number, wide before tall" {
  listed = [
    record(1, 90, 900),
    record(5, 90, 900, shape: :tall),
    record(4, 90, 900, seed: 2, shape: :tall),
    record(3, 90, 900, seed: 10),
  ]

  var records = Records()
  for index in [3, 1, 2, 0] { expect records.offer(listed[index]) }
  expect records.in_order() == listed.list()
}

test "a record that's been written down opens its town, where a trial gives the same result" {
  verdict = verdict_on(improved_town(88))
  kept = Record.read(Record.of(verdict).text()) else panic("it was refused")
  again = verdict_on(kept.town.open() else panic("it was refused"))
  expect again == verdict and kept.score() == Score { floors: 12, fire: 88, added: 90_792 }
}

// The north pool's circuit in the first town, as the first version to keep records wrote it.
fn north_text(floors: Str = "1", added: Str = "20000", fire: Degrees = 77) -> Text {
  pipes = Network(Town(1)).with_path(Town(1), north_circuit()).pipes.keys()
  town = Keepsake { seed: 1, shape: :wide, pipes, fire }.text()
  "\{\"town\":{town},\"floors\":{floors},\"added\":{added}}"
}

test "possible figures are trusted" {
  // The pool needs 38 × 32 units, and the pump beats 2,044 times.
  added = each(1_216, 20_000, 2_044 * 77)
  expect Record.read(north_text(added: "{added}"))?.score() == Score { floors: 1, fire: 77, added }
}

test "a record of the first edition is out of date until it's been tried again" {
  old_best = Record.read(north_text()) else panic("it was refused")
  now = old_best.tried_again()
  expect not old_best.is_current() and Record.read(now.text())?.is_current() == true
  expect now.score() == verdict_on(old_best.town.open() else panic("it was refused")).score
}

test "damaged text, impossible pipes and impossible figures are refused" {
  good = north_text()
  expect Record.read(
    each(
      Text(""),
      "null",
      good.first_bytes(good.size - 1),
      good.replace("wide", "tall"),
      good.replace(`{"from":{"x":16,"y":9},"to":{"x":16,"y":8}},`, ""),
      north_text(fire: 37),
      north_text(floors: "0"),
      north_text(floors: "-1"),
      north_text(floors: "2"),
      north_text(floors: "1.5"),
      north_text(floors: "9223372036854775807"),
      north_text(added: "-20000"),
      north_text(added: "1215"),
      north_text(added: "{2_044 * 77 + 1}"),
      Record { town: Keepsake.of(keepers_town(29)), floors: 1, added: 20_000 }.text(),
      Record { town: Keepsake.of(keepers_town(100)), floors: 13, added: 94_955 }.text(),
    )
  ) is none
}

test "no best that a trial sets is ever taken for impossible" (
  seed: u32,
  shape: Shape,
  asks: Asks,
  fire: Fire,
) {
  set_time_limit(20m)
  var world = asked_town(asks, seed, shape)
  world.stoke(fire)
  best = Record.of(verdict_on(world))
  expect Record.read(best.text()) == if best.floors > 0 { some(best) } else { none }
}
