import ./grid { cell }

test "a trace settles on the flow, and counts only returning water as unused" {
  (supply, drain) =
    (Pipe { from: cell(0, 0), to: cell(1, 0) }, Pipe { from: cell(1, 0), to: cell(2, 0) })
  var traces = Traces()
  for tick in 0..60 * ticks_per_second {
    if tick % 12 == 0 {
      traces.follow([:entered(supply, 90, false), :entered(drain, 30, true), :came_home(30)])
    } else {
      traces.follow([])
    }
  }

  expect (traces.of(supply).flow - 5).abs() < 0.3 and (traces.of(supply).degrees - 90).abs() < 0.1
  expect traces.of(supply).unused == 0 and (traces.of(drain).unused - 150).abs() < 8
  expect traces.returning() is some(degrees) and (degrees - 30).abs() < 0.1

  traces.keep(Set.of([supply]))
  expect traces.of(drain) == Trace {} and traces.of(supply).flow > 4
}
