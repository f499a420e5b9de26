test "every third night brings a blizzard, and no other time does, even years from now" {
  first = each(1, 30_000_000)
  for night in first..first + 30 {
    midnight = F64(night - 1) * 200 + 50
    expect Weather.at(midnight).cold() == (if night % 3 == 2 { 165 } else { 115 })
    expect Weather.at(midnight).describe().starts_with("Blizzard") == (night % 3 == 2)
    expect Weather.at(midnight).day == night and Weather.at(midnight + 100).cold() == 85
  }
}

test "a steady weather has one moment's cold, light and snow, whatever the clock says" (tick: u32) {
  (choice, reading, cold, night, storm) = each(
    (WeatherChoice.noon, "Steady noon", 85, F32(0), F32(0)),
    (:night, "Steady night", 115, 1, 0),
    (:blizzard, "Steady blizzard", 165, 1, 1),
  )

  weather = Weather.chosen(choice, tick)
  expect weather.describe() == reading and weather.cold() == cold
  expect (weather.night, weather.twilight, weather.storm) == (night, 0, storm)
}
