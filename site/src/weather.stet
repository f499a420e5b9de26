// The time of day and the snow, which follow from the clock unless the player holds them steady.
import math { tau }
import shading { cos, smoothstep }
import ./waterworks { Cold, ticks_per_second }

const day_seconds = 200.0

// A new town has been running for this long, so that there's something to see at once.
pub const head_start_seconds = 12

// The clock starts at sunset, once the head start is over.
const first_hour = 0.25

// A steady weather is the one that comes at `steady_seconds`, once the head start is over.
pub table WeatherChoice | label: Str    | steady_seconds: F64? {
  as_it_comes           | "As it comes" | none
  noon                  | "Noon"        | 150.0
  night                 | "Night"       | 50.0
  blizzard              | "Blizzard"    | 250.0
}

// `night` and `storm` run from 0 to 1. `twilight` is 1 at sunrise and sunset.
pub data Weather {
  day: Int,
  night: F32,
  twilight: F32,
  storm: F32,
  choice: WeatherChoice = :as_it_comes,
}

pub fn Weather.at(seconds: F64) -> Weather {
  // A whole number of days is a noon.
  days = seconds / day_seconds + first_hour
  sun = cos(F32((days - days.floor()) * tau))

  // Every third night brings a blizzard, beginning with the second.
  from_blizzard = F32((days / 3 - (days / 3).floor()) * 3 - 1.5).abs()
  Weather {
    day: (days + 0.25).to_int_clamped() + 1,
    night: smoothstep(0.35, -0.45, sun),
    twilight: smoothstep(0.6, 0.05, sun.abs()),
    storm: smoothstep(0.26, 0.16, from_blizzard),
  }
}

pub fn Weather.at_tick(tick: Int) -> Weather {
  Weather.at(F64(tick) / ticks_per_second - head_start_seconds)
}

pub fn Weather.chosen(choice: WeatherChoice, tick: Int) -> Weather {
  seconds = choice.steady_seconds else return Weather.at_tick(tick)
  Weather { ..Weather.at(seconds), choice }
}

// A steady weather is the same at every tick, and going back to the clock finds it where it would
// have been.
pub proof fn only_the_clocks_weather_passes(choice: WeatherChoice, tick: Int, other: Int) {
  spec weather = Weather.chosen(choice, tick)
  claim if choice == :as_it_comes {
    identical(weather, Weather.at_tick(tick))
  } else {
    identical(weather, Weather.chosen(choice, other))
  }
}

pub fn Weather.cold(self) -> Cold { (85 + @night * 30 + @storm * 50).to_int_clamped(0, 200) }

pub fn Weather.describe(self) -> Text {
  if @choice != :as_it_comes { return "Steady {@choice.name}" }
  if @storm > 0.3 { return "Blizzard on night {@day}" }
  if @twilight > 0.8 { return "Twilight, day {@day}" }
  if @night > 0.5 { "Night {@day}" } else { "Day {@day}" }
}

expect Weather.at(0).describe() == "Twilight, day 1"
expect Weather.at(50).describe() == "Night 1" and Weather.at(50).cold() == 115
expect Weather.at(150).describe() == "Day 2" and Weather.at(150).cold() == 85
expect Weather.at(250).describe() == "Blizzard on night 2" and Weather.at(250).cold() == 165
expect Weather.at(450).describe() == "Night 3"
expect Weather.at(850).describe() == "Blizzard on night 5"
