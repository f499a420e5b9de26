// The snow, the paving that shows where it has thawed, and the wall around the town.
import shading { Rgb, Vec2, floor, fract, noise, rgb, saturate, sin, smoothstep, step, vec2 }
import ../places { Footprint }
import ./light { Light, snow }
import ./shapes { box, repeat, speckle }

pub fn color_at(at: Vec2, town: Footprint, light: Light) -> Rgb {
  grain = noise(at * 3.1) * 0.6 + noise(at * 9.7) * 0.4
  thaw = light.lamps_at(at).a - grain * 0.3 - light.storm * 0.2
  bare = smoothstep(0.3, 0.33, thaw)
  slush = smoothstep(0.15, 0.32, thaw) * 0.16
  surface = (drifts(at, light) * (1 - slush)).mix(thawed(at, thaw, grain, light), bare)
  walled(surface, at - town.center, town.half + 0.3, grain, light) * light.at(at)
}

// Low drifts, which are lit from the northwest, and a few crystals that glint.
fn drifts(at: Vec2, light: Light) -> Rgb {
  slope = depth(at) - depth(at - vec2(0.12, 0.16))
  crystal = (at * 14).map(floor)
  glint = smoothstep(0.992, 1, speckle(crystal))
    * smoothstep(0.4, 0.1, (at * 14 - crystal - 0.5).length())
    * saturate(sin(light.time * 1.3 + crystal.x + crystal.y * 2))
  snow * (0.93 + glint * 1.5 * light.detail(0.1)) + rgb(0.75, 0.62, 0.4) * slope
}

fn depth(at: Vec2) -> F32 {
  noise(vec2(at.x * 0.3 + at.y * 0.15, at.y * 0.55)) + noise(vec2(at.x * 0.9, at.y * 1.9)) * 0.22
}

// Grass and crocuses come up at the edge of the thaw, and cobbles show where it's warmest.
fn thawed(at: Vec2, thaw: F32, grain: F32, light: Light) -> Rgb {
  patch = (at * 5).map(floor)
  crocus = (at - (patch + 0.3 + speckle(patch + 9) * 0.4) / 5).length() - 0.045
  petals = rgb(0.55, 0.3, 0.95).mix(rgb(1, 0.8, 0.1), step(0.95, speckle(patch)))
  grass = rgb(0.05, 0.13, 0.05).mix(rgb(0.15, 0.28, 0.07), noise(at * vec2(16, 7)))
  lawn = grass.mix(petals, light.cover(crocus) * step(0.86, speckle(patch)))
  lawn.mix(paving(at, grain, light), smoothstep(0.47, 0.53, thaw))
}

// Wet cobbles in staggered rows, with moss between them.
fn paving(at: Vec2, grain: F32, light: Light) -> Rgb {
  row = floor(at.y * 4.5)
  along = at.x * 3.4 + speckle(vec2(row, 1))
  edge = box(vec2(fract(along), fract(at.y * 4.5)) - 0.5, vec2(0.45, 0.43), rounding: 0.28)
  stone = rgb(0.13, 0.115, 0.12).mix(rgb(0.21, 0.17, 0.15), speckle(vec2(floor(along), row)))
  moss = rgb(0.05, 0.06, 0.05).mix(rgb(0.06, 0.11, 0.04), smoothstep(0.4, 0.6, grain))
  moss.mix(stone * (0.9 - edge * 0.6), light.cover(edge / 4))
}

// The wall has snow on top, and shows its stones on the side that faces south.
fn walled(ground: Rgb, at: Vec2, half: Vec2, grain: F32, light: Light) -> Rgb {
  top = box(at + vec2(0, 0.1), half, rounding: 0.6).abs() - 0.09 - grain * 0.05
  side = box(at - vec2(0.02, 0.06), half, rounding: 0.6).abs() - 0.13
  stones = rgb(0.26, 0.23, 0.24) * (0.6 + smoothstep(0, 0.05, repeat(at.x, 0.4).abs()) * 0.5)
  shaded = ground * (1 - smoothstep(0.25, -0.05, side) * 0.3)
  shaded.mix(stones, light.cover(side)).mix(snow * 1.05, light.cover(top))
}
