// The potted plants in the greenhouses, which leaf and then flower as the warmth lasts.
import math { tau }
import shading { Quad, Rgb, Rgba, Vec2, direction, mix, rgb, sin, smoothstep, vec2 }
import ../world { World }
import ./baths
import ./light { Light, shadow }
import ./shapes { box, line, speckle }

const sprigs = 9

// `at` is the foot of its pot, and `growth` runs from 0 to 1.
pub data Plant { at: Vec2, growth: F32, blossom: Rgb }

// Four stand along the north wall of each greenhouse, and one in each of the other corners.
const pots: [(F32, F32); _] = [
  (-1.5, -0.8), (-0.5, -0.85), (0.5, -0.85), (1.5, -0.8), (-1.55, 0.9), (1.55, 0.9),
]

pub fn all(world: World) -> List<Plant> {
  var plants = List<Plant>()
  for index, bath in baths.all(world) {
    if bath.kind != :greenhouse { continue }
    for (x, y) in pots {
      plants.push(Plant {
        at: bath.ground.center + vec2(x, y),
        growth: world.growth[index],
        blossom: bath.accent,
      })
    }
  }

  plants
}

pub fn Plant.quad(self) -> Quad { Quad.square(@at - vec2(0, 0.45), 0.6) }

pub fn Plant.color_at(self, at: Vec2, light: Light) -> Rgba {
  (local, lit) = (at - @at, light.at(at) * 0.7 + 0.12 + @growth * 0.25)
  crown = vec2(sin(light.time * 0.8 + @at.x * 3) * 0.015, mix(-0.4, -0.55, @growth))
  var twigs = line(local, vec2(0, -0.1), crown) - 0.02, leaves: F32 = 1, flowers: F32 = 1
  for k in 0..sprigs {
    chance = speckle(@at + F32(k))
    tip = crown
      + direction(F32(k) * 0.382 * tau + @at.x) * ((0.08 + F32(k) * 0.024) * mix(0.7, 1.1, @growth))
    twigs = min(twigs, line(local, crown + vec2(0, 0.14), tip) - 0.009)
    leaves = min(
      leaves,
      (local - tip).length() + 0.02 - smoothstep(0, 0.6, @growth - chance * 0.15) * 0.17,
    )
    flowers = min(
      flowers,
      (local - tip * 1.02).length() + 0.02 - smoothstep(0.55, 0.8, @growth - chance * 0.2) * 0.075,
    )
  }

  foliage = rgb(0.1, 0.4, 0.05) * (0.55 - leaves * 5 - (local.y - crown.y) * 1.2)
  pot = box(local + vec2(0, 0.08), vec2(0.09 - local.y * 0.25, 0.09))
  var picture = shadow(min(leaves, pot) - 0.03, 0.06)
  picture = light.paint(picture, rgb(0.7, 0.24, 0.1) * (lit * (1 - local.x * 3)), pot)
  picture = light.paint(picture, rgb(0.12, 0.07, 0.04) * lit, twigs)
  picture = light.paint(picture, foliage * lit, leaves)
  light.paint(picture, @blossom * (lit + 0.6), flowers)
}
