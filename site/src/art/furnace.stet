// The furnace: a round brick kiln in a paved yard, ringed by the cistern where parcels wait.
import math { tau }
import shading {
  Quad, Rgb, Rgba, Vec2, direction, floor, noise, rgb, saturate, sin, smoothstep, vec2,
}
import ../places { Footprint }
import ../world { World }
import ./light { Lamp, Light, shadow }
import ./shapes { box, repeat, speckle, upright_quad }

pub const cistern_radius: F32 = 1.42

// `blaze` runs from 0 to 1 with the fire's temperature.
pub data Furnace { ground: Footprint, blaze: F32 }

pub fn Furnace.of(world: World) -> Furnace {
  Furnace { ground: Footprint.of(world.town.furnace), blaze: F32(world.fire) / 100 }
}

pub fn Furnace.lamp(self, time: F32) -> Lamp {
  flicker = 0.8 + noise(vec2(time * 5, 0)) * 0.4
  Lamp {
    at: @ground.center,
    radius: 6,
    color: rgb(1.1, 0.4, 0.1) * (@blaze * flicker),
    thaw: 0.95 * @blaze,
  }
}

pub fn Furnace.quad(self) -> Quad { upright_quad(@ground.center, @ground.half + 0.6) }

pub fn Furnace.color_at(self, at: Vec2, light: Light) -> Rgba {
  (local, lit) = (at - @ground.center, light.at(at))
  (radius, yard) = (local.length(), box(local, @ground.half - 0.02, rounding: 0.3))
  log_end = vec2(repeat(local.x, 0.19), repeat(local.y, 0.19)).length()
  woodpile = max(max(log_end - 0.085, box(local, @ground.half - 0.1)), 2.02 - radius)

  var picture = shadow(box(local - vec2(0.1, 0.12), @ground.half), 0.2)
  picture =
    light.paint(picture, rgb(0.13, 0.11, 0.11) * (lit * (1 + smoothstep(-0.12, -0.08, yard))), yard)
  picture = light.paint(picture, rgb(0.55, 0.33, 0.14) * (lit * (1 - log_end * 7)), woodpile)
  picture = light.paint(picture, masonry(local, rgb(0.5, 0.44, 0.38), light) * lit, radius - 1.92)
  picture = light.paint(picture, cistern(local, light), radius - cistern_radius - 0.32)
  picture = light.paint(picture, masonry(local, rgb(0.4, 0.13, 0.07), light) * lit, radius - 1.12)
  light.paint(picture, @fire(local, light.time), radius - 0.72)
}

// Blocks that are laid in rings.
fn masonry(at: Vec2, color: Rgb, light: Light) -> Rgb {
  ring = floor(at.length() / 0.16)
  along = at.y.atan2(at.x + 0.00001) / tau * (ring * 3 + 1)
  joint = min(repeat(at.length(), 0.16).abs(), repeat(along, 1).abs() * 0.33) - 0.012
  color * ((0.75 + speckle(vec2(ring, floor(along))) * 0.45) * (1 - light.cover(joint) * 0.6))
}

fn cistern(at: Vec2, light: Light) -> Rgb {
  swirl = noise(at.rotate(direction(light.time * -0.25)) * 4)
  rgb(0.005, 0.025, 0.06)
    + rgb(0.1, 0.04, 0.015) * (swirl * swirl * smoothstep(1.7, 1.1, at.length()))
}

// Flames twist outward from a bed of coals.
fn Furnace.fire(self, at: Vec2, time: F32) -> Rgb {
  outward = at.normalize_or_zero().rotate(direction(at.length() * 1.2))
  tongues = noise(outward * 2.2 + vec2(at.length() * 2.5 - time * 1.9, time * 0.4))
  flame = saturate(@blaze * 0.75 + tongues * 0.6 - at.length() * 1.35)
  coals = smoothstep(0.5, 0.8, noise(at * 13)) * (0.7 + sin(time * 2 + at.x * 9) * 0.3)
  rgb(0.03, 0.005, 0.002)
    + rgb(0.7, 0.07, 0.005) * coals
    + rgb(4.5 * flame, 3 * flame * flame, 1.6 * flame.powi(4))
}
