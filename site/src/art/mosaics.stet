// The patterns on the floors. Each is worked out at the center of a tile, so a tile is one color.
import math { pi, tau }
import shading { Rgb, Vec2, cos, direction, floor, fract, modulo, rgb, sin, smoothstep, vec2 }
import ./shapes { box, oval, repeat, speckle }

const tile_size: F32 = 0.095

const ivory = rgb(0.85, 0.74, 0.55)
const gold = rgb(0.95, 0.55, 0.08)
const terracotta = rgb(0.72, 0.17, 0.04)
const wine = rgb(0.26, 0.02, 0.03)
const lapis = rgb(0.02, 0.09, 0.36)
const turquoise = rgb(0.04, 0.5, 0.55)
const leaf_green = rgb(0.13, 0.42, 0.08)
const pine_green = rgb(0.02, 0.13, 0.06)

// The tile that a place is on. `edge` is the distance to its outline, and is negative inside.
pub data Tile { center: Vec2, edge: F32, color: Rgb }

// Tiles in rows, each cut a little differently.
fn square_tile(at: Vec2) -> (Vec2, F32) {
  center = ((at / tile_size).map(floor) + 0.5) * tile_size
  skewed = (at - center).rotate(direction((speckle(center) - 0.5) * 0.2))
  (center, box(skewed, vec2(0.44, 0.44) * tile_size, rounding: 0.015))
}

// Tiles in rings around the origin. Each ring has a multiple of twelve, so a pattern can repeat.
fn ring_tile(at: Vec2) -> (Vec2, F32) {
  radius = (floor(at.length() / tile_size) + 0.5) * tile_size
  wedge = tau / max(floor(radius * tau / tile_size / 12 + 0.5) * 12, 3)
  angle = at.y.atan2(at.x + 0.00001)
  middle = (floor(angle / wedge) + 0.5) * wedge
  offset = vec2(at.length() - radius, (angle - middle) * radius)
  (
    direction(middle) * radius,
    box(offset, vec2(tile_size, wedge * radius) / 2 - 0.006, rounding: 0.015),
  )
}

// A sun with flaming rays, in a plaited ring, on a checkered ground. `whim` varies the design.
pub fn steam_room(at: Vec2, whim: F32) -> Tile {
  if at.length() > 16 * tile_size {
    (center, edge) = square_tile(at)
    checker = modulo(floor(center.x / (2 * tile_size)) + floor(center.y / (2 * tile_size)), 2)
    return Tile { center, edge, color: wine.mix(ivory * 0.7, checker) }
  }

  (center, edge) = ring_tile(at)
  Tile { center, edge, color: sun(center.length() / tile_size, center.y.atan2(center.x), whim) }
}

// `ring` counts tiles from the middle.
fn sun(ring: F32, angle: F32, whim: F32) -> Rgb {
  if ring > 15 or 11 < ring < 12 { return gold }
  if ring > 12 {
    return if (ring - 13.5 - sin(angle * 12) * 1.2).abs() < 0.75 { ivory } else { lapis }
  }

  if ring < 2 { return ivory * 1.2 }
  if ring < 3 { return gold }
  if ring < 4 { return terracotta }

  rays = 6 + floor(whim * 3) * 2
  reach = 12 - repeat(angle + (whim - 0.5) * ring * 0.2, tau / rays).abs() * rays / pi * 10
  if ring < reach - 2.5 { gold } else if ring < reach { terracotta } else { wine }
}

// A border of square waves, around a basin where fish circle a shell.
pub fn pool(at: Vec2, basin: Vec2, whim: F32) -> Tile {
  (center, edge) = square_tile(at)
  beyond = (center.abs() - basin) / tile_size
  row = max(beyond.x, beyond.y)
  along = (if beyond.x > beyond.y { center.y } else { center.x }) / tile_size
  color = if row < 0 {
    sea(center, whim)
  } else if is_wave(floor(along), floor(row)) {
    terracotta
  } else {
    ivory
  }

  Tile { center, edge, color }
}

fn is_wave(along: F32, row: F32) -> Bool {
  beat = modulo(along, 4)
  if row < 0.5 or row > 3.5 { return false }
  if row < 1.5 {
    beat < 2.5
  } else if row < 2.5 {
    modulo(beat, 2) < 0.5
  } else {
    (beat - 1).abs() > 0.5
  }
}

fn sea(at: Vec2, whim: F32) -> Rgb {
  if at.length() < 0.3 + cos(at.y.atan2(at.x) * 8) * 0.07 {
    return if at.length() < 0.14 { gold } else { ivory }
  }

  // The second fish is the first, turned half way around.
  half_turn = if at.x < 0 { at * -1 } else { at }
  on_fish = (half_turn - vec2(1.1, 0)).rotate(direction(whim * 2 - 2.6))
  spine = vec2(on_fish.x, on_fish.y + on_fish.x * on_fish.x * 0.35)
  is_tail = -0.85 < spine.x < -0.4 and spine.y.abs() < (-0.4 - spine.x) * 0.7
  if (spine - vec2(0.38, -0.03)).length() < 0.06 { return wine }
  if oval(spine - vec2(0.08, 0), vec2(0.56, 0.26)) < 0 {
    return if spine.y > 0.07 { ivory } else { gold }
  }

  if is_tail { return terracotta }

  lapis.mix(
    turquoise,
    0.25 + smoothstep(0.3, 0.6, fract(at.y * 2.6 + sin(at.x * 6.5) * 0.25)) * 0.6,
  )
}

// Rows of flowers, each set among four leaves.
pub fn greenhouse(at: Vec2, half: Vec2, blossom: Rgb) -> Tile {
  (center, edge) = square_tile(at)
  from_wall = -box(center, half) / tile_size
  color = if from_wall < 2 {
    pine_green
  } else if from_wall < 3 {
    gold
  } else {
    flower(vec2(repeat(center.x, 10 * tile_size), center.y).abs() / tile_size, blossom)
  }

  Tile { center, edge, color }
}

// `at` counts tiles from the flower's middle, in one quarter of it.
fn flower(at: Vec2, blossom: Rgb) -> Rgb {
  if at.length() < 1 { return ivory }
  if at.length() < 3.4 and (at.x - at.y).abs() > 0.5 or at.length() < 2.2 { return blossom }
  if oval((at - vec2(3.4, 5)).rotate(direction(-1.1)), vec2(3, 1.2)) < 0 { return leaf_green }
  if (at - vec2(0, 7)).length() < 1.6 { ivory } else { pine_green }
}
