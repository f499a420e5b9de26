// The patterns on the floors. Each is worked out at the center of a tile, so a tile is one color.
import math { pi, tau }
import shading { Rgb, Vec2, cos, direction, floor, fract, modulo, rgb, sin, smoothstep, vec2 }
import ./shapes { box, oval, repeat, speckle }

const tile_size: F32 = 0.095

const ivory = rgb(0.85, 0.74, 0.55)
const gold = rgb(0.95, 0.55, 0.08)
const terracotta = rgb(0.72, 0.17, 0.04)
const wine = rgb(0.26, 0.02, 0.03)
const lapis = rgb(0.02, 0.09, 0.36)
const turquoise = rgb(0.04, 0.5, 0.55)
const leaf_green = rgb(0.13, 0.42, 0.08)
const pine_green = rgb(0.02, 0.13, 0.06)

// The tile that a place is on. `edge` is the distance to its outline, and is negative inside.
pub data Tile { center: Vec2, edge: F32, color: Rgb }

// Tiles in rows, each cut a little differently.
fn square_tile(at: Vec2) -> (Vec2, F32) {
  center = ((at / tile_size).map(floor) + 0.5) * tile_size
  skewed = (at - center).rotate(direction((speckle(center) - 0.5) * 0.2))
  (center, box(skewed, vec2(0.44, 0.44) * tile_size, rounding: 0.015))
}

// Tiles in rings around the origin. Each ring has a multiple of twelve, so a pattern can repeat.
fn ring_tile(at: Vec2) -> (Vec2, F32) {
  radius = (floor(at.length() / tile_size) + 0.5) * tile_size
  wedge = tau / max(floor(radius * tau / tile_size / 12 + 0.5) * 12, 3)
  angle = at.y.atan2(at.x + 0.00001)
  middle = (floor(angle / wedge) + 0.5) * wedge
  offset = vec2(at.length() - radius, (angle - middle) * radius)
  (
    direction(middle) * radius,
    box(offset, vec2(tile_size, wedge * radius) / 2 - 0.006, rounding: 0.015),
  )
}

// A sun with flaming rays, in a plaited ring, on a checkered ground. `whim` varies the design.
pub fn steam_room(at: Vec2, whim: F32, sky: Rgb) -> Tile {
  if at.length() > 16 * tile_size {
    (center, edge) = square_tile(at)
    checker = modulo(floor(center.x / (2 * tile_size)) + floor(center.y / (2 * tile_size)), 2)
    return Tile { center, edge, color: sky.mix(terracotta.mix(ivory, 0.3), checker) }
  }

  (center, edge) = ring_tile(at)
  Tile {
    center,
    edge,
    color: sun(center.length() / tile_size, center.y.atan2(center.x), whim, sky),
  }
}

// `ring` counts tiles from the middle.
fn sun(ring: F32, angle: F32, whim: F32, sky: Rgb) -> Rgb {
  if ring > 15 or 11 < ring < 12 { return gold }
  if ring > 12 {
    return if (ring - 13.5 - sin(angle * 12) * 1.2).abs() < 0.75 { ivory } else { lapis }
  }

  if ring < 2 { return ivory * 1.2 }
  if ring < 3 { return gold }
  if ring < 4 { return terracotta }

  rays = 6 + floor(whim * 3) * 2
  reach = 12 - repeat(angle + (whim - 0.5) * ring * 0.2, tau / rays).abs() * rays / pi * 10
  if ring < reach - 2.5 { gold } else if ring < reach { terracotta } else { sky }
}

// A border of square waves, around a basin with a picture of the sea.
pub fn pool(at: Vec2, basin: Vec2, whim: F32, border: Rgb) -> Tile {
  (center, edge) = square_tile(at)
  beyond = (center.abs() - basin) / tile_size
  row = max(beyond.x, beyond.y)
  along = (if beyond.x > beyond.y { center.y } else { center.x }) / tile_size
  color = if row < 0 {
    sea(center, whim)
  } else if is_wave(floor(along), floor(row)) {
    border
  } else {
    ivory
  }

  Tile { center, edge, color }
}

fn is_wave(along: F32, row: F32) -> Bool {
  beat = modulo(along, 4)
  if row < 0.5 or row > 3.5 { return false }
  if row < 1.5 {
    beat < 2.5
  } else if row < 2.5 {
    modulo(beat, 2) < 0.5
  } else {
    (beat - 1).abs() > 0.5
  }
}

fn sea(at: Vec2, whim: F32) -> Rgb {
  picture = if whim < 0.18 {
    fishes(at)
  } else if whim < 0.4 {
    ship(at)
  } else if whim < 0.7 {
    octopus(at)
  } else {
    starfish(at)
  }

  swell = smoothstep(0.3, 0.6, fract(at.y * 2.6 + sin(at.x * 6.5) * 0.25))
  picture else lapis.mix(turquoise, 0.15 + swell * 0.45)
}

// Two fish circle a shell. The second is the first, turned half way around.
fn fishes(at: Vec2) -> Rgb? {
  if at.length() < 0.14 { return gold }
  if at.length() < 0.3 + cos(at.y.atan2(at.x) * 8) * 0.07 { return ivory }

  on_fish = ((if at.x < 0 { at * -1 } else { at }) - vec2(1.1, 0)).rotate(direction(-2.2))
  spine = vec2(on_fish.x, on_fish.y + on_fish.x * on_fish.x * 0.35)
  if (spine - vec2(0.38, -0.03)).length() < 0.06 { return wine }
  if oval(spine - vec2(0.08, 0), vec2(0.56, 0.26)) < 0 {
    return if spine.y > 0.07 { ivory } else { gold }
  }

  if -0.85 < spine.x < -0.4 and spine.y.abs() < (-0.4 - spine.x) * 0.7 { terracotta } else { none }
}

// A galley, with a striped sail and a bank of oars.
fn ship(at: Vec2) -> Rgb? {
  deck = 0.3 - at.x.powi(4) * 0.3
  if at.x.abs() < 1.25 and deck < at.y < 0.68 - at.x.powi(4) * 0.33 {
    return if at.y < deck + 0.1 { gold } else { wine }
  }

  if box(at - vec2(at.y * at.y * -0.5 - at.y * 0.4, -0.38), vec2(0.62, 0.45)) < 0 {
    return if fract(at.x / (4 * tile_size)) < 0.5 { ivory } else { terracotta }
  }

  is_mast = box(at - vec2(0.05, -0.3), vec2(0.05, 0.7)) < 0
  is_oar =
    0.5 < at.y < 0.98 and at.x.abs() < 1 and fract((at.x + at.y) / (4 * tile_size) + 0.1) < 0.25
  if is_mast or is_oar { gold } else { none }
}

// It's the same on both sides, with four arms on each.
fn octopus(at: Vec2) -> Rgb? {
  side = vec2(at.x.abs(), at.y + 0.2)
  if (side - vec2(0.15, -0.05)).length() < 0.07 { return ivory }
  if oval(side + vec2(0, 0.25), vec2(0.42, 0.5)) < 0 { return terracotta }

  reach = (side * vec2(0.68, 1)).length()
  angle = side.y.atan2(side.x * 0.68) + sin(reach * 8) * 0.15
  is_arm = angle > -0.75 and repeat(angle - 1.3, 0.58).abs() * reach < 0.15 - reach * 0.1
  if is_arm and reach < 1.12 { terracotta.mix(gold, reach) } else { none }
}

// A large starfish, and a small one on each side of it.
fn starfish(at: Vec2) -> Rgb? {
  local = if at.x.abs() < 0.85 { at } else { vec2(at.x.abs() - 1.35, -at.y) * 1.9 }
  outside = local.length() - 0.95 + repeat(local.x.atan2(-local.y), tau / 5).abs().sqrt() * 0.75
  if outside < -0.22 { gold } else if outside < 0 { ivory } else { none }
}

// Rows of flowers, each set among four leaves.
pub fn greenhouse(at: Vec2, half: Vec2, blossom: Rgb) -> Tile {
  (center, edge) = square_tile(at)
  from_wall = -box(center, half) / tile_size
  color = if from_wall < 2 {
    pine_green
  } else if from_wall < 3 {
    gold
  } else {
    flower(vec2(repeat(center.x, 10 * tile_size), center.y).abs() / tile_size, blossom)
  }

  Tile { center, edge, color }
}

// `at` counts tiles from the flower's middle, in one quarter of it.
fn flower(at: Vec2, blossom: Rgb) -> Rgb {
  if at.length() < 1 { return ivory }
  if at.length() < 3.4 and (at.x - at.y).abs() > 0.5 or at.length() < 2.2 { return blossom }
  if oval((at - vec2(3.4, 5)).rotate(direction(-1.1)), vec2(3, 1.2)) < 0 { return leaf_green }
  if (at - vec2(0, 7)).length() < 1.6 { ivory } else { pine_green }
}
