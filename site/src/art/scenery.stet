// The houses, and the firs that stand between them and all around the town.
import shading { Quad, Rgb, Rgba, Vec2, floor, fract, noise, random, rgb, sin, smoothstep, vec2 }
import ../grid { Lot }
import ../places { Footprint, center_of }
import ../town { Town }
import ./light { Lamp, Light, candle, shadow, snow }
import ./shapes { arch, box, oval, repeat, speckle, upright_quad }

const forest_depth = 16
const wall_height: F32 = 0.72

pub data House { ground: Footprint, whim: F32 }

pub fn houses(town: Town) -> List<House> {
  town.houses.map(lot => House { ground: Footprint.of(lot), whim: random(lot.left * 50 + lot.top) })
}

// The windows throw light on the snow in front.
pub fn House.lamp(self, night: F32) -> Lamp {
  at = @ground.center + vec2(0, @ground.half.y + 0.1)
  Lamp { at, radius: 2.3, color: candle * (0.05 + night * 0.22) }
}

pub fn House.chimney(self) -> Vec2 { @ground.center + @ground.half * vec2(@whim - 0.5, -0.62) }

pub fn House.quad(self) -> Quad { upright_quad(@ground.center, @ground.half + 0.6) }

pub fn House.color_at(self, at: Vec2, light: Light) -> Rgba {
  (local, half, lit) = (at - @ground.center, @ground.half - 0.1, light.at(at))
  eaves = half.y - wall_height
  roof_half = vec2(half.x + 0.04, (half.y + eaves) / 2 + 0.05)
  on_roof = local + vec2(0, wall_height / 2 + 0.05)
  on_chimney = at - @chimney()

  var picture = shadow(box(local - vec2(0.2, 0.14), half), 0.22)
  picture = light.paint(
    picture,
    @front(local - vec2(0, half.y), lit, light),
    box(local, half - vec2(0.08, 0)),
  )
  picture = light.paint(
    picture,
    roof(on_roof, roof_half, at, light) * lit,
    box(on_roof, roof_half, rounding: 0.06),
  )
  picture = light.paint(picture, rgb(0.36, 0.15, 0.1) * lit, box(on_chimney, vec2(0.12, 0.2)))
  light.paint(
    picture,
    rgb(0.04, 0.03, 0.03) * lit,
    box(on_chimney + vec2(0, 0.11), vec2(0.08, 0.05)),
  )
}

// `at` is measured from the doorstep.
fn House.front(self, at: Vec2, lit: Rgb, light: Light) -> Rgb {
  plaster = rgb(0.75, 0.5, 0.25).mix(rgb(0.62, 0.3, 0.25), @whim)
  wall = plaster * lit * (0.45 + smoothstep(-wall_height, -0.3, at.y) * 0.55)
  if at.x.abs() < 0.28 {
    return wall.mix(rgb(0.1, 0.06, 0.04) * lit, light.cover(arch(at, 0.15, 0.5)))
  }

  window = arch(vec2(repeat(at.x, 0.55), at.y + 0.2), 0.09, 0.3)
  is_lit = smoothstep(0.2, 0.25, speckle(vec2(floor(at.x / 0.55 + 0.5), @whim)))
  flame = candle * (is_lit * (0.3 + light.night * 2) * (1 + sin(light.time * 3 + @whim * 40) * 0.1))
  wall.mix(flame + rgb(0.02, 0.02, 0.04), light.cover(window))
}

// A hipped roof of red tiles, which show where the snow has slid off the eaves.
fn roof(at: Vec2, half: Vec2, place: Vec2, light: Light) -> Rgb {
  from_edge = half - at.abs()
  is_side = light.cover(from_edge.x - from_edge.y)
  facing = shading.mix(
    0.93 - smoothstep(-0.02, 0.02, at.y) * 0.17 + 0.15,
    0.85 - at.x.clamp(-0.1, 0.1) * 1.6,
    is_side,
  )
  ridges = sin(shading.mix(at.x, at.y, is_side) * 38) * light.detail(0.12)
  tiles = rgb(0.5, 0.16, 0.08) * (0.85 + ridges * 0.25)
  snow_edge = 0.02 + noise(place * 2.3) * 0.3 + ridges * 0.015 - min(from_edge.x, from_edge.y)
  tiles.mix(snow * (1.08 + ridges * 0.02), light.cover(snow_edge)) * facing
}

// `at` is the foot of its trunk.
pub data Fir { at: Vec2, height: F32 }

// They're sorted from north to south, so that nearer ones cover farther ones.
pub fn firs(town: Town) -> List<Fir> {
  var firs =
    town.trees.map(lot => Fir { at: center_of(lot.middle()) + vec2(0, 0.35), height: 1.45 })
  bounds = Footprint.of(town.bounds)
  woods = Lot {
    left: -forest_depth,
    top: -forest_depth,
    width: town.bounds.width + 2 * forest_depth,
    height: town.bounds.height + 2 * forest_depth,
  }

  for index, spot in woods.cells() {
    at = center_of(spot) + vec2(random(index * 4), random(index * 4 + 1)) - 0.5
    height = 1.3 + random(index * 4 + 2) * 1.1
    from_town = box(at - vec2(0, height / 2) - bounds.center, bounds.half)
    thickness = smoothstep(0.25, 0.7, noise(at * 0.22)) * 0.55 + 0.06
    if from_town > 1.4 and random(index * 4 + 3) < thickness { firs.push(Fir { at, height }) }
  }

  firs.sorted_by(fir => fir.at.y)
}

pub fn Fir.quad(self) -> Quad {
  upright_quad(@at + vec2(0.08, -0.43) * @height, vec2(0.46, 0.6) * @height)
}

pub fn Fir.color_at(self, at: Vec2, light: Light) -> Rgba {
  upright = (at - @at) / @height
  sway = sin(light.time * (1 + light.storm * 2) + @at.x) * (0.015 + light.storm * 0.05)
  local = upright - vec2(sway * upright.y * upright.y, 0)
  lit = light.at(at)

  var picture = shadow(oval(local - vec2(0.12, 0), vec2(0.33, 0.1)), 0.05)
  picture = light.paint(
    picture,
    rgb(0.12, 0.07, 0.04) * lit,
    box(local + vec2(0, 0.08), vec2(0.03, 0.08)) * @height,
  )
  for tier in 0..4 {
    // `drop` runs from 0 at the top of this tier of boughs to 1 at its hem.
    top = -0.52 - F32(tier) * 0.16
    scallops = (fract(local.x * 9 + @at.x) - 0.5).abs()
    drop = (local.y - top + local.x * local.x * 0.5 + scallops * 0.05) / (0.43 - F32(tier) * 0.045)
    outline = max(local.x.abs() - drop * (0.33 - F32(tier) * 0.055), (drop - 1) * 0.3)
    snowy = smoothstep(0.8, 0.72, drop + local.x * 0.7 + scallops * 0.16)
    boughs = rgb(0.02, 0.1, 0.09).mix(snow * (0.5 + drop * 0.6 - local.x), snowy)
    picture = light.paint(picture, boughs * lit, outline * @height)
  }

  picture
}
