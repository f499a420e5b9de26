// Steam, smoke and falling snow. They have no state, since the time alone says where each wisp and
// flake is.
import shading {
  Quad, Rgb, Rgba, Vec2, floor, fract, gray, noise, random, rgb, sin, smoothstep, vec2,
}
import ../places { Footprint }
import ../world { World }
import ./baths
import ./light { Light }
import ./scenery

const seconds_aloft: F32 = 6
const flake_count = 2000

// Somewhere that gives off steam or smoke, from anywhere within `spread` of it.
data Vent { at: Vec2, spread: Vec2, size: F32, density: F32, color: Rgb, wisps: Int }

pub data Wisp { at: Vec2, radius: F32, density: F32, color: Rgb, seed: F32 }

pub fn wisps(world: World, time: F32) -> List<Wisp> {
  var wisps = List<Wisp>()
  storm = world.weather().storm
  for index, vent in vents(world) {
    if vent.density == 0 { continue }
    for k in 0..vent.wisps {
      lives = time / seconds_aloft + F32(k) / F32(vent.wisps) + random(index)
      wisps.push(vent.wisp(lives, index * 16 + k, storm))
    }
  }

  wisps
}

fn vents(world: World) -> List<Vent> {
  chimneys = scenery.houses(world.town).map(house => Vent {
    at: house.chimney() - vec2(0, 0.2),
    spread: Vec2.zero(),
    size: 0.42,
    density: 0.4,
    color: gray(1.1),
    wisps: 7,
  })

  steam = baths.all(world).filter(bath => bath.kind != :greenhouse).map(bath => Vent {
    at: bath.ground.center,
    spread: bath.ground.half - 0.8,
    size: 1.15,
    density: smoothstep(0.7, 1.05, bath.warmth)
      * (if bath.kind == :steam_room { 0.5 } else { 0.18 }),
    color: rgb(1.2, 1.3, 1.5),
    wisps: 7,
  })

  furnace = Footprint.of(world.town.furnace).center - vec2(0, 0.5)
  smoke = Vent {
    at: furnace,
    spread: vec2(0.2, 0.1),
    size: 1,
    density: 0.35,
    color: gray(0.3),
    wisps: 6,
  }

  chimneys + steam + [smoke]
}

// A wisp rises, swells and thins, and then starts again from somewhere else. `lives` counts how
// many times it has done so.
fn Vent.wisp(self, lives: F32, number: Int, storm: F32) -> Wisp {
  (age, seed) = (fract(lives), number * 4096 + floor(lives).to_int_clamped(0, 2000) * 2)
  start = @at + @spread * (vec2(random(seed), random(seed + 1)) * 2 - 1)
  Wisp {
    at: start + vec2((0.7 + storm * 3) * age * age, -1.5 * age),
    radius: @size * (0.3 + age),
    density: @density * smoothstep(0, 0.2, age) * smoothstep(1, 0.3, age),
    color: @color,
    seed: random(seed) * 50 + age,
  }
}

pub fn Wisp.quad(self) -> Quad { Quad.square(@at, @radius) }

pub fn Wisp.color_at(self, at: Vec2, light: Light) -> Rgba {
  local = (at - @at) / @radius
  curls = noise(local * 1.8 + @seed) * 0.7 + noise(local * 4.2 - @seed) * 0.3
  thickness = smoothstep(1, 0.1, local.length()) * smoothstep(0.2, 0.75, curls)
  (@color * light.at(at)).opaque() * (thickness * @density)
}

// `nearness` runs from 0 to 1. The near flakes are larger and faster.
pub data Flake { start: Vec2, nearness: F32, order: F32 }

pub fn flakes() -> List<Flake> {
  List.filled_by(flake_count, k => Flake {
    start: vec2(random(k * 3), random(k * 3 + 1)),
    nearness: random(k * 3 + 2).powi(2),
    order: F32(k) / flake_count,
  })
}

// A few flakes always drift down. The rest belong to the blizzard, and fly on its wind.
fn Flake.is_driven(self) -> Bool { @order > 0.1 }

pub fn Flake.quad(self, light: Light) -> Quad {
  wind = (if @is_driven() { vec2(0.16, 0.11) } else { vec2(0.006, 0.022) }) * (1 + @nearness * 1.3)
  flutter = vec2(sin(light.time * 0.9 + @order * 5000) * 0.006, 0)
  at = light.view.top_left + (@start + wind * light.time + flutter).map(fract) * light.view.size
  presence = if @is_driven() { smoothstep(@order - 0.1, @order, light.storm) } else { 1 }
  radius = light.view.size.length() * (0.0009 + @nearness * 0.0008) * presence
  streak = (wind * light.view.size).normalize_or_zero()
    * (if @is_driven() { radius * 3 } else { radius * 0.1 })
  Quad.stroke(at - streak, at + streak, radius)
}

pub fn Flake.color_at(self, at: Vec2, uv: Vec2, light: Light) -> Rgba {
  (light.at(at) * 1.3 + 0.3).opaque()
    * (smoothstep(0.5, 0.2, (uv - 0.5).length()) * (0.35 + @nearness * 0.35))
}
