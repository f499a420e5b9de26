// The steam rooms, pools and greenhouses, drawn with their roofs off so that the floors show.
import shading { Quad, Rgb, Rgba, Vec2, fract, noise, rgb, saturate, sin, smoothstep, vec2 }
import ../floors { Kind, mass }
import ../places { Footprint }
import ../world { World }
import ./light { Lamp, Light, candle, shadow, snow }
import ./mosaics { Tile }
import ./shapes { arch, box, repeat, speckle, upright_quad }

const wall_height: F32 = 0.34
const wall_thickness: F32 = 0.14

// Frost catches a little light even at midnight, so that the cold floors can be told apart.
const moonlight = rgb(0.07, 0.11, 0.15)

// Each building's own color, in the order of the town's tenants: the sky behind a steam room's sun,
// the border of a pool, or a greenhouse's blossom.
const accents: [Rgb; _] = [
  rgb(0.26, 0.02, 0.03),
  rgb(0.02, 0.06, 0.28),
  rgb(0.1, 0.02, 0.1),
  rgb(0.72, 0.17, 0.04),
  rgb(0.03, 0.25, 0.12),
  rgb(0.02, 0.07, 0.35),
  rgb(0.35, 0.03, 0.15),
  rgb(0.95, 0.75, 0.05),
  rgb(0.85, 0.05, 0.14),
  rgb(1, 0.3, 0.02),
  rgb(0.95, 0.55, 0.65),
  rgb(0.35, 0.12, 0.75),
]

// `warmth` is 0 for a frozen floor, and 1 for one that's just warm enough to open. `whim` is from 0
// to 1, and picks the mosaic's design.
pub data Bath { kind: Kind, ground: Footprint, warmth: F32, whim: F32, accent: Rgb }

pub fn all(world: World) -> List<Bath> {
  List.filled_by(world.town.buildings.size, index => {
    (building, floor) = (world.town.buildings[index], world.works.ledger.floors[index])
    Bath {
      kind: building.kind,
      ground: Footprint.of(building.lot),
      warmth: F32(floor.heat) / F32(building.kind.need * mass),
      whim: fract(F32(index) * 0.35 + 0.1),
      accent: accents[index % accents.size],
    }
  })
}

pub fn Bath.lamp(self) -> Lamp {
  (color, thaw) = match @kind {
    :steam_room => (rgb(1, 0.36, 0.1), F32(1.05))
    :warm_pool => (rgb(0.8, 0.5, 0.24), F32(0.85))
    :greenhouse => (rgb(0.7, 0.55, 0.16), F32(0.8))
  }

  strength = saturate(@warmth)
  Lamp {
    at: @ground.center,
    radius: @ground.half.length() + 2.8,
    color: color * (strength * strength * 0.9),
    thaw: thaw * strength,
  }
}

pub fn Bath.quad(self) -> Quad { upright_quad(@ground.center, @ground.half + 0.6) }

pub fn Bath.color_at(self, at: Vec2, light: Light) -> Rgba {
  (local, half, lit) = (at - @ground.center, @ground.half - 0.02, light.at(at))
  rim = box(local + vec2(0, wall_height / 2), half - vec2(0, wall_height / 2), rounding: 0.05)
  room = half - vec2(wall_thickness, wall_thickness + wall_height / 2)
  in_room = local + vec2(0, wall_height / 2)

  var picture = shadow(box(local - vec2(0.16, 0.12), half), 0.2)
  picture = light.paint(
    picture,
    @arcade(local - vec2(0, half.y), lit, light),
    box(local, half, rounding: 0.05),
  )
  picture = light.paint(picture, @coping(at) * lit, rim)
  if rim > 0 { return picture }

  // The walls shade the edge of the floor, and the north wall most of all.
  shade = 1 - smoothstep(-0.3, 0.05, box(in_room - vec2(0.03, 0.08), room)) * 0.55
  light.paint(picture, @floor(in_room, room, light) * shade, box(in_room, room))
}

// The south wall, whose arches let out the floor's light. `at` is measured from its foot.
fn Bath.arcade(self, at: Vec2, lit: Rgb, light: Light) -> Rgb {
  opening = arch(vec2(repeat(at.x, 0.44), at.y + 0.03), 0.11, 0.25)
  wall = if @kind == :steam_room { rgb(0.42, 0.17, 0.1) } else { rgb(0.5, 0.44, 0.37) }
  inside = rgb(0.01, 0.015, 0.04) + candle * (smoothstep(0.9, 1, @warmth) * 2)
  (wall * lit).mix(inside, light.cover(opening))
}

// The top of the walls, where the snow melts in patches.
fn Bath.coping(self, at: Vec2) -> Rgb {
  (snow * 1.15).mix(rgb(0.55, 0.45, 0.35), smoothstep(0, 0.1, @warmth - 0.2 - noise(at * 4) * 0.7))
}

fn Bath.floor(self, at: Vec2, room: Vec2, light: Light) -> Rgb {
  basin = room - 0.47
  tile = match @kind {
    :steam_room => mosaics.steam_room(at, @whim, @accent)
    :warm_pool => mosaics.pool(at + @ripple(at, basin, light.time), basin, @whim, @accent)
    :greenhouse => mosaics.greenhouse(at, room, @accent)
  }

  grout = light.cover(-tile.edge) * light.detail(0.095) * 0.75
  color = @tile_color(tile, room, light) * (1 - grout)
  match @kind {
    :steam_room => color
    :warm_pool => color.mix(@under_water(color, at, light), light.cover(box(at, basin)))
    :greenhouse => under_glass(color, at, light)
  }
}

// Warmth spreads from the middle of the floor, and clears the frost from one tile at a time.
fn Bath.tile_color(self, tile: Tile, room: Vec2, light: Light) -> Rgb {
  chance = speckle(tile.center)
  thaws_at = 0.03 + tile.center.length() / room.length() * 0.75 + chance * 0.15
  thawed = smoothstep(thaws_at, thaws_at + 0.06, @warmth)
  color = tile.color * (0.8 + chance * 0.4)
  lamps = light.lamps_at(@ground.center + tile.center).rgb()

  frosted = color.mix(snow * 0.6, 0.32 + noise(tile.center * 2.5 + @whim * 9) * 0.3)
  shimmer = 1 + sin(light.time * 1.4 + chance * 40) * 0.12
  glow = (0.25 + smoothstep(0.3, 1.05, @warmth) * 0.42) * shimmer
  (frosted * (light.sky + lamps + moonlight)).mix(
    color * (light.sky * 0.5 + lamps * 0.7 + glow),
    thawed,
  )
}

fn Bath.melted(self) -> F32 { smoothstep(0.1, 0.7, @warmth) }

// How far moving water seems to shift the tiles beneath it.
fn Bath.ripple(self, at: Vec2, basin: Vec2, time: F32) -> Vec2 {
  wave = vec2(sin(at.y * 6 + at.x * 2 + time * 1.7), sin(at.x * 5 - time * 1.3))
  wave * (0.016 * @melted() * smoothstep(0, -0.15, box(at, basin)))
}

// A cold pool is under cracked ice, and a warm one has a net of light on its floor.
fn Bath.under_water(self, color: Rgb, at: Vec2, light: Light) -> Rgb {
  drift = vec2(0.3, 0.2) * light.time
  net = (1 - (noise(at * 2.6 + drift) - noise(vec2(at.y, at.x) * 3.1 - drift)).abs()).powi(12)
  water = color * rgb(0.9, 1, 1.05) + rgb(0, 0.025, 0.04) + rgb(0.06, 0.17, 0.18) * net
  cracks = smoothstep(0.02, 0, (noise(at * 1.3 + @whim * 20) - 0.5).abs())
  ice = color.mix(rgb(0.4, 0.65, 0.85) * light.sky, 0.25) + light.sky * (cracks * 0.25)
  ice.mix(water, smoothstep(0, 0.08, @melted() * 1.3 - 0.1 - at.length() * 0.5))
}

// The bars of the glass roof, and the sky's reflection in its panes.
fn under_glass(color: Rgb, at: Vec2, light: Light) -> Rgb {
  bars = min(repeat(at.x + 0.38, 0.76).abs() - 0.012, at.y.abs() - 0.016)
  sheen = smoothstep(0.5, 1, sin((at.x + at.y.abs()) * 3.3)) * 0.14
  (color + light.sky * sheen).mix(light.sky * 0.9 + color * 0.3, light.cover(bars) * 0.75)
}
