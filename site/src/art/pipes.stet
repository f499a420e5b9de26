// The pipes and their valves. A pipe takes the color of its water, and one that carries heat home
// unused has a violet halo, which grows with the amount.
import math { pi, tau }
import shading { Quad, Rgb, Rgba, Vec2, direction, fract, rgb, saturate, smoothstep, sqrt, vec2 }
import ../network { Pipe }
import ../places { center_of }
import ../traces { Trace }
import ../world { World }
import ./light { Lamp, Light, shadow }
import ./shapes { repeat }

pub const violet = rgb(0.42, 0.13, 1)

const radius: F32 = 0.2
const copper = rgb(0.5, 0.2, 0.08)
const brass = rgb(0.9, 0.6, 0.16)

// Water is green when it suits a greenhouse, gold for a pool and red for a steam room.
pub fn water_color(degrees: F32) -> Rgb {
  rgb(0.03, 0.2, 0.9)
    .mix(rgb(0.03, 0.75, 0.4), smoothstep(5, 24, degrees))
    .mix(rgb(1, 0.68, 0.05), smoothstep(26, 44, degrees))
    .mix(rgb(1.2, 0.1, 0.02), smoothstep(48, 74, degrees))
}

// The pipe across one cell of street. `inward` and `outward` are the headings at its two ends.
pub data Piece { center: Vec2, inward: Vec2, outward: Vec2, trace: Trace }

pub fn heading(pipe: Pipe) -> Vec2 { center_of(pipe.to) - center_of(pipe.from) }

pub fn Piece.between(entrance: Pipe, exit: Pipe, trace: Trace = Trace {}) -> Piece {
  Piece { center: center_of(entrance.to), inward: heading(entrance), outward: heading(exit), trace }
}

// There's a piece for each way across a junction. The busiest come last, so that they're on top.
pub fn pieces(world: World) -> List<Piece> {
  var pieces = List<Piece>()
  for entrance in world.works.network.pipes {
    if world.town.ground_at(entrance.to) != :street { continue }
    for exit in world.works.network.exits_from(entrance.to) {
      (before, after) = (world.traces.of(entrance), world.traces.of(exit))
      pieces.push(
        Piece.between(entrance, exit, if before.flow < after.flow * 0.8 { before } else { after })
      )
    }
  }

  pieces.sorted_by(piece => piece.trace.flow)
}

// A pipe thaws the snow in proportion to the heat that it loses.
pub fn Piece.lamp(self) -> Lamp {
  heat = saturate(@trace.flow / 3) * @trace.degrees / 100
  color = water_color(@trace.degrees) * (heat * 0.13) + violet * (@waste() * @waste() * 0.16)
  Lamp { at: @center, radius: 1.6, color, thaw: heat * 0.42 }
}

// How much heat goes home unused through this piece, from 0 to 1.
fn Piece.waste(self) -> F32 { sqrt(saturate(@trace.unused / 400)) }

pub fn Piece.quad(self) -> Quad { Quad.square(@center, 0.5) }

// How far along the piece a place is, from 0 to 1, and how far it is from the center line.
pub fn Piece.locate(self, at: Vec2) -> (F32, F32) {
  local = at - @center
  if @inward.dot(@outward) > 0.5 {
    return (local.dot(@inward) + 0.5, local.cross(@inward).abs())
  }

  from_pivot = local - (@outward - @inward) / 2
  turned = from_pivot.dot(@inward).atan2(0.00001 - from_pivot.dot(@outward))
  (turned / (pi / 2), (from_pivot.length() - 0.5).abs())
}

// The point on the center line, as `along` goes from 0 to 1.
pub fn Piece.point(self, along: F32) -> Vec2 {
  if @inward.dot(@outward) > 0.5 { return @center + @inward * (along - 0.5) }

  turned = direction(along * pi / 2)
  @center + (@outward * (1 - turned.x) - @inward * (1 - turned.y)) / 2
}

// The halo, the casing and the water are drawn in turn for all the pieces, so that forks join up.
pub fn Piece.halo_at(self, at: Vec2) -> Rgba {
  (_, aside) = @locate(at)
  halo = smoothstep(radius + 0.04 + @waste() * 0.26, radius - 0.02, aside)
  strength = halo * smoothstep(0.05, 0.5, @waste()) * 0.9
  shadow(aside - radius - 0.04, 0.1).mix((violet * (0.4 + halo * halo)).opaque(), strength)
}

pub fn Piece.casing_at(self, at: Vec2, light: Light) -> Rgba {
  (along, aside) = @locate(at)
  is_collar = light.cover(repeat(along, 1).abs() - 0.05)
  metal = copper.mix(brass * 0.7, is_collar) * (light.at(at) + 0.16) * (1.9 - aside * 6)
  metal.opaque() * light.cover(aside - radius - is_collar * 0.025)
}

// Chevrons show which way the water goes, even in a pipe that's idle.
pub fn Piece.water_at(self, at: Vec2, light: Light) -> Rgba {
  (along, aside) = @locate(at)
  busy = saturate(@trace.flow / 1.5)
  chevron = smoothstep(0.13, 0.07, (fract((along + aside) * 2) - 0.5).abs())
  water = rgb(0.01, 0.025, 0.06).mix(water_color(@trace.degrees) * 0.2, busy)
  (water + rgb(0.08, 0.12, 0.18) * (chevron * (1 - busy * 0.8))).opaque()
    * light.cover(aside - 0.125)
}

// A valve's wheel, which is turned by the water that goes through.
pub data Wheel { at: Vec2, angle: F32 }

// There's one where pipe leaves the furnace, where it enters a building, and where it forks.
pub fn wheels(world: World) -> List<Wheel> {
  (town, network) = (world.town, world.works.network)
  network.pipes.filter_map(pipe => {
    angle = world.traces.of(pipe).passed * tau / 25
    if town.ground_at(pipe.from) == :furnace or town.ground_at(pipe.to) is :building(_) {
      return Wheel { at: center_of(pipe.from).mix(center_of(pipe.to), 0.5), angle }
    }

    is_fork = town.ground_at(pipe.from) == :street
      and network.exits_from(pipe.from) is [first, _, ..]
      and first == pipe
    if is_fork { Wheel { at: center_of(pipe.from), angle } } else { none }
  })
}

pub fn Wheel.quad(self) -> Quad { Quad.square(@at, 0.5) }

pub fn Wheel.color_at(self, at: Vec2, light: Light) -> Rgba {
  local = at - @at
  spoke = repeat(local.y.atan2(local.x + 0.00001) - @angle, tau / 5).abs() * local.length() - 0.028
  rim = (local.length() - 0.26).abs() - 0.045
  wheel = min(min(rim, local.length() - 0.08), max(spoke, local.length() - 0.35))
  metal = brass * (light.at(at) * 0.6 + 0.45) * (1 - local.dot(vec2(1, 1.5)))
  light.paint(
    light.paint(shadow(local.length() - 0.36, 0.1), rgb(0.03, 0.015, 0.01), wheel - 0.025),
    metal,
    wheel,
  )
}
