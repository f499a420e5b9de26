// The townsfolk: in cloaks on the street, in towels in the steam, and up to their necks in the
// pools.
import shading { Quad, Rgb, Rgba, Vec2, fract, random, rgb, rgba, sin, smoothstep, vec2 }
import ../places { Footprint, cell_under }
import ../town { Town }
import ../townsfolk { Print, seconds_to_fill_a_print }
import ../world { World }
import ./light { Lamp, Light, candle, shadow }
import ./shapes { box, line, oval, upright_quad }

const cloaks: [Rgb; _] = [
  rgb(0.6, 0.05, 0.04),
  rgb(0.04, 0.16, 0.45),
  rgb(0.75, 0.4, 0.04),
  rgb(0.05, 0.28, 0.16),
  rgb(0.33, 0.06, 0.3),
]

pub type Pose = cloaked | in_towel | swimming

// `at` is between the feet, and `facing` is -1 for west or 1 for east.
pub data Figure {
  at: Vec2,
  pose: Pose,
  facing: F32,
  gait: F32,
  cloak: Rgb,
  skin: Rgb,
  is_outdoors: Bool,
  glow: F32,
}

pub fn figures(world: World) -> List<Figure> {
  var figures = List<Figure>()
  for index, person in world.townsfolk.people {
    if person.doing == :at_home { continue }
    walker = person.walker
    figures.push(Figure {
      at: walker.at,
      pose: pose_at(walker.at, world.town),
      facing: if walker.heading.x < -0.1 { -1 } else { 1 },
      gait: if walker.is_walking() { sin(walker.walked * 12) } else { 0 },
      cloak: cloaks[index % cloaks.size],
      skin: rgb(0.85, 0.5, 0.33).mix(rgb(0.24, 0.1, 0.05), random(index)),
      is_outdoors: world.town.ground_at(cell_under(walker.at)) == :street,
      glow: person.glow,
    })
  }

  figures.sorted_by(figure => figure.at.y)
}

// People dress for wherever they are, even if they're only on their way in or out.
fn pose_at(at: Vec2, town: Town) -> Pose {
  :building(index) = town.ground_at(cell_under(at)) else return :cloaked
  ground = Footprint.of(town.buildings[index].lot)
  match town.buildings[index].kind {
    :steam_room => :in_towel
    :warm_pool => if box(at + vec2(0, 0.15) - ground.center, ground.half - 0.7) < 0 {
      :swimming
    } else {
      :in_towel
    }
    :greenhouse => :cloaked
  }
}

// People carry lanterns after dark.
pub fn Figure.lamp(self, night: F32) -> Lamp? {
  if not @is_outdoors { return none }
  Lamp { at: @at + vec2(@facing * 0.2, -0.1), radius: 1.25, color: candle * (night * 0.5) }
}

pub fn Figure.quad(self) -> Quad { upright_quad(@at - vec2(0, 0.2), vec2(0.5, 0.6)) }

pub fn Figure.color_at(self, at: Vec2, light: Light) -> Rgba {
  local = (at - @at) * vec2(@facing, 1)
  lit = light.at(at) * 0.8 + 0.14
  if @pose == :swimming {
    return @head(@ripples(local, light), local + vec2(0, 0.06), lit, light)
  }

  bobbing = local + vec2(0, @gait.abs() * 0.025)
  foot = vec2(local.x.abs() - 0.04 - @gait.abs() * 0.05, local.y + 0.02)
  body = line(bobbing, vec2(0, -0.38), vec2(0, -0.17)) - 0.125 - (bobbing.y + 0.2) * 0.14
  is_bare = @pose == :in_towel and bobbing.y < -0.3
  cloth = if is_bare { @skin } else if @pose == :in_towel { rgb(1, 1, 1) } else { @cloak }

  var picture = shadow(oval(local - vec2(0.03, 0), vec2(0.2, 0.08)), 0.05)
  picture =
    light.paint(picture, rgb(0.04, 0.02, 0.01), min(oval(foot, vec2(0.05, 0.035)), body - 0.018))
  picture = light.paint(picture, cloth * (lit * (1 + local.x * 2)), body)
  picture = @head(picture, bobbing + vec2(0, 0.54), lit, light)
  if not @is_outdoors { return picture }

  lantern = box(bobbing - vec2(0.2 + @gait * 0.015, -0.2), vec2(0.035, 0.05), rounding: 0.02)
  light.paint(picture, candle * (0.15 + light.night * 5), lantern)
}

// A bath leaves the cheeks pink.
fn Figure.head(self, under: Rgba, at: Vec2, lit: Rgb, light: Light) -> Rgba {
  face = @skin.mix(rgb(1, 0.3, 0.22), @glow * 0.3)
  with_hair = light.paint(under, rgb(0.05, 0.025, 0.015), at.length() - 0.115)
  light.paint(with_hair, face * lit, (at - vec2(0.025, 0.025)).length() - 0.08)
}

fn Figure.ripples(self, at: Vec2, light: Light) -> Rgba {
  spread = (at * vec2(1, 1.5)).length()
  rings = smoothstep(0.25, 0, (fract(spread * 5 - light.time * 0.6 + @skin.r * 9) - 0.5).abs())
  wake = rgba(1, 1.2, 1.2, 0.5) * (rings * smoothstep(0.45, 0.1, spread) * 0.7)
  light.paint(wake, @skin * 0.9, oval(at - vec2(0, 0.04), vec2(0.18, 0.08)))
}

pub fn print_quad(print: Print) -> Quad { Quad.square(print.at, 0.08) }

// Prints only show in snow, and slowly fill in.
pub fn print_color(print: Print, at: Vec2, light: Light) -> Rgba {
  depth = (1 - print.age / seconds_to_fill_a_print) * smoothstep(0.45, 0.3, light.lamps_at(at).a)
  shadow((at - print.at).length() - 0.045, 0.025) * (depth * 0.8)
}
