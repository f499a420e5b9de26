// A cat, either trotting or curled up asleep.
import shading { Quad, Rgb, Rgba, Vec2, rgb, sin, smoothstep, vec2 }
import ../world { World }
import ./light { Light, shadow }
import ./shapes { line, oval }

const coats: [Rgb; _] = [
  rgb(0.85, 0.33, 0.05),
  rgb(0.03, 0.03, 0.04),
  rgb(0.9, 0.87, 0.8),
  rgb(0.3, 0.3, 0.33),
  rgb(0.75, 0.55, 0.3),
]

// `facing` is -1 for west or 1 for east.
pub data Silhouette { at: Vec2, facing: F32, is_asleep: Bool, gait: F32, coat: Rgb }

pub fn silhouettes(world: World) -> List<Silhouette> {
  List.filled_by(world.cats.all.size, index => {
    walker = world.cats.all[index].walker
    Silhouette {
      at: walker.at,
      facing: if walker.heading.x < -0.1 { -1 } else { 1 },
      is_asleep: not walker.is_walking(),
      gait: sin(walker.walked * 11),
      coat: coats[index % coats.size],
    }
  })
}

pub fn Silhouette.quad(self) -> Quad { Quad.square(@at - vec2(0, 0.1), 0.55) }

pub fn Silhouette.color_at(self, at: Vec2, light: Light) -> Rgba {
  local = (at - @at) * vec2(@facing, 1)
  face = local - (if @is_asleep { vec2(0.19, -0.1) } else { vec2(0.23, -0.28) })
  body = if @is_asleep { curled(local, light.time + @coat.r * 9) } else { trotting(local, @gait) }
  stripes = 1 - smoothstep(0.3, 0.8, sin(local.x * 55)) * smoothstep(0.1, 0.05, local.x) * 0.35
  fur = @coat * (light.at(at) * 0.7 + 0.35) * (stripes * (0.85 - local.y))
  eye = oval(vec2(face.x.abs() - 0.045, face.y), vec2(0.025, if @is_asleep { 0.008 } else { 0.02 }))

  var picture = shadow(oval(local - vec2(0, 0.05), vec2(0.3, 0.1)), 0.05)
  picture = light.paint(picture, rgb(0.02, 0.01, 0.01), min(body, head(face)) - 0.02)
  picture = light.paint(light.paint(picture, fur, body), fur * 1.2, head(face))
  light.paint(picture, if @coat.r < 0.1 { rgb(0.8, 0.8, 0.2) } else { rgb(0.02, 0.02, 0.02) }, eye)
}

fn head(at: Vec2) -> F32 {
  ear = line(vec2(at.x.abs(), at.y), vec2(0.06, -0.04), vec2(0.085, -0.15)) - 0.06 - at.y * 0.33
  min(oval(at, vec2(0.115, 0.095)), ear)
}

// It breathes, and the tip of its tail twitches.
fn curled(at: Vec2, time: F32) -> F32 {
  back = oval(at + vec2(0.03, 0.07), vec2(0.25, 0.155 + sin(time * 1.6) * 0.01))
  tail = line(at, vec2(-0.24, 0), vec2(-0.27 + sin(time * 0.9) * 0.07, 0.24)) - 0.035
  min(back, tail)
}

fn trotting(at: Vec2, gait: F32) -> F32 {
  back = line(at, vec2(-0.14, -0.19), vec2(0.12, -0.19)) - 0.08
  leg = line(vec2(at.x.abs(), at.y), vec2(0.14, -0.15), vec2(0.14 + gait * 0.07, 0)) - 0.028
  tail = line(at, vec2(-0.2, -0.22), vec2(-0.29 + gait * 0.02, -0.46)) - 0.028
  min(back, min(leg, tail))
}
