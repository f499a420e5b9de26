// Shapes that the shaders share. Each gives the distance to its outline, which is negative inside.
import shading { Quad, Vec2, fract, saturate, vec2, vec3 }

pub fn box(at: Vec2, half: Vec2, rounding: F32 = 0) -> F32 {
  outside = at.abs() - half + rounding
  outside.max(Vec2.zero()).length() + min(max(outside.x, outside.y), 0) - rounding
}

// This is only close to the true distance, which is enough to smooth an edge.
pub fn oval(at: Vec2, half: Vec2) -> F32 { ((at / half).length() - 1) * min(half.x, half.y) }

pub fn line(at: Vec2, from: Vec2, to: Vec2) -> F32 {
  along = saturate((at - from).dot(to - from) / max((to - from).length_squared(), 0.0001))
  (at - from.mix(to, along)).length()
}

// A doorway or a window with a round top, standing on the origin.
pub fn arch(at: Vec2, half_width: F32, height: F32) -> F32 {
  max(line(at, vec2(0, 1), vec2(0, half_width - height)) - half_width, at.y)
}

// How far x is from the nearest multiple of `period`, with its sign.
pub fn repeat(x: F32, period: F32) -> F32 { (fract(x / period + 0.5) - 0.5) * period }

// A number from 0 to 1 that looks random, and is always the same for the same place. It uses no
// sine, since GPUs disagree about the sines of large angles.
pub fn speckle(at: Vec2) -> F32 {
  folded = (vec3(at.x, at.y, at.x + 0.37) * 10.3171).map(fract)
  mixed = folded + folded.dot(vec3(folded.y, folded.z, folded.x) + 33.33)
  fract((mixed.x + mixed.y) * mixed.z)
}

pub fn upright_quad(center: Vec2, half: Vec2) -> Quad {
  Quad { center, across: vec2(half.x, 0), down: vec2(0, half.y) }
}
