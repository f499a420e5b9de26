// The light that everything in the picture is seen by.
import gpu
import graphics as g
import shading { Camera2d, Quad, Rgb, Rgba, Vec2, rgb, saturate, smoothstep }
import ../weather { Weather }

pub const snow = rgb(0.8, 0.86, 0.95)
pub const candle = rgb(1, 0.52, 0.16)

// Something that lights its surroundings, and thaws the snow there if `thaw` is above 0.
pub data Lamp { at: Vec2, radius: F32, color: Rgb, thaw: F32 = 0 }

// One frame's conditions. `pixel` is the width of a pixel, and `lamps` covers the view, with the
// lamps' light in its colors and their thaw in its alpha.
pub data Light {
  time: F32,
  view: Camera2d,
  pixel: F32,
  night: F32,
  storm: F32,
  sky: Rgb,
  lamps: g.Texture,
}

pub fn Light.new(
  edit frame: g.Frame,
  view: Camera2d,
  time: F32,
  weather: Weather,
  lamps: [Lamp],
) -> Light {
  // Lamplight is smooth, so a small picture of it is enough.
  (width, height) = (max(frame.width / 3, 1), max(frame.height / 3, 1))
  picture = frame.render_to_texture(width, height, shading.transparent, (edit pass) => {
    pass.camera = view
    pass.draw_quads(
      gpu.Buffer.of(lamps),
      :sum,
      lamp => Quad.square(lamp.at, lamp.radius),
      (pixel, lamp) => lamp.shine_on(pixel.position_2d()),
    )
  })

  Light {
    time,
    view,
    pixel: view.size.y / F32(frame.height),
    night: weather.night,
    storm: weather.storm,
    sky: sky_color(weather),
    lamps: picture,
  }
}

fn Lamp.shine_on(self, at: Vec2) -> Rgba {
  nearness = saturate(1 - (at - @at).length_squared() / (@radius * @radius))
  (@color * (nearness * nearness / (3.2 - nearness * 2.2))).with_alpha(@thaw * nearness * nearness)
}

fn sky_color(weather: Weather) -> Rgb {
  clear = rgb(0.74, 0.76, 0.84).mix(rgb(0.05, 0.085, 0.2), weather.night)
  clear
    .mix(rgb(0.15, 0.15, 0.33), weather.twilight * 0.85)
    .mix(rgb(0.08, 0.115, 0.19), weather.storm)
}

pub fn Light.lamps_at(self, at: Vec2) -> Rgba { @lamps.sample((at - @view.top_left) / @view.size) }

// All the light that falls on a place. Lamps count for less by day, as they do to the eye.
pub fn Light.at(self, at: Vec2) -> Rgb { @sky + @lamps_at(at).rgb() * (0.55 + @night * 0.45) }

// How much of a pixel is inside a shape, given its distance from the outline.
pub fn Light.cover(self, distance: F32) -> F32 { saturate(0.5 - distance / @pixel) }

// Fine detail fades away before it's small enough to shimmer.
pub fn Light.detail(self, size: F32) -> F32 { smoothstep(0.8, 4, size / @pixel) }

// Paints a shape of one color over a picture. Both the picture and the result are premultiplied.
pub fn Light.paint(self, under: Rgba, color: Rgb, distance: F32) -> Rgba {
  under.mix(color.opaque(), @cover(distance))
}

// A soft shadow on the snow, for a picture to begin with.
pub fn shadow(distance: F32, blur: F32) -> Rgba {
  shading.rgba(0, 0.003, 0.02, 0.5) * smoothstep(blur, -blur, distance)
}
