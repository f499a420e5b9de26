// Draws one frame of the world, from the ground up.
import browser
import gpu
import graphics as g
import shading { Camera2d, Rgb, Vec2, black, exp, transparent }
import ../places { Footprint }
import ../town { Town }
import ../world { World }
import ./ground
import ./light { Lamp, Light }
import ./scenery { Fir, House }

// An F32 can't time an animation for long, so the shaders' clock starts again after this many
// seconds.
const clock_period = 3600.0

// The parts of a town that never change, which stay on the GPU.
pub type Scene { houses: gpu.Buffer<House>, firs: gpu.Buffer<Fir> }

pub fn Scene.new(town: Town) -> Scene {
  Scene { houses: gpu.Buffer.of(scenery.houses(town)), firs: gpu.Buffer.of(scenery.firs(town)) }
}

pub fn Scene.draw(self, canvas: HTMLCanvasElement, world: World, view: Camera2d) {
  var frame = g.Frame.new(canvas)
  time = F32(world.seconds() - (world.seconds() / clock_period).floor() * clock_period)
  light = Light.new(edit frame, view, time, world.weather(), lamps(world))
  picture = frame.render_to_texture(frame.width, frame.height, transparent, (edit pass) => {
    pass.camera = view
    bounds = Footprint.of(world.town.bounds)
    pass.fill(pixel => ground.color_at(pixel.position_2d(), bounds, light))
    @draw_scenery(edit pass, light)
  })

  frame.render_to_screen(black, (edit pass) => {
    pass.fill(pixel => develop(pixel.sample(picture, pixel.uv).rgb(), pixel.uv, light))
  })
}

fn lamps(world: World) -> List<Lamp> {
  night = world.weather().night
  scenery.houses(world.town).map(house => house.lamp(night))
}

fn Scene.draw_scenery(self, edit pass: g.RenderPass, light: Light) {
  pass.draw_quads(
    @houses,
    :premultiplied,
    house => house.quad(),
    (pixel, house) => house.color_at(pixel.position_2d(), light),
  )
  pass.draw_quads(
    @firs,
    :premultiplied,
    fir => fir.quad(),
    (pixel, fir) => fir.color_at(pixel.position_2d(), light),
  )
}

// Adds the haze around lamps, darkens the corners, and lets bright colors fade gently to white.
fn develop(color: Rgb, uv: Vec2, light: Light) -> Rgb {
  haze = light.lamps.sample(uv).rgb() * (0.02 + light.night * 0.02 + light.storm * 0.06)
  vignette = 1.1 - (uv - 0.5).length_squared() * 0.7
  ((color + haze) * vignette).map(amount => max(1 - exp(amount * -1.7), 0).pow(1.25))
}
