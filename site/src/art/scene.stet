// Draws one frame of the world, from the ground up.
import browser
import gpu
import graphics as g
import shading { Camera2d, Quad, Rgb, Rgba, Vec2, black, exp, transparent }
import ../places { Footprint }
import ../town { Town, TownId }
import ../workshop { Draft }
import ../world { World }
import ./air { Flake }
import ./baths
import ./cats
import ./chalk
import ./furnace { Furnace }
import ./ground
import ./light { Lamp, Light }
import ./parcels
import ./people
import ./pipes
import ./plants
import ./scenery { Fir, House }

// An F32 can't time an animation for long, so the shaders' clock starts again after this many
// seconds.
const clock_period = 3600.0

// The parts of a town that never change, which stay on the GPU.
pub type Scene {
  town: TownId,
  houses: gpu.Buffer<House>,
  firs: gpu.Buffer<Fir>,
  flakes: gpu.Buffer<Flake>,
}

pub fn Scene.new(town: Town) -> Scene {
  Scene {
    town: town.id(),
    houses: gpu.Buffer.of(scenery.houses(town)),
    firs: gpu.Buffer.of(scenery.firs(town)),
    flakes: gpu.Buffer.of(air.flakes()),
  }
}

pub fn Scene.is_of(self, town: Town) -> Bool { @town == town.id() }

pub fn Scene.draw(self, canvas: HTMLCanvasElement, world: World, draft: Draft, view: Camera2d) {
  var frame = g.Frame.new(canvas)
  time = F32(world.seconds() - (world.seconds() / clock_period).floor() * clock_period)
  light = Light.new(edit frame, view, time, world.weather(), lamps(world, time))
  picture = frame.render_to_texture(frame.width, frame.height, transparent, (edit pass) => {
    pass.camera = view
    @draw_town(edit pass, world, light)
    draw_waterworks(edit pass, world, light)
    draw_life(edit pass, world, light)
    @draw_air(edit pass, world, light)
    marks = gpu.Buffer.of(chalk.marks(world, draft))
    paint(edit pass, marks, it => it.quad(), (it, at) => it.color_at(at, light))
  })

  frame.render_to_screen(black, (edit pass) => {
    pass.fill(pixel => develop(pixel.sample(picture, pixel.uv).rgb(), pixel.uv, light))
  })
}

fn lamps(world: World, time: F32) -> List<Lamp> {
  night = world.weather().night
  scenery.houses(world.town).map(house => house.lamp(night))
    + baths.all(world).map(bath => bath.lamp())
    + pipes.pieces(world).map(piece => piece.lamp())
    + parcels.beads(world).filter_map(bead => bead.lamp())
    + people.figures(world).filter_map(figure => figure.lamp(night))
    + [Furnace.of(world).lamp(time)]
}

fn Scene.draw_town(self, edit pass: g.RenderPass, world: World, light: Light) {
  bounds = Footprint.of(world.town.bounds)
  (floors, kiln) = (gpu.Buffer.of(baths.all(world)), gpu.Buffer.of([Furnace.of(world)]))
  prints = gpu.Buffer.of(world.townsfolk.prints)
  pass.fill(pixel => ground.color_at(pixel.position_2d(), bounds, light))
  paint(edit pass, prints, people.print_quad, (it, at) => people.print_color(it, at, light))
  paint(edit pass, floors, it => it.quad(), (it, at) => it.color_at(at, light))
  paint(edit pass, kiln, it => it.quad(), (it, at) => it.color_at(at, light))
  paint(edit pass, @houses, it => it.quad(), (it, at) => it.color_at(at, light))
  paint(edit pass, @firs, it => it.quad(), (it, at) => it.color_at(at, light))
}

fn draw_waterworks(edit pass: g.RenderPass, world: World, light: Light) {
  pieces = gpu.Buffer.of(pipes.pieces(world))
  (beads, wheels) = (gpu.Buffer.of(parcels.beads(world)), gpu.Buffer.of(pipes.wheels(world)))
  paint(edit pass, pieces, it => it.quad(), (it, at) => it.halo_at(at))
  paint(edit pass, pieces, it => it.quad(), (it, at) => it.casing_at(at, light))
  paint(edit pass, pieces, it => it.quad(), (it, at) => it.water_at(at, light))
  paint(edit pass, beads, it => it.quad(), (it, at) => it.color_at(at, light))
  paint(edit pass, wheels, it => it.quad(), (it, at) => it.color_at(at, light))
}

fn draw_life(edit pass: g.RenderPass, world: World, light: Light) {
  figures = gpu.Buffer.of(people.figures(world))
  (pots, felines) = (gpu.Buffer.of(plants.all(world)), gpu.Buffer.of(cats.silhouettes(world)))
  paint(edit pass, pots, it => it.quad(), (it, at) => it.color_at(at, light))
  paint(edit pass, felines, it => it.quad(), (it, at) => it.color_at(at, light))
  paint(edit pass, figures, it => it.quad(), (it, at) => it.color_at(at, light))
}

fn Scene.draw_air(self, edit pass: g.RenderPass, world: World, light: Light) {
  wisps = gpu.Buffer.of(air.wisps(world, light.time))
  paint(edit pass, wisps, it => it.quad(), (it, at) => it.color_at(at, light))
  pass.draw_quads(
    @flakes,
    :premultiplied,
    flake => flake.quad(light),
    (pixel, flake) => flake.color_at(pixel.position_2d(), pixel.uv, light),
  )
}

// Cuts each item's picture out of a quad, and lays it over what's there.
fn paint<T: Plain>(
  edit pass: g.RenderPass,
  items: gpu.Buffer<T>,
  place: pure fn(T) -> Quad,
  color: pure fn(T, Vec2) -> Rgba,
) {
  pass.draw_quads(items, :premultiplied, place, (pixel, item) => color(item, pixel.position_2d()))
}

// Adds the haze around lamps, darkens the corners, and lets bright colors fade gently to white.
fn develop(color: Rgb, uv: Vec2, light: Light) -> Rgb {
  haze = light.lamps.sample(uv).rgb() * (0.02 + light.night * 0.02 + light.storm * 0.06)
  vignette = 1.1 - (uv - 0.5).length_squared() * 0.7
  ((color + haze) * vignette).map(amount => max(1 - exp(amount * -1.7), 0).pow(1.25))
}
