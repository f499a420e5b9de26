// Which part of the town the window shows.
import shading { Camera2d, Vec2, vec2 }
import extra/gestures { Motion }
import extra/zoomable/zoom { Extent, Zoom }
import ./grid { Lot }
import ./places { Footprint }

const closest = 5.0

// How many cells show around the town when it's zoomed all the way out.
const margin: F32 = 0.7

// `aspect` is the canvas's width over its height.
pub data Lens { aspect: F32 = 1.6, zoom: Zoom = Zoom.new() }

pub fn Lens.camera(self, bounds: Lot) -> Camera2d {
  town = Footprint.of(bounds)
  height = 2 * max(town.half.y + margin, (town.half.x + margin) / @aspect)
  whole = vec2(height * @aspect, height)
  middle = town.center + (vec2(F32(@zoom.x), F32(@zoom.y)) - 0.5) * whole
  size = whole / F32(@zoom.scale)
  Camera2d { top_left: middle - size / 2, size }
}

// Pans and zooms with a gesture on a canvas of this size.
pub fn Lens.follow(edit self, motion: Motion, width: F64, height: F64) {
  @zoom.follow(motion, Extent.new(width, width), Extent.new(height, height), closest)
}

// Zooms about the middle of the canvas, whose size then doesn't matter.
pub fn Lens.magnify(edit self, scale: F64) { @follow(Motion { x: 1, y: 1, scale }, 2, 2) }

// Pans just far enough to show a place, and a little of what's around it.
pub fn Lens.bring_into_view(edit self, bounds: Lot, place: Vec2) {
  camera = @camera(bounds)
  across = (place - camera.top_left) / camera.size
  shift = across.map(part => part.clamp(0.25, 0.75) - part)
  @follow(Motion { x: 0, y: 0, dx: F64(shift.x), dy: F64(shift.y) }, 1, 1)
}

pub fn Lens.can_zoom_in(self) -> Bool { @zoom.scale < closest }

pub fn Lens.can_zoom_out(self) -> Bool { @zoom.scale > 1 }

// `across` runs from (0, 0) to (1, 1) over the canvas.
pub fn Lens.place_at(self, bounds: Lot, across: Vec2) -> Vec2 {
  camera = @camera(bounds)
  camera.top_left + across * camera.size
}
