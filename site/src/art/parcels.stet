// The parcels of water: beads in the pipes and the cistern, and moving glows under the floors.
import math { tau }
import shading { Quad, Rgba, Vec2, direction, fract, modulo, rgb, smoothstep, vec2, white }
import ../ledger { ParcelId, parcel_count }
import ../places { Footprint, center_of }
import ../waterworks { Leg }
import ../world { World }
import ./furnace { cistern_radius }
import ./light { Lamp, Light }
import ./pipes { Piece, water_color }

// `gift` is the heat that it's leaving in a floor.
pub data Bead { at: Vec2, degrees: F32, radius: F32, is_indoors: Bool = false, gift: F32 = 0 }

pub fn beads(world: World) -> List<Bead> { List.filled_by(parcel_count, id => Bead.of(world, id)) }

pub fn Bead.of(world: World, id: ParcelId) -> Bead {
  degrees = F32(world.works.ledger.water[id])
  leg = world.works.parcels[id].leg
    else return Bead { at: in_cistern(world, id), degrees, radius: 0.09 }
  along = F32(leg.elapsed) / F32(leg.ticks)
  :building(index) = world.town.ground_at(leg.junction) else return Bead {
    at: Piece.between(leg.entrance, leg.exit).point(along),
    degrees,
    radius: 0.125,
  }

  // The ledger books a gift at the door, but the bead is shown cooling as it goes around.
  gift = F32(leg.gift)
  at = indoors(leg, Footprint.of(world.town.buildings[index].lot), along, id)
  Bead { at, degrees: degrees + gift * (1 - along), radius: 0.06, is_indoors: true, gift }
}

// Each parcel has a place of its own in one of three rings, which slowly turn.
fn in_cistern(world: World, id: ParcelId) -> Vec2 {
  turns = F64(id) / parcel_count - world.seconds() / 40
  around = direction(F32((turns - turns.floor()) * tau))
  Footprint.of(world.town.furnace).center + around * (cistern_radius + F32(id % 3 - 1) * 0.18)
}

// A parcel that's warming the floor goes once around under it. Any other goes straight across.
fn indoors(leg: Leg, ground: Footprint, along: F32, id: ParcelId) -> Vec2 {
  start = center_of(leg.entrance.from).mix(center_of(leg.entrance.to), 0.5) - ground.center
  end = center_of(leg.exit.from).mix(center_of(leg.exit.to), 0.5) - ground.center
  if leg.gift == 0 { return ground.center + start.mix(end, along) }

  first_angle = start.y.atan2(start.x)
  sweep = modulo(end.y.atan2(end.x) - first_angle + tau * 0.25, tau) + tau * 0.75
  orbit = ground.half * (0.28 + fract(F32(id) * 0.618) * 0.36)
  coil = direction(first_angle + sweep * along) * orbit - vec2(0, 0.17)
  ground.center + start.mix(coil, smoothstep(0, 0.18, along)).mix(end, smoothstep(0.82, 1, along))
}

// The more heat a parcel leaves in a floor, the brighter it lights the tiles above it.
pub fn Bead.lamp(self) -> Lamp? {
  if @gift == 0 { return none }
  Lamp {
    at: @at,
    radius: 0.62,
    color: water_color(@degrees).mix(rgb(1, 0.65, 0.25), 0.7) * (0.6 + @gift * 0.1),
  }
}

pub fn Bead.quad(self) -> Quad { Quad.square(@at, @radius * 3) }

pub fn Bead.color_at(self, at: Vec2, light: Light) -> Rgba {
  (color, distance) = (water_color(@degrees), (at - @at).length() / @radius)
  brilliance = 0.8 + @degrees / 60
  body =
    color.mix(white, smoothstep(0.8, 0, distance) * (0.1 + smoothstep(70, 100, @degrees) * 0.5))
  halo = (color * (smoothstep(3, 0.5, distance).powi(3) * brilliance * 0.22)).with_alpha(0)
  light.paint(halo, body * brilliance, (distance - 1) * @radius)
    * (if @is_indoors { 0.7 } else { 1 })
}
