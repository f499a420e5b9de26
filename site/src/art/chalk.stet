// Marks that show what the pointer is about to do, and which parcel is being followed.
import shading { Quad, Rgb, Rgba, Vec2, fract, rgb, rgba, smoothstep, vec2 }
import ../network { Pipe, pipes_along }
import ../places { center_of }
import ../traces { Trace }
import ../workshop { Draft }
import ../world { World }
import ./light { Light }
import ./parcels { Bead }
import ./pipes { Piece }
import ./shapes { box }

// A `suggested` line is the part of a circuit that's filled in to close it.
pub type Meaning = drawn | suggested | refused | cursor | followed

pub data Mark { piece: Piece, meaning: Meaning }

pub fn marks(world: World, draft: Draft) -> List<Mark> {
  var marks = doomed_marks(world, draft.doomed) + stroke_marks(world, draft)
  if draft.cursor is some(at) and world.town.bounds.has(at) {
    marks.push(ring(center_of(at), :cursor))
  }

  if world.followed is some(id) { marks.push(ring(Bead.of(world, id).at, :followed)) }
  marks
}

fn stroke_marks(world: World, draft: Draft) -> List<Mark> {
  stroke = draft.stroke else return []
  (by_hand, laid) = (Set.of(stroke.path), world.works.network.pipes)
  pipes = pipes_along(draft.circuit else stroke.path)
  var marks = List<Mark>()
  for k in 1..pipes.size {
    (entrance, exit) = (pipes[k - 1], pipes[k])
    if (laid.has(entrance) and laid.has(exit)) or world.town.ground_at(exit.from) == :furnace {
      continue
    }

    meaning = if by_hand.has(exit.from) { Meaning.drawn } else { :suggested }
    marks.push(Mark {
      piece: Piece.between(entrance, exit),
      meaning: if draft.circuit is none { :refused } else { meaning },
    })
  }

  marks
}

fn doomed_marks(world: World, doomed: Set<Pipe>) -> List<Mark> {
  var marks = List<Mark>()
  for entrance in world.works.network.pipes {
    if world.town.ground_at(entrance.to) != :street { continue }
    for exit in world.works.network.exits_from(entrance.to) {
      if doomed.has(entrance) or doomed.has(exit) {
        marks.push(Mark { piece: Piece.between(entrance, exit), meaning: :refused })
      }
    }
  }

  marks
}

// A ring goes nowhere, so only its piece's center matters.
fn ring(center: Vec2, meaning: Meaning) -> Mark {
  Mark {
    piece: Piece { center, inward: vec2(1, 0), outward: vec2(1, 0), trace: Trace {} },
    meaning,
  }
}

pub fn Mark.quad(self) -> Quad { @piece.quad() }

pub fn Mark.color_at(self, at: Vec2, light: Light) -> Rgba {
  (along, aside) = @piece.locate(at)
  (local, white) = (at - @piece.center, rgb(2, 2, 2))
  march = (fract((along + aside) * 2 - light.time * 2) - 0.5).abs()
  match @meaning {
    :drawn =>
      outlined(rgb(2.2, 1.3, 0.3) * (0.45 + smoothstep(0.16, 0.1, march)), aside - 0.14, light)
    :suggested => outlined(white, max(aside - 0.13, (march - 0.16) / 2), light)
    :refused => outlined(rgb(1.6, 0.02, 0.04), aside - 0.2, light) * 0.85
    :cursor => outlined(white, box(local, vec2(0.4, 0.4), rounding: 0.16).abs() - 0.02, light)
    :followed => outlined(white, (local.length() - 0.37).abs() - 0.055, light)
  }
}

// A dark edge keeps a mark clear against snow by day.
fn outlined(color: Rgb, distance: F32, light: Light) -> Rgba {
  light.paint(rgba(0, 0, 0.01, 0.7) * light.cover(distance - 0.035), color, distance)
}
