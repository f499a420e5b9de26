// Marks on the snow that show what the pointer is about to do.
import shading { Quad, Rgb, Rgba, Vec2, fract, rgb, rgba, smoothstep, vec2 }
import ../grid { Cell }
import ../network { Pipe, pipes_along }
import ../workshop { Draft }
import ../world { World }
import ./light { Light }
import ./pipes { Piece }
import ./shapes { box }

// A `suggested` line is the part of a circuit that's filled in to close it.
pub type Meaning = drawn | suggested | refused | cursor

pub data Mark { piece: Piece, meaning: Meaning }

pub fn marks(world: World, draft: Draft) -> List<Mark> {
  var marks = doomed_marks(world, draft.doomed)
  if draft.stroke is some(stroke) {
    by_hand = Set.of(stroke.path)
    pipes = pipes_along(draft.circuit else stroke.path)
    for k in 1..pipes.size {
      (entrance, exit) = (pipes[k - 1], pipes[k])
      is_laid = world.works.network.pipes.has(entrance) and world.works.network.pipes.has(exit)
      if is_laid or world.town.ground_at(exit.from) == :furnace { continue }
      meaning = if draft.circuit is none {
        Meaning.refused
      } else if by_hand.has(exit.from) {
        :drawn
      } else {
        :suggested
      }

      marks.push(Mark { piece: Piece.between(entrance, exit), meaning })
    }
  }

  if draft.cursor is some(at) and world.town.ground_at(at) != :blocked {
    marks.push(cursor_mark(at))
  }

  marks
}

fn doomed_marks(world: World, doomed: Set<Pipe>) -> List<Mark> {
  var marks = List<Mark>()
  for entrance in world.works.network.pipes {
    if world.town.ground_at(entrance.to) != :street { continue }
    for exit in world.works.network.exits_from(entrance.to) {
      if doomed.has(entrance) or doomed.has(exit) {
        marks.push(Mark { piece: Piece.between(entrance, exit), meaning: :refused })
      }
    }
  }

  marks
}

fn cursor_mark(at: Cell) -> Mark {
  standing = Pipe { from: at, to: at }
  Mark { piece: Piece.between(standing, standing), meaning: :cursor }
}

pub fn Mark.quad(self) -> Quad { @piece.quad() }

pub fn Mark.color_at(self, at: Vec2, light: Light) -> Rgba {
  if @meaning == :cursor {
    return outlined(
      rgb(2, 2, 2),
      box(at - @piece.center, vec2(0.4, 0.4), rounding: 0.16).abs() - 0.02,
      light,
    )
  }

  (along, aside) = @piece.locate(at)
  march = (fract((along + aside) * 2 - light.time * 2) - 0.5).abs()
  match @meaning {
    :drawn =>
      outlined(rgb(2.2, 1.6, 0.6) * (0.45 + smoothstep(0.16, 0.1, march)), aside - 0.14, light)
    :suggested => outlined(rgb(2, 2, 2), max(aside - 0.13, (march - 0.16) / 2), light)
    :refused | :cursor => outlined(rgb(1.6, 0.02, 0.04), aside - 0.2, light) * 0.85
  }
}

// A dark edge keeps a mark clear against snow by day.
fn outlined(color: Rgb, distance: F32, light: Light) -> Rgba {
  light.paint(rgba(0, 0, 0.01, 0.7) * light.cover(distance - 0.035), color, distance)
}
