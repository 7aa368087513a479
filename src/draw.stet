// Turns a block into a diagram, by listing the boxes, frames and tracks of all that's in it.
//
// This mustn't recurse, or a deep tree could overflow the caller's stack (see railroad.stet).

import ./block { Block, Frame }
import ./geometry { Diagram, GroupFrame, Point, Rectangle, StepBox, Track }
import ./position { Position }
import ./proof/completeness
import ./proof/drawing { is_well_drawn }
import ./proof/meaning
import ./proof/meeting
import ./proof/moves { move_inside }
import ./proof/placing { is_placed, placed_area, pose_inside }
import ./proof/soundness
import ./rules/area { are_apart, is_within }
import ./rules/ends { Pose, Side }
import ./rules/fit
import ./rules/frames
import ./rules/groups
import ./rules/routes { Move, Word, follows_track }
import ./rules/shape
import ./rules/steps

// Moves the block's top left corner to (0, 0), and lists all that's in it.
pub fn diagram_of<T: Owned + Copy>(block: Block<T>) -> Diagram<T> {
  claim result.width == block.width
    and area.is_in_bounds(result)
    and is_well_drawn(result, block.style)
  claim identical(steps.of_boxes(result.boxes), block.steps())
  claim identical(groups.of_frames(result.frames, result.boxes), block.groups())
  claim fit.arcs_in(result.tracks) == block.arcs()
  claim area.has_ends_on_edges(result)
  claim frames.are_clear(result, block.style.clearance) and frames.are_in_bounds(result)
  claim ends.all_meet(result) by { meeting.ends_meet(block) }
  claim moves.is_drawing_of(result, block)
  claim every word: Word<T> {
    routes.can_trace(result, word) == meaning.allows(block, word.whole())
  } by {
    soundness.traced_is_allowed(result, block, word)
    completeness.allowed_is_traced(result, block, word)
  }

  position = Position { origin: Point { x: 0, y: -block.top } }
  var diagram = Diagram<T> {
    width: block.width,
    height: block.bottom - block.top,
    entry: position.origin,
    exit: position.point(block.exit()),
    boxes: [],
    tracks: [],
    frames: [],
  }

  // The last of these is drawn next.
  var waiting: List<Placed<T>> = [Placed { block, position }]
  spec whole = waiting[0]
  spec blank = diagram
  while waiting.pop() is some(next) {
    invariant diagram.width == blank.width and diagram.height == blank.height
    invariant diagram.entry == blank.entry and diagram.exit == blank.exit
    invariant drawing.has_room(diagram, waiting.reversed(), block.style)
    invariant drawing.adds_up(diagram, waiting.reversed(), whole)
    decreases drawing.blocks_in(waiting.reversed())

    spec before = diagram
    spec rest = waiting.reversed()
    next.draw(edit diagram)
    next.add_children(edit waiting)
    proof drawing.goes_on(before, next, rest, diagram, waiting.reversed(), whole)
  }

  diagram
}

// A block, and its place in the diagram.
pub data Placed<T: Owned> { block: read Block<T>, position: Position }

fn Placed.add_children(self, edit waiting: List<Placed<T>>) {
  from self

  claim waiting.size == old waiting.size + @block.children.size
  claim identical(waiting.reversed()[@block.children.size..], (old waiting).reversed())
  claim drawing.are_children(waiting.reversed()[..@block.children.size], self)

  for index, child in reverse @block.children {
    invariant waiting.size == old waiting.size + @block.children.size - index
    invariant every i, each in waiting {
      if i < old waiting.size {
        identical(each, (old waiting)[i])
      } else {
        drawing.is_child(
          each,
          self,
          @block.children[old waiting.size + @block.children.size - 1 - i],
        )
      }
    }

    waiting.push(Placed { block: child.block, position: @position.inner(child.position) })
  }
}

// Draws all of the block but its children.
fn Placed.draw<T: Owned + Copy>(self, edit diagram: Diagram<T>) {
  proved require drawing.is_sound(diagram, @block.style) and drawing.is_free(diagram, self)
  claim drawing.is_sound(diagram, @block.style)
  claim drawing.is_added(old diagram, self, diagram)

  @draw_step(edit diagram.boxes)
  @draw_frame(edit diagram.frames)
  @draw_tracks(edit diagram.tracks)
}

// The block's top left corner on the page, whichever way it runs.
fn Placed.corner(self) -> Point {
  Point {
    x: min(@position.origin.x, @position.point(@block.exit()).x),
    y: @position.origin.y + @block.top,
  }
}

fn Placed.draw_step<T: Owned + Copy>(self, edit drawn: List<StepBox<T>>) {
  step = @block.step else return
  Point { x, y } = @corner()
  drawn.push(StepBox {
    value: step.value,
    x,
    y,
    width: step.width,
    height: step.height,
    heading: @position.heading(:right),
  })
}

fn Placed.draw_frame<T: Owned + Copy>(self, edit drawn: List<GroupFrame<T>>) {
  spec clearance = @block.style.clearance

  claim if @block.frame is none {
    identical(drawn, old drawn)
  } else {
    drawn.last() is some(added)
      and identical(drawn, old drawn + [added])
      and frames.edge_of(added) == placed_area(@block.area(), @position)
      and frames.is_well_formed(added, clearance)
      and (every child in @block.children {
        is_within(placed_area(child.area(), @position), frames.inside_of(added, clearance))
      })
      and every track in @block.tracks {
        frames.is_way_through(
          placed_area(area.of_track(track), @position),
          frames.inside_of(added, clearance),
          clearance,
        )
      }
  }

  frame: Frame<T> = @block.frame else return
  Point { x, y } = @corner()
  rectangle = Rectangle { x, y, width: @block.width, height: @block.bottom - @block.top }
  caption =
    frame.caption.map(own => Rectangle { ..own, x: rectangle.x + own.x, y: rectangle.y + own.y })
  drawn.push(GroupFrame { value: frame.value, rectangle, caption })
}

fn Placed.draw_tracks(self, edit drawn: List<Track>) {
  spec own = placed_area(@block.area(), @position)
  spec count = old drawn.size

  proved require area.are_all_spaced(drawn, @block.style.clearance)
  proved require every track in drawn {
    are_apart(area.of_track(track), own, @block.style.clearance)
  }

  claim drawn.size == count + @block.tracks.size
  claim every i, track in drawn {
    if i < count {
      track == (old drawn)[i]
    } else {
      is_placed(@block.tracks[i - count], @position, track)
    }
  }

  claim area.are_all_spaced(drawn, @block.style.clearance)
  claim fit.arcs_in(drawn) == fit.arcs_in(old drawn) + @block.wiring.arcs
  claim every side: Side, end: Pose {
    ends.on_tracks(drawn, side, end)
      == (ends.on_tracks(old drawn, side, end)
        or ends.on_tracks(@block.tracks, side, pose_inside(end, @position)))
  }

  claim every move: Move<T> {
    follows_track(move, drawn)
      == (follows_track(move, old drawn)
        or follows_track(move_inside(move, @position), @block.tracks))
  }

  claim if shape.are_true(old drawn, @block.style.radius) {
    shape.are_true(drawn, @block.style.radius)
  }

  for index, track in @block.tracks {
    invariant drawn.size == count + index
    invariant every i, each in drawn {
      if i < count {
        each == (old drawn)[i]
      } else {
        is_placed(@block.tracks[i - count], @position, each)
      }
    }

    invariant fit.arcs_in(drawn) == fit.arcs_in(old drawn) + fit.arcs_in(@block.tracks[..index])

    drawn.push(@position.track(track))
  }

  prove every i in count..drawn.size { is_within(area.of_track(drawn[i]), own) }
  prove every i in count..drawn.size {
    every j in count..i {
      area.are_spaced(@block.tracks[j - count], @block.tracks[i - count], @block.style.clearance)
        and area.are_spaced(drawn[j], drawn[i], @block.style.clearance)
    }
  }
}
