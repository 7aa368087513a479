// Walks the tree, and makes a block of each part. The width is shared downward: each part passes on
// the room that it was given, less what its own tracks need.
//
// This mustn't recurse, or a deep tree could overflow the caller's stack (see railroad.stet).

import ./block { Block }
import ./pieces { Piece, are_measured, parts_of, pieces_inside }
import ./proof/brackets
import ./proof/filling
import ./proof/jobs { Job }
import ./proof/meaning
import ./proof/nodes { node_count, nodes_from }
import ./routing
import ./rows { join_rows, rows_of }
import ./rules/fit { needed }
import ./rules/groups
import ./rules/steps
import ./tree { Part, Style }
import ./unwrapped { Unwrapped }

pub fn arrange<T: Owned + Copy>(
  part: Part<T>,
  unwrapped: Unwrapped,
  room: Int,
  style: Style,
) -> Block<T> {
  proved require room >= needed(part, style) and unwrapped.is_of(part, style)
  claim result.width <= room and result.style == style
  claim identical(result.steps(), steps.of_part(part)) and meaning.means(result, part)
  claim identical(result.groups(), groups.of_part(part))
  claim result.width == fit.width(part, room, style)
  claim result.arcs() == fit.arcs(part, room, style)
  claim terminates

  // Each of the outer parts is waiting for the next of them, and the last for the current one.
  var outer = List<Arranging<T>>(), current = Arranging.new(part, unwrapped, room, style)
  spec whole = Job { part, room }
  loop {
    invariant current.is_sound(style)
      and identical(some(current.job()), awaited(outer, outer.size, whole, style))
    invariant every i, each in outer {
      each.is_sound(style) and identical(some(each.job()), awaited(outer, i, whole, style))
    }

    decreases outer.sum(each => each.turns_left(1)) + current.turns_left(0)

    index = current.blocks.size
    if index < current.pieces.size {
      piece = current.pieces[index]
      own_room = room_inside(current.part, current.room, index, current.pieces.size, style)
      proof jobs.has_room_inside(current.job(), index, style)

      // Most parts are steps, and it's quicker not to set the current part aside for one.
      if piece.part is :step(step) {
        current.blocks.push(Block.of_step(step, style))
      } else {
        next = Arranging.new(piece.part, piece.unwrapped, own_room, style)
        outer.push(replace(edit current, next))
      }
    } else {
      block = assemble(current.part, current.room, current.pieces, take current.blocks, style)
      current = outer.pop() else return block
      current.blocks.push(block)
    }
  }
}

// A part, the pieces that are directly inside it, and the blocks of those that are laid out so far.
data Arranging<T: Owned> {
  part: read Part<T>,
  room: Int,
  pieces: List<Piece<T>>,
  blocks: List<Block<T>>,
}

fn Arranging.new(part: Part<T>, unwrapped: Unwrapped, room: Int, style: Style) -> Arranging<T> {
  from part, unwrapped

  proved require room >= needed(part, style) and unwrapped.is_of(part, style)
  claim identical(result.job(), Job { part, room }) and result.blocks.is_empty()
  claim result.is_sound(style) and result.turns_left(0) < 2 * node_count(part)

  pieces = pieces_inside(part, unwrapped, room, style)
  var blocks = List<Block<T>>()
  blocks.reserve(pieces.size)
  Arranging { part, room, pieces, blocks }
}

spec fn Arranging.job(self) -> Job<T> { Job { part: @part, room: @room } }

spec fn Arranging.is_sound(self, style: Style) -> Bool {
  opaque
  @room >= needed(@part, style)
    and identical(parts_of(@pieces), @job().inner_parts(style))
    and are_measured(@pieces, style)
    and @job().is_begun_by(@blocks, style)
}

// This shows that arranging ends. Each part takes a turn to begin, and another to finish.
spec fn Arranging.turns_left(self, begun: Int) -> Int {
  claim result >= 1

  1 + 2 * nodes_from(parts_of(@pieces), @blocks.size + begun)
}

// The job that the first `count` of the outer parts are waiting for.
spec fn awaited<T: Owned>(
  outer: [Arranging<T>],
  count: Int,
  whole: Job<T>,
  style: Style,
) -> Job<T>? {
  last = outer.get(count - 1) else return whole
  last.job().inner(last.blocks.size, style)
}

// The room that a part passes on to one of its `count` pieces.
fn room_inside<T: Owned>(part: Part<T>, room: Int, index: Int, count: Int, style: Style) -> Int {
  match part {
    :step(_) => room
    :sequence(_) => room - style.margins(index, count)
    :choice(_) | :optional(_) | :repeat(_, _) => room - style.width_for_tracks()
    :group(_, _) => room - style.width_for_frame()
  }
}

// Makes a part's block from those of its pieces.
fn assemble<T: Owned + Copy>(
  part: Part<T>,
  room: Int,
  pieces: [Piece<T>],
  take blocks: List<Block<T>>,
  style: Style,
) -> Block<T> {
  spec job = Job { part, room }

  proved require room >= needed(part, style) and are_measured(pieces, style)
  proved require identical(parts_of(pieces), job.inner_parts(style))
  proved require blocks.size == pieces.size and job.is_begun_by(blocks, style)
  claim job.is_done_by(result, style)

  match part {
    :step(step) => Block.of_step(step, style)
    :sequence(parts) => {
      spec placed = fit.pieces_of(parts, room, style)
      proof jobs.add_up(blocks, placed, room, style.gap(), style)

      spec arranged = blocks
      rows = rows_of(blocks, pieces, room, style)
      spec filled = rows
      whole = join_rows(rows, style)

      proof brackets.pieces_keep_all(parts, parts.size, fit.alone(), room, style)
      proof brackets.pieces_keep_groups(parts, parts.size, fit.alone(), room, style)
      prove meaning.means(whole, part) by {
        brackets.pieces_allow_the_same(parts, room, style)
        filling.sequence_means(whole, filled, arranged, placed)
      }

      // Without these steps, an importer's search can reach its limit.
      prove whole.width <= room and whole.style == style
      prove identical(whole.steps(), steps.of_part(part))
      prove identical(whole.groups(), groups.of_part(part))
      prove whole.width == fit.width(part, room, style)
      prove whole.arcs() == fit.arcs(part, room, style)

      whole
    }
    :choice(alternatives) => {
      proof jobs.add_up(blocks, alternatives, room - style.width_for_tracks(), 0, style)
      routing.branch(blocks, style)
    }
    :optional(_) => routing.bypass(blocks.remove(0), style)
    :repeat(_, _) => {
      separator = blocks.remove(1)
      routing.loop_back(blocks.remove(0), separator, style)
    }
    :group(group, _) => routing.enclose(group, blocks.remove(0), style)
  }
}
