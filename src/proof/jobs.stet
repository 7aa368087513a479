// What it means for a part to be laid out in its room, and for the pieces inside it to be. None of
// this is compiled.

import ./meaning
import ./wrapping
import ../block { Block, arcs_in, groups_in, steps_in }
import ../rules/fit { beside, gap_of, needed }
import ../rules/groups
import ../rules/steps
import ../tree { Part, Style }

// A part to lay out, and the room that it's given.
pub spec data Job<T: Owned> { part: Part<T>, room: Int }

pub spec fn Job.is_done_by(self, block: Block<T>, style: Style) -> Bool {
  opaque
  block.width <= @room
    and block.style == style
    and identical(block.steps(), steps.of_part(@part))
    and meaning.means(block, @part)
    and identical(block.groups(), groups.of_part(@part))
    and block.width == fit.width(@part, @room, style)
    and block.arcs() == fit.arcs(@part, @room, style)
}

pub spec fn Job.inner_parts(self, style: Style) -> [Part<T>] {
  if @part is :sequence(parts) {
    fit.pieces_of(parts, @room, style)
  } else {
    tree.inner_parts(@part)
  }
}

pub spec fn Job.inner(self, index: Int, style: Style) -> Job<T>? {
  parts = @inner_parts(style)
  if not 0 <= index < parts.size { return none }
  taken = match @part {
    :sequence(_) => beside(index, parts.size, gap_of(style))
    :group(_, _) => 2 * style.clearance
    else => 2 * gap_of(style)
  }

  Job { part: parts[index], room: @room - taken }
}

// The blocks are those of the first few jobs inside this one.
pub spec fn Job.is_begun_by(self, blocks: [Block<T>], style: Style) -> Bool {
  blocks.size <= @inner_parts(style).size and every i, block in blocks {
    @inner(i, style) is some(job) and job.is_done_by(block, style)
  }
}

pub spec fn widths_of<T: Owned>(blocks: [Block<T>]) -> [Int] { blocks.map(block => block.width) }

pub proof fn has_room_inside<T: Owned>(job: Job<T>, index: Int, style: Style) {
  require job.room >= needed(job.part, style) and 0 <= index < job.inner_parts(style).size
  claim job.inner(index, style) is some(inner) and inner.room >= needed(inner.part, style)

  match job.part {
    :sequence(_) => wrapping.pieces_have_room(job.part, job.room, style)
    :choice(alternatives) =>
      wrapping.needs_no_more(alternatives, alternatives.size, index, 0, style)
    else => {}
  }
}

// What holds of each block holds of them together. Each has left `gap` for each of its neighbors.
pub proof fn add_up<T: Owned>(
  blocks: [Block<T>],
  parts: [Part<T>],
  room: Int,
  gap: Int,
  style: Style,
) {
  spec count = blocks.size

  require count <= parts.size and every i, block in blocks {
    Job { part: parts[i], room: room - beside(i, parts.size, gap) }.is_done_by(block, style)
  }

  claim meaning.mean_each(blocks, parts)
  claim every i, block in blocks {
    block.style == style and block.width + beside(i, parts.size, gap) <= room
  }

  claim widths_of(blocks) == fit.widths(parts, count, room, gap, style)
  claim arcs_in(blocks)
    == parts[..count].sum(each => fit.unwrapped_arcs(each))
      + 4 * fit.breaks_inside(parts, count, room, gap, style)
  claim identical(steps_in(blocks), steps.of_parts(parts[..count]))
  claim identical(groups_in(blocks), groups.of_parts(parts[..count]))

  if count > 0 { add_up(blocks[..count - 1], parts, room, gap, style) }
}
