// Putting a sequence's blocks into rows changes nothing that's in them, and gives the model's rows.
// None of this is compiled.

import ./company
import ./jobs { widths_of }
import ./meaning { allows, chains }
import ../block { Block, arcs_in, blocks_of, groups_in, steps_in }
import ../rules/fit { beside, gap_of }
import ../rules/routes { Span }
import ../tree { Part, Style }

// The rows have what the first `count` blocks have.
pub spec fn holds_all<T: Owned>(rows: [Block<T>], blocks: [Block<T>], count: Int) -> Bool {
  opaque
  0 <= count <= blocks.size
    and identical(steps_in(rows), steps_in(blocks[..count]))
    and identical(groups_in(rows), groups_in(blocks[..count]))
    and arcs_in(rows) == arcs_in(blocks[..count])
    and meaning.chain_alike(rows, rows.size, blocks, count)
}

spec fn is_row_of<T: Owned>(row: Block<T>, blocks: [Block<T>]) -> Bool {
  row.holds(blocks) and row.wiring.kind == :in_turn and row.frame is none
}

// The rows are the ones in the model. If the sequence goes on, the last row needs a margin too.
pub spec fn are_rows<T: Owned>(
  rows: [Block<T>],
  model: fit.Rows,
  goes_on: Bool,
  style: Style,
) -> Bool {
  last = rows.last() else return model.breaks == 0 and model.width == 0
  count = rows.size + (if goes_on { 1 } else { 0 })
  rows.size == model.breaks + 1
    and model.on_last == last.children.size
    and model.reach == last.width + (if rows.size > 1 { gap_of(style) } else { 0 })
    and (every i, row in rows { model.width >= row.width + beside(i, count, gap_of(style)) })
    and any i, row in rows { model.width == row.width + beside(i, count, gap_of(style)) }
}

// More blocks can be added to each of the rows.
pub spec fn are_open<T: Owned>(rows: [Block<T>], style: Style) -> Bool {
  every row in rows {
    row.style == style and not row.is_step() and row.wiring.kind == :in_turn and row.frame is none
  }
}

// All of a sequence's blocks, and whether the last but one has to come down to a lone last step.
pub spec data Plan<T: Owned> { blocks: List<Block<T>>, comes_down: Bool, room: Int, style: Style }

// Each block fits on a row of its own.
pub spec fn Plan.is_sound(self) -> Bool {
  every i, block in @blocks {
    block.style == @style and block.width + beside(i, @blocks.size, gap_of(@style)) <= @room
  }
}

// These are the rows of the first `count` blocks.
pub spec fn Plan.is_begun_by(self, rows: [Block<T>], count: Int) -> Bool {
  holds_all(rows, @blocks, count) and are_open(rows, @style) and @has_sizes_of(rows, count)
}

spec fn Plan.has_sizes_of(self, rows: [Block<T>], count: Int) -> Bool {
  opaque
  model = company.rows_so_far(widths_of(@blocks), count, @comes_down, @room, gap_of(@style))
  rows.is_empty() == (count == 0)
    and (count == 0 or model.width <= @room)
    and are_rows(rows, model, count < @blocks.size, @style)
}

// The block at `index` has been added to the row that the plan has for it.
spec fn Plan.is_followed(self, before: [Block<T>], after: [Block<T>], index: Int) -> Bool {
  block = @blocks.get(index) else return false
  limit = if index < @blocks.size - 1 { @room - gap_of(@style) } else { @room }
  if fits_on_last(before, block, limit, @style)
      and not (@comes_down and index == @blocks.size - 2) {
    is_extended(before, block, after, @style)
  } else {
    is_started(before, block, after, @style)
  }
}

pub spec fn fits_on_last<T: Owned>(
  rows: [Block<T>],
  block: Block<T>,
  limit: Int,
  style: Style,
) -> Bool {
  indent = if rows.size > 1 { gap_of(style) } else { 0 }
  rows.last() is some(row) and indent + row.width + gap_of(style) + block.width <= limit
}

// The only change is a new row, which holds the block.
pub spec fn is_started<T: Owned>(
  before: [Block<T>],
  block: Block<T>,
  after: [Block<T>],
  style: Style,
) -> Bool {
  if after.size != before.size + 1 { return false }
  row = after[before.size]
  identical(after[..before.size], before)
    and is_row_of(row, [block])
    and row.style == style
    and row.wiring.arcs == 0
    and row.width == block.width
}

// The only change is that the last row now ends with the block.
pub spec fn is_extended<T: Owned>(
  before: [Block<T>],
  block: Block<T>,
  after: [Block<T>],
  style: Style,
) -> Bool {
  last = before.size - 1
  if after.size != before.size or last < 0 { return false }
  identical(after[..last], before[..last])
    and is_row_of(after[last], blocks_of(before[last].children) + [block])
    and after[last].style == style
    and after[last].wiring.arcs == before[last].wiring.arcs
    and after[last].width == before[last].width + gap_of(style) + block.width
}

pub proof fn goes_on<T: Owned>(plan: Plan<T>, before: [Block<T>], after: [Block<T>], index: Int) {
  require plan.is_sound() and plan.is_begun_by(before, index)
  require plan.is_followed(before, after, index)
  claim plan.is_begun_by(after, index + 1)

  keeps_sizes(plan, before, after, index)
  if after.size == before.size {
    join_last_row(before, after, plan.blocks, index)
  } else {
    start_row(before, after, plan.blocks, index)
  }
}

proof fn keeps_sizes<T: Owned>(plan: Plan<T>, before: [Block<T>], after: [Block<T>], index: Int) {
  require plan.is_sound() and plan.has_sizes_of(before, index)
  require plan.is_followed(before, after, index)
  claim plan.has_sizes_of(after, index + 1)
}

proof fn start_row<T: Owned>(
  before: [Block<T>],
  after: [Block<T>],
  blocks: [Block<T>],
  index: Int,
) {
  require 0 <= index < blocks.size and holds_all(before, blocks, index)
  require after.size == before.size + 1 and identical(after[..before.size], before)
  require is_row_of(after[before.size], [blocks[index]]) and after[before.size].wiring.arcs == 0
  claim holds_all(after, blocks, index + 1)

  row = after[before.size]
  meaning.prefixes_chain_alike(after, before, before.size)
  meaning.row_chains(row, [blocks[index]])
  prove every span: Span<T> { allows(row, span) == allows(blocks[index], span) } by {
    prove chains([blocks[index]], 0, span.before(span.from))
  }

  prove identical(after, before + [after[before.size]])
}

proof fn join_last_row<T: Owned>(
  before: [Block<T>],
  after: [Block<T>],
  blocks: [Block<T>],
  index: Int,
) {
  spec last = before.size - 1

  require 0 <= index < blocks.size and holds_all(before, blocks, index)
  require after.size == before.size and last >= 0 and identical(after[..last], before[..last])
  require is_row_of(before[last], blocks_of(before[last].children))
  require is_row_of(after[last], blocks_of(before[last].children) + [blocks[index]])
  require after[last].wiring.arcs == before[last].wiring.arcs

  claim holds_all(after, blocks, index + 1)

  inner = blocks_of(before[last].children)
  meaning.prefixes_chain_alike(inner + [blocks[index]], inner, inner.size)
  meaning.row_chains(before[last], inner)
  meaning.row_chains(after[last], inner + [blocks[index]])
  prove is_joined(after[last], before[last], blocks[index])
  prove every span: Span<T> {
    chains(after, after.size, span) == chains(blocks, index + 1, span)
  } by {
    reassociate(before, after, blocks, index, span)
  }

  prove identical(after, before[..last] + [after[last]])
}

// (a b) c is a (b c), where b is the last row and c is the block that joins it.
proof fn reassociate<T: Owned>(
  before: [Block<T>],
  after: [Block<T>],
  blocks: [Block<T>],
  index: Int,
  span: Span<T>,
) {
  spec last = before.size - 1

  require 0 <= index < blocks.size and after.size == before.size and last >= 0
  require meaning.chain_alike(after, last, before, last)
    and meaning.chain_alike(before, before.size, blocks, index)
  require is_joined(after[last], before[last], blocks[index])

  claim chains(after, after.size, span) == chains(blocks, index + 1, span)

  prove every start in span.from..=span.to {
    every middle in start..=span.to {
      if chains(before, last, span.before(start))
          and allows(before[last], span.after(start).before(middle))
          and allows(blocks[index], span.after(middle)) {
        chains(before, before.size, span.before(middle))
          and chains(blocks, index + 1, span)
          and allows(after[last], span.after(start))
          and chains(after, after.size, span)
      }
    }
  }
}

spec fn is_joined<T: Owned>(whole: Block<T>, first: Block<T>, second: Block<T>) -> Bool {
  every span: Span<T> {
    allows(whole, span) == any middle in span.from..=span.to {
      allows(first, span.before(middle)) and allows(second, span.after(middle))
    }
  }
}

// The block is a sequence's only row, or holds all of its rows.
pub proof fn sequence_means<T: Owned>(
  block: Block<T>,
  rows: [Block<T>],
  blocks: [Block<T>],
  parts: [Part<T>],
) {
  require blocks.size == parts.size and meaning.mean_each(blocks, parts)
  require holds_all(rows, blocks, blocks.size)
  require is_row_of(block, rows) or (rows.size == 1 and identical(block, rows[0]))
  claim every span: Span<T> {
    allows(block, span) == routes.allows_in_turn(parts, parts.size, span)
  }

  meaning.parts_chain(blocks, parts, parts.size)
  if is_row_of(block, rows) { meaning.row_chains(block, rows) }
  prove every span: Span<T> { allows(block, span) == chains(rows, rows.size, span) } by {
    prove chains(rows, 0, span.before(span.from))
  }
}
