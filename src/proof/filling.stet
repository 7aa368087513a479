// Putting a sequence's blocks into rows changes nothing that's in them. None of this is compiled.

import ./meaning { allows, chains }
import ../block { Block, arcs_in, blocks_of, groups_in, steps_in }
import ../rules/routes { Span }
import ../tree { Part }

// The rows have what the first `count` blocks have.
pub spec fn holds_all<T: Owned>(rows: [Block<T>], blocks: [Block<T>], count: Int) -> Bool {
  opaque
  0 <= count <= blocks.size
    and identical(steps_in(rows), steps_in(blocks[..count]))
    and identical(groups_in(rows), groups_in(blocks[..count]))
    and arcs_in(rows) == arcs_in(blocks[..count])
    and meaning.chain_alike(rows, rows.size, blocks, count)
}

spec fn is_row_of<T: Owned>(row: Block<T>, blocks: [Block<T>]) -> Bool {
  row.holds(blocks) and row.wiring.kind == :in_turn and row.frame is none
}

pub proof fn start_row<T: Owned>(
  before: [Block<T>],
  after: [Block<T>],
  blocks: [Block<T>],
  index: Int,
) {
  require 0 <= index < blocks.size and holds_all(before, blocks, index)
  require after.size == before.size + 1 and identical(after[..before.size], before)
  require is_row_of(after[before.size], [blocks[index]]) and after[before.size].wiring.arcs == 0
  claim holds_all(after, blocks, index + 1)

  row = after[before.size]
  meaning.prefixes_chain_alike(after, before, before.size)
  meaning.row_chains(row, [blocks[index]])
  prove every span: Span<T> { allows(row, span) == allows(blocks[index], span) } by {
    prove chains([blocks[index]], 0, span.before(span.from))
  }

  prove identical(after, before + [after[before.size]])
}

pub proof fn join_last_row<T: Owned>(
  before: [Block<T>],
  after: [Block<T>],
  blocks: [Block<T>],
  index: Int,
) {
  spec last = before.size - 1

  require 0 <= index < blocks.size and holds_all(before, blocks, index)
  require after.size == before.size and last >= 0 and identical(after[..last], before[..last])
  require is_row_of(before[last], blocks_of(before[last].children))
  require is_row_of(after[last], blocks_of(before[last].children) + [blocks[index]])
  require after[last].wiring.arcs == before[last].wiring.arcs

  claim holds_all(after, blocks, index + 1)

  inner = blocks_of(before[last].children)
  meaning.prefixes_chain_alike(inner + [blocks[index]], inner, inner.size)
  meaning.row_chains(before[last], inner)
  meaning.row_chains(after[last], inner + [blocks[index]])
  prove is_joined(after[last], before[last], blocks[index])
  prove every span: Span<T> {
    chains(after, after.size, span) == chains(blocks, index + 1, span)
  } by {
    reassociate(before, after, blocks, index, span)
  }

  prove identical(after, before[..last] + [after[last]])
}

// (a b) c is a (b c), where b is the last row and c is the block that joins it.
proof fn reassociate<T: Owned>(
  before: [Block<T>],
  after: [Block<T>],
  blocks: [Block<T>],
  index: Int,
  span: Span<T>,
) {
  spec last = before.size - 1

  require 0 <= index < blocks.size and after.size == before.size and last >= 0
  require meaning.chain_alike(after, last, before, last)
    and meaning.chain_alike(before, before.size, blocks, index)
  require is_joined(after[last], before[last], blocks[index])

  claim chains(after, after.size, span) == chains(blocks, index + 1, span)

  prove every start in span.from..=span.to {
    every middle in start..=span.to {
      if chains(before, last, span.before(start))
          and allows(before[last], span.after(start).before(middle))
          and allows(blocks[index], span.after(middle)) {
        chains(before, before.size, span.before(middle))
          and chains(blocks, index + 1, span)
          and allows(after[last], span.after(start))
          and chains(after, after.size, span)
      }
    }
  }
}

spec fn is_joined<T: Owned>(whole: Block<T>, first: Block<T>, second: Block<T>) -> Bool {
  every span: Span<T> {
    allows(whole, span) == any middle in span.from..=span.to {
      allows(first, span.before(middle)) and allows(second, span.after(middle))
    }
  }
}

// The block is a sequence's only row, or holds all of its rows.
pub proof fn sequence_means<T: Owned>(
  block: Block<T>,
  rows: [Block<T>],
  blocks: [Block<T>],
  parts: [Part<T>],
) {
  require blocks.size == parts.size and meaning.mean_each(blocks, parts)
  require holds_all(rows, blocks, blocks.size)
  require is_row_of(block, rows) or (rows.size == 1 and identical(block, rows[0]))
  claim every span: Span<T> {
    allows(block, span) == routes.allows_in_turn(parts, parts.size, span)
  }

  meaning.parts_chain(blocks, parts, parts.size)
  if is_row_of(block, rows) { meaning.row_chains(block, rows) }
  prove every span: Span<T> { allows(block, span) == chains(rows, rows.size, span) } by {
    prove chains(rows, 0, span.before(span.from))
  }
}
