// Putting a sequence's blocks into rows changes nothing that's in them. None of this is compiled.

import ./block { Block, arcs_in, blocks_of, steps_in }

// The rows have what the first `count` blocks have.
pub spec fn holds_all<T: Owned>(rows: [Block<T>], blocks: [Block<T>], count: Int) -> Bool {
  opaque
  0 <= count <= blocks.size
    and identical(steps_in(rows), steps_in(blocks[..count]))
    and arcs_in(rows) == arcs_in(blocks[..count])
}

spec fn is_row_of<T: Owned>(row: Block<T>, blocks: [Block<T>]) -> Bool {
  row.holds(blocks) and row.wiring.kind == :in_turn
}

pub proof fn start_row<T: Owned>(
  before: [Block<T>],
  after: [Block<T>],
  blocks: [Block<T>],
  index: Int,
) {
  require 0 <= index < blocks.size and holds_all(before, blocks, index)
  require after.size == before.size + 1 and identical(after[..before.size], before)
  require is_row_of(after[before.size], [blocks[index]]) and after[before.size].wiring.arcs == 0
  claim holds_all(after, blocks, index + 1)

  prove identical(after, before + [after[before.size]])
  prove identical(blocks[..index + 1], blocks[..index] + [blocks[index]])
}

pub proof fn join_last_row<T: Owned>(
  before: [Block<T>],
  after: [Block<T>],
  blocks: [Block<T>],
  index: Int,
) {
  spec last = before.size - 1

  require 0 <= index < blocks.size and holds_all(before, blocks, index)
  require after.size == before.size and last >= 0 and identical(after[..last], before[..last])
  require is_row_of(before[last], blocks_of(before[last].children))
  require is_row_of(after[last], blocks_of(before[last].children) + [blocks[index]])
  require after[last].wiring.arcs == before[last].wiring.arcs

  claim holds_all(after, blocks, index + 1)

  prove identical(after[last].steps(), before[last].steps() + blocks[index].steps())
  prove after[last].arcs() == before[last].arcs() + blocks[index].arcs()
  prove identical(before, before[..last] + [before[last]])
  prove identical(after, before[..last] + [after[last]])
  prove identical(blocks[..index + 1], blocks[..index] + [blocks[index]])
}
