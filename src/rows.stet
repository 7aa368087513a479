// Decides where a sequence's rows break, once each of its pieces has been laid out.

import ./block { Block }
import ./pieces { Piece, are_measured, parts_of }
import ./proof/company
import ./proof/filling { Plan }
import ./proof/jobs { widths_of }
import ./routing
import ./rules/fit
import ./tree { Style }

// Puts the pieces' blocks into rows.
pub fn rows_of<T: Owned>(
  take blocks: List<Block<T>>,
  pieces: [Piece<T>],
  room: Int,
  style: Style,
) -> List<Block<T>> {
  spec parts = parts_of(pieces)
  spec widths = widths_of(old blocks)

  proved require pieces.size == blocks.size and are_measured(pieces, style)
  proved require every i, block in blocks { block.width + style.margins(i, blocks.size) <= room }
  proved require every block in blocks { block.style == style }
  claim every row in result { row.style == style }
  claim filling.holds_all(result, blocks, blocks.size)
  claim every i, row in result { row.width + style.margins(i, result.size) <= room }
  claim filling.are_rows(result, fit.final_rows(parts, widths, room, style), false, style)

  spec plan = Plan { blocks, comes_down: fit.comes_down(parts, widths, room, style), room, style }

  // The model fills every row and then moves a piece down. That can be decided earlier.
  proof company.is_known_early(parts, widths, room, style)

  // So the plan's rows end as the model's do.
  proof company.ends_the_same(parts, widths, room, style)

  count = blocks.size
  ending =
    ending_of(pieces, style) else return fill_rows(blocks, count, room, style, proof_only(plan))

  // The last two blocks wait until the rows before them show whether they go down together.
  last = blocks.remove(count - 1)
  neighbor = blocks.remove(count - 2)
  var rows = fill_rows(blocks, count, room, style, proof_only(plan))

  spec before_neighbor = rows
  if ending.comes_down(rows, neighbor.width + style.gap() + last.width, room, style) {
    start_row(edit rows, neighbor, style)
  } else {
    add_block(edit rows, neighbor, room - style.gap(), style)
  }

  proof filling.goes_on(plan, before_neighbor, rows, count - 2)

  spec before_last = rows
  add_block(edit rows, last, room, style)
  proof filling.goes_on(plan, before_last, rows, count - 1)
  rows
}

// Fills each row in turn with as many blocks as fit. They're the first of a sequence's `count`.
fn fill_rows<T: Owned>(
  take blocks: List<Block<T>>,
  count: Int,
  room: Int,
  style: Style,
  plan: ProofOnly<Plan<T>>,
) -> List<Block<T>> {
  proved require plan.is_sound() and plan.room == room and plan.style == style
  proved require blocks.size <= count and count == plan.blocks.size
  proved require identical(blocks, plan.blocks[..blocks.size])
  proved require if plan.comes_down { blocks.size <= count - 2 }
  claim plan.is_begun_by(result, blocks.size)

  var rows = List<Block<T>>()
  for index, block in take blocks {
    // The rows are the model's, as far as this block.
    invariant plan.is_begun_by(rows, index)

    spec before = rows
    add_block(edit rows, block, room - style.margin_after(index, count), style)
    proof filling.goes_on(plan, before, rows, index)
  }

  rows
}

// Puts the block on the last row if it would end by `limit` there, and otherwise on a new row.
// This and `start_row` are inline, since moving each block through a call is measurably slower.
inline fn add_block<T: Owned>(
  edit rows: List<Block<T>>,
  take block: Block<T>,
  limit: Int,
  style: Style,
) {
  proved require block.style == style and filling.are_open(rows, style)
  claim if filling.fits_on_last(old rows, block, limit, style) {
    filling.is_extended(old rows, block, rows, style)
  } else {
    filling.is_started(old rows, block, rows, style)
  }

  if not rows.is_empty() and reach_with(rows, block.width, style) <= limit {
    rows[rows.size - 1].append(style.gap(), block)
  } else {
    start_row(edit rows, block, style)
  }
}

inline fn start_row<T: Owned>(edit rows: List<Block<T>>, take block: Block<T>, style: Style) {
  proved require block.style == style
  claim filling.is_started(old rows, block, rows, style)

  var row = Block<T>.empty(style)
  row.append(0, block)
  rows.push(row)
}

// Where the last row would end, if something this wide were added to it.
fn reach_with<T: Owned>(rows: [Block<T>], width: Int, style: Style) -> Int {
  style.margin_before(rows.size - 1) + rows[rows.size - 1].width + style.gap() + width
}

// A sequence's last piece, which may be a lone step, and the one that would end the row above if
// the piece between them came down.
data Ending<T: Owned> { staying: Piece<T>, last: Piece<T> }

// This is none if nothing can come down. It takes three pieces, or the row above would be empty.
fn ending_of<T: Owned>(pieces: [Piece<T>], style: Style) -> Ending<T>? {
  if not style.avoids_lone_step { return none }
  [staying, _, last] = pieces.last_items(3) else return none
  Ending { staying, last }
}

// Whether the last piece's neighbor goes on a new row with it, under `rows`. Side by side, those
// two are `pair_width` wide.
fn Ending.comes_down(self, rows: [Block<T>], pair_width: Int, room: Int, style: Style) -> Bool {
  proved require not rows.is_empty() and are_measured([@staying, @last], style)

  fits_above = reach_with(rows, pair_width, style) <= room
  fits_below = style.margin_before(rows.size) + pair_width <= room

  // Only a sequence that wraps gets to look inside its pieces. Those that are sequences never wrap,
  // so nested brackets aren't searched again at each level.
  if fits_above or not fits_below { return false }
  leaves_one_step =
    rows[rows.size - 1].children.size == 1 and @staying.is_one_step(proof_only(style))
  @last.is_one_step(proof_only(style)) and not leaves_one_step
}

pub fn join_rows<T: Owned>(take rows: List<Block<T>>, style: Style) -> Block<T> {
  proved require every row in rows { row.style == style }

  if rows.size >= 2 { routing.fold(rows, style) } else { rows.pop() else Block<T>.empty(style) }
}
