// Decides where a sequence's rows break, once each of its pieces has been laid out.

import ./block { Block }
import ./pieces { Piece, are_measured, parts_of }
import ./proof/company
import ./proof/filling
import ./proof/jobs { widths_of }
import ./routing
import ./rules/fit
import ./tree { Style }

// Joins the pieces' blocks into rows. It starts a new row only for a block that doesn't fit on the
// last, or for one that comes down to a lone last step.
pub fn fill_rows<T: Owned>(
  take blocks: List<Block<T>>,
  pieces: [Piece<T>],
  room: Int,
  style: Style,
) -> List<Block<T>> {
  spec placed = parts_of(pieces)

  proved require pieces.size == blocks.size and are_measured(pieces, style)
  proved require every i, block in blocks { block.width + style.margins(i, blocks.size) <= room }
  proved require every block in blocks { block.style == style }
  claim every row in result { row.style == style }
  claim filling.holds_all(result, blocks, blocks.size)
  claim every i, row in result { row.width + style.margins(i, result.size) <= room }

  claim are_rows(result, fit.final_rows(placed, widths_of(blocks), room, style), false, style)

  spec widths = widths_of(blocks)
  spec moves = fit.comes_down(placed, widths, room, style)
  proof company.is_known_early(placed, widths, room, style)
  proof company.ends_the_same(placed, widths, room, style)

  count = blocks.size
  last_width = blocks.last()?.width else return []
  var rows = List<Block<T>>()
  for index, block in take blocks {
    invariant rows.size <= index and (index == 0 or rows.size >= 1)
    invariant are_rows(
      rows,
      company.rows_so_far(widths, index, moves, room, style.gap()),
      index < count,
      style,
    )
    invariant filling.holds_all(rows, old blocks, index)
    invariant every row in rows {
      row.style == style and not row.is_step() and row.wiring.kind == :in_turn and row.frame is none
    }

    invariant every i, row in rows {
      row.width
          + style.margin_before(i)
          + (if i < rows.size - 1 or index < count { style.gap() } else { 0 })
        <= room
    }

    spec before = rows
    margins = style.margin_before(rows.size - 1) + style.margin_after(index, count)
    if rows.last() is some(row)
        and row.width + style.gap() + block.width + margins <= room
        and not (index == count - 2
          and comes_down(rows, pieces, block.width + style.gap() + last_width, room, style)) {
      rows[rows.size - 1].append(style.gap(), block)
      proof filling.join_last_row(before, rows, old blocks, index)
    } else {
      var started = Block<T>.empty(style)
      started.append(0, block)
      rows.push(started)
      proof filling.start_row(before, rows, old blocks, index)
    }
  }

  rows
}

// Whether the last piece but one, which would fit on the last of `rows`, goes on a new row with the
// last piece instead. Side by side, those two are `pair_width` wide.
fn comes_down<T: Owned>(
  rows: [Block<T>],
  pieces: [Piece<T>],
  pair_width: Int,
  room: Int,
  style: Style,
) -> Bool {
  proved require are_measured(pieces, style)

  if not style.avoids_lone_step { return false }

  above = rows[rows.size - 1]
  reach = style.margin_before(rows.size - 1) + above.width
  fits_above = reach + style.gap() + pair_width <= room
  fits_below = style.gap() + pair_width <= room

  // Only a sequence that wraps gets to look inside its pieces. Those that are sequences never wrap,
  // so nested brackets aren't searched again at each level.
  if fits_above or not fits_below { return false }
  leaves_one_step =
    above.children.size == 1 and pieces[pieces.size - 3].is_one_step(proof_only(style))
  pieces[pieces.size - 1].is_one_step(proof_only(style)) and not leaves_one_step
}

pub fn join_rows<T: Owned>(take rows: List<Block<T>>, style: Style) -> Block<T> {
  proved require every row in rows { row.style == style }

  if rows.size >= 2 { routing.fold(rows, style) } else { rows.pop() else Block<T>.empty(style) }
}

// The rows are the ones in the model. If the sequence goes on, the last row needs a margin too.
spec fn are_rows<T: Owned>(rows: [Block<T>], model: fit.Rows, goes_on: Bool, style: Style) -> Bool {
  last = rows.last() else return model.breaks == 0 and model.width == 0
  count = rows.size + (if goes_on { 1 } else { 0 })
  rows.size == model.breaks + 1
    and model.on_last == last.children.size
    and model.reach == last.width + (if rows.size > 1 { style.gap() } else { 0 })
    and (every i, row in rows { model.width >= row.width + fit.beside(i, count, style.gap()) })
    and any i, row in rows { model.width == row.width + fit.beside(i, count, style.gap()) }
}
