// Decides how wide each part is, and where sequences wrap. The width is shared downward: each part
// passes on the room that it was given, less what its own tracks need.

import ./block { Block, arcs_in, groups_in, steps_in }
import ./pieces { Piece, are_measured, parts_of, pieces_of }
import ./proof/brackets
import ./proof/company
import ./proof/grouping
import ./proof/meaning
import ./proof/wrapping { needs_no_more }
import ./routing
import ./rules/fit { needed }
import ./rules/groups
import ./rules/routes { node_count }
import ./rules/steps
import ./tree { Part, Style }
import ./unwrapped { Unwrapped }

// allow(deep-input): It goes no deeper than the tree, and README.md gives the depths that work.
pub fn arrange<T: Owned + Copy>(
  part: Part<T>,
  measured: Unwrapped,
  room: Int,
  style: Style,
) -> Block<T> {
  proved require room >= needed(part, style) and unwrapped.is_of(measured, part, style)
  claim result.width <= room and result.style == style
  claim identical(result.steps(), steps.of_part(part)) and meaning.means(result, part)
  claim identical(result.groups(), groups.of_part(part))
  claim result.width == fit.width(part, room, style)
  claim result.arcs() == fit.arcs(part, room, style)
  claim terminates
  decreases node_count(part)

  inner_room = room - 2 * style.gap()
  match part {
    :step(step) => Block.of_step(step, style)
    :sequence(parts) => {
      pieces = pieces_of(parts, measured.inner, room, style)
      var blocks = List<Block<T>>()
      spec placed = fit.pieces_of(parts, room, style)
      proof wrapping.pieces_have_room(part, room, style)
      for index, piece in pieces {
        invariant blocks.size == index and meaning.mean_each(blocks, placed)
        invariant widths_of(blocks) == fit.widths(placed, index, room, style.gap(), style)
        invariant arcs_in(blocks)
          == placed[..index].sum(done => fit.unwrapped_arcs(done))
            + 4 * fit.breaks_inside(placed, index, room, style.gap(), style)
        invariant identical(steps_in(blocks), placed[..index].flat_map(done => steps.of_part(done)))
        invariant identical(
          groups_in(blocks),
          placed[..index].flat_map(done => groups.of_part(done)),
        )
        invariant every block in blocks { block.style == style }
        invariant every i, block in blocks { block.width + style.margins(i, pieces.size) <= room }

        prove identical(piece.part, placed[index])
        own_room = room - style.margins(index, pieces.size)
        blocks.push(arrange(piece.part, piece.measured, own_room, style))
      }

      spec arranged = blocks
      rows = fill_rows(blocks, pieces, room, style)
      spec filled = rows
      whole = join_rows(rows, style)

      proof brackets.pieces_keep_all(parts, parts.size, fit.alone(), room, style)
      proof brackets.pieces_keep_groups(parts, parts.size, fit.alone(), room, style)
      prove meaning.means(whole, part) by {
        brackets.pieces_allow_the_same(parts, room, style)
        grouping.sequence_means(whole, filled, arranged, placed)
      }

      whole
    }
    :choice(alternatives) => {
      var blocks = List<Block<T>>()
      blocks.reserve(alternatives.size)
      for index, each in alternatives {
        invariant blocks.size == index and meaning.mean_each(blocks, alternatives)
        invariant every block in blocks { block.width <= inner_room and block.style == style }
        invariant widths_of(blocks) == fit.widths(alternatives, index, inner_room, 0, style)
        invariant identical(
          steps_in(blocks),
          alternatives[..index].flat_map(done => steps.of_part(done)),
        )
        invariant identical(
          groups_in(blocks),
          alternatives[..index].flat_map(done => groups.of_part(done)),
        )
        invariant arcs_in(blocks)
          == alternatives[..index].sum(done => fit.unwrapped_arcs(done))
            + 4 * fit.breaks_inside(alternatives, index, inner_room, 0, style)

        proof needs_no_more(alternatives, alternatives.size, index, 0, style)
        blocks.push(arrange(each, measured.inner[index], inner_room, style))
      }

      routing.branch(blocks, style)
    }
    :optional(body) => routing.bypass(arrange(body, measured.inner[0], inner_room, style), style)
    :repeat(body, separator) => routing.loop_back(
      arrange(body, measured.inner[0], inner_room, style),
      arrange(separator, measured.inner[1], inner_room, style),
      style,
    )
    :group(group, body) => routing.enclose(
      group,
      arrange(body, measured.inner[0], room - 2 * style.clearance, style),
      style,
    )
  }
}

// Joins the pieces' blocks into rows. It starts a new row only for a block that doesn't fit on the
// last, or for one that comes down to a lone last step.
fn fill_rows<T: Owned>(
  take blocks: List<Block<T>>,
  pieces: [Piece<T>],
  room: Int,
  style: Style,
) -> List<Block<T>> {
  spec placed = parts_of(pieces)

  proved require pieces.size == blocks.size and are_measured(pieces, style)
  proved require every i, block in blocks { block.width + style.margins(i, blocks.size) <= room }
  proved require every block in blocks { block.style == style }
  claim every row in result { row.style == style }
  claim grouping.holds_all(result, blocks, blocks.size)
  claim every i, row in result { row.width + style.margins(i, result.size) <= room }

  claim are_rows(result, fit.final_rows(placed, widths_of(blocks), room, style), false, style)

  // There's a second row exactly when one row would be too wide.
  claim (result.size >= 2) == (blocks.size >= 2 and row_width(blocks, style) > room)

  spec widths = widths_of(blocks)
  spec moves = fit.comes_down(placed, widths, room, style)
  proof company.is_known_early(placed, widths, room, style)
  proof company.ends_the_same(placed, widths, room, style)
  proof wrapping.breaks_if_too_wide(widths, widths.size, room, style.gap())

  count = blocks.size
  last_width = blocks.last()?.width else return []
  var rows = List<Block<T>>()
  for index, block in take blocks {
    invariant rows.size <= index and (index == 0 or rows.size >= 1)
    invariant are_rows(
      rows,
      company.rows_so_far(widths, index, moves, room, style.gap()),
      index < count,
      style,
    )
    invariant grouping.holds_all(rows, old blocks, index)
    invariant every row in rows {
      row.style == style
        and not row.is_step()
        and row.wiring.kind == :in_turn
        and row.outline is none
    }

    invariant every i, row in rows {
      row.width
          + style.margin_before(i)
          + (if i < rows.size - 1 or index < count { style.gap() } else { 0 })
        <= room
    }

    spec before = rows
    margins = style.margin_before(rows.size - 1) + style.margin_after(index, count)
    if rows.last() is some(row)
        and row.width + style.gap() + block.width + margins <= room
        and not (index == count - 2
          and comes_down(rows, pieces, block.width + style.gap() + last_width, room, style)) {
      rows[rows.size - 1].append(style.gap(), block)
      proof grouping.join_last_row(before, rows, old blocks, index)
    } else {
      var started = Block<T>.empty(style)
      started.append(0, block)
      rows.push(started)
      proof grouping.start_row(before, rows, old blocks, index)
    }
  }

  rows
}

// Whether the last piece but one, which would fit on the last of `rows`, goes on a new row with the
// last piece instead. Side by side, those two are `pair_width` wide.
fn comes_down<T: Owned>(
  rows: [Block<T>],
  pieces: [Piece<T>],
  pair_width: Int,
  room: Int,
  style: Style,
) -> Bool {
  proved require are_measured(pieces, style)

  if not style.avoids_lone_step { return false }

  above = rows[rows.size - 1]
  reach = style.margin_before(rows.size - 1) + above.width
  fits_above = reach + style.gap() + pair_width <= room
  fits_below = style.gap() + pair_width <= room

  // Only a sequence that wraps gets to look inside its pieces. Those that are sequences never wrap,
  // so nested brackets aren't searched again at each level.
  if fits_above or not fits_below { return false }
  leaves_one_step =
    above.children.size == 1 and pieces[pieces.size - 3].is_one_step(proof_only(style))
  pieces[pieces.size - 1].is_one_step(proof_only(style)) and not leaves_one_step
}

// This is apart from `arrange`, where it would take more of Wasm's stack at each level of the tree.
fn join_rows<T: Owned>(take rows: List<Block<T>>, style: Style) -> Block<T> {
  proved require every row in rows { row.style == style }

  if rows.size >= 2 { routing.fold(rows, style) } else { rows.pop() else Block<T>.empty(style) }
}

spec fn widths_of<T: Owned>(blocks: [Block<T>]) -> [Int] { blocks.map(block => block.width) }

// The rows are the ones in the model. If the sequence goes on, the last row needs a margin too.
spec fn are_rows<T: Owned>(rows: [Block<T>], model: fit.Rows, goes_on: Bool, style: Style) -> Bool {
  last = rows.last() else return model.breaks == 0 and model.width == 0
  count = rows.size + (if goes_on { 1 } else { 0 })
  rows.size == model.breaks + 1
    and model.on_last == last.children.size
    and model.reach == last.width + (if rows.size > 1 { style.gap() } else { 0 })
    and (every i, row in rows { model.width >= row.width + fit.beside(i, count, style.gap()) })
    and any i, row in rows { model.width == row.width + fit.beside(i, count, style.gap()) }
}

spec fn row_width<T: Owned>(blocks: [Block<T>], style: Style) -> Int {
  blocks.sum(block => block.width) + style.gap() * (blocks.size - 1)
}
