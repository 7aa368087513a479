// Decides how wide each part is, and where sequences wrap. The width is shared downward: each part
// passes on the room that it was given, less what its own tracks need.

import ./block { Block, steps_in }
import ./routing
import ./steps
import ./tree { Part, Style }

// The width that a part needs: that of its widest step, counting the tracks of all that the step is
// in.
pub spec fn needed<T: Owned>(part: Part<T>, style: Style) -> Int {
  gap = 2 * style.radius + style.padding
  match part {
    :step(step) => step.width
    :sequence(parts) => most_needed(parts, parts.size, gap, style)
    :choice(alternatives) => most_needed(alternatives, alternatives.size, 0, style) + 2 * gap
    :optional(body) => needed(body, style) + 2 * gap
    :repeat(body, separator) => max(needed(body, style), needed(separator, style)) + 2 * gap
  }
}

// The most that any of the first `count` parts needs, with `gap` for each neighbor that it has.
spec fn most_needed<T: Owned>(parts: [Part<T>], count: Int, gap: Int, style: Style) -> Int {
  claim result >= 0

  if not 1 <= count <= parts.size { return 0 }
  beside = (if count > 1 { gap } else { 0 }) + (if count < parts.size { gap } else { 0 })
  max(most_needed(parts, count - 1, gap, style), needed(parts[count - 1], style) + beside)
}

proof fn needs_no_more<T: Owned>(parts: [Part<T>], count: Int, index: Int, gap: Int, style: Style) {
  require 0 <= index < count <= parts.size
  claim most_needed(parts, index + 1, gap, style) <= most_needed(parts, count, gap, style)

  if index + 1 < count { needs_no_more(parts, count - 1, index, gap, style) }
}

// The width of the part when every sequence in it has one part on each row.
pub fn minimum_width<T: Owned>(part: Part<T>, style: Style) -> Int {
  claim result == needed(part, style)

  match part {
    :step(step) => step.width
    :sequence(parts) => {
      var width = 0
      for index, each in parts {
        width = max(width, minimum_width(each, style) + style.margins(index, parts.size))
      }

      width
    }
    :choice(alternatives) => {
      var width = 0
      for each in alternatives { width = max(width, minimum_width(each, style)) }

      width + 2 * style.gap()
    }
    :optional(body) => minimum_width(body, style) + 2 * style.gap()
    :repeat(body, separator) =>
      max(minimum_width(body, style), minimum_width(separator, style)) + 2 * style.gap()
  }
}

pub fn arrange<T: Owned + Copy>(part: Part<T>, room: Int, style: Style) -> Block<T> {
  proved require room >= needed(part, style)
  claim result.width <= room and result.style == style
  claim identical(result.steps(), steps.of_part(part))

  inner_room = room - 2 * style.gap()
  match part {
    :step(step) => Block.of_step(step, style)
    :sequence(parts) => {
      var blocks = List<Block<T>>()
      for index, each in parts {
        invariant blocks.size == index
        invariant identical(steps_in(blocks), parts[..index].flat_map(done => steps.of_part(done)))
        invariant every block in blocks { block.style == style }
        invariant every i, block in blocks { block.width + style.margins(i, parts.size) <= room }

        proof needs_no_more(parts, parts.size, index, style.gap(), style)
        blocks.push(arrange(each, room - style.margins(index, parts.size), style))
      }

      var rows = fill_rows(blocks, room, style)
      if rows.size >= 2 { routing.fold(rows, style) } else { rows.pop() else Block.empty(style) }
    }
    :choice(alternatives) => {
      prove every i in 0..alternatives.size { needed(alternatives[i], style) <= inner_room } by {
        needs_no_more(alternatives, alternatives.size, i, 0, style)
      }

      routing.branch(alternatives.map(each => arrange(each, inner_room, style)), style)
    }
    :optional(body) => routing.bypass(arrange(body, inner_room, style), style)
    :repeat(body, separator) => routing.loop_back(
      arrange(body, inner_room, style),
      arrange(separator, inner_room, style),
      style,
    )
  }
}

// Joins the blocks into rows, and starts a new row only for a block that doesn't fit on the last.
fn fill_rows<T: Owned>(take blocks: List<Block<T>>, room: Int, style: Style) -> List<Block<T>> {
  proved require every i, block in blocks { block.width + style.margins(i, blocks.size) <= room }
  proved require every block in blocks { block.style == style }
  claim every row in result { row.style == style }
  claim identical(steps_in(result), steps_in(blocks))
  claim every i, row in result { row.width + style.margins(i, result.size) <= room }

  // There's a second row exactly when one row would be too wide.
  claim (result.size >= 2) == (blocks.size >= 2 and row_width(blocks, style) > room)

  count = blocks.size
  var rows = List<Block<T>>()
  for index, block in take blocks {
    invariant rows.size <= index and (index == 0 or rows.size >= 1)
    invariant identical(steps_in(rows), steps_in((old blocks)[..index]))
    invariant every row in rows { row.style == style and not row.is_step() }
    invariant every i, row in rows {
      row.width
          + style.margin_before(i)
          + (if i < rows.size - 1 or index < count { style.gap() } else { 0 })
        <= room
    }

    invariant if rows.size == 1 { rows[0].width == row_width((old blocks)[..index], style) }
    invariant if rows.size >= 2 {
      row_width((old blocks)[..index], style) + style.margin_after(index - 1, count) > room
    }

    margins = style.margin_before(rows.size - 1) + style.margin_after(index, count)
    if rows.last() is some(row) and row.width + style.gap() + block.width + margins <= room {
      rows[rows.size - 1].append(style.gap(), block)
    } else {
      var started = Block<T>.empty(style)
      started.append(0, block)
      rows.push(started)
    }
  }

  rows
}

spec fn row_width<T: Owned>(blocks: [Block<T>], style: Style) -> Int {
  blocks.sum(block => block.width) + style.gap() * (blocks.size - 1)
}
