// Decides how wide each part is, and where sequences wrap. The width is shared downward: each part
// passes on the room that it was given, less what its own tracks need.

import ./block { Block }
import ./routing
import ./tree { Part, Style }

// The width of the part when every sequence in it has one part on each row.
pub fn minimum_width<T: Owned>(part: Part<T>, style: Style) -> Int {
  match part {
    :step(step) => step.width
    :sequence(parts) => {
      var width = 0
      for index, each in parts {
        width = max(width, minimum_width(each, style) + style.margins(index, parts.size))
      }

      width
    }
    :choice(alternatives) => {
      var width = 0
      for each in alternatives { width = max(width, minimum_width(each, style)) }
      width + 2 * style.gap()
    }
    :optional(body) => minimum_width(body, style) + 2 * style.gap()
    :repeat(body, separator) =>
      max(minimum_width(body, style), minimum_width(separator, style)) + 2 * style.gap()
  }
}

// Lays out the part in `room`, which has to be at least its minimum width.
pub fn arrange<T: Owned + Copy>(part: Part<T>, room: Int, style: Style) -> Block<T> {
  inner_room = room - 2 * style.gap()
  match part {
    :step(step) => Block.of_step(step)
    :sequence(parts) => {
      var blocks = List<Block<T>>()
      for index, each in parts {
        blocks.push(arrange(each, room - style.margins(index, parts.size), style))
      }

      var rows = fill_rows(blocks, room, style)
      if rows.size >= 2 { routing.fold(rows, style) } else { rows.pop() else Block.empty() }
    }
    :choice(alternatives) =>
      routing.branch(alternatives.map(each => arrange(each, inner_room, style)), style)
    :optional(body) => routing.bypass(arrange(body, inner_room, style), style)
    :repeat(body, separator) => routing.loop_back(
      arrange(body, inner_room, style),
      arrange(separator, inner_room, style),
      style,
    )
  }
}

// Joins the blocks into rows, and starts a new row only for a block that doesn't fit on the last.
fn fill_rows<T: Owned>(take blocks: List<Block<T>>, room: Int, style: Style) -> List<Block<T>> {
  count = blocks.size
  var rows = List<Block<T>>()
  for index, block in take blocks {
    margins = style.margin_before(rows.size - 1) + style.margin_after(index, count)
    if rows.last() is some(row) and row.width + style.gap() + block.width + margins <= room {
      rows[rows.size - 1].append(style.gap(), block)
    } else {
      var started = Block<T>.empty()
      started.append(0, block)
      rows.push(started)
    }
  }

  rows
}
