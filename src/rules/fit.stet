// How wide a part is and how often it wraps, worked out from the tree alone. None of this is
// compiled, and it calls nothing that layout does.

import ./runs { has_part, is_empty, is_one_step, run_of }
import ../geometry { Track }
import ../proof/nodes { node_count, nodes_in }
import ../tree { Group, Part, Style }

pub spec fn gap_of(style: Style) -> Int { 2 * style.radius + style.padding }

// The width that a sequence's part has to leave: one gap for each neighbor that it has.
pub spec fn beside(index: Int, count: Int, gap: Int) -> Int {
  (if index > 0 { gap } else { 0 }) + (if index < count - 1 { gap } else { 0 })
}

// A frame is as wide as its part or its caption, whichever is wider, plus a clearance on each side.
pub spec fn framed<T: Owned>(width: Int, group: Group<T>, style: Style) -> Int {
  caption_width = if group.caption is some(caption) { caption.width } else { 0 }
  style.clearance + max(width, caption_width) + style.clearance
}

// The width that a part needs: that of its widest step or caption, counting the tracks and frames
// of all that it's in. A run counts once, however it's bracketed.
pub spec fn needed<T: Owned>(part: Part<T>, style: Style) -> Int {
  claim result >= 0
  decreases (node_count(part), 0, 0)

  gap = gap_of(style)
  match part {
    :step(step) => step.width
    :sequence(parts) => {
      run = run_of(parts, parts.size)
      most_needed(run, run.size, gap, style)
    }
    :choice(alternatives) => most_needed(alternatives, alternatives.size, 0, style) + 2 * gap
    :optional(body) => needed(body, style) + 2 * gap
    :repeat(body, separator) => max(needed(body, style), needed(separator, style)) + 2 * gap
    :group(group, body) => framed(needed(body, style), group, style)
  }
}

// The most that any of the first `count` parts needs, with `gap` for each neighbor that it has.
pub spec fn most_needed<T: Owned>(parts: [Part<T>], count: Int, gap: Int, style: Style) -> Int {
  claim result >= 0
  decreases (nodes_in(parts), 1, max(count, 0))

  if not 1 <= count <= parts.size { return 0 }
  own = needed(parts[count - 1], style) + beside(count - 1, parts.size, gap)
  max(most_needed(parts, count - 1, gap, style), own)
}

// The largest width, or 0 if there are none.
pub spec fn largest(widths: [Int]) -> Int {
  claim result >= 0 and every width in widths { width <= result }
  claim result == 0 or any width in widths { width == result }

  last = widths.last() else return 0
  max(largest(widths[..widths.size - 1]), last)
}

// The width of the part when nothing in it wraps.
pub spec fn unwrapped_width<T: Owned>(part: Part<T>, style: Style) -> Int {
  claim result >= 0 and (result == 0) == is_empty(part)

  gap = gap_of(style)
  match part {
    :step(step) => step.width
    :sequence(parts) => max(with_gaps(parts, style) - gap, 0)
    :choice(alternatives) =>
      largest(alternatives.map(each => unwrapped_width(each, style))) + 2 * gap
    :optional(body) => unwrapped_width(body, style) + 2 * gap
    :repeat(body, separator) =>
      max(unwrapped_width(body, style), unwrapped_width(separator, style)) + 2 * gap
    :group(group, body) => framed(unwrapped_width(body, style), group, style)
  }
}

// The unwrapped width of the parts that aren't empty, with a gap for each.
pub spec fn with_gaps<T: Owned>(parts: [Part<T>], style: Style) -> Int {
  claim if has_part(parts, 0, parts.size) { result > gap_of(style) } else { result == 0 }

  parts.sum(each => if is_empty(each) { 0 } else { unwrapped_width(each, style) + gap_of(style) })
}

// Whether any part of the run comes before something, and whether any comes after it.
pub spec data Neighbors { before: Bool, after: Bool }

pub spec fn alone() -> Neighbors { Neighbors { before: false, after: false } }

// The neighbors of one part of a sequence that has these neighbors itself.
pub spec fn Neighbors.of<T: Owned>(self, parts: [Part<T>], index: Int) -> Neighbors {
  Neighbors {
    before: @before or has_part(parts, 0, index),
    after: @after or has_part(parts, index + 1, parts.size),
  }
}

// The indent, and the room for a return curve.
pub spec fn Neighbors.margins(self, style: Style) -> Int {
  (if @before { gap_of(style) } else { 0 }) + (if @after { gap_of(style) } else { 0 })
}

// What a sequence of these parts puts on its rows.
pub spec fn pieces_of<T: Owned>(parts: [Part<T>], room: Int, style: Style) -> [Part<T>] {
  pieces(parts, parts.size, alone(), room, style)
}

// The first `count` parts, except that a sequence gives its place to what it holds if it's empty,
// or too wide for a row of its own.
pub spec fn pieces<T: Owned>(
  parts: [Part<T>],
  count: Int,
  around: Neighbors,
  room: Int,
  style: Style,
) -> [Part<T>] {
  claim if 0 <= count <= parts.size { nodes_in(result) <= nodes_in(parts[..count]) }
  claim if 0 <= count <= parts.size { (result.size > 0) == has_part(parts, 0, count) }
  claim every piece in result { not is_empty(piece) }

  if not 1 <= count <= parts.size { return [] }
  earlier = pieces(parts, count - 1, around, room, style)
  part = parts[count - 1]
  own = around.of(parts, count - 1)
  if part is :sequence(inner)
      and (is_empty(part) or unwrapped_width(part, style) + own.margins(style) > room) {
    earlier + pieces(inner, inner.size, own, room, style)
  } else {
    earlier + [part]
  }
}

// Some of a sequence's pieces, in rows. `reach` is the right edge of the last of them, and
// `on_last` is the number on its row.
pub spec data Rows { breaks: Int, on_last: Int, reach: Int, width: Int }

// The first `count` widths in rows. A part starts a new row only if it doesn't fit on the last.
pub spec fn rows(widths: [Int], count: Int, room: Int, gap: Int) -> Rows {
  claim result.breaks >= 0 and result.width >= 0
  claim if 1 <= count <= widths.size { 1 <= result.on_last <= count } else { result.on_last == 0 }

  if not 1 <= count <= widths.size { return Rows { breaks: 0, on_last: 0, reach: -gap, width: 0 } }
  before = rows(widths, count - 1, room, gap)
  margin = if count < widths.size { gap } else { 0 }
  fits = count == 1 or before.reach + gap + widths[count - 1] + margin <= room
  reach = (if fits { before.reach } else { 0 }) + gap + widths[count - 1]
  Rows {
    breaks: before.breaks + (if fits { 0 } else { 1 }),
    on_last: (if fits { before.on_last } else { 0 }) + 1,
    reach,
    width: max(before.width, reach + margin),
  }
}

// The width of an indented row that holds the last two pieces.
pub spec fn last_pair(widths: [Int], gap: Int) -> Int {
  if widths.size < 2 {
    0
  } else {
    gap + widths[widths.size - 2] + gap + widths[widths.size - 1]
  }
}

// Once the rows are filled, the last holds just one step, and the piece before it has to join it.
pub spec fn comes_down<T: Owned>(
  placed: [Part<T>],
  widths: [Int],
  room: Int,
  style: Style,
) -> Bool {
  opaque
  (count, gap) = (placed.size, gap_of(style))
  if not style.avoids_lone_step or count < 3 { return false }

  left_above = rows(widths, count - 1, room, gap).on_last - 1
  rows(widths, count, room, gap).on_last == 1
    and is_one_step(placed[count - 1])
    and (left_above >= 2 or (left_above == 1 and not is_one_step(placed[count - 3])))
    and last_pair(widths, gap) <= room
}

// All of a sequence's pieces in rows, after any has come down.
pub spec fn final_rows<T: Owned>(
  placed: [Part<T>],
  widths: [Int],
  room: Int,
  style: Style,
) -> Rows {
  gap = gap_of(style)
  filled = rows(widths, placed.size, room, gap)
  if not comes_down(placed, widths, room, style) { return filled }

  reach = last_pair(widths, gap)
  Rows {
    ..filled,
    on_last: 2,
    reach,
    width: max(rows(widths, placed.size - 2, room, gap).width, reach),
  }
}

// The width of the part, when each part inside it is given all the room that there is.
pub spec fn width<T: Owned>(part: Part<T>, room: Int, style: Style) -> Int {
  decreases (node_count(part), 0, 0)

  gap = gap_of(style)
  inner = room - 2 * gap
  match part {
    :step(step) => step.width
    :sequence(parts) => {
      placed = pieces_of(parts, room, style)
      final_rows(placed, widths(placed, placed.size, room, gap, style), room, style).width
    }
    :choice(alternatives) =>
      largest(widths(alternatives, alternatives.size, inner, 0, style)) + 2 * gap
    :optional(body) => width(body, inner, style) + 2 * gap
    :repeat(body, separator) =>
      max(width(body, inner, style), width(separator, inner, style)) + 2 * gap
    :group(group, body) => framed(width(body, room - 2 * style.clearance, style), group, style)
  }
}

// The widths of the first `count` parts, when each leaves `gap` for each neighbor that it has.
pub spec fn widths<T: Owned>(
  parts: [Part<T>],
  count: Int,
  room: Int,
  gap: Int,
  style: Style,
) -> [Int] {
  claim if 0 <= count <= parts.size { result.size == count }
  decreases (nodes_in(parts), 1, max(count, 0))

  if not 1 <= count <= parts.size { return [] }
  own_room = room - beside(count - 1, parts.size, gap)
  widths(parts, count - 1, room, gap, style) + [width(parts[count - 1], own_room, style)]
}

// The number of times that a sequence goes on to a new row, anywhere in the part.
pub spec fn breaks<T: Owned>(part: Part<T>, room: Int, style: Style) -> Int {
  claim result >= 0
  decreases (node_count(part), 0, 0)

  gap = gap_of(style)
  inner = room - 2 * gap
  match part {
    :step(_) => 0
    :sequence(parts) => {
      placed = pieces_of(parts, room, style)
      rows(widths(placed, placed.size, room, gap, style), placed.size, room, gap).breaks
        + breaks_inside(placed, placed.size, room, gap, style)
    }
    :choice(alternatives) => breaks_inside(alternatives, alternatives.size, inner, 0, style)
    :optional(body) => breaks(body, inner, style)
    :repeat(body, separator) => breaks(body, inner, style) + breaks(separator, inner, style)
    :group(_, body) => breaks(body, room - 2 * style.clearance, style)
  }
}

pub spec fn breaks_inside<T: Owned>(
  parts: [Part<T>],
  count: Int,
  room: Int,
  gap: Int,
  style: Style,
) -> Int {
  claim result >= 0
  decreases (nodes_in(parts), 1, max(count, 0))

  if not 1 <= count <= parts.size { return 0 }
  own_room = room - beside(count - 1, parts.size, gap)
  breaks_inside(parts, count - 1, room, gap, style) + breaks(parts[count - 1], own_room, style)
}

// A diagram shows its row breaks in its arcs. Each return curve has four, on top of those that the
// part has at any width.
pub spec fn arcs_in(tracks: [Track]) -> Int {
  opaque
  tracks.count(track => track.shape is :arc(_))
}

pub spec fn unwrapped_arcs<T: Owned>(part: Part<T>) -> Int {
  match part {
    :step(_) => 0
    :sequence(parts) => parts.sum(each => unwrapped_arcs(each))
    :choice(alternatives) => alternatives.sum(each => unwrapped_arcs(each)) + 2 * alternatives.size
    :optional(body) => unwrapped_arcs(body) + 4
    :repeat(body, separator) => unwrapped_arcs(body) + unwrapped_arcs(separator) + 4
    :group(_, body) => unwrapped_arcs(body)
  }
}

pub spec fn arcs<T: Owned>(part: Part<T>, room: Int, style: Style) -> Int {
  unwrapped_arcs(part) + 4 * breaks(part, room, style)
}
