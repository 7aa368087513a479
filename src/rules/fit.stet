// How wide a part is and how often it wraps, worked out from the tree alone. None of this is
// compiled, and it calls nothing that layout does.

import /src/geometry { Track }
import /src/tree { Part, Style }

pub spec fn gap_of(style: Style) -> Int { 2 * style.radius + style.padding }

// The width that a sequence's part has to leave: one gap for each neighbor that it has.
pub spec fn beside(index: Int, count: Int, gap: Int) -> Int {
  (if index > 0 { gap } else { 0 }) + (if index < count - 1 { gap } else { 0 })
}

// The width that a part needs: that of its widest step, counting the tracks of all that the step is
// in.
pub spec fn needed<T: Owned>(part: Part<T>, style: Style) -> Int {
  gap = gap_of(style)
  match part {
    :step(step) => step.width
    :sequence(parts) => most_needed(parts, parts.size, gap, style)
    :choice(alternatives) => most_needed(alternatives, alternatives.size, 0, style) + 2 * gap
    :optional(body) => needed(body, style) + 2 * gap
    :repeat(body, separator) => max(needed(body, style), needed(separator, style)) + 2 * gap
  }
}

// The most that any of the first `count` parts needs, with `gap` for each neighbor that it has.
pub spec fn most_needed<T: Owned>(parts: [Part<T>], count: Int, gap: Int, style: Style) -> Int {
  claim result >= 0

  if not 1 <= count <= parts.size { return 0 }
  own = needed(parts[count - 1], style) + beside(count - 1, parts.size, gap)
  max(most_needed(parts, count - 1, gap, style), own)
}

pub proof fn needs_no_more<T: Owned>(
  parts: [Part<T>],
  count: Int,
  index: Int,
  gap: Int,
  style: Style,
) {
  require 0 <= index < count <= parts.size
  claim most_needed(parts, index + 1, gap, style) <= most_needed(parts, count, gap, style)

  if index + 1 < count { needs_no_more(parts, count - 1, index, gap, style) }
}

// The largest width, or 0 if there are none.
pub spec fn largest(widths: [Int]) -> Int {
  claim result >= 0 and every width in widths { width <= result }
  claim result == 0 or any width in widths { width == result }

  last = widths.last() else return 0
  max(largest(widths[..widths.size - 1]), last)
}

// The width of the part when nothing in it wraps.
pub spec fn unwrapped_width<T: Owned>(part: Part<T>, style: Style) -> Int {
  claim result >= 0

  gap = gap_of(style)
  match part {
    :step(step) => step.width
    :sequence(parts) => one_row(parts.map(each => unwrapped_width(each, style)), gap)
    :choice(alternatives) =>
      largest(alternatives.map(each => unwrapped_width(each, style))) + 2 * gap
    :optional(body) => unwrapped_width(body, style) + 2 * gap
    :repeat(body, separator) =>
      max(unwrapped_width(body, style), unwrapped_width(separator, style)) + 2 * gap
  }
}

pub spec fn one_row(widths: [Int], gap: Int) -> Int {
  last = widths.last() else return 0
  if widths.size == 1 { last } else { one_row(widths[..widths.size - 1], gap) + gap + last }
}

// Some of a sequence's parts, in rows. `reach` is the right edge of the last of them.
pub spec data Rows { breaks: Int, reach: Int, width: Int }

// The first `count` widths in rows. A part starts a new row only if it doesn't fit on the last.
pub spec fn rows(widths: [Int], count: Int, room: Int, gap: Int) -> Rows {
  claim result.breaks >= 0 and result.width >= 0

  if not 1 <= count <= widths.size { return Rows { breaks: 0, reach: -gap, width: 0 } }
  before = rows(widths, count - 1, room, gap)
  margin = if count < widths.size { gap } else { 0 }
  fits = count == 1 or before.reach + gap + widths[count - 1] + margin <= room
  reach = (if fits { before.reach } else { 0 }) + gap + widths[count - 1]
  Rows {
    breaks: before.breaks + (if fits { 0 } else { 1 }),
    reach,
    width: max(before.width, reach + margin),
  }
}

// The width of the part, when each part inside it is given all the room that there is.
pub spec fn width<T: Owned>(part: Part<T>, room: Int, style: Style) -> Int {
  gap = gap_of(style)
  inner = room - 2 * gap
  match part {
    :step(step) => step.width
    :sequence(parts) => rows(widths(parts, parts.size, room, style), parts.size, room, gap).width
    :choice(alternatives) => largest(alternatives.map(each => width(each, inner, style))) + 2 * gap
    :optional(body) => width(body, inner, style) + 2 * gap
    :repeat(body, separator) =>
      max(width(body, inner, style), width(separator, inner, style)) + 2 * gap
  }
}

// The widths of a sequence's first `count` parts.
pub spec fn widths<T: Owned>(parts: [Part<T>], count: Int, room: Int, style: Style) -> [Int] {
  claim if 0 <= count <= parts.size { result.size == count }

  if not 1 <= count <= parts.size { return [] }
  own_room = room - beside(count - 1, parts.size, gap_of(style))
  widths(parts, count - 1, room, style) + [width(parts[count - 1], own_room, style)]
}

// The number of times that a sequence goes on to a new row, anywhere in the part.
pub spec fn breaks<T: Owned>(part: Part<T>, room: Int, style: Style) -> Int {
  claim result >= 0

  gap = gap_of(style)
  inner = room - 2 * gap
  match part {
    :step(_) => 0
    :sequence(parts) => rows(widths(parts, parts.size, room, style), parts.size, room, gap).breaks
      + breaks_inside(parts, parts.size, room, style)
    :choice(alternatives) => alternatives.sum(each => breaks(each, inner, style))
    :optional(body) => breaks(body, inner, style)
    :repeat(body, separator) => breaks(body, inner, style) + breaks(separator, inner, style)
  }
}

pub spec fn breaks_inside<T: Owned>(parts: [Part<T>], count: Int, room: Int, style: Style) -> Int {
  claim result >= 0

  if not 1 <= count <= parts.size { return 0 }
  own_room = room - beside(count - 1, parts.size, gap_of(style))
  breaks_inside(parts, count - 1, room, style) + breaks(parts[count - 1], own_room, style)
}

// A diagram shows its row breaks in its arcs. Each return curve has four, on top of those that the
// part has at any width.
pub spec fn arcs_in(tracks: [Track]) -> Int { tracks.count(track => track.shape is :arc(_)) }

pub spec fn unwrapped_arcs<T: Owned>(part: Part<T>) -> Int {
  match part {
    :step(_) => 0
    :sequence(parts) => parts.sum(each => unwrapped_arcs(each))
    :choice(alternatives) => alternatives.sum(each => unwrapped_arcs(each)) + 2 * alternatives.size
    :optional(body) => unwrapped_arcs(body) + 4
    :repeat(body, separator) => unwrapped_arcs(body) + unwrapped_arcs(separator) + 4
  }
}

pub spec fn arcs<T: Owned>(part: Part<T>, room: Int, style: Style) -> Int {
  unwrapped_arcs(part) + 4 * breaks(part, room, style)
}

// A part that fits on one row has no breaks, wherever it is in the tree.
pub proof fn stays_whole_if_it_fits<T: Owned>(part: Part<T>, room: Int, style: Style) {
  claim if unwrapped_width(part, style) <= room { breaks(part, room, style) == 0 }
  claim if breaks(part, room, style) == 0 {
    width(part, room, style) == unwrapped_width(part, style)
  }

  inner = room - 2 * gap_of(style)
  match part {
    :step(_) => {}
    :sequence(parts) => {
      whole = parts.map(each => unwrapped_width(each, style))
      prove every i in 0..parts.size {
        own_room = room - beside(i, parts.size, gap_of(style))
        (if whole[i] <= own_room { breaks(parts[i], own_room, style) == 0 })
          and if breaks(parts[i], own_room, style) == 0 {
            width(parts[i], own_room, style) == whole[i]
          }
      } by {
        stays_whole_if_it_fits(parts[i], room - beside(i, parts.size, gap_of(style)), style)
      }

      if one_row(whole, gap_of(style)) <= room {
        prove every i in 0..parts.size {
          whole[i] + beside(i, parts.size, gap_of(style)) <= room
        } by {
          row_holds_each(whole, i, gap_of(style))
        }
      }

      inside_parts(parts, parts.size, room, style)
      if breaks_inside(parts, parts.size, room, style) == 0 {
        prove widths(parts, parts.size, room, style) == whole
        is_one_row(whole, parts.size, room, gap_of(style))
      }
    }
    :choice(alternatives) => {
      prove every each in alternatives {
        (if unwrapped_width(each, style) <= inner { breaks(each, inner, style) == 0 })
          and if breaks(each, inner, style) == 0 {
            width(each, inner, style) == unwrapped_width(each, style)
          }
      } by {
        stays_whole_if_it_fits(each, inner, style)
      }

      whole = alternatives.map(each => unwrapped_width(each, style))
      prove every i in 0..alternatives.size { whole[i] <= largest(whole) }
      if breaks(part, room, style) == 0 {
        prove every each in alternatives { breaks(each, inner, style) == 0 }
        prove alternatives.map(each => width(each, inner, style)) == whole
      }
    }
    :optional(body) => stays_whole_if_it_fits(body, inner, style)
    :repeat(body, separator) => {
      stays_whole_if_it_fits(body, inner, style)
      stays_whole_if_it_fits(separator, inner, style)
    }
  }
}

proof fn inside_parts<T: Owned>(parts: [Part<T>], count: Int, room: Int, style: Style) {
  require 0 <= count <= parts.size
  claim every i in 0..count {
    widths(parts, count, room, style)[i]
      == width(parts[i], room - beside(i, parts.size, gap_of(style)), style)
  }

  claim (breaks_inside(parts, count, room, style) == 0) == every i in 0..count {
    breaks(parts[i], room - beside(i, parts.size, gap_of(style)), style) == 0
  }

  if count > 0 { inside_parts(parts, count - 1, room, style) }
}

proof fn row_holds_each(widths: [Int], index: Int, gap: Int) {
  require gap >= 0 and 0 <= index < widths.size and every width in widths { width >= 0 }
  claim widths[index] + beside(index, widths.size, gap) <= one_row(widths, gap)

  if widths.size > 1 {
    row_holds_each(widths[..widths.size - 1], min(index, widths.size - 2), gap)
  }
}

proof fn is_one_row(widths: [Int], count: Int, room: Int, gap: Int) {
  require gap >= 0 and 0 <= count <= widths.size and every width in widths { width >= 0 }

  spec filled = rows(widths, count, room, gap)
  spec reach = one_row(widths[..count], gap)
  spec margin = if 0 < count < widths.size { gap } else { 0 }
  claim if reach + margin <= room { filled.breaks == 0 }
  claim if filled.breaks == 0 {
    filled.width == reach + margin and (count == 0 or filled.reach == reach)
  }

  if count > 0 {
    is_one_row(widths, count - 1, room, gap)
    prove widths[..count][..count - 1] == widths[..count - 1]
  }
}

// No room is so small that a part takes less than it needs.
pub proof fn takes_what_it_needs<T: Owned>(part: Part<T>, room: Int, style: Style) {
  claim width(part, room, style) >= needed(part, style) >= 0

  gap = gap_of(style)
  match part {
    :step(_) => {}
    :sequence(parts) => {
      prove every i in 0..parts.size {
        width(parts[i], room - beside(i, parts.size, gap), style) >= needed(parts[i], style) >= 0
      } by {
        takes_what_it_needs(parts[i], room - beside(i, parts.size, gap), style)
      }

      inside_parts(parts, parts.size, room, style)
      rows_hold_each(parts, widths(parts, parts.size, room, style), parts.size, room, style)
    }
    :choice(alternatives) => {
      taken = alternatives.map(each => width(each, room - 2 * gap, style))
      prove every i in 0..alternatives.size {
        needed(alternatives[i], style) <= largest(taken)
      } by {
        takes_what_it_needs(alternatives[i], room - 2 * gap, style)
        prove taken[i] <= largest(taken)
      }

      prove every n in 0..=alternatives.size {
        most_needed(alternatives, n, 0, style) <= largest(taken)
      }
    }
    :optional(body) => takes_what_it_needs(body, room - 2 * gap, style)
    :repeat(body, separator) => {
      takes_what_it_needs(body, room - 2 * gap, style)
      takes_what_it_needs(separator, room - 2 * gap, style)
    }
  }
}

proof fn rows_hold_each<T: Owned>(
  parts: [Part<T>],
  widths: [Int],
  count: Int,
  room: Int,
  style: Style,
) {
  require 0 <= count <= parts.size and widths.size == parts.size
  require every i in 0..parts.size { widths[i] >= needed(parts[i], style) >= 0 }

  spec filled = rows(widths, count, room, gap_of(style))
  claim filled.width >= most_needed(parts, count, gap_of(style), style)
  claim count == 0 or filled.reach >= 0

  if count > 0 { rows_hold_each(parts, widths, count - 1, room, style) }
}
