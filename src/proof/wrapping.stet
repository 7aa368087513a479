// What follows from the model of widths and row breaks. None of this is compiled.

import ./brackets
import ./nodes { node_count }
import ../rules/fit {
  beside, breaks, breaks_inside, gap_of, largest, most_needed, needed, pieces_of, rows,
  unwrapped_width, width, widths,
}
import ../rules/runs { is_empty }
import ../tree { Part, Style }

// A part that fits on one row has no breaks, wherever it is in the tree.
pub proof fn stays_whole_if_it_fits<T: Owned>(part: Part<T>, room: Int, style: Style) {
  claim if unwrapped_width(part, style) <= room { breaks(part, room, style) == 0 }
  claim if breaks(part, room, style) == 0 {
    width(part, room, style) == unwrapped_width(part, style)
  }

  decreases node_count(part)

  inner = room - 2 * gap_of(style)
  match part {
    :step(_) => {}
    :sequence(parts) => {
      pieces = pieces_of(parts, room, style)
      brackets.pieces_keep_all(parts, parts.size, fit.alone(), room, style)
      row_has_gaps(pieces, style)
      whole = pieces.map(each => unwrapped_width(each, style))
      prove every i in 0..pieces.size {
        own_room = room - beside(i, pieces.size, gap_of(style))
        (if whole[i] <= own_room { breaks(pieces[i], own_room, style) == 0 })
          and if breaks(pieces[i], own_room, style) == 0 {
            width(pieces[i], own_room, style) == whole[i]
          }
      } by {
        stays_whole_if_it_fits(pieces[i], room - beside(i, pieces.size, gap_of(style)), style)
      }

      if one_row(whole, gap_of(style)) <= room {
        prove every i in 0..pieces.size {
          whole[i] + beside(i, pieces.size, gap_of(style)) <= room
        } by {
          row_holds_each(whole, i, gap_of(style))
        }
      }

      inside_parts(pieces, pieces.size, room, gap_of(style), style)
      if breaks_inside(pieces, pieces.size, room, gap_of(style), style) == 0 {
        is_one_row(whole, pieces.size, room, gap_of(style))
      }
    }
    :choice(alternatives) => {
      prove every each in alternatives {
        (if unwrapped_width(each, style) <= inner { breaks(each, inner, style) == 0 })
          and if breaks(each, inner, style) == 0 {
            width(each, inner, style) == unwrapped_width(each, style)
          }
      } by {
        stays_whole_if_it_fits(each, inner, style)
      }

      inside_parts(alternatives, alternatives.size, inner, 0, style)
    }
    :optional(body) => stays_whole_if_it_fits(body, inner, style)
    :repeat(body, separator) => {
      stays_whole_if_it_fits(body, inner, style)
      stays_whole_if_it_fits(separator, inner, style)
    }
    :group(_, body) => stays_whole_if_it_fits(body, room - 2 * style.clearance, style)
  }
}

proof fn inside_parts<T: Owned>(parts: [Part<T>], count: Int, room: Int, gap: Int, style: Style) {
  require 0 <= count <= parts.size
  claim every i in 0..count {
    widths(parts, count, room, gap, style)[i]
      == width(parts[i], room - beside(i, parts.size, gap), style)
  }

  claim (breaks_inside(parts, count, room, gap, style) == 0) == every i in 0..count {
    breaks(parts[i], room - beside(i, parts.size, gap), style) == 0
  }

  if count > 0 { inside_parts(parts, count - 1, room, gap, style) }
}

spec fn one_row(widths: [Int], gap: Int) -> Int {
  last = widths.last() else return 0
  if widths.size == 1 { last } else { one_row(widths[..widths.size - 1], gap) + gap + last }
}

proof fn row_has_gaps<T: Owned>(parts: [Part<T>], style: Style) {
  require every each in parts { not is_empty(each) }
  claim one_row(parts.map(each => unwrapped_width(each, style)), gap_of(style))
    == fit.with_gaps(parts, style) - if parts.is_empty() { 0 } else { gap_of(style) }

  if parts.size > 0 { row_has_gaps(parts[..parts.size - 1], style) }
}

proof fn row_holds_each(widths: [Int], index: Int, gap: Int) {
  require gap >= 0 and 0 <= index < widths.size and every width in widths { width >= 0 }
  claim widths[index] + beside(index, widths.size, gap) <= one_row(widths, gap)

  if widths.size > 1 {
    row_holds_each(widths[..widths.size - 1], min(index, widths.size - 2), gap)
  }
}

proof fn is_one_row(widths: [Int], count: Int, room: Int, gap: Int) {
  require gap >= 0 and 0 <= count <= widths.size and every width in widths { width >= 0 }

  spec filled = rows(widths, count, room, gap)
  spec reach = one_row(widths[..count], gap)
  spec margin = if 0 < count < widths.size { gap } else { 0 }
  claim if reach + margin <= room { filled.breaks == 0 }
  claim if filled.breaks == 0 {
    filled.width == reach + margin
      and (count == 0 or filled.reach == reach)
      and filled.on_last == count
  }

  if count > 0 { is_one_row(widths, count - 1, room, gap) }
}

// No room is so small that a part takes less than it needs.
pub proof fn takes_what_it_needs<T: Owned>(part: Part<T>, room: Int, style: Style) {
  claim width(part, room, style) >= needed(part, style) >= 0
  decreases node_count(part)

  gap = gap_of(style)
  match part {
    :step(_) => {}
    :sequence(parts) => {
      pieces = pieces_of(parts, room, style)
      brackets.pieces_need(parts, room, style)
      prove every i in 0..pieces.size {
        width(pieces[i], room - beside(i, pieces.size, gap), style) >= needed(pieces[i], style) >= 0
      } by {
        takes_what_it_needs(pieces[i], room - beside(i, pieces.size, gap), style)
      }

      final_rows_hold_each(pieces, widths(pieces, pieces.size, room, gap, style), room, style)
    }
    :choice(alternatives) => {
      taken = widths(alternatives, alternatives.size, room - 2 * gap, 0, style)
      inside_parts(alternatives, alternatives.size, room - 2 * gap, 0, style)
      prove every i in 0..alternatives.size {
        needed(alternatives[i], style) <= largest(taken)
      } by {
        takes_what_it_needs(alternatives[i], room - 2 * gap, style)
      }

      brackets.is_the_most(alternatives, alternatives.size, 0, largest(taken), style)
    }
    :optional(body) => takes_what_it_needs(body, room - 2 * gap, style)
    :repeat(body, separator) => {
      takes_what_it_needs(body, room - 2 * gap, style)
      takes_what_it_needs(separator, room - 2 * gap, style)
    }
    :group(_, body) => takes_what_it_needs(body, room - 2 * style.clearance, style)
  }
}

proof fn final_rows_hold_each<T: Owned>(parts: [Part<T>], widths: [Int], room: Int, style: Style) {
  require widths.size == parts.size
  require every i in 0..parts.size { widths[i] >= needed(parts[i], style) >= 0 }
  claim fit.final_rows(parts, widths, room, style).width
    >= most_needed(parts, parts.size, gap_of(style), style)

  if parts.size >= 2 { rows_hold_each(parts, widths, parts.size - 2, room, style) }
}

proof fn rows_hold_each<T: Owned>(
  parts: [Part<T>],
  widths: [Int],
  count: Int,
  room: Int,
  style: Style,
) {
  require 0 <= count <= parts.size and widths.size == parts.size
  require every i in 0..parts.size { widths[i] >= needed(parts[i], style) >= 0 }

  spec filled = rows(widths, count, room, gap_of(style))
  claim filled.width >= most_needed(parts, count, gap_of(style), style)
  claim count == 0 or filled.reach >= 0

  if count > 0 { rows_hold_each(parts, widths, count - 1, room, style) }
}

// If a sequence has the room that it needs, so does each of its pieces on a row of its own.
pub proof fn pieces_have_room<T: Owned>(part: Part<T>, room: Int, style: Style) {
  require room >= needed(part, style)
  claim if part is :sequence(parts) {
    pieces = pieces_of(parts, room, style)
    every i, piece in pieces {
      needed(piece, style) + beside(i, pieces.size, gap_of(style)) <= room
    }
  }

  if part is :sequence(parts) {
    brackets.pieces_need(parts, room, style)
    brackets.whole_pieces_fit(parts, parts.size, fit.alone(), room, style)
    prove every piece in pieces_of(parts, room, style) {
      needed(piece, style) <= unwrapped_width(piece, style)
    } by {
      stays_whole_if_it_fits(piece, unwrapped_width(piece, style), style)
      takes_what_it_needs(piece, unwrapped_width(piece, style), style)
    }
  }
}

pub proof fn needs_no_more<T: Owned>(
  parts: [Part<T>],
  count: Int,
  index: Int,
  gap: Int,
  style: Style,
) {
  require 0 <= index < count <= parts.size
  claim most_needed(parts, index + 1, gap, style) <= most_needed(parts, count, gap, style)

  if index + 1 < count { needs_no_more(parts, count - 1, index, gap, style) }
}
