// Why a list of waiting parts gives the same pieces as the model. The last in such a list comes
// next. None of this is compiled.

import ./nodes { nodes_in }
import ../rules/fit { Neighbors, pieces, unwrapped_width }
import ../rules/runs { has_part, is_empty }
import ../tree { Part, Style }

// Those of the first `count` parts that aren't empty, from the last to the first.
pub spec fn in_reverse<T: Owned>(parts: [Part<T>], count: Int) -> [Part<T>] {
  claim every each in result { not is_empty(each) }
  claim if 0 <= count <= parts.size { nodes_in(result) <= nodes_in(parts[..count]) }

  if not 1 <= count <= parts.size { return [] }
  (if is_empty(parts[count - 1]) { [] } else { [parts[count - 1]] }) + in_reverse(parts, count - 1)
}

// The pieces that the waiting parts will give. `before` says that some of the run comes first.
pub spec fn to_come<T: Owned>(
  waiting: [Part<T>],
  before: Bool,
  room: Int,
  style: Style,
) -> [Part<T>] {
  next = waiting.last() else return []
  pieces_of_one(next, Neighbors { before, after: waiting.size > 1 }, room, style)
    + to_come(waiting[..waiting.size - 1], true, room, style)
}

spec fn pieces_of_one<T: Owned>(
  part: Part<T>,
  own: Neighbors,
  room: Int,
  style: Style,
) -> [Part<T>] {
  if part is :sequence(inner) and unwrapped_width(part, style) + own.margins(style) > room {
    pieces(inner, inner.size, own, room, style)
  } else {
    [part]
  }
}

// Once a sequence's parts are waiting, its pieces are the next to come.
pub proof fn opens<T: Owned>(
  parts: [Part<T>],
  later: [Part<T>],
  before: Bool,
  room: Int,
  style: Style,
) {
  spec around = Neighbors { before, after: later.size > 0 }

  claim identical(
    to_come(later + in_reverse(parts, parts.size), before, room, style),
    pieces(parts, parts.size, around, room, style)
      + to_come(later, before or has_part(parts, 0, parts.size), room, style),
  )

  first_parts_come_next(parts, parts.size, later, around, room, style)
}

proof fn first_parts_come_next<T: Owned>(
  parts: [Part<T>],
  count: Int,
  later: [Part<T>],
  around: Neighbors,
  room: Int,
  style: Style,
) {
  require 0 <= count <= parts.size
  require (later.size > 0) == (around.after or has_part(parts, count, parts.size))
  claim identical(
    to_come(later + in_reverse(parts, count), around.before, room, style),
    pieces(parts, count, around, room, style)
      + to_come(later, around.before or has_part(parts, 0, count), room, style),
  )

  if count == 0 { return }
  (part, own) = (parts[count - 1], around.of(parts, count - 1))
  if is_empty(part) {
    first_parts_come_next(parts, count - 1, later, around, room, style)
  } else {
    prove identical(
      to_come(later + [part], own.before, room, style),
      pieces_of_one(part, own, room, style) + to_come(later, true, room, style),
    )
    first_parts_come_next(parts, count - 1, later + [part], around, room, style)
  }
}
