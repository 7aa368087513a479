// Decides which of the sequences inside a sequence stay whole, and which give up their parts to it.
//
// This mustn't recurse, or a deep tree could overflow the caller's stack (see railroad.stet).

import ./proof/jobs { Job }
import ./proof/nodes { node_count, nodes_in }
import ./proof/splitting
import ./rules/fit
import ./rules/runs
import ./tree { Part, Style }
import ./unwrapped { Unwrapped, are_of }

// A part that moves to a new row as a whole.
pub data Piece<T: Owned> { part: read Part<T>, unwrapped: read Unwrapped }

// The piece is a step, or a sequence that holds only one step.
pub fn Piece.is_one_step(self, style: ProofOnly<Style>) -> Bool {
  proved require @unwrapped.is_of(@part, style)
  claim result == runs.is_one_step(@part)
  claim terminates

  var piece = self
  while piece.part is :sequence(parts) {
    invariant piece.unwrapped.is_of(piece.part, style)
    invariant runs.is_one_step(piece.part) == runs.is_one_step(@part)
    decreases node_count(piece.part)

    unwrapped = piece.unwrapped.inner[..]
    first = unwrapped.find_where(own => not own.is_empty()) else return false
    if unwrapped.find_last_where(own => not own.is_empty()) != first { return false }
    piece = Piece { part: parts[first], unwrapped: unwrapped[first] }
  }

  piece.part is :step(_)
}

// What a sequence puts on its rows, or the parts that are directly inside any other part.
pub fn pieces_inside<T: Owned>(
  part: Part<T>,
  unwrapped: Unwrapped,
  room: Int,
  style: Style,
) -> List<Piece<T>> {
  proved require unwrapped.is_of(part, style)
  claim identical(parts_of(result), Job { part, room }.inner_parts(style))
    and are_measured(result, style)

  if part is :sequence(parts) { return pieces_of(parts, unwrapped.inner, room, style) }

  // With `List.filled_by`, an importer's proof of what `inner_part` requires is sometimes refused.
  var pieces = List<Piece<T>>()
  pieces.reserve(tree.inner_count(part))
  for index in 0..tree.inner_count(part) {
    pieces.push(Piece { part: tree.inner_part(part, index), unwrapped: unwrapped.inner[index] })
  }

  pieces
}

// What a sequence of these parts puts on its rows, in order.
fn pieces_of<T: Owned>(
  parts: [Part<T>],
  unwrapped: [Unwrapped],
  room: Int,
  style: Style,
) -> List<Piece<T>> {
  proved require are_of(unwrapped, parts, style)
  claim identical(parts_of(result), fit.pieces_of(parts, room, style))
    and are_measured(result, style)

  // The last of those that are waiting comes next.
  var pieces = List<Piece<T>>(), waiting = List<Piece<T>>()
  pieces.reserve(parts.size)
  proof splitting.opens(parts, parts_of(waiting), false, room, style)
  add_in_reverse(parts, unwrapped, edit waiting, proof_only(style))
  while waiting.pop() is some(next) {
    invariant are_measured(pieces, style) and are_measured(waiting, style)
    invariant every each in waiting { not runs.is_empty(each.part) }
    invariant identical(
      parts_of(pieces) + splitting.to_come(parts_of(waiting), pieces.size > 0, room, style),
      fit.pieces_of(parts, room, style),
    )
    decreases nodes_in(parts_of(waiting))

    proof if next.part is :sequence(held) {
      splitting.opens(held, parts_of(waiting), pieces.size > 0, room, style)
    }

    // If it stays whole, it comes between the pieces so far and those that are waiting.
    margins = style.margins(pieces.size, pieces.size + 1 + waiting.size)
    if next.part is :sequence(inner) and next.unwrapped.width + margins > room {
      add_in_reverse(inner, next.unwrapped.inner, edit waiting, proof_only(style))
    } else {
      pieces.push(next)
    }
  }

  pieces
}

// Adds those of the parts that aren't empty, from the last to the first.
fn add_in_reverse<T: Owned>(
  parts: [Part<T>],
  unwrapped: [Unwrapped],
  edit waiting: List<Piece<T>>,
  style: ProofOnly<Style>,
) {
  from parts, unwrapped

  proved require are_of(unwrapped, parts, style) and are_measured(waiting, style)
  claim are_measured(waiting, style)
  claim identical(
    parts_of(waiting),
    parts_of(old waiting) + splitting.in_reverse(parts, parts.size),
  )

  for index, part in reverse parts {
    invariant are_measured(waiting, style)
    invariant identical(
      parts_of(waiting) + splitting.in_reverse(parts, index),
      parts_of(old waiting) + splitting.in_reverse(parts, parts.size),
    )

    if not unwrapped[index].is_empty() { waiting.push(Piece { part, unwrapped: unwrapped[index] }) }
  }
}

pub spec fn parts_of<T: Owned>(pieces: [Piece<T>]) -> [Part<T>] { pieces.map(piece => piece.part) }

pub spec fn are_measured<T: Owned>(pieces: [Piece<T>], style: Style) -> Bool {
  every piece in pieces { piece.unwrapped.is_of(piece.part, style) }
}
