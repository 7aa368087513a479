// Decides which of the sequences inside a sequence stay whole, and which give up their parts to it.

import ./rules/fit { Neighbors }
import ./rules/routes { node_count }
import ./rules/runs
import ./tree { Part, Style }
import ./unwrapped { Unwrapped }

// A part that moves to a new row as a whole.
pub data Piece<T: Owned> { part: read Part<T>, measured: read Unwrapped }

// The piece is a step, or a sequence that holds only one step.
// allow(deep-input): It goes no deeper than the tree, and README.md gives the depths that work.
pub fn Piece.is_one_step(self, style: ProofOnly<Style>) -> Bool {
  proved require unwrapped.is_of(@measured, @part, style)
  claim result == runs.is_one_step(@part)
  claim terminates
  decreases node_count(@part)

  :sequence(parts) = @part else return @part is :step(_)
  measured = @measured.inner
  first = measured.find_where(own => not own.is_empty()) else return false
  measured.find_last_where(own => not own.is_empty()) == first
    and Piece { part: parts[first], measured: measured[first] }.is_one_step(style)
}

// What a sequence of these parts puts on its rows, in order.
pub fn pieces_of<T: Owned>(
  parts: [Part<T>],
  measured: [Unwrapped],
  room: Int,
  style: Style,
) -> List<Piece<T>> {
  proved require unwrapped.are_of(measured, parts, style)
  claim identical(parts_of(result), fit.pieces_of(parts, room, style))
    and are_measured(result, style)

  var pieces = List<Piece<T>>()
  pieces.reserve(parts.size)
  with_pieces(pieces, parts, measured, false, room, style)
}

// `goes_on` says that more of the run follows these parts.
fn with_pieces<T: Owned>(
  take pieces: List<Piece<T>>,
  parts: [Part<T>],
  measured: [Unwrapped],
  goes_on: Bool,
  room: Int,
  style: Style,
) -> List<Piece<T>> {
  spec around = Neighbors { before: old pieces.size > 0, after: goes_on }

  proved require unwrapped.are_of(measured, parts, style) and are_measured(pieces, style)
  claim are_measured(result, style)
  claim identical(
    parts_of(result),
    parts_of(old pieces) + fit.pieces(parts, parts.size, around, room, style),
  )

  last = measured.find_last_where(own => not own.is_empty()) else return pieces
  for index, part in parts {
    invariant are_measured(pieces, style)
    invariant identical(
      parts_of(pieces),
      parts_of(old pieces) + fit.pieces(parts, index, around, room, style),
    )

    own = measured[index]
    if own.is_empty() { continue }

    is_followed = goes_on or index < last
    margins = style.margin_before(pieces.size) + if is_followed { style.gap() } else { 0 }
    if part is :sequence(inner) and own.width + margins > room {
      pieces = with_pieces(pieces, inner, own.inner, is_followed, room, style)
    } else {
      pieces.push(Piece { part, measured: own })
    }
  }

  pieces
}

pub spec fn parts_of<T: Owned>(pieces: [Piece<T>]) -> [Part<T>] { pieces.map(piece => piece.part) }

pub spec fn are_measured<T: Owned>(pieces: [Piece<T>], style: Style) -> Bool {
  every piece in pieces { unwrapped.is_of(piece.measured, piece.part, style) }
}
