// Taking away a sequence's brackets, or some of them, changes nothing that's in it. None of this is
// compiled.

import ../rules/fit {
  Neighbors, beside, gap_of, most_needed, needed, unwrapped_arcs, unwrapped_width,
}
import ../rules/groups
import ../rules/routes { Span, allows, allows_in_turn }
import ../rules/runs { has_part, is_empty, run_of }
import ../rules/steps
import ../tree { Part, Style }

// A sequence's pieces have what its parts have.
pub proof fn pieces_keep_all<T: Owned>(
  parts: [Part<T>],
  count: Int,
  around: Neighbors,
  room: Int,
  style: Style,
) {
  require 0 <= count <= parts.size

  spec pieces = fit.pieces(parts, count, around, room, style)
  claim identical(steps.of_parts(pieces), steps.of_parts(parts[..count]))
  claim pieces.sum(each => unwrapped_arcs(each)) == parts[..count].sum(each => unwrapped_arcs(each))
  claim fit.with_gaps(pieces, style) == fit.with_gaps(parts[..count], style)

  if count > 0 {
    pieces_keep_all(parts, count - 1, around, room, style)
    if parts[count - 1] is :sequence(inner) {
      pieces_keep_all(inner, inner.size, around.of(parts, count - 1), room, style)
    }
  }
}

// This is apart from `pieces_keep_all`, where it would make an importer's search too long.
pub proof fn pieces_keep_groups<T: Owned>(
  parts: [Part<T>],
  count: Int,
  around: Neighbors,
  room: Int,
  style: Style,
) {
  require 0 <= count <= parts.size

  spec pieces = fit.pieces(parts, count, around, room, style)
  claim identical(groups.of_parts(pieces), groups.of_parts(parts[..count]))

  if count > 0 {
    pieces_keep_groups(parts, count - 1, around, room, style)
    if parts[count - 1] is :sequence(inner) {
      pieces_keep_groups(inner, inner.size, around.of(parts, count - 1), room, style)
    }
  }
}

proof fn pieces_keep_the_run<T: Owned>(
  parts: [Part<T>],
  count: Int,
  around: Neighbors,
  room: Int,
  style: Style,
) {
  require 0 <= count <= parts.size

  spec pieces = fit.pieces(parts, count, around, room, style)
  claim identical(run_of(pieces, pieces.size), run_of(parts, count))

  if count > 0 {
    earlier = fit.pieces(parts, count - 1, around, room, style)
    pieces_keep_the_run(parts, count - 1, around, room, style)
    runs_join(earlier, [parts[count - 1]], 1)
    if parts[count - 1] is :sequence(inner) {
      own = fit.pieces(inner, inner.size, around.of(parts, count - 1), room, style)
      pieces_keep_the_run(inner, inner.size, around.of(parts, count - 1), room, style)
      runs_join(earlier, own, own.size)
    }
  }
}

proof fn runs_join<T: Owned>(first: [Part<T>], second: [Part<T>], count: Int) {
  require 0 <= count <= second.size
  claim identical(
    run_of(first + second, first.size + count),
    run_of(first, first.size) + run_of(second, count),
  )

  if count > 0 { runs_join(first, second, count - 1) }
}

pub proof fn ignores_the_rest<T: Owned>(parts: [Part<T>], rest: [Part<T>], count: Int) {
  require 0 <= count <= parts.size
  claim identical(run_of(parts + rest, count), run_of(parts, count))
  claim every span: Span<T> {
    allows_in_turn(parts + rest, count, span) == allows_in_turn(parts, count, span)
  }

  if count > 0 { ignores_the_rest(parts, rest, count - 1) }
}

// Routes.

pub proof fn pieces_allow_the_same<T: Owned>(parts: [Part<T>], room: Int, style: Style) {
  spec pieces = fit.pieces_of(parts, room, style)
  claim every span: Span<T> {
    allows_in_turn(pieces, pieces.size, span) == allows_in_turn(parts, parts.size, span)
  }

  pieces_keep_the_run(parts, parts.size, fit.alone(), room, style)
  run_allows_the_same(parts, parts.size)
  run_allows_the_same(pieces, pieces.size)
}

pub proof fn run_allows_the_same<T: Owned>(parts: [Part<T>], count: Int) {
  require 0 <= count <= parts.size

  spec run = run_of(parts, count)
  claim every span: Span<T> {
    allows_in_turn(run, run.size, span) == allows_in_turn(parts, count, span)
  }

  if count > 0 {
    earlier = run_of(parts, count - 1)
    run_allows_the_same(parts, count - 1)
    if parts[count - 1] is :sequence(inner) {
      own = run_of(inner, inner.size)
      run_allows_the_same(inner, inner.size)
      routes_join(earlier, own, own.size)
    } else {
      ignores_the_rest(earlier, [parts[count - 1]], earlier.size)
    }
  }
}

// All of `first` in turn, and then the first `count` of `second`.
spec fn allows_both<T: Owned>(
  first: [Part<T>],
  second: [Part<T>],
  count: Int,
  span: Span<T>,
) -> Bool {
  any middle in span.from..=span.to {
    allows_in_turn(first, first.size, span.before(middle))
      and allows_in_turn(second, count, span.after(middle))
  }
}

proof fn routes_join<T: Owned>(first: [Part<T>], second: [Part<T>], count: Int) {
  require 0 <= count <= second.size
  claim every span: Span<T> {
    allows_in_turn(first + second, first.size + count, span)
      == allows_both(first, second, count, span)
  } by {
    if count == 0 {
      ignores_the_rest(first, second, first.size)
    } else {
      routes_join(first, second, count - 1)
      reassociate(first, second, count, span)
    }
  }
}

// (a b) c is a (b c), where a is `first` and c is the last of the `count` parts.
proof fn reassociate<T: Owned>(first: [Part<T>], second: [Part<T>], count: Int, span: Span<T>) {
  require 1 <= count <= second.size
  require every other: Span<T> {
    allows_in_turn(first + second, first.size + count - 1, other)
      == allows_both(first, second, count - 1, other)
  }

  claim allows_in_turn(first + second, first.size + count, span)
    == allows_both(first, second, count, span)

  prove every start in span.from..=span.to {
    every middle in start..=span.to {
      if allows_in_turn(first, first.size, span.before(start))
          and allows_in_turn(second, count - 1, span.after(start).before(middle))
          and allows(second[count - 1], span.after(middle)) {
        allows_both(first, second, count - 1, span.before(middle))
          and allows_in_turn(first + second, first.size + count, span)
          and allows_in_turn(second, count, span.after(start))
          and allows_both(first, second, count, span)
      }
    }
  }
}

// Widths.

// A piece that's a sequence fits unwrapped on a row of its own.
pub proof fn whole_pieces_fit<T: Owned>(
  parts: [Part<T>],
  count: Int,
  around: Neighbors,
  room: Int,
  style: Style,
) {
  require 0 <= count <= parts.size

  spec pieces = fit.pieces(parts, count, around, room, style)
  spec outside = Neighbors {
    before: around.before,
    after: around.after or has_part(parts, count, parts.size),
  }

  claim every i, piece in pieces {
    if piece is :sequence(_) {
      unwrapped_width(piece, style) + margins(outside, i, pieces.size, style) <= room
    }
  }

  if count > 0 {
    whole_pieces_fit(parts, count - 1, around, room, style)
    if parts[count - 1] is :sequence(inner) {
      whole_pieces_fit(inner, inner.size, around.of(parts, count - 1), room, style)
    }
  }
}

// The margins of one of `count` parts, which together have these neighbors.
pub spec fn margins(around: Neighbors, index: Int, count: Int, style: Style) -> Int {
  Neighbors {
    before: around.before or index > 0,
    after: around.after or index < count - 1,
  }.margins(style)
}

spec fn have_room<T: Owned>(run: [Part<T>], around: Neighbors, room: Int, style: Style) -> Bool {
  every i, part in run {
    needed(part, style) + margins(around, i, run.size, style) <= room
  }
}

// Each part of the piece's run has the room that it needs, counting the other pieces as neighbors.
spec fn piece_has_room<T: Owned>(pieces: [Part<T>], index: Int, room: Int, style: Style) -> Bool {
  around = Neighbors { before: index > 0, after: index < pieces.size - 1 }
  0 <= index < pieces.size
    and if pieces[index] is :sequence(inner) {
      have_room(run_of(inner, inner.size), around, room, style)
    } else {
      needed(pieces[index], style) + around.margins(style) <= room
    }
}

// A run needs no more than its pieces would as parts, and no less than any that isn't a sequence.
pub proof fn pieces_need<T: Owned>(parts: [Part<T>], room: Int, style: Style) {
  spec pieces = fit.pieces_of(parts, room, style)
  spec run = run_of(parts, parts.size)
  spec for_run = most_needed(run, run.size, gap_of(style), style)
  spec for_pieces = most_needed(pieces, pieces.size, gap_of(style), style)

  claim for_run <= for_pieces by {
    run_has_room(pieces, pieces.size, for_pieces, style)
    is_the_most(pieces, pieces.size, gap_of(style), for_pieces, style)
    is_the_most(run, run.size, gap_of(style), for_pieces, style)
    prove every i in 0..pieces.size { piece_has_room(pieces, i, for_pieces, style) } by {
      if pieces[i] is :sequence(inner) {
        own = run_of(inner, inner.size)
        is_the_most(own, own.size, gap_of(style), needed(pieces[i], style), style)
      }
    }
  }

  claim every i, piece in pieces {
    piece is :sequence(_) or needed(piece, style) + beside(i, pieces.size, gap_of(style)) <= for_run
  } by {
    run_has_room(pieces, pieces.size, for_run, style)
    is_the_most(run, run.size, gap_of(style), for_run, style)
  }

  pieces_keep_the_run(parts, parts.size, fit.alone(), room, style)
}

proof fn run_has_room<T: Owned>(pieces: [Part<T>], count: Int, room: Int, style: Style) {
  require 0 <= count <= pieces.size and every piece in pieces { not is_empty(piece) }
  claim have_room(
    run_of(pieces, count),
    Neighbors { before: false, after: count < pieces.size },
    room,
    style,
  ) == every i in 0..count { piece_has_room(pieces, i, room, style) }

  if count > 0 {
    piece = pieces[count - 1]
    own = if piece is :sequence(inner) { run_of(inner, inner.size) } else { [piece] }
    run_has_room(pieces, count - 1, room, style)
    both_have_room(run_of(pieces, count - 1), own, count < pieces.size, room, style)
  }
}

proof fn both_have_room<T: Owned>(
  first: [Part<T>],
  second: [Part<T>],
  after: Bool,
  room: Int,
  style: Style,
) {
  require second.size > 0
  claim have_room(first + second, Neighbors { before: false, after }, room, style)
    == (have_room(first, Neighbors { before: false, after: true }, room, style)
      and have_room(second, Neighbors { before: first.size > 0, after }, room, style))
}

pub proof fn is_the_most<T: Owned>(
  parts: [Part<T>],
  count: Int,
  gap: Int,
  room: Int,
  style: Style,
) {
  require 0 <= count <= parts.size and room >= 0
  claim (most_needed(parts, count, gap, style) <= room)
    == every i in 0..count { needed(parts[i], style) + beside(i, parts.size, gap) <= room }

  if count > 0 { is_the_most(parts, count - 1, gap, room, style) }
}
