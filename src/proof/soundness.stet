// Proves that every route on a block's drawing is one that the block allows. The proof says what a
// reader must have passed to be at each spot, and shows that no move breaks that. None of this is
// compiled.

import ./meaning { allows }
import ./moves { has_move, inside, move_inside, origin }
import ./passing { leads_to }
import ./placing { spot_inside }
import ./seal { covers }
import ../block { Block }
import ../geometry { Diagram }
import ../position { Position }
import ../rules/ends { Spot }
import ../rules/routes { Move, Route, Span, Word }

pub proof fn traced_is_allowed<T: Owned>(diagram: Diagram<T>, block: Block<T>, word: Word<T>) {
  require moves.is_drawing_of(diagram, block)
  claim if routes.can_trace(diagram, word) { allows(block, word.whole()) }

  prove every route: Route {
    if routes.is_route(diagram, word, route) { allows(block, word.whole()) }
  } by {
    stays_on_course(diagram, block, word, route, route.stops.size - 1)
    finishes(block, word.whole())
  }
}

proof fn stays_on_course<T: Owned>(
  diagram: Diagram<T>,
  block: Block<T>,
  word: Word<T>,
  route: Route,
  index: Int,
) {
  require moves.is_drawing_of(diagram, block) and routes.is_route(diagram, word, route)
  require 0 <= index < route.stops.size

  spec position = Position { origin: diagram.entry }
  spec stop = inside(route.stops[index], position)
  claim is_on_course(block, stop.at, Span { word, from: 0, to: stop.passed })

  if index == 0 {
    starts(block, Span { word, from: 0, to: 0 })
  } else {
    stays_on_course(diagram, block, word, route, index - 1)
    move = Move { word, from: route.stops[index - 1], to: route.stops[index] }
    moves_on(block, move_inside(move, position), 0)
  }
}

// A reader at this spot, which may be inside a child, has passed `span` since the block's entry.
spec fn is_on_course<T: Owned>(block: Block<T>, at: Spot, span: Span<T>) -> Bool {
  if block.is_step() {
    return if at == origin() { span.is_empty() } else { allows(block, span) }
  }

  (leads_to(block, at, span) and every child in block.children { not covers(child, at) })
    or any child in block.children {
      covers(child, at) and any middle in span.from..=span.to {
        leads_to(block, child.end(:start).at, span.before(middle))
          and is_on_course(child.block, spot_inside(at, child.position), span.after(middle))
      }
    }
}

spec fn has_room_for<T: Owned>(block: Block<T>, at: Spot) -> Bool {
  block.width > 0 and 0 <= at.x <= block.width and block.top <= at.y <= block.bottom
}

proof fn moves_stay_inside<T: Owned>(block: Block<T>, move: Move<T>) {
  require has_move(block, move)
  claim has_room_for(block, move.from.at) and has_room_for(block, move.to.at)
  claim move.from.passed <= move.to.passed

  prove every child in block.children {
    if has_move(child.block, move_inside(move, child.position)) {
      covers(child, move.from.at)
        and covers(child, move.to.at)
        and move.from.passed <= move.to.passed
    }
  } by {
    moves_stay_inside(child.block, move_inside(move, child.position))
  }
}

proof fn starts<T: Owned>(block: Block<T>, span: Span<T>) {
  require span.is_empty()
  claim is_on_course(block, origin(), span)

  if not block.is_step() {
    passing.starts(block, span)
    prove every child in block.children {
      seal.may_arrive(child, origin()) and is_on_course(child.block, origin(), span)
    } by {
      starts(child.block, span)
    }
  }
}

proof fn arrives<T: Owned>(block: Block<T>, at: Spot, span: Span<T>) {
  require not block.is_step() and leads_to(block, at, span) and span.from <= span.to
  require every child in block.children { seal.may_arrive(child, at) }
  claim is_on_course(block, at, span)

  prove every child in block.children {
    is_on_course(child.block, origin(), span.after(span.to))
  } by {
    starts(child.block, span.after(span.to))
  }
}

proof fn finishes<T: Owned>(block: Block<T>, span: Span<T>) {
  spec exit = block.exit_pose().at

  require is_on_course(block, exit, span)

  claim allows(block, span)

  if not block.is_step() {
    prove every child in block.children { seal.may_depart(child, exit) }
    prove every i in 0..block.children.size, middle in span.from..=span.to {
      if is_in_child(block, i, exit, span, middle) { leads_to(block, exit, span) }
    } by {
      finishes(block.children[i].block, span.after(middle))
      passing.passes_child(block, i, span, middle)
    }

    passing.finishes(block, span)
  }
}

proof fn departs<T: Owned>(block: Block<T>, at: Spot, span: Span<T>) {
  require not block.is_step() and is_on_course(block, at, span)
  require every child in block.children { seal.may_depart(child, at) }
  claim leads_to(block, at, span)

  prove every i in 0..block.children.size, middle in span.from..=span.to {
    if is_in_child(block, i, at, span, middle) { leads_to(block, at, span) }
  } by {
    finishes(block.children[i].block, span.after(middle))
    passing.passes_child(block, i, span, middle)
  }
}

// The reader is in this child, and entered it at `middle`.
spec fn is_in_child<T: Owned>(
  block: Block<T>,
  index: Int,
  at: Spot,
  span: Span<T>,
  middle: Int,
) -> Bool {
  block.children.get(index) is some(child)
    and covers(child, at)
    and leads_to(block, child.end(:start).at, span.before(middle))
    and is_on_course(child.block, spot_inside(at, child.position), span.after(middle))
}

proof fn moves_on<T: Owned>(block: Block<T>, move: Move<T>, start: Int) {
  spec before = Span { word: move.word, from: start, to: move.from.passed }
  spec after = Span { word: move.word, from: start, to: move.to.passed }

  require has_move(block, move) and is_on_course(block, move.from.at, before)

  claim is_on_course(block, move.to.at, after)

  if not block.is_step() {
    prove every i, track in block.tracks {
      if ends.spot(track.from) == move.from.at
          and ends.spot(track.to) == move.to.at
          and move.from.passed == move.to.passed {
        is_on_course(block, move.to.at, after)
      }
    } by {
      departs(block, move.from.at, before)
      passing.follows_track(block, i, before)
      arrives(block, move.to.at, after)
    }

    prove every i, child in block.children {
      if has_move(child.block, move_inside(move, child.position)) {
        is_on_course(block, move.to.at, after)
      }
    } by {
      moves_stay_inside(child.block, move_inside(move, child.position))
      is_in_only(block, i, move.from.at, before)
      prove every middle in start..=move.from.passed {
        if is_in_child(block, i, move.from.at, before, middle) {
          is_in_child(block, i, move.to.at, after, middle)
        }
      } by {
        moves_on(child.block, move_inside(move, child.position), middle)
      }
    }
  }
}

proof fn is_in_only<T: Owned>(block: Block<T>, index: Int, at: Spot, span: Span<T>) {
  require 0 <= index < block.children.size and covers(block.children[index], at)
  require is_on_course(block, at, span)
  claim any middle in span.from..=span.to { is_in_child(block, index, at, span, middle) }

  prove seal.are_separate(block.children, block.tracks)
}
