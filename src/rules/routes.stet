// The sequences that a tree allows, and those that can be traced on a diagram. None of this is
// compiled.

import ./ends { Spot }
import ../geometry { Diagram, Track }
import ../proof/nodes { node_count }
import ../tree { Part }

// A sequence of steps, by their values.
pub spec data Word<T: Owned> { values: List<T> }

// The steps at `from..to` in a word.
pub spec data Span<T: Owned> { word: Word<T>, from: Int, to: Int }

pub spec fn Span.before(self, middle: Int) -> Span<T> { Span { ..self, to: middle } }
pub spec fn Span.after(self, middle: Int) -> Span<T> { Span { ..self, from: middle } }
pub spec fn Span.is_empty(self) -> Bool { @from == @to }

pub spec fn Span.is_just(self, value: T) -> Bool {
  @to == @from + 1 and 0 <= @from < @word.values.size and identical(@word.values[@from], value)
}

pub spec fn allows<T: Owned>(part: Part<T>, span: Span<T>) -> Bool {
  decreases (node_count(part), 0, max(span.to - span.from, 0))

  match part {
    :step(step) => span.is_just(step.value)
    :sequence(parts) => allows_in_turn(parts, parts.size, span)
    :choice(alternatives) => any each in alternatives { allows(each, span) }
    :optional(body) => span.is_empty() or allows(body, span)
    // The body alone, or some passes that are followed by the separator and the body again.
    :repeat(body, separator) => allows(body, span) or any passed in span.from..span.to {
      allows(part, span.before(passed)) and any back in passed..=span.to {
        allows(separator, span.after(passed).before(back)) and allows(body, span.after(back))
      }
    }
    :group(_, body) => allows(body, span)
  }
}

// Each of the first `count` parts in turn.
pub spec fn allows_in_turn<T: Owned>(parts: [Part<T>], count: Int, span: Span<T>) -> Bool {
  decreases (parts.sum(each => node_count(each)), 1, max(count, 0))

  if not 1 <= count <= parts.size { return span.is_empty() }
  any middle in span.from..=span.to {
    allows_in_turn(parts, count - 1, span.before(middle))
      and allows(parts[count - 1], span.after(middle))
  }
}

// Where a reader's finger is, and how many of the word's steps it has passed.
pub spec data Progress { at: Spot, passed: Int }

pub spec data Move<T: Owned> { word: Word<T>, from: Progress, to: Progress }

pub spec fn follows_track<T: Owned>(move: Move<T>, tracks: [Track]) -> Bool {
  move.to.passed == move.from.passed and any track in tracks {
    ends.spot(track.from) == move.from.at and ends.spot(track.to) == move.to.at
  }
}

// The move passes the word's next step, and that's the one with this value.
pub spec fn Move.reads(self, value: T) -> Bool {
  Span { word: @word, from: @from.passed, to: @to.passed }.is_just(value)
}

// The move goes along one track, or through a box that holds the word's next step. Only the
// coordinates decide what joins what.
pub spec fn is_move<T: Owned>(diagram: Diagram<T>, move: Move<T>) -> Bool {
  follows_track(move, diagram.tracks) or any box in diagram.boxes {
    ends.of_box(box, :start).at == move.from.at
      and ends.of_box(box, :finish).at == move.to.at
      and move.reads(box.value)
  }
}

pub spec data Route { stops: List<Progress> }

pub spec fn is_route<T: Owned>(diagram: Diagram<T>, word: Word<T>, route: Route) -> Bool {
  route.stops.first() == Progress { at: ends.spot(diagram.entry), passed: 0 }
    and route.stops.last() == Progress { at: ends.spot(diagram.exit), passed: word.values.size }
    and every i in 1..route.stops.size {
      is_move(diagram, Move { word, from: route.stops[i - 1], to: route.stops[i] })
    }
}

// Some route from the entry to the exit passes just these steps.
pub spec fn can_trace<T: Owned>(diagram: Diagram<T>, word: Word<T>) -> Bool {
  any route: Route { is_route(diagram, word, route) }
}

pub spec fn Word.whole(self) -> Span<T> { Span { word: self, from: 0, to: @values.size } }
