// The sequences that a tree allows, and those that can be traced on a diagram. None of this is
// compiled.

import ./tree { Part }

// A sequence of steps, by their values.
pub spec data Word<T: Owned> { values: List<T> }

// The steps at `from..to` in a word.
pub spec data Span<T: Owned> { word: Word<T>, from: Int, to: Int }

pub spec fn Span.before(self, middle: Int) -> Span<T> { Span { ..self, to: middle } }
pub spec fn Span.after(self, middle: Int) -> Span<T> { Span { ..self, from: middle } }
pub spec fn Span.is_empty(self) -> Bool { @from == @to }

pub spec fn Span.is_just(self, value: T) -> Bool {
  @to == @from + 1 and 0 <= @from < @word.values.size and identical(@word.values[@from], value)
}

pub spec fn allows<T: Owned>(part: Part<T>, span: Span<T>) -> Bool {
  decreases (node_count(part), 0, max(span.to - span.from, 0))

  match part {
    :step(step) => span.is_just(step.value)
    :sequence(parts) => allows_in_turn(parts, parts.size, span)
    :choice(alternatives) => any each in alternatives { allows(each, span) }
    :optional(body) => span.is_empty() or allows(body, span)
    // The body alone, or some passes that are followed by the separator and the body again.
    :repeat(body, separator) => allows(body, span) or any passed in span.from..span.to {
      allows(part, span.before(passed)) and any back in passed..=span.to {
        allows(separator, span.after(passed).before(back)) and allows(body, span.after(back))
      }
    }
  }
}

// Each of the first `count` parts in turn.
pub spec fn allows_in_turn<T: Owned>(parts: [Part<T>], count: Int, span: Span<T>) -> Bool {
  decreases (parts.sum(each => node_count(each)), 1, max(count, 0))

  if not 1 <= count <= parts.size { return span.is_empty() }
  any middle in span.from..=span.to {
    allows_in_turn(parts, count - 1, span.before(middle))
      and allows(parts[count - 1], span.after(middle))
  }
}

// This shows that the recursion ends.
spec fn node_count<T: Owned>(part: Part<T>) -> Int {
  claim result >= 1

  match part {
    :step(_) => 1
    :sequence(parts) => 1 + parts.sum(each => node_count(each))
    :choice(alternatives) => 1 + alternatives.sum(each => node_count(each))
    :optional(body) => 1 + node_count(body)
    :repeat(body, separator) => 1 + node_count(body) + node_count(separator)
  }
}
