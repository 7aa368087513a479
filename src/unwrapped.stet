// Measures a tree with nothing wrapped. Layout asks about every level of a nested sequence, so the
// answers are kept. Otherwise a run that's joined in pairs would take the square of its size.
//
// This mustn't recurse, or a deep tree could overflow the caller's stack (see railroad.stet).

import ./proof/nodes { nodes_from }
import ./rules/fit
import ./tree { Part, Style, inner_parts }

// The width of a part when nothing in it wraps, and the same for each part that's directly inside.
pub data Unwrapped { width: Int, inner: List<Unwrapped> = [] }

// Only a sequence of nothing, or of empty sequences, has no width.
pub fn Unwrapped.is_empty(self) -> Bool { @width == 0 }

// These are the part's widths, at every depth.
pub spec fn Unwrapped.is_of<T: Owned>(self, part: Part<T>, style: Style) -> Bool {
  @width == fit.unwrapped_width(part, style) and match part {
    :step(_) => true
    :sequence(parts) => are_of(@inner, parts, style)
    :choice(alternatives) => are_of(@inner, alternatives, style)
    :optional(body) | :group(_, body) => @inner is [own] and own.is_of(body, style)
    :repeat(body, separator) =>
      @inner is [first, second] and first.is_of(body, style) and second.is_of(separator, style)
  }
}

pub spec fn are_of<T: Owned>(unwrapped: [Unwrapped], parts: [Part<T>], style: Style) -> Bool {
  unwrapped.size == parts.size and every i, part in parts { unwrapped[i].is_of(part, style) }
}

pub fn measure<T: Owned>(part: Part<T>, style: Style) -> Unwrapped {
  claim result.is_of(part, style)

  // Each of the outer parts is waiting for the next of them, and the last for the current one.
  var outer = List<Measuring<T>>(), current = Measuring.new(part)
  loop {
    invariant current.is_sound(style)
      and identical(some(current.part), awaited(outer, outer.size, part))
    invariant every i, each in outer {
      each.is_sound(style) and identical(some(each.part), awaited(outer, i, part))
    }

    decreases outer.sum(each => each.turns_left(1)) + current.turns_left(0)

    if current.inner.size < tree.inner_count(current.part) {
      next = tree.inner_part(current.part, current.inner.size)

      // Most parts are steps, and it's quicker not to set the current part aside for one.
      if next is :step(step) {
        current.inner.push(Unwrapped { width: step.width })
      } else {
        outer.push(replace(edit current, Measuring.new(next)))
      }
    } else {
      unwrapped = around(current.part, take current.inner, style)
      current = outer.pop() else return unwrapped
      current.inner.push(unwrapped)
    }
  }
}

// A part, and the widths of those inside it that have been measured so far.
data Measuring<T: Owned> { part: read Part<T>, inner: List<Unwrapped> }

fn Measuring.new(part: Part<T>) -> Measuring<T> {
  var inner = List<Unwrapped>()
  inner.reserve(tree.inner_count(part))
  Measuring { part, inner }
}

spec fn Measuring.is_sound(self, style: Style) -> Bool {
  parts = inner_parts(@part)
  @inner.size <= parts.size and every i, own in @inner { own.is_of(parts[i], style) }
}

// This shows that measuring ends. Each part takes a turn to begin, and another to finish.
spec fn Measuring.turns_left(self, begun: Int) -> Int {
  claim result >= 1

  1 + 2 * nodes_from(inner_parts(@part), @inner.size + begun)
}

// The part that the first `count` of the outer ones are waiting for.
spec fn awaited<T: Owned>(outer: [Measuring<T>], count: Int, whole: Part<T>) -> Part<T>? {
  last = outer.get(count - 1) else return whole
  inner_parts(last.part).get(last.inner.size)
}

// Measures the part, given the widths of all those that are directly inside it.
fn around<T: Owned>(part: Part<T>, take inner: List<Unwrapped>, style: Style) -> Unwrapped {
  proved require are_of(inner, inner_parts(part), style)
  claim result.is_of(part, style)

  match part {
    :step(step) => Unwrapped { width: step.width }
    :sequence(_) => in_a_row(inner, style)
    :choice(_) | :optional(_) | :repeat(_, _) => stacked(inner, style)
    :group(group, _) => Unwrapped { width: group.width_around(inner[0].width, style), inner }
  }
}

fn in_a_row(take inner: List<Unwrapped>, style: Style) -> Unwrapped {
  with_gaps = inner.sum(each => if each.is_empty() { 0 } else { each.width + style.gap() })
  Unwrapped { width: if with_gaps == 0 { 0 } else { with_gaps - style.gap() }, inner }
}

fn stacked(take inner: List<Unwrapped>, style: Style) -> Unwrapped {
  claim identical(result.inner, inner)
  claim result.width == fit.largest(inner.map(each => each.width)) + style.width_for_tracks()

  var widest = 0
  for each in inner { widest = max(widest, each.width) }

  Unwrapped { width: widest + style.width_for_tracks(), inner }
}
