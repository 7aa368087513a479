// Measures a tree with nothing wrapped. Layout asks about every level of a nested sequence, so the
// answers are kept. Otherwise a run that's joined in pairs would take the square of its size.

import ./rules/fit
import ./tree { Group, Part, Style }

// The width of a part when nothing in it wraps, and the same for each part that's directly inside.
pub data Unwrapped { width: Int, inner: List<Unwrapped> = [] }

// Only a sequence of nothing, or of empty sequences, has no width.
pub fn Unwrapped.is_empty(self) -> Bool { @width == 0 }

// These are the part's widths, at every depth.
pub spec fn is_of<T: Owned>(measured: Unwrapped, part: Part<T>, style: Style) -> Bool {
  measured.width == fit.unwrapped_width(part, style) and match part {
    :step(_) => true
    :sequence(parts) => are_of(measured.inner, parts, style)
    :choice(alternatives) => are_of(measured.inner, alternatives, style)
    :optional(body) | :group(_, body) => measured.inner is [own] and is_of(own, body, style)
    :repeat(body, separator) => measured.inner is [first, second]
      and is_of(first, body, style)
      and is_of(second, separator, style)
  }
}

pub spec fn are_of<T: Owned>(measured: [Unwrapped], parts: [Part<T>], style: Style) -> Bool {
  measured.size == parts.size and every i, part in parts { is_of(measured[i], part, style) }
}

pub fn measure<T: Owned>(part: Part<T>, style: Style) -> Unwrapped {
  claim is_of(result, part, style)

  match part {
    :step(step) => Unwrapped { width: step.width }
    :sequence(parts) => in_a_row(parts.map(each => measure(each, style)), style)
    :choice(alternatives) => stacked(alternatives.map(each => measure(each, style)), style)
    :optional(body) => stacked([measure(body, style)], style)
    :repeat(body, separator) => stacked([measure(body, style), measure(separator, style)], style)
    :group(group, body) => framed(group, measure(body, style), style)
  }
}

fn in_a_row(take inner: List<Unwrapped>, style: Style) -> Unwrapped {
  with_gaps = inner.sum(each => if each.is_empty() { 0 } else { each.width + style.gap() })
  Unwrapped { width: if with_gaps == 0 { 0 } else { with_gaps - style.gap() }, inner }
}

fn stacked(take inner: List<Unwrapped>, style: Style) -> Unwrapped {
  claim identical(result.inner, inner)
  claim result.width == fit.largest(inner.map(each => each.width)) + 2 * style.gap()

  var widest = 0
  for index, each in inner {
    invariant widest == fit.largest(inner[..index].map(done => done.width))

    widest = max(widest, each.width)
  }

  Unwrapped { width: widest + 2 * style.gap(), inner }
}

fn framed<T: Owned>(group: Group<T>, take body: Unwrapped, style: Style) -> Unwrapped {
  Unwrapped { width: group.width_around(body.width, style), inner: [body] }
}
