// Measures a tree with nothing wrapped. Layout asks about every level of a nested sequence, so the
// answers are kept. Otherwise a run that's joined in pairs would take the square of its size.

import ./tree { Part, Style }

// The width of a part when nothing in it wraps, and the same for each part that's directly inside.
pub data Unwrapped { width: Int, inner: List<Unwrapped> = [] }

// Only a sequence of nothing, or of empty sequences, has no width.
pub fn Unwrapped.is_empty(self) -> Bool { @width == 0 }

pub fn measure<T: Owned>(part: Part<T>, style: Style) -> Unwrapped {
  match part {
    :step(step) => Unwrapped { width: step.width }
    :sequence(parts) => in_a_row(parts.map(each => measure(each, style)), style)
    :choice(alternatives) => stacked(alternatives.map(each => measure(each, style)), style)
    :optional(body) => stacked([measure(body, style)], style)
    :repeat(body, separator) => stacked([measure(body, style), measure(separator, style)], style)
  }
}

fn in_a_row(take inner: List<Unwrapped>, style: Style) -> Unwrapped {
  with_gaps = inner.sum(each => if each.is_empty() { 0 } else { each.width + style.gap() })
  Unwrapped { width: if with_gaps == 0 { 0 } else { with_gaps - style.gap() }, inner }
}

fn stacked(take inner: List<Unwrapped>, style: Style) -> Unwrapped {
  var widest = 0
  for each in inner { widest = max(widest, each.width) }

  Unwrapped { width: widest + 2 * style.gap(), inner }
}
