// Finds how narrow a tree can get. Its widest step or caption decides that, counting the tracks and
// frames of all that it's in.
//
// This mustn't recurse, or a deep tree could overflow the caller's stack (see railroad.stet).

import ./proof/brackets
import ./proof/nodes { node_count, nodes_in }
import ./rules/fit { most_needed, needed }
import ./rules/runs { run_of }
import ./tree { Part, Style }

// A part, and the width that the tracks and frames around it take.
data Inset<T: Owned> { part: read Part<T>, taken: Int }

// The width of the part when every run in it has one part on each row.
pub fn width_of<T: Owned>(part: Part<T>, style: Style) -> Int {
  claim result == needed(part, style)

  var width = 0
  var waiting: List<Inset<T>> = [Inset { part, taken: 0 }]
  while waiting.pop() is some(next) {
    invariant max(width, needed_by(waiting, style)) == needed(part, style)
    decreases nodes_left(waiting)

    width = max(width, visit(next.part, next.taken, edit waiting, style))
  }

  width
}

// Adds the parts that are inside this one, and returns the width that it needs without them.
fn visit<T: Owned>(part: Part<T>, taken: Int, edit waiting: List<Inset<T>>, style: Style) -> Int {
  from part

  claim max(result, needed_by(waiting, style))
    == max(taken + needed(part, style), needed_by(old waiting, style))
  claim nodes_left(waiting) < nodes_left(old waiting) + node_count(part)

  with_tracks = taken + style.width_for_tracks()
  match part {
    :step(step) => return taken + step.width
    :sequence(parts) => {
      run = unbracketed(parts)
      spec model = run_of(parts, parts.size)
      for index, each in run {
        invariant max(taken, needed_by(waiting, style)) == max(
          taken + most_needed(model, index, style.gap(), style),
          needed_by(old waiting, style),
        )
        invariant nodes_left(waiting) == nodes_left(old waiting) + nodes_in(model[..index])

        waiting.push(Inset { part: each, taken: taken + style.margins(index, run.size) })
      }
    }
    :choice(alternatives) => {
      for index, each in alternatives {
        invariant needed_by(waiting, style)
          == if index == 0 {
            needed_by(old waiting, style)
          } else {
            max(
              with_tracks + most_needed(alternatives, index, 0, style),
              needed_by(old waiting, style),
            )
          }

        invariant nodes_left(waiting) == nodes_left(old waiting) + nodes_in(alternatives[..index])

        waiting.push(Inset { part: each, taken: with_tracks })
      }
    }
    :optional(body) => waiting.push(Inset { part: body, taken: with_tracks })
    :repeat(body, separator) => {
      waiting.push(Inset { part: body, taken: with_tracks })
      waiting.push(Inset { part: separator, taken: with_tracks })
    }
    :group(group, body) => {
      waiting.push(Inset { part: body, taken: taken + style.width_for_frame() })
      return taken + group.width_around(0, style)
    }
  }

  taken
}

// The parts of the run, however it's bracketed. They're found from the last to the first.
fn unbracketed<T: Owned>(parts: [Part<T>]) -> List<read Part<T>> {
  claim identical(parts_in(result), run_of(parts, parts.size))

  var run = List<read Part<T>>(), rest = parts, waiting = List<[Part<T>]>()
  run.reserve(parts.size)
  loop {
    invariant identical(
      waiting.flat_map(each => run_of(each, each.size))
        + run_of(rest, rest.size)
        + parts_in(run).reversed(),
      run_of(parts, parts.size),
    )
    decreases (waiting.sum(each => nodes_in(each)) + nodes_in(rest), waiting.size)

    last = rest.last() else {
      rest = waiting.pop() else break
      continue
    }

    rest = rest[..rest.size - 1]
    proof brackets.ignores_the_rest(rest, [last], rest.size)
    if last is :sequence(inner) { waiting.push(replace(edit rest, inner)) } else { run.push(last) }
  }

  run.reverse()
  run
}

spec fn parts_in<T: Owned>(run: [read Part<T>]) -> [Part<T>] { run.map(each => each) }

// The most that any of the waiting parts needs.
spec fn needed_by<T: Owned>(waiting: [Inset<T>], style: Style) -> Int {
  fit.largest(waiting.map(each => each.taken + needed(each.part, style)))
}

// This shows that the search ends.
spec fn nodes_left<T: Owned>(waiting: [Inset<T>]) -> Int {
  waiting.sum(each => node_count(each.part))
}
