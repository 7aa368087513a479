// A run is the parts of a sequence without their brackets. None of this is compiled.

import ../proof/nodes { nodes_in }
import ../tree { Part }

// The part is a sequence that holds nothing but empty sequences.
pub spec fn is_empty<T: Owned>(part: Part<T>) -> Bool {
  part is :sequence(parts) and every each in parts { is_empty(each) }
}

// Some part at `from..to` isn't empty.
pub spec fn has_part<T: Owned>(parts: [Part<T>], from: Int, to: Int) -> Bool {
  any i, each in parts { from <= i < to and not is_empty(each) }
}

// The part is a step, or a sequence that holds one step and otherwise only empty sequences.
pub spec fn is_one_step<T: Owned>(part: Part<T>) -> Bool {
  claim if result { not is_empty(part) }

  part is :step(_)
    or (part is :sequence(parts) and any i, each in parts {
      is_one_step(each) and not has_part(parts, 0, i) and not has_part(parts, i + 1, parts.size)
    })
}

// The part is a sequence that holds nothing but steps, with no brackets among them.
pub spec fn is_plain_list<T: Owned>(part: Part<T>) -> Bool {
  part is :sequence(parts) and every each in parts { each is :step(_) }
}

// The first `count` parts, with each sequence replaced by what it holds, at any depth.
pub spec fn run_of<T: Owned>(parts: [Part<T>], count: Int) -> [Part<T>] {
  claim if 0 <= count <= parts.size { nodes_in(result) <= nodes_in(parts[..count]) }
  claim if 0 <= count <= parts.size { (result.size > 0) == has_part(parts, 0, count) }

  if not 1 <= count <= parts.size { return [] }
  part = parts[count - 1]
  run_of(parts, count - 1)
    + if part is :sequence(inner) { run_of(inner, inner.size) } else { [part] }
}

// Both are sequences, and they have the same parts once their brackets are gone.
pub spec fn are_the_same_run<T: Owned>(a: Part<T>, b: Part<T>) -> Bool {
  a is :sequence(first)
    and b is :sequence(second)
    and identical(run_of(first, first.size), run_of(second, second.size))
}
