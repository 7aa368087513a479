// Counts a tree's nodes, to show that a loop or a recursion over it ends. None of this is compiled.

import ../tree { Part }

pub spec fn node_count<T: Owned>(part: Part<T>) -> Int {
  claim result >= 1

  match part {
    :step(_) => 1
    :sequence(parts) => 1 + parts.sum(each => node_count(each))
    :choice(alternatives) => 1 + alternatives.sum(each => node_count(each))
    :optional(body) | :group(_, body) => 1 + node_count(body)
    :repeat(body, separator) => 1 + node_count(body) + node_count(separator)
  }
}

pub spec fn nodes_in<T: Owned>(parts: [Part<T>]) -> Int { parts.sum(each => node_count(each)) }

pub spec fn nodes_from<T: Owned>(parts: [Part<T>], first: Int) -> Int {
  claim result >= 0

  if 0 <= first <= parts.size { nodes_in(parts[first..]) } else { 0 }
}
