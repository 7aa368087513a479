// The sequences that a block's wiring is meant to allow, and why they're its part's. None of this
// is compiled.

import ../block { Block, Child, blocks_of }
import ../rules/routes { Span }
import ../tree { Part }

pub spec fn allows<T: Owned>(block: Block<T>, span: Span<T>) -> Bool {
  claim if result { span.from <= span.to }
  decreases (node_count(block), 0, max(span.to - span.from, 0))

  if block.step is some(step) { return span.is_just(step.value) }
  match block.wiring.kind {
    :in_turn => allows_in_turn(block.children, block.children.size, span)
    :branched => any child in block.children { allows(child.block, span) }
    :bypassed => span.is_empty() or any child in block.children { allows(child.block, span) }
    :looped => block.children is [body, separator]
      and (allows(body.block, span) or any passed in span.from..span.to {
        allows(block, span.before(passed)) and any back in passed..=span.to {
          allows(separator.block, span.after(passed).before(back))
            and allows(body.block, span.after(back))
        }
      })
  }
}

pub spec fn allows_in_turn<T: Owned>(children: [Child<T>], count: Int, span: Span<T>) -> Bool {
  claim if result { span.from <= span.to }
  decreases (children.sum(child => node_count(child.block)), 1, max(count, 0))

  if not 1 <= count <= children.size { return span.is_empty() }
  any middle in span.from..=span.to {
    allows_in_turn(children, count - 1, span.before(middle))
      and allows(children[count - 1].block, span.after(middle))
  }
}

// This shows that the recursion ends.
pub spec fn node_count<T: Owned>(block: Block<T>) -> Int {
  claim result >= 1

  1 + block.children.sum(child => node_count(child.block))
}

// The same as `allows_in_turn`, for blocks that have no place yet.
pub spec fn chains<T: Owned>(blocks: [Block<T>], count: Int, span: Span<T>) -> Bool {
  claim if result { span.from <= span.to }

  if not 1 <= count <= blocks.size { return span.is_empty() }
  any middle in span.from..=span.to {
    chains(blocks, count - 1, span.before(middle)) and allows(blocks[count - 1], span.after(middle))
  }
}

// The block allows just what the part does.
pub spec fn means<T: Owned>(block: Block<T>, part: Part<T>) -> Bool {
  opaque
  every span: Span<T> { allows(block, span) == routes.allows(part, span) }
}

pub spec fn mean_each<T: Owned>(blocks: [Block<T>], parts: [Part<T>]) -> Bool {
  blocks.size <= parts.size and every i, block in blocks { means(block, parts[i]) }
}

// The first `count` of one list allow, in turn, what the first `other_count` of the other do.
pub spec fn chain_alike<T: Owned>(
  blocks: [Block<T>],
  count: Int,
  others: [Block<T>],
  other_count: Int,
) -> Bool {
  every span: Span<T> {
    chains(blocks, count, span) == chains(others, other_count, span)
  }
}

pub proof fn prefixes_chain_alike<T: Owned>(blocks: [Block<T>], others: [Block<T>], count: Int) {
  require 0 <= count <= min(blocks.size, others.size)
  require every i in 0..count { identical(blocks[i], others[i]) }
  claim chain_alike(blocks, count, others, count)

  if count > 0 { prefixes_chain_alike(blocks, others, count - 1) }
}

pub proof fn row_chains<T: Owned>(row: Block<T>, blocks: [Block<T>]) {
  require row.holds(blocks) and row.wiring.kind == :in_turn
  claim every span: Span<T> { allows(row, span) == chains(blocks, blocks.size, span) }

  children_chain(row.children, blocks.size)
}

proof fn children_chain<T: Owned>(children: [Child<T>], count: Int) {
  require 0 <= count <= children.size
  claim every span: Span<T> {
    allows_in_turn(children, count, span) == chains(blocks_of(children), count, span)
  }

  if count > 0 { children_chain(children, count - 1) }
}

pub proof fn parts_chain<T: Owned>(blocks: [Block<T>], parts: [Part<T>], count: Int) {
  require mean_each(blocks, parts) and 0 <= count <= blocks.size
  claim every span: Span<T> {
    chains(blocks, count, span) == routes.allows_in_turn(parts, count, span)
  }

  if count > 0 { parts_chain(blocks, parts, count - 1) }
}

// The block has been built around its children as the part says. For a sequence, see filling.stet.
pub proof fn construct_means<T: Owned>(block: Block<T>, inner: [Block<T>], part: Part<T>) {
  about block.holds(inner), means(block, part)

  require block.holds(inner)
  require match part {
    :step(_) | :sequence(_) => false
    :choice(alternatives) => block.wiring.kind == :branched
      and inner.size == alternatives.size
      and mean_each(inner, alternatives)
    :optional(body) => block.wiring.kind == :bypassed and inner.size == 1 and means(inner[0], body)
    :repeat(body, separator) => block.wiring.kind == :looped
      and inner.size == 2
      and means(inner[0], body)
      and means(inner[1], separator)
    :group(_, body) => block.wiring.kind == :in_turn and inner.size == 1 and means(inner[0], body)
  }

  claim means(block, part)

  match part {
    :step(_) | :sequence(_) | :optional(_) => {}
    // Without this step, an importer's search can reach its limit.
    :group(_, _) => {
      prove every span: Span<T> { allows(block, span) == allows(inner[0], span) } by {
        prove allows_in_turn(block.children, 0, span.before(span.from))
      }
    }
    :choice(alternatives) => {
      prove every i, child in block.children { means(child.block, alternatives[i]) }
    }
    :repeat(body, separator) => {
      prove every span: Span<T> { allows(block, span) == routes.allows(part, span) } by {
        passes_alike(block, part, span)
      }
    }
  }
}

proof fn passes_alike<T: Owned>(block: Block<T>, part: Part<T>, span: Span<T>) {
  require not block.is_step() and block.wiring.kind == :looped and block.children.size == 2
  require part is :repeat(body, separator)
    and means(block.children[0].block, body)
    and means(block.children[1].block, separator)
  claim allows(block, span) == routes.allows(part, span)
  decreases max(span.to - span.from, 0)

  prove every passed in span.from..span.to {
    allows(block, span.before(passed)) == routes.allows(part, span.before(passed))
  } by {
    passes_alike(block, part, span.before(passed))
  }
}
