// What a reader must have passed to be at a spot on a block's own tracks, and why its tracks and
// children keep that true. None of this is compiled.

import ./meaning { allows }
import ./moves { origin }
import ./seal { is_on_right, is_past, keeps_turn }
import ../block { Block, Child }
import ../rules/ends { Spot, spot }
import ../rules/routes { Span }

pub spec fn leads_to<T: Owned>(block: Block<T>, at: Spot, span: Span<T>) -> Bool {
  opaque

  claim if result { span.from <= span.to }

  if block.wiring.kind == :in_turn { return passes(block.children, block.children.size, at, span) }
  if is_on_right(at, block.width) { allows(block, span) } else { leads_to_left(block, span) }
}

// Nothing has been passed, unless the reader has come back around a loop.
spec fn leads_to_left<T: Owned>(block: Block<T>, span: Span<T>) -> Bool {
  span.is_empty()
    or (block.wiring.kind == :looped
      and block.children is [_, separator]
      and any middle in span.from..=span.to {
        allows(block, span.before(middle)) and allows(separator.block, span.after(middle))
      })
}

// Of the first `count` children, each one that the spot is past, in turn.
spec fn passes<T: Owned>(children: [Child<T>], count: Int, at: Spot, span: Span<T>) -> Bool {
  claim if result { span.from <= span.to }

  if not 1 <= count <= children.size { return span.is_empty() }
  if not is_past(children[count - 1], at) { return passes(children, count - 1, at, span) }
  any middle in span.from..=span.to {
    passes(children, count - 1, at, span.before(middle))
      and allows(children[count - 1].block, span.after(middle))
  }
}

proof fn can_be_skipped<T: Owned>(block: Block<T>, span: Span<T>) {
  require block.width == 0 and span.is_empty()
  claim allows(block, span)

  prove every child in block.children { allows(child.block, span) } by {
    can_be_skipped(child.block, span)
  }

  all_allow_empty(block.children, block.children.size, span)
}

proof fn all_allow_empty<T: Owned>(children: [Child<T>], count: Int, span: Span<T>) {
  require span.is_empty() and every child in children { allows(child.block, span) }
  claim meaning.allows_in_turn(children, count, span)

  if count > 0 { all_allow_empty(children, count - 1, span) }
}

pub proof fn starts<T: Owned>(block: Block<T>, span: Span<T>) {
  require not block.is_step() and span.is_empty()
  claim leads_to(block, origin(), span)

  if block.wiring.kind == :in_turn { passes_none(block.children, block.children.size, span) }
}

proof fn passes_none<T: Owned>(children: [Child<T>], count: Int, span: Span<T>) {
  require span.is_empty()
    and every child in children { child.block.width == 0 or not is_past(child, origin()) }
  claim passes(children, count, origin(), span)

  if 1 <= count <= children.size {
    passes_none(children, count - 1, span)
    if children[count - 1].block.width == 0 { can_be_skipped(children[count - 1].block, span) }
  }
}

pub proof fn finishes<T: Owned>(block: Block<T>, span: Span<T>) {
  require not block.is_step() and leads_to(block, block.exit_pose().at, span)
  claim allows(block, span)

  if block.wiring.kind == :in_turn {
    passes_all(block.children, block.children.size, block.exit_pose().at)
  }
}

proof fn passes_all<T: Owned>(children: [Child<T>], count: Int, at: Spot) {
  require every child in children { is_past(child, at) }
  claim every span: Span<T> {
    passes(children, count, at, span) == meaning.allows_in_turn(children, count, span)
  }

  if count > 0 { passes_all(children, count - 1, at) }
}

pub proof fn follows_track<T: Owned>(block: Block<T>, index: Int, span: Span<T>) {
  require not block.is_step() and 0 <= index < block.tracks.size

  spec (from, to) = (spot(block.tracks[index].from), spot(block.tracks[index].to))

  require leads_to(block, from, span)

  claim leads_to(block, to, span)

  if block.wiring.kind == :in_turn {
    passes_the_same(block.children, block.children.size, from, to)
  } else if is_on_right(from, block.width) != is_on_right(to, block.width) {
    prove every i, child in block.children {
      if child.block.width == 0 and child.position.is_mirrored == is_on_right(from, block.width) {
        leads_to(block, to, span)
      }
    } by {
      can_be_skipped(child.block, span.after(span.to))
      crosses(block, i, span, span.to)
    }
  }
}

proof fn passes_the_same<T: Owned>(children: [Child<T>], count: Int, from: Spot, to: Spot) {
  require 0 <= count <= children.size and every i in 0..count { keeps_turn(children[i], from, to) }
  claim every span: Span<T> {
    if passes(children, count, from, span) { passes(children, count, to, span) }
  }

  if count > 0 {
    passes_the_same(children, count - 1, from, to)
    child = children[count - 1]
    if is_past(child, to) and not is_past(child, from) {
      prove every span: Span<T> {
        if passes(children, count, from, span) { passes(children, count, to, span) }
      } by {
        can_be_skipped(child.block, span.after(span.to))
      }
    }
  }
}

// The reader goes through a child, from one side of the block to the other.
proof fn crosses<T: Owned>(block: Block<T>, index: Int, span: Span<T>, middle: Int) {
  require not block.is_step() and block.wiring.kind != :in_turn and 0 <= index < block.children.size

  spec is_backward = block.wiring.kind == :looped and index == 1

  require allows(block.children[index].block, span.after(middle))
  require if is_backward {
    allows(block, span.before(middle))
  } else {
    leads_to_left(block, span.before(middle))
  }

  claim if is_backward { leads_to_left(block, span) } else { allows(block, span) }
}

pub proof fn passes_child<T: Owned>(block: Block<T>, index: Int, span: Span<T>, middle: Int) {
  require 0 <= index < block.children.size

  spec child = block.children[index]

  require child.block.width > 0 and allows(child.block, span.after(middle))
  require leads_to(block, child.end(:start).at, span.before(middle))

  claim leads_to(block, child.end(:finish).at, span)

  if block.wiring.kind == :in_turn {
    passes_one_more(block.children, block.children.size, index, span, middle)
  } else {
    crosses(block, index, span, middle)
  }
}

proof fn passes_one_more<T: Owned>(
  children: [Child<T>],
  count: Int,
  index: Int,
  span: Span<T>,
  middle: Int,
) {
  require 0 <= index < count <= children.size

  spec child = children[index]

  require every each in children { not each.position.is_mirrored }
  require every i in 0..children.size {
    every j in 0..i { seal.is_before(children[j], children[i]) }
  }

  require child.block.width > 0 and allows(child.block, span.after(middle))
  require passes(children, count, child.end(:start).at, span.before(middle))

  claim passes(children, count, child.end(:finish).at, span)

  if count - 1 > index {
    prove seal.is_before(child, children[count - 1])
    passes_one_more(children, count - 1, index, span, middle)
  } else {
    prove every i in 0..index { seal.is_before(children[i], child) }
    passes_the_same(children, index, child.end(:start).at, child.end(:finish).at)
  }
}
