// Lays out railroad diagrams within a given width.
//
// `layout` turns a tree (tree.stet) into a diagram (geometry.stet) in four stages, all in src/:
// 1. narrowest.stet finds the minimum width.
// 2. unwrapped.stet measures every part with nothing wrapped.
// 3. arrange.stet shares the width downward, and makes a block (block.stet) of each part. For a
//    sequence, pieces.stet says what stays whole, and rows.stet says where the rows break. Then
//    routing.stet gives the blocks their positions (position.stet), and lays track (pen.stet).
// 4. draw.stet lists the blocks' boxes, frames and tracks, in the diagram's coordinates.
//
// No stage may recurse, since the caller's stack may be small. In JavaScript, even a small
// recursive function can run out short of the depth that README.md promises. So each walk over a
// tree keeps a stack of its own, in a List.
//
// src/rules/ defines the terms in this file's claims. src/proof/ has what only the proofs need.

pub module

import ./src/arrange
import ./src/draw
import ./src/geometry
import ./src/narrowest
import ./src/proof/brackets
import ./src/proof/company
import ./src/proof/curves
import ./src/proof/framing
import ./src/proof/wrapping
import ./src/rules/area
import ./src/rules/ends
import ./src/rules/fit
import ./src/rules/frames
import ./src/rules/groups
import ./src/rules/routes { Span, Word, allows, allows_in_turn, can_trace }
import ./src/rules/runs
import ./src/rules/shape
import ./src/rules/steps
import ./src/tree
import ./src/unwrapped

pub type Part<T: Owned> = tree.Part<T>
pub type Step<T: Owned> = tree.Step<T>
pub type Group<T: Owned> = tree.Group<T>
pub type Caption = tree.Caption
pub type Alternatives<T: Owned> = tree.Alternatives<T>
pub type Style = tree.Style
pub type Length = tree.Length
pub type Padding = tree.Padding

pub type Diagram<T: Owned> = geometry.Diagram<T>
pub type StepBox<T: Owned> = geometry.StepBox<T>
pub type GroupFrame<T: Owned> = geometry.GroupFrame<T>
pub type Rectangle = geometry.Rectangle
pub type Track = geometry.Track
pub type Shape = geometry.Shape
pub type Arc = geometry.Arc
pub type Turn = geometry.Turn
pub type Point = geometry.Point
pub type Heading = geometry.Heading

// A choice among nothing allows no route at all, so there would be no track to draw.
pub data EmptyChoice {}

EmptyChoice is Shown {
  fn text(self) -> LogLine { "a choice needs at least one alternative" }
}

// The tree can't be drawn in the width that was given. It can be drawn in `minimum`.
pub data TooNarrow { minimum: Int }

TooNarrow is Shown {
  fn text(self) -> LogLine { "the diagram needs a width of at least {@minimum}" }
}

// A box of the size that you measured. `value` is yours, and comes back in the step's StepBox.
pub fn step<T: Owned>(take value: T, width: Length, height: Length) -> Part<T> {
  claim every span: Span<T> { allows(result, span) == span.is_just(value) }
  claim identical(steps.of_part(result), [steps.SizedStep { value, width, height }])
  claim groups.of_part(result).is_empty()

  :step(tree.Step { value, width, height })
}

// Each of the parts in turn. With no parts, it's a route that passes no steps.
pub fn sequence<T: Owned>(take parts: List<Part<T>>) -> Part<T> {
  claim every span: Span<T> {
    allows(result, span) == allows_in_turn(parts, parts.size, span)
  }

  claim identical(steps.of_part(result), steps.of_parts(parts))
  claim identical(groups.of_part(result), groups.of_parts(parts))

  :sequence(parts)
}

// Exactly one of the alternatives. The first is on the main line, and the others go below it.
pub fn choice<T: Owned>(take alternatives: List<Part<T>>) -> Part<T> fails EmptyChoice {
  claim fails == alternatives.is_empty()
  claim if succeeds {
    every span: Span<T> {
      allows(result, span) == any each in alternatives { allows(each, span) }
    }
  }

  claim if succeeds {
    identical(steps.of_part(result), steps.of_parts(alternatives))
      and identical(groups.of_part(result), groups.of_parts(alternatives))
  }

  if alternatives.size >= 2 { return :choice(alternatives) }
  alternatives.pop() else fail EmptyChoice {}
}

// The part, or nothing. The bypass goes above it.
pub fn optional<T: Owned>(take part: Part<T>) -> Part<T> {
  claim every span: Span<T> {
    allows(result, span) == (span.is_empty() or allows(part, span))
  }

  claim identical(steps.of_part(result), steps.of_part(part))
  claim identical(groups.of_part(result), groups.of_part(part))

  :optional(part)
}

// The body at least once, with the separator between each pass and the next. The way back goes
// below the body, and the separator is on it, so its steps run from right to left.
pub fn one_or_more<T: Owned>(
  take body: Part<T>,
  take separator: Part<T> = :sequence([]),
) -> Part<T> {
  claim every span: Span<T> {
    allows(result, span) == allows(:repeat(body, separator), span)
  }

  claim identical(steps.of_part(result), steps.of_part(body) + steps.of_part(separator))
  claim identical(groups.of_part(result), groups.of_part(body) + groups.of_part(separator))

  :repeat(body, separator)
}

// The same as `one_or_more`, with a bypass.
pub fn zero_or_more<T: Owned>(
  take body: Part<T>,
  take separator: Part<T> = :sequence([]),
) -> Part<T> {
  claim every span: Span<T> {
    allows(result, span) == (span.is_empty() or allows(:repeat(body, separator), span))
  }

  claim identical(steps.of_part(result), steps.of_part(body) + steps.of_part(separator))
  claim identical(groups.of_part(result), groups.of_part(body) + groups.of_part(separator))

  optional(one_or_more(body, separator))
}

// The part, with a frame around it and room for a caption of the size that you measured. `value` is
// yours, and comes back in the group's GroupFrame.
pub fn group<T: Owned>(take value: T, take part: Part<T>, caption: Caption? = none) -> Part<T> {
  claim every span: Span<T> { allows(result, span) == allows(part, span) }
  claim identical(steps.of_part(result), steps.of_part(part))
  claim identical(
    groups.of_part(result),
    [groups.Grouped { value, caption: groups.of_caption(caption), steps: steps.of_part(part) }]
      + groups.of_part(part),
  )

  :group(tree.Group { value, caption }, part)
}

// The least width that `layout` accepts for this part.
pub fn minimum_width<T: Owned>(part: Part<T>, style: Style = Style {}) -> Int {
  claim result == fit.needed(part, style)

  narrowest.width_of(part, style)
}

// Lays out the part within `width`. The diagram takes only as much of that as it needs.
pub fn layout<T: Owned + Copy>(part: Part<T>, width: Int, style: Style = Style {}) -> Diagram<T>
    fails TooNarrow {
  // It fails only if the width is impossible, and then it gives the minimum.
  claim if width >= fit.needed(part, style) {
    succeeds and fit.needed(part, style) <= result.width <= width
  } else {
    fails TooNarrow { minimum } and minimum == fit.needed(part, style)
  } by {
    wrapping.takes_what_it_needs(part, width, style)
  }

  // The routes from the entry to the exit are exactly the sequences that the tree allows.
  claim if succeeds {
    every word: Word<T> { can_trace(result, word) == allows(part, word.whole()) }
  }

  // Each step has one box, of its own size, in the tree's order.
  claim if succeeds { identical(steps.of_boxes(result.boxes), steps.of_part(part)) }

  // Each group has one frame, in the tree's order, with its caption and with just its own boxes.
  claim if succeeds {
    identical(groups.of_frames(result.frames, result.boxes), groups.of_part(part))
  }

  // Each end meets another at identical coordinates, going the same way.
  claim if succeeds {
    ends.all_meet(result) and every box in result.boxes { box.heading is :left | :right }
  }

  // Each track's shape and headings agree with its ends.
  claim if succeeds { shape.are_true(result.tracks, style.radius) }

  // Everything is in bounds, and the entry and the exit are on the edges.
  claim if succeeds { area.is_in_bounds(result) and area.has_ends_on_edges(result) }

  // Nothing reaches into a box, and things that are above one another keep the clearance.
  claim if succeeds {
    area.has_clear_boxes(result, style.clearance)
      and area.are_all_spaced(result.tracks, style.clearance)
  }

  // Frames are in bounds. Everything is clear of each one, or inside it and clear of its caption.
  claim if succeeds {
    frames.are_in_bounds(result) and frames.are_clear(result, style.clearance)
  }

  // Nothing touches a caption. It keeps the clearance, and so do a frame's top and bottom edges.
  claim if succeeds {
    frames.have_clear_captions(result, style.clearance)
      and frames.have_clear_edges(result, style.clearance)
  } by {
    framing.keep_the_clearance(result, style.clearance)
  }

  // Its width and its number of row breaks are those of a model that gives each part all its room.
  claim if succeeds {
    result.width == fit.width(part, width, style)
      and fit.arcs_in(result.tracks) == fit.arcs(part, width, style)
  }

  // It has no return curve exactly when the whole tree fits without one.
  claim if succeeds {
    (fit.arcs_in(result.tracks) == fit.unwrapped_arcs(part))
      == (fit.unwrapped_width(part, style) <= width)
  } by {
    wrapping.stays_whole_if_it_fits(part, width, style)
  }

  minimum = minimum_width(part, style)
  if width < minimum { fail TooNarrow { minimum } }

  block = arrange.arrange(part, unwrapped.measure(part, style), width, style)
  draw.diagram_of(block)
}

// Those claims take each track as the rectangle that its ends span. An arc's curve stays inside it.
claim every track: Track, radius: Int, x: Int, y: Int, scale: Int {
  if shape.is_true(track, radius) and radius > 0 and scale > 0 {
    shape.stays_in_its_area(track, radius, x, y, scale)
  }
} by {
  if x * x + y * y <= (radius * scale) * (radius * scale) {
    curves.point_stays_inside(track, radius, x, y, scale)
  }
}

// Two sequences that differ only in their brackets have the same minimum, and the same routes.
pub proof fn brackets_do_no_harm<T: Owned>(a: Part<T>, b: Part<T>, style: Style) {
  require runs.are_the_same_run(a, b)
  claim minimum_width(a, style) == minimum_width(b, style)
  claim every span: Span<T> { allows(a, span) == allows(b, span) }

  if a is :sequence(parts) { brackets.run_allows_the_same(parts, parts.size) }
  if b is :sequence(parts) { brackets.run_allows_the_same(parts, parts.size) }
}

// Avoiding a lone last step changes neither the minimum nor the routes, and a plain list of steps
// takes as many rows. Such a list has no arcs but those of its return curves.
pub proof fn company_does_no_harm<T: Owned + Copy>(part: Part<T>, width: Int, style: Style) {
  spec on = Style { ..style, avoids_lone_step: true }
  spec off = Style { ..style, avoids_lone_step: false }

  claim minimum_width(part, on) == minimum_width(part, off)
  claim if layout(part, width, on) returns moved and layout(part, width, off) returns filled {
    (every word: Word<T> { can_trace(moved, word) == can_trace(filled, word) })
      and if runs.is_plain_list(part) { fit.arcs_in(moved.tracks) == fit.arcs_in(filled.tracks) }
  }

  if runs.is_plain_list(part) { company.list_breaks_the_same(part, width, on, off) }
}
