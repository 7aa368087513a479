// Tries the rules in NOTES.md on every small tree, and on large random ones.

import railroad { Length, Style }
import random
import ./grammar {
  Grammar, avoiding, every_grammar, fixed_styles, group_contents, language_of, random_grammar,
  random_run, random_style, step_sizes, to_part, width_range,
}
import ./inspect

fn expect_rules(grammar: Grammar, width: Int, style: Style) {
  diagram = railroad.layout(to_part(grammar), width, style)
  expect diagram.width <= width
  expect diagram.boxes.map(box => box.value) == List.filled_by(diagram.boxes.size, i => i)
  expect diagram.boxes.map(box => (box.width, box.height)) == step_sizes(grammar)
  expect inspect.traced_language(diagram) == language_of(grammar)
  inspect.expect_ends_meet(diagram)
  inspect.expect_true_shapes(diagram, style)
  inspect.expect_nothing_collides(diagram)
  inspect.expect_clearance(diagram, style)
  inspect.expect_frames_hold_their_own(diagram, group_contents(grammar))
  inspect.expect_one_way_through_frames(diagram)
  inspect.expect_clear_captions_and_edges(diagram, style)
  inspect.expect_tight_bounds(diagram)
}

test "the rules hold for every small tree, at every width" {
  word: Grammar = each(:word(1, 1), :word(9, 12))
  style = each(fixed_styles)
  for grammar in every_grammar(each(1..=5), word) {
    (narrowest, widest) = width_range(grammar, style)
    for width in narrowest..=widest { expect_rules(grammar, width, style) }
  }
}

test "the rules hold for random trees, styles and widths" (seed: u32) {
  var rng = random.new(seed)
  style = random_style(edit rng)
  grammar = random_grammar(edit rng, 1 + rng.below(40))
  (narrowest, widest) = width_range(grammar, style)
  for width in [narrowest, narrowest + rng.below(widest - narrowest + 1), widest] {
    expect_rules(grammar, width, style)
  }
}

// The claims say nothing about a call that panics, and the other trees' numbers are all small.
test "the rules hold for steps and styles of any size" (
  width: Length,
  height: Length,
  style: Style,
) {
  for grammar in every_grammar(4, :word(width, height)) {
    (narrowest, widest) = width_range(grammar, style)
    for room in [narrowest, (narrowest + widest) / 2, widest] { expect_rules(grammar, room, style) }
  }
}

// The same tree, with a group around each of its parts.
fn grouped(grammar: Grammar) -> Grammar {
  inner: Grammar = match grammar {
    :word(_, _) => grammar
    :all_of(parts) => :all_of(parts.map(part => grouped(part)))
    :one_of(parts) => :one_of(parts.map(part => grouped(part)))
    :maybe(part) => :maybe(grouped(part))
    :many(part, between) => :many(grouped(part), grouped(between))
    :framed(part, caption) => :framed(grouped(part), caption)
  }

  :framed(inner, railroad.Caption { width: 30, height: 12 })
}

test "a group around every part leaves the routes as they were" (seed: u32) {
  var rng = random.new(seed)
  style = random_style(edit rng)
  grammar = random_grammar(edit rng, 1 + rng.below(20))
  before = inspect.traced_language(railroad.layout(to_part(grammar), Int.max_value(), style))
  (narrowest, widest) = width_range(grouped(grammar), style)
  for width in [narrowest, narrowest + rng.below(widest - narrowest + 1), widest] {
    expect inspect.traced_language(railroad.layout(to_part(grouped(grammar)), width, style))
      == before
    expect_rules(grouped(grammar), width, style)
  }
}

test "avoiding lone steps keeps the rules, the routes and the minimum" (seed: u32) {
  var rng = random.new(seed)
  off = Style { ..random_style(edit rng), avoids_lone_step: false }
  grammar = random_run(edit rng, 2)
  part = to_part(grammar)
  (narrowest, widest) = width_range(grammar, off)
  expect width_range(grammar, avoiding(off)) == (narrowest, widest)
  for _ in 0..4 {
    width = narrowest + rng.below(widest - narrowest + 1)
    expect inspect.traced_language(railroad.layout(part, width, avoiding(off)))
      == inspect.traced_language(railroad.layout(part, width, off))
    expect_rules(grammar, width, avoiding(off))
  }
}
