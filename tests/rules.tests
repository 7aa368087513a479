// Tries the rules in NOTES.md on every small tree, and on large random ones.

import railroad { Diagram, Length, Style }
import random
import ./grammar { Grammar, Language, group_contents, language_of, step_sizes, to_part }
import ./trials {
  Trial, at_some_widths, every_grammar, lone_step_trials, random_grammar, random_style,
  random_trials, small_trials, width_range,
}
import ./inspect

fn expect_rules(trial: Trial) {
  Trial { grammar, width, style } = trial
  diagram = railroad.layout(to_part(grammar), width, style)
  expect_width_in_range(diagram, trial)
  expect diagram.boxes.map(box => box.value) == List.filled_by(diagram.boxes.size, i => i)
  expect diagram.boxes.map(box => (box.width, box.height)) == step_sizes(grammar)
  expect inspect.traced_language(diagram) == language_of(grammar)
  inspect.expect_ends_meet(diagram)
  inspect.expect_true_shapes(diagram, style)
  inspect.expect_nothing_collides(diagram)
  inspect.expect_clearance(diagram, style)
  inspect.expect_frames_hold_their_own(diagram, group_contents(grammar))
  inspect.expect_one_way_through_frames(diagram)
  inspect.expect_clear_captions_and_edges(diagram, style)
  inspect.expect_tight_bounds(diagram)
}

// A diagram takes all of its minimum width, and has no use for more than its unwrapped width.
fn expect_width_in_range(diagram: Diagram<Int>, trial: Trial) {
  (narrowest, widest) = width_range(trial.grammar, trial.style)
  expect narrowest <= diagram.width <= trial.width
  if trial.width == widest {
    expect diagram.width == widest
    expect railroad.layout(to_part(trial.grammar), Int.max_value(), trial.style) == diagram
  }
}

test "the rules hold for every small tree, at every width" {
  for trial in small_trials() { expect_rules(trial) }
}

test "the rules hold for random trees, styles and widths" (seed: u32) {
  var rng = random.new(seed)
  for trial in random_trials(edit rng) { expect_rules(trial) }
}

// The claims say nothing about a call that panics, and the other trees' numbers are all small.
test "the rules hold for steps and styles of any size" (
  width: Length,
  height: Length,
  style: Style,
) {
  for grammar in every_grammar(4, :word(width, height)) {
    (narrowest, widest) = width_range(grammar, style)
    for room in [narrowest, (narrowest + widest) / 2, widest] {
      expect_rules(Trial { grammar, width: room, style })
    }
  }
}

// The same tree, with a group around each of its parts.
fn grouped(grammar: Grammar) -> Grammar {
  inner: Grammar = match grammar {
    :word(_, _) => grammar
    :all_of(parts) => :all_of(parts.map(part => grouped(part)))
    :one_of(parts) => :one_of(parts.map(part => grouped(part)))
    :maybe(part) => :maybe(grouped(part))
    :many(part, between) => :many(grouped(part), grouped(between))
    :framed(part, caption) => :framed(grouped(part), caption)
  }

  :framed(inner, railroad.Caption { width: 30, height: 12 })
}

fn routes_of(trial: Trial) -> Language {
  inspect.traced_language(railroad.layout(to_part(trial.grammar), trial.width, trial.style))
}

test "a group around every part leaves the routes as they were" (seed: u32) {
  var rng = random.new(seed)
  style = random_style(edit rng)
  grammar = random_grammar(edit rng, 1 + rng.below(20))
  before = routes_of(Trial { grammar, width: Int.max_value(), style })
  for trial in at_some_widths(grouped(grammar), style, 1, edit rng) {
    expect routes_of(trial) == before
    expect_rules(trial)
  }
}

test "avoiding lone steps keeps the rules, the routes and the minimum" (seed: u32) {
  var rng = random.new(seed)
  for on in lone_step_trials(edit rng) {
    off = Trial { ..on, style: Style { ..on.style, avoids_lone_step: false } }
    part = to_part(on.grammar)
    expect railroad.minimum_width(part, on.style) == railroad.minimum_width(part, off.style)
    expect routes_of(on) == routes_of(off)
    expect_rules(on)
    expect_rules(off)
  }
}
