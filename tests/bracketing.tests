// Checks that brackets and empty sequences, which a parser adds as it likes, do no harm.

import railroad
import random
import ./grammar { Grammar, sequence_parts, to_part }
import ./trials { Trial, lone_step_trials, random_trials, small_trials }
import ./inspect { traced_language }

// The parts of a run, without its brackets.
fn run_of(parts: [Grammar]) -> List<Grammar> {
  var run = List<Grammar>()
  for part in parts {
    if sequence_parts(part) is some(inner) { run.append(run_of(inner)) } else { run.push(part) }
  }

  run
}

fn with_new_brackets(parts: [Grammar], edit rng: random.Rng) -> List<Grammar> {
  var run = run_of(parts)
  for _ in 0..rng.below(run.size + 2) {
    start = rng.below(run.size + 1)
    end = start + rng.below(run.size - start + 1)
    bracketed: List<Grammar> = [:all_of(run[start..end])]
    run = run[..start] + bracketed + run[end..]
  }

  run
}

fn with_empties(take parts: List<Grammar>, edit rng: random.Rng) -> List<Grammar> {
  for _ in 0..=rng.below(3) {
    var empty: Grammar = :all_of([])
    for _ in 0..rng.below(3) { empty = :all_of(List.filled(1 + rng.below(2), empty)) }
    parts.insert(rng.below(parts.size + 1), empty)
  }

  parts
}

type Change = new_brackets | empties

// Makes the change to every sequence in the tree.
fn changed(grammar: Grammar, change: Change, edit rng: random.Rng) -> Grammar {
  match grammar {
    :word(_, _) => grammar
    :all_of(parts) => {
      inner = parts.map(part => changed(part, change, edit rng))
      match change {
        :new_brackets => :all_of(with_new_brackets(inner, edit rng))
        :empties => :all_of(with_empties(inner, edit rng))
      }
    }
    :one_of(parts) => :one_of(parts.map(part => changed(part, change, edit rng)))
    :maybe(part) => :maybe(changed(part, change, edit rng))
    :many(part, between) =>
      :many(changed(part, change, edit rng), changed(between, change, edit rng))
    :framed(part, caption) => :framed(changed(part, change, edit rng), caption)
  }
}

fn expect_brackets_ignored(trial: Trial, edit rng: random.Rng) {
  Trial { grammar, width, style } = trial
  (part, other) = (to_part(grammar), to_part(changed(grammar, :new_brackets, edit rng)))
  expect railroad.minimum_width(other, style) == railroad.minimum_width(part, style)
  expect traced_language(railroad.layout(other, width, style))
    == traced_language(railroad.layout(part, width, style))
}

fn expect_empties_ignored(trial: Trial, edit rng: random.Rng) {
  Trial { grammar, width, style } = trial
  (part, other) = (to_part(grammar), to_part(changed(grammar, :empties, edit rng)))
  expect railroad.minimum_width(other, style) == railroad.minimum_width(part, style)
  expect railroad.layout(other, width, style) == railroad.layout(part, width, style)
}

fn expect_no_harm(trial: Trial, edit rng: random.Rng) {
  expect_brackets_ignored(trial, edit rng)
  expect_empties_ignored(trial, edit rng)
}

test "brackets and empty sequences do no harm, in any small tree at any width" {
  var rng = random.new(1)
  for trial in small_trials() { expect_no_harm(trial, edit rng) }
}

test "brackets and empty sequences do no harm, in random trees, styles and widths" (seed: u32) {
  var rng = random.new(seed)
  for trial in random_trials(edit rng) { expect_no_harm(trial, edit rng) }
}

test "brackets and empty sequences do no harm when lone steps are avoided" (seed: u32) {
  var rng = random.new(seed)
  for trial in lone_step_trials(edit rng) { expect_no_harm(trial, edit rng) }
}
