// A model of the user's tree, which says what sequences it allows without laying anything out.

import railroad { Caption, Length, Part, Style }
import random

pub type Grammar =
  | word(Length, Length)
  | all_of(List<Grammar>)
  | one_of(List<Grammar>)
  | maybe(Grammar)
  | many(Grammar, Grammar)
  | framed(Grammar, Caption?)

data Count { steps: Int = 0, groups: Int = 0 }

// Builds the tree as a user would. Its steps are numbered from 0, and so are its groups.
pub fn to_part(grammar: Grammar) -> Part<Int> {
  var count = Count {}
  build(grammar, edit count)
}

fn build(grammar: Grammar, edit count: Count) -> Part<Int> {
  match grammar {
    :word(width, height) => railroad.step(replace(edit count.steps, count.steps + 1), width, height)
    :all_of(parts) => railroad.sequence(parts.map(part => build(part, edit count)))
    :one_of(parts) => railroad.choice(parts.map(part => build(part, edit count)))
    :maybe(part) => railroad.optional(build(part, edit count))
    :many(part, between) =>
      railroad.one_or_more(build(part, edit count), build(between, edit count))
    :framed(part, caption) => {
      number = replace(edit count.groups, count.groups + 1)
      railroad.group(number, build(part, edit count), caption)
    }
  }
}

// The width and height of each step, in the order that they're numbered.
pub fn step_sizes(grammar: Grammar) -> List<(Int, Int)> {
  match grammar {
    :word(width, height) => [(width, height)]
    :all_of(parts) | :one_of(parts) => parts.flat_map(part => step_sizes(part))
    :maybe(part) | :framed(part, _) => step_sizes(part)
    :many(part, between) => step_sizes(part) + step_sizes(between)
  }
}

// The numbers of the steps and of the other groups that are in a group, at any depth.
pub data Contents { steps: List<Int>, groups: List<Int> }

// What each group holds, in the order that they're numbered.
pub fn group_contents(grammar: Grammar) -> List<Contents> {
  var count = Count {}
  contents(grammar, edit count)
}

fn contents(grammar: Grammar, edit count: Count) -> List<Contents> {
  match grammar {
    :word(_, _) => {
      count.steps += 1
      []
    }
    :all_of(parts) | :one_of(parts) => parts.flat_map(part => contents(part, edit count))
    :maybe(part) => contents(part, edit count)
    :many(part, between) => contents(part, edit count) + contents(between, edit count)
    :framed(part, _) => {
      count.groups += 1
      first = count
      inner = contents(part, edit count)
      own = Contents {
        steps: List.filled_by(count.steps - first.steps, i => first.steps + i),
        groups: List.filled_by(inner.size, i => first.groups + i),
      }

      [own] + inner
    }
  }
}

// The parts of a sequence. A choice of one alternative counts as that alternative.
pub fn sequence_parts(grammar: Grammar) -> [Grammar]? {
  match grammar {
    :all_of(parts) => parts[..]
    :one_of(parts) if parts.size == 1 => sequence_parts(parts[0])
    else => none
  }
}

// It's a sequence that holds nothing but empty sequences.
pub fn is_empty(grammar: Grammar) -> Bool {
  sequence_parts(grammar) is some(parts) and parts.all(part => is_empty(part))
}

pub fn without_empties(parts: [Grammar]) -> List<Grammar> {
  parts.filter(part => not is_empty(part))
}

pub fn unwrapped_width(grammar: Grammar, style: Style) -> Int {
  gap = 2 * style.radius + style.padding
  match grammar {
    :word(width, _) => width
    :all_of(parts) => {
      placed = without_empties(parts)
      placed.sum(part => unwrapped_width(part, style)) + gap * max(placed.size - 1, 0)
    }
    :one_of(parts) if parts.size == 1 => unwrapped_width(parts[0], style)
    :one_of(parts) => (parts.map(part => unwrapped_width(part, style)).max() else 0) + 2 * gap
    :maybe(part) => unwrapped_width(part, style) + 2 * gap
    :many(part, between) =>
      max(unwrapped_width(part, style), unwrapped_width(between, style)) + 2 * gap
    :framed(part, caption) =>
      max(unwrapped_width(part, style), caption?.width else 0) + 2 * style.clearance
  }
}

// No two steps have the same number, so what can come next depends only on the step just passed.
// That makes these four facts a full description of the sequences, however long they get.
pub data Language {
  allows_empty: Bool = false,
  first: Set<Int> = Set(),
  last: Set<Int> = Set(),
  pairs: Set<(Int, Int)> = Set(),
}

pub fn language_of(grammar: Grammar) -> Language {
  var count = 0
  language(grammar, edit count)
}

fn language(grammar: Grammar, edit count: Int) -> Language {
  match grammar {
    :word(_, _) => {
      number = replace(edit count, count + 1)
      Language { first: Set.of([number]), last: Set.of([number]) }
    }
    :all_of(parts) => {
      var all = Language { allows_empty: true }
      for part in parts { all = followed(all, language(part, edit count)) }
      all
    }
    :one_of(parts) => {
      var all = Language {}
      for part in parts { all = either(all, language(part, edit count)) }
      all
    }
    :maybe(part) => either(language(part, edit count), Language { allows_empty: true })
    :many(part, between) => {
      once = language(part, edit count)
      followed(once, any_number_of(followed(language(between, edit count), once)))
    }
    :framed(part, _) => language(part, edit count)
  }
}

fn either(a: Language, b: Language) -> Language {
  Language {
    allows_empty: a.allows_empty or b.allows_empty,
    first: a.first.union(b.first),
    last: a.last.union(b.last),
    pairs: a.pairs.union(b.pairs),
  }
}

fn followed(a: Language, b: Language) -> Language {
  var pairs = a.pairs.union(b.pairs)
  for before in a.last {
    for after in b.first { pairs.add((before, after)) }
  }

  Language {
    allows_empty: a.allows_empty and b.allows_empty,
    first: if a.allows_empty { a.first.union(b.first) } else { a.first },
    last: if b.allows_empty { a.last.union(b.last) } else { b.last },
    pairs,
  }
}

fn any_number_of(a: Language) -> Language {
  Language { ..a, allows_empty: true, pairs: followed(a, a).pairs }
}

// Every grammar that has exactly `size` nodes, whose leaves are empty or are `word`. A caption is
// as wide as the word is high, and as high as it's wide.
pub fn every_grammar(size: Int, word: Grammar) -> List<Grammar> {
  if size == 1 { return [word, :all_of([])] }
  var grammars = List<Grammar>()
  for parts in every_list(size - 1, word) {
    grammars.push(:all_of(parts))
    grammars.push(:one_of(parts))
    if parts is [part] { grammars.push(:many(part, :all_of([]))) }
    if parts is [part, between] { grammars.push(:many(part, between)) }
  }

  :word(width, height) = word else panic("a leaf is a word")
  for part in every_grammar(size - 1, word) {
    grammars.push(:maybe(part))
    grammars.push(:framed(part, none))
    grammars.push(:framed(part, Caption { width: height, height: width }))
  }

  grammars
}

fn every_list(size: Int, word: Grammar) -> List<List<Grammar>> {
  if size == 0 { return [[]] }
  var lists = List<List<Grammar>>()
  for first_size in 1..=size {
    rests = every_list(size - first_size, word)
    for first in every_grammar(first_size, word) {
      for rest in rests { lists.push([first] + rest) }
    }
  }

  lists
}

// A grammar of about `size` nodes. Some of its steps are far smaller than an arc.
pub fn random_grammar(edit rng: random.Rng, size: Int) -> Grammar {
  if size <= 1 {
    if size == 0 or rng.chance(0.1) { return :all_of([]) }
    largest = if rng.chance(0.3) { 3 } else { 90 }
    return :word(1 + rng.below(largest), 1 + rng.below(largest))
  }

  match rng.below(7) {
    0 => :one_of(random_list(edit rng, size - 1))
    1 => :maybe(random_grammar(edit rng, size - 1))
    2 => {
      between = rng.below(size - 1)
      :many(random_grammar(edit rng, size - 1 - between), random_grammar(edit rng, between))
    }
    3 => :framed(random_grammar(edit rng, size - 1 - rng.below(2)), random_caption(edit rng))
    else => :all_of(random_list(edit rng, size - 1))
  }
}

// A sequence that's mostly steps, so its last row often holds just one. Some of its other parts
// have such sequences in them, to the given depth.
pub fn random_run(edit rng: random.Rng, depth: Int) -> Grammar {
  :all_of(List.filled_by(rng.below(7), _ => match rng.below(12) {
    0 if depth > 0 => random_run(edit rng, depth - 1)
    1 if depth > 0 => :framed(random_run(edit rng, depth - 1), none)
    2 if depth > 0 => :many(random_run(edit rng, depth - 1), random_run(edit rng, depth - 1))
    3 | 4 => random_grammar(edit rng, 2 + rng.below(3))
    5 | 6 => :word(1 + rng.below(150), 1 + rng.below(30))
    else => :word(1 + rng.below(30), 1 + rng.below(30))
  }))
}

// Some are far wider than what they're above.
fn random_caption(edit rng: random.Rng) -> Caption? {
  if rng.chance(0.3) { return none }
  largest = if rng.chance(0.3) { 400 } else { 40 }
  Caption { width: 1 + rng.below(largest), height: 1 + rng.below(30) }
}

fn random_list(edit rng: random.Rng, size: Int) -> List<Grammar> {
  var parts = List<Grammar>(), left = size
  while left > 0 {
    share = 1 + rng.below(if rng.chance(0.5) { left } else { min(left, 3) })
    parts.push(random_grammar(edit rng, share))
    left -= share
  }

  parts
}

// With no padding, junctions come as close together as they ever can.
const cramped = Style { radius: 2, padding: 0, clearance: 1 }

// Here it's the clearance that keeps lines apart, and never the room that their arcs need.
const airy = Style { radius: 1, padding: 5, clearance: 25 }

pub fn avoiding(style: Style) -> Style { Style { ..style, avoids_lone_step: true } }

// The styles that every small tree is tried in.
pub const fixed_styles = [cramped, airy, avoiding(cramped), avoiding(airy)]

pub fn random_style(edit rng: random.Rng) -> Style {
  Style {
    radius: 1 + rng.below(12),
    padding: rng.below(3) * rng.below(8),
    clearance: 1 + rng.below(3) * rng.below(12),
    avoids_lone_step: rng.chance(0.5),
  }
}

// The widths at which the tree is narrowest, and at which nothing in it wraps.
pub fn width_range(grammar: Grammar, style: Style) -> (Int, Int) {
  part = to_part(grammar)
  minimum = railroad.minimum_width(part, style)
  expect railroad.layout(part, minimum, style).width == minimum
  (minimum, railroad.layout(part, Int.max_value(), style).width)
}
