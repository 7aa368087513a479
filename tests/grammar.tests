// A model of the user's tree, which says what sequences it allows without laying anything out.

import railroad { Caption, Length, Part, Style }

pub type Grammar =
  | word(Length, Length)
  | all_of(List<Grammar>)
  | one_of(List<Grammar>)
  | maybe(Grammar)
  | many(Grammar, Grammar)
  | framed(Grammar, Caption?)

data Count { steps: Int = 0, groups: Int = 0 }

// Builds the tree as a user would. Its steps are numbered from 0, and so are its groups.
pub fn to_part(grammar: Grammar) -> Part<Int> {
  var count = Count {}
  build(grammar, edit count)
}

fn build(grammar: Grammar, edit count: Count) -> Part<Int> {
  match grammar {
    :word(width, height) => railroad.step(replace(edit count.steps, count.steps + 1), width, height)
    :all_of(parts) => railroad.sequence(parts.map(part => build(part, edit count)))
    :one_of(parts) => railroad.choice(parts.map(part => build(part, edit count)))
    :maybe(part) => railroad.optional(build(part, edit count))
    :many(part, between) =>
      railroad.one_or_more(build(part, edit count), build(between, edit count))
    :framed(part, caption) => {
      number = replace(edit count.groups, count.groups + 1)
      railroad.group(number, build(part, edit count), caption)
    }
  }
}

// The width and height of each step, in the order that they're numbered.
pub fn step_sizes(grammar: Grammar) -> List<(Int, Int)> {
  match grammar {
    :word(width, height) => [(width, height)]
    :all_of(parts) | :one_of(parts) => parts.flat_map(part => step_sizes(part))
    :maybe(part) | :framed(part, _) => step_sizes(part)
    :many(part, between) => step_sizes(part) + step_sizes(between)
  }
}

// The numbers of the steps and of the other groups that are in a group, at any depth.
pub data Contents { steps: List<Int>, groups: List<Int> }

// What each group holds, in the order that they're numbered.
pub fn group_contents(grammar: Grammar) -> List<Contents> {
  var count = Count {}
  contents(grammar, edit count)
}

fn contents(grammar: Grammar, edit count: Count) -> List<Contents> {
  match grammar {
    :word(_, _) => {
      count.steps += 1
      []
    }
    :all_of(parts) | :one_of(parts) => parts.flat_map(part => contents(part, edit count))
    :maybe(part) => contents(part, edit count)
    :many(part, between) => contents(part, edit count) + contents(between, edit count)
    :framed(part, _) => {
      count.groups += 1
      first = count
      inner = contents(part, edit count)
      own = Contents {
        steps: List.filled_by(count.steps - first.steps, i => first.steps + i),
        groups: List.filled_by(inner.size, i => first.groups + i),
      }

      [own] + inner
    }
  }
}

// The parts of a sequence. A choice of one alternative counts as that alternative.
pub fn sequence_parts(grammar: Grammar) -> [Grammar]? {
  match grammar {
    :all_of(parts) => parts[..]
    :one_of(parts) if parts.size == 1 => sequence_parts(parts[0])
    else => none
  }
}

// It's a sequence that holds nothing but empty sequences.
pub fn is_empty(grammar: Grammar) -> Bool {
  sequence_parts(grammar) is some(parts) and parts.all(part => is_empty(part))
}

pub fn without_empties(parts: [Grammar]) -> List<Grammar> {
  parts.filter(part => not is_empty(part))
}

// The distance between neighbors in a row. The tests don't use `Style.gap`, which they check.
pub fn gap_of(style: Style) -> Int { 2 * style.radius + style.padding }

pub fn unwrapped_width(grammar: Grammar, style: Style) -> Int {
  gap = gap_of(style)
  match grammar {
    :word(width, _) => width
    :all_of(parts) => {
      placed = without_empties(parts)
      placed.sum(part => unwrapped_width(part, style)) + gap * max(placed.size - 1, 0)
    }
    :one_of(parts) if parts.size == 1 => unwrapped_width(parts[0], style)
    :one_of(parts) => (parts.map(part => unwrapped_width(part, style)).max() else 0) + 2 * gap
    :maybe(part) => unwrapped_width(part, style) + 2 * gap
    :many(part, between) =>
      max(unwrapped_width(part, style), unwrapped_width(between, style)) + 2 * gap
    :framed(part, caption) =>
      max(unwrapped_width(part, style), caption?.width else 0) + 2 * style.clearance
  }
}

// No two steps have the same number, so what can come next depends only on the step just passed.
// That makes these four facts a full description of the sequences, however long they get.
pub data Language {
  allows_empty: Bool = false,
  first: Set<Int> = Set(),
  last: Set<Int> = Set(),
  pairs: Set<(Int, Int)> = Set(),
}

pub fn language_of(grammar: Grammar) -> Language {
  var count = 0
  language(grammar, edit count)
}

fn language(grammar: Grammar, edit count: Int) -> Language {
  match grammar {
    :word(_, _) => {
      number = replace(edit count, count + 1)
      Language { first: Set.of([number]), last: Set.of([number]) }
    }
    :all_of(parts) => {
      var all = Language { allows_empty: true }
      for part in parts { all = followed(all, language(part, edit count)) }
      all
    }
    :one_of(parts) => {
      var all = Language {}
      for part in parts { all = either(all, language(part, edit count)) }
      all
    }
    :maybe(part) => either(language(part, edit count), Language { allows_empty: true })
    :many(part, between) => {
      once = language(part, edit count)
      followed(once, any_number_of(followed(language(between, edit count), once)))
    }
    :framed(part, _) => language(part, edit count)
  }
}

fn either(a: Language, b: Language) -> Language {
  Language {
    allows_empty: a.allows_empty or b.allows_empty,
    first: a.first.union(b.first),
    last: a.last.union(b.last),
    pairs: a.pairs.union(b.pairs),
  }
}

fn followed(a: Language, b: Language) -> Language {
  var pairs = a.pairs.union(b.pairs)
  for before in a.last {
    for after in b.first { pairs.add((before, after)) }
  }

  Language {
    allows_empty: a.allows_empty and b.allows_empty,
    first: if a.allows_empty { a.first.union(b.first) } else { a.first },
    last: if b.allows_empty { a.last.union(b.last) } else { b.last },
    pairs,
  }
}

fn any_number_of(a: Language) -> Language {
  Language { ..a, allows_empty: true, pairs: followed(a, a).pairs }
}
