// The trees, widths and styles that the other files try their checks on.

import railroad { Caption, Style }
import random
import ./grammar { Grammar, to_part, unwrapped_width }

// The arguments of one call of `layout`. The width is never less than the minimum.
pub data Trial { grammar: Grammar, width: Int, style: Style }

// Every tree of up to five nodes, at every width. A test that calls this runs once for each size of
// step, style and number of nodes.
pub fn small_trials() -> List<Trial> {
  word: Grammar = each(:word(1, 1), :word(9, 12))
  style = each(fixed_styles)
  every_grammar(each(1..=5), word).flat_map(grammar => at_every_width(grammar, style))
}

// A random tree in a random style, at three widths.
pub fn random_trials(edit rng: random.Rng) -> List<Trial> {
  style = random_style(edit rng)
  grammar = random_grammar(edit rng, 1 + rng.below(60))
  at_some_widths(grammar, style, 1, edit rng)
}

// A random run in a random style that avoids lone steps, at six widths.
pub fn lone_step_trials(edit rng: random.Rng) -> List<Trial> {
  style = avoiding(random_style(edit rng))
  grammar = random_run(edit rng, 2)
  at_some_widths(grammar, style, 4, edit rng)
}

pub fn at_every_width(grammar: Grammar, style: Style) -> List<Trial> {
  (narrowest, widest) = width_range(grammar, style)
  wrapped = List.filled_by(widest - narrowest, spare => narrowest + spare)
  (wrapped + [widest]).map(width => Trial { grammar, width, style })
}

// The tree at its narrowest, at its widest, and at `count` random widths between those.
pub fn at_some_widths(
  grammar: Grammar,
  style: Style,
  count: Size,
  edit rng: random.Rng,
) -> List<Trial> {
  (narrowest, widest) = width_range(grammar, style)
  between = List.filled_by(count, _ => narrowest + rng.below(widest - narrowest + 1))
  ([narrowest] + between + [widest]).map(width => Trial { grammar, width, style })
}

// The widths at which the tree is narrowest, and at which nothing in it wraps.
pub fn width_range(grammar: Grammar, style: Style) -> (Int, Int) {
  (railroad.minimum_width(to_part(grammar), style), unwrapped_width(grammar, style))
}

// Every grammar that has exactly `size` nodes, whose leaves are empty or are `word`. A caption is
// as wide as the word is high, and as high as it's wide.
pub fn every_grammar(size: Int, word: Grammar) -> List<Grammar> {
  if size == 1 { return [word, :all_of([])] }
  var grammars = List<Grammar>()
  for parts in every_list(size - 1, word) {
    grammars.push(:all_of(parts))
    grammars.push(:one_of(parts))
    if parts is [part] { grammars.push(:many(part, :all_of([]))) }
    if parts is [part, between] { grammars.push(:many(part, between)) }
  }

  :word(width, height) = word else panic("a leaf is a word")
  for part in every_grammar(size - 1, word) {
    grammars.push(:maybe(part))
    grammars.push(:framed(part, none))
    grammars.push(:framed(part, Caption { width: height, height: width }))
  }

  grammars
}

fn every_list(size: Int, word: Grammar) -> List<List<Grammar>> {
  if size == 0 { return [[]] }
  var lists = List<List<Grammar>>()
  for first_size in 1..=size {
    rests = every_list(size - first_size, word)
    for first in every_grammar(first_size, word) {
      for rest in rests { lists.push([first] + rest) }
    }
  }

  lists
}

// A grammar of about `size` nodes. Some of its steps are far smaller than an arc.
pub fn random_grammar(edit rng: random.Rng, size: Int) -> Grammar {
  if size <= 1 {
    if size == 0 or rng.chance(0.1) { return :all_of([]) }
    largest = if rng.chance(0.3) { 3 } else { 90 }
    return :word(1 + rng.below(largest), 1 + rng.below(largest))
  }

  match rng.below(7) {
    0 => :one_of(random_list(edit rng, size - 1))
    1 => :maybe(random_grammar(edit rng, size - 1))
    2 => {
      between = rng.below(size - 1)
      :many(random_grammar(edit rng, size - 1 - between), random_grammar(edit rng, between))
    }
    3 => :framed(random_grammar(edit rng, size - 1 - rng.below(2)), random_caption(edit rng))
    else => :all_of(random_list(edit rng, size - 1))
  }
}

// A sequence that's mostly steps, so its last row often holds just one. Some of its other parts
// have such sequences in them, to the given depth.
pub fn random_run(edit rng: random.Rng, depth: Int) -> Grammar {
  :all_of(List.filled_by(rng.below(7), _ => match rng.below(12) {
    0 if depth > 0 => random_run(edit rng, depth - 1)
    1 if depth > 0 => :framed(random_run(edit rng, depth - 1), none)
    2 if depth > 0 => :many(random_run(edit rng, depth - 1), random_run(edit rng, depth - 1))
    3 | 4 => random_grammar(edit rng, 2 + rng.below(3))
    5 | 6 => :word(1 + rng.below(150), 1 + rng.below(30))
    else => :word(1 + rng.below(30), 1 + rng.below(30))
  }))
}

// Some are far wider than what they're above.
fn random_caption(edit rng: random.Rng) -> Caption? {
  if rng.chance(0.3) { return none }
  largest = if rng.chance(0.3) { 400 } else { 40 }
  Caption { width: 1 + rng.below(largest), height: 1 + rng.below(30) }
}

fn random_list(edit rng: random.Rng, size: Int) -> List<Grammar> {
  var parts = List<Grammar>(), left = size
  while left > 0 {
    share = 1 + rng.below(if rng.chance(0.5) { left } else { min(left, 3) })
    parts.push(random_grammar(edit rng, share))
    left -= share
  }

  parts
}

// With no padding, junctions come as close together as they ever can.
const cramped = Style { radius: 2, padding: 0, clearance: 1 }

// Here it's the clearance that keeps lines apart, and never the room that their arcs need.
const airy = Style { radius: 1, padding: 5, clearance: 25 }

pub fn avoiding(style: Style) -> Style { Style { ..style, avoids_lone_step: true } }

// The styles that every small tree is tried in.
const fixed_styles = [cramped, airy, avoiding(cramped), avoiding(airy)]

pub fn random_style(edit rng: random.Rng) -> Style {
  Style {
    radius: 1 + rng.below(12),
    padding: rng.below(3) * rng.below(8),
    clearance: 1 + rng.below(3) * rng.below(12),
    avoids_lone_step: rng.chance(0.5),
  }
}
