// Checks that a sequence wraps only when it doesn't fit, against widths worked out from the model.

import railroad { Diagram, Length, StepBox, Style }
import random
import ./grammar {
  Grammar, airy, cramped, every_grammar, random_grammar, random_style, to_part, without_empties,
}

fn gap_of(style: Style) -> Int { 2 * style.radius + style.padding }

fn unwrapped_width(grammar: Grammar, gap: Int) -> Int {
  match grammar {
    :word(width, _) => width
    :all_of(parts) => {
      placed = without_empties(parts)
      placed.sum(part => unwrapped_width(part, gap)) + gap * max(placed.size - 1, 0)
    }
    :one_of(parts) if parts.size == 1 => unwrapped_width(parts[0], gap)
    :one_of(parts) => (parts.map(part => unwrapped_width(part, gap)).max() else 0) + 2 * gap
    :maybe(part) => unwrapped_width(part, gap) + 2 * gap
    :many(part, between) => max(unwrapped_width(part, gap), unwrapped_width(between, gap)) + 2 * gap
  }
}

// How far each box is from the first, in a way that mirroring doesn't change.
fn spacing(boxes: [StepBox<Int>]) -> List<(Int, Int)> {
  boxes.map(box => ((box.entry().x - boxes[0].entry().x).abs(), box.y - boxes[0].y))
}

// Every part that fits in its room looks just as it does with no limit on the width. `next` is the
// position of the part's first box.
fn expect_unwrapped_where_it_fits(
  grammar: Grammar,
  room: Int,
  style: Style,
  diagram: Diagram<Int>,
  edit next: Int,
) {
  gap = gap_of(style)
  if unwrapped_width(grammar, gap) <= room {
    alone = railroad.layout(to_part(grammar), Int.max_value(), style)
    expect alone.width == unwrapped_width(grammar, gap) and alone.exit.y == alone.entry.y
    expect spacing(diagram.boxes[next..next + alone.boxes.size]) == spacing(alone.boxes)
    next += alone.boxes.size
    return
  }

  for (part, beside) in inner_parts(grammar, gap) {
    expect_unwrapped_where_it_fits(part, room - beside, style, diagram, edit next)
  }
}

// Each part that's directly inside, with the width of the tracks beside it.
fn inner_parts(grammar: Grammar, gap: Int) -> List<(Grammar, Int)> {
  match grammar {
    :word(_, _) => panic("a step was given too little room")
    :all_of(parts) => {
      placed = without_empties(parts)
      List.filled_by(placed.size, i => (placed[i], gap * (min(i, 1) + min(placed.size - 1 - i, 1))))
    }
    :one_of(parts) if parts.size == 1 => [(parts[0], 0)]
    :one_of(parts) => parts.map(part => (part, 2 * gap))
    :maybe(part) => [(part, 2 * gap)]
    :many(part, between) => [(part, 2 * gap), (between, 2 * gap)]
  }
}

fn expect_no_needless_wrap(grammar: Grammar, width: Int, style: Style) {
  var next = 0
  diagram = railroad.layout(to_part(grammar), width, style)
  expect_unwrapped_where_it_fits(grammar, width, style, diagram, edit next)
  expect next == diagram.boxes.size
}

test "a part that fits isn't wrapped, in any small tree at any width" {
  style = each(cramped, airy)
  for grammar in every_grammar(each(1..=5), :word(9, 12)) {
    minimum = railroad.minimum_width(to_part(grammar), style)
    for width in minimum..=unwrapped_width(grammar, gap_of(style)) {
      expect_no_needless_wrap(grammar, width, style)
    }
  }
}

test "a part that fits isn't wrapped, however deep it is" (seed: u32) {
  var rng = random.new(seed)
  grammar = random_grammar(edit rng, 1 + rng.below(60))
  for style in [Style {}, random_style(edit rng)] {
    minimum = railroad.minimum_width(to_part(grammar), style)
    width = minimum + rng.below(unwrapped_width(grammar, gap_of(style)) - minimum + 1)
    expect_no_needless_wrap(grammar, width, style)
  }
}

// Tries every way to break a run of steps into rows, and returns the fewest rows that fit.
fn fewest_rows(widths: [Length], room: Int, gap: Int, indent: Int) -> Int? {
  if widths.is_empty() { return 0 }
  var counts = List<Int>()
  for size in 1..=widths.size {
    row = indent
      + widths[..size].sum()
      + gap * (size - 1)
      + if size < widths.size { gap } else { 0 }
    if row <= room and fewest_rows(widths[size..], room, gap, gap) is some(rest) {
      counts.push(1 + rest)
    }
  }

  counts.min()
}

test "steps take the fewest rows, and are refused only if no rows would do" (seed: u32) {
  var rng = random.new(seed)
  widths: List<Length> = List.filled_by(1 + rng.below(7), _ => Length(1 + rng.below(40)))
  part = to_part(:all_of(widths.map(width => :word(width, 20))))
  for style in [Style {}, random_style(edit rng)] {
    for room in 0..200 {
      if fewest_rows(widths, room, gap_of(style), 0) is some(count) {
        expect Set.of(railroad.layout(part, room, style).boxes.map(box => box.y)).size == count
      } else {
        expect railroad.layout(part, room, style) fails railroad.TooNarrow { .. }
      }
    }
  }
}
