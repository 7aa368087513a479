// Checks that a sequence wraps only when it doesn't fit, against widths worked out from the model.

import railroad { Diagram, Length, StepBox }
import random
import ./grammar { Grammar, random_grammar, to_part }

const gap = 20  // The default style's.

fn unwrapped_width(grammar: Grammar) -> Int {
  match grammar {
    :word(width, _) => width
    :all_of(parts) => parts.sum(part => unwrapped_width(part)) + gap * max(parts.size - 1, 0)
    :one_of(parts) if parts.size == 1 => unwrapped_width(parts[0])
    :one_of(parts) => (parts.map(part => unwrapped_width(part)).max() else 0) + 2 * gap
    :maybe(part) => unwrapped_width(part) + 2 * gap
    :many(part, between) => max(unwrapped_width(part), unwrapped_width(between)) + 2 * gap
  }
}

// How far each box is from the first, in a way that mirroring doesn't change.
fn spacing(boxes: [StepBox<Int>]) -> List<(Int, Int)> {
  boxes.map(box => ((box.entry().x - boxes[0].entry().x).abs(), box.y - boxes[0].y))
}

// Every part that fits in its room looks just as it does with no limit on the width. `next` is the
// position of the part's first box.
fn expect_unwrapped_where_it_fits(
  grammar: Grammar,
  room: Int,
  diagram: Diagram<Int>,
  edit next: Int,
) {
  if unwrapped_width(grammar) <= room {
    alone = railroad.layout(to_part(grammar), Int.max_value())
    expect alone.width == unwrapped_width(grammar) and alone.exit.y == alone.entry.y
    expect spacing(diagram.boxes[next..next + alone.boxes.size]) == spacing(alone.boxes)
    next += alone.boxes.size
    return
  }

  for (part, beside) in inner_parts(grammar) {
    expect_unwrapped_where_it_fits(part, room - beside, diagram, edit next)
  }
}

// Each part that's directly inside, with the width of the tracks beside it.
fn inner_parts(grammar: Grammar) -> List<(Grammar, Int)> {
  match grammar {
    :word(_, _) => panic("a step was given too little room")
    :all_of(parts) | :one_of(parts) if parts.size == 1 => [(parts[0], 0)]
    :all_of(parts) => List.filled_by(
      parts.size,
      i => (parts[i], if 0 < i < parts.size - 1 { 2 * gap } else { gap }),
    )
    :one_of(parts) => parts.map(part => (part, 2 * gap))
    :maybe(part) => [(part, 2 * gap)]
    :many(part, between) => [(part, 2 * gap), (between, 2 * gap)]
  }
}

test "a part that fits isn't wrapped, however deep it is" (seed: u32) {
  var rng = random.new(seed), next = 0
  grammar = random_grammar(edit rng, 1 + rng.below(60))
  minimum = railroad.minimum_width(to_part(grammar))
  width = minimum + rng.below(unwrapped_width(grammar) - minimum + 1)
  diagram = railroad.layout(to_part(grammar), width)
  expect_unwrapped_where_it_fits(grammar, width, diagram, edit next)
  expect next == diagram.boxes.size
}

// Tries every way to break a run of steps into rows, and returns the fewest rows that fit.
fn fewest_rows(widths: [Length], room: Int, indent: Int) -> Int? {
  if widths.is_empty() { return 0 }
  var counts = List<Int>()
  for size in 1..=widths.size {
    row = indent
      + widths[..size].sum()
      + gap * (size - 1)
      + if size < widths.size { gap } else { 0 }
    if row <= room and fewest_rows(widths[size..], room, gap) is some(rest) {
      counts.push(1 + rest)
    }
  }

  counts.min()
}

test "steps take the fewest rows, and are refused only if no rows would do" (seed: u32) {
  var rng = random.new(seed)
  widths: List<Length> = List.filled_by(1 + rng.below(7), _ => Length(1 + rng.below(40)))
  part = to_part(:all_of(widths.map(width => :word(width, 20))))
  for room in 0..200 {
    if fewest_rows(widths, room, 0) is some(count) {
      expect Set.of(railroad.layout(part, room).boxes.map(box => box.y)).size == count
    } else {
      expect railroad.layout(part, room) fails railroad.TooNarrow { .. }
    }
  }
}
