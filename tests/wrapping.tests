// Checks that a sequence wraps only when it doesn't fit, against widths worked out from the model.

import railroad { Diagram, Length, StepBox, Style }
import random
import ./grammar { Grammar, gap_of, to_part, unwrapped_width, without_empties }
import ./trials { Trial, at_some_widths, avoiding, random_grammar, random_style, small_trials }

// How far each box is from the first, in a way that mirroring doesn't change.
fn spacing(boxes: [StepBox<Int>]) -> List<(Int, Int)> {
  boxes.map(box => ((box.entry().x - boxes[0].entry().x).abs(), box.y - boxes[0].y))
}

// The width that a part leaves for an indent and a return curve, when it has a row of its own.
data Margins { before: Int = 0, after: Int = 0 }

// Every part that fits in its room looks just as it does with no limit on the width, so a sequence
// that fits on a row of its own isn't split. `next` is the position of the part's first box.
fn expect_unwrapped_where_it_fits(
  grammar: Grammar,
  room: Int,
  margins: Margins,
  style: Style,
  diagram: Diagram<Int>,
  edit next: Int,
) {
  gap = gap_of(style)
  own_room = room - margins.before - margins.after
  if unwrapped_width(grammar, style) <= own_room {
    alone = railroad.layout(to_part(grammar), Int.max_value(), style)
    expect alone.width == unwrapped_width(grammar, style) and alone.exit.y == alone.entry.y
    expect spacing(diagram.boxes[next..next + alone.boxes.size]) == spacing(alone.boxes)
    next += alone.boxes.size
  } else if grammar is :one_of(parts) and parts.size == 1 {
    expect_unwrapped_where_it_fits(parts[0], room, margins, style, diagram, edit next)
  } else if grammar is :all_of(parts) {
    placed = without_empties(parts)
    for index, part in placed {
      own = Margins {
        before: if index > 0 { gap } else { margins.before },
        after: if index < placed.size - 1 { gap } else { margins.after },
      }

      expect_unwrapped_where_it_fits(part, room, own, style, diagram, edit next)
    }
  } else {
    sides = 2 * if grammar is :framed(_, _) { style.clearance } else { gap }
    for part in inner_parts(grammar) {
      expect_unwrapped_where_it_fits(part, own_room - sides, Margins {}, style, diagram, edit next)
    }
  }
}

fn inner_parts(grammar: Grammar) -> List<Grammar> {
  match grammar {
    :word(_, _) => panic("a step was given too little room")
    :all_of(parts) | :one_of(parts) => parts
    :maybe(part) | :framed(part, _) => [part]
    :many(part, between) => [part, between]
  }
}

fn expect_no_needless_wrap(trial: Trial) {
  Trial { grammar, width, style } = trial
  var next = 0
  diagram = railroad.layout(to_part(grammar), width, style)
  expect_unwrapped_where_it_fits(grammar, width, Margins {}, style, diagram, edit next)
  expect next == diagram.boxes.size
}

test "a part that fits isn't wrapped, in any small tree at any width" {
  for trial in small_trials() { expect_no_needless_wrap(trial) }
}

test "a part that fits isn't wrapped, however deep it is" (seed: u32) {
  var rng = random.new(seed)
  grammar = random_grammar(edit rng, 1 + rng.below(60))
  for style in [Style {}, avoiding(Style {}), random_style(edit rng)] {
    for trial in at_some_widths(grammar, style, 1, edit rng) { expect_no_needless_wrap(trial) }
  }
}

// Tries every way to break a run of steps into rows, and returns the fewest rows that fit.
fn fewest_rows(widths: [Length], room: Int, gap: Int, indent: Int) -> Int? {
  if widths.is_empty() { return 0 }
  var counts = List<Int>()
  for size in 1..=widths.size {
    row = indent
      + widths[..size].sum()
      + gap * (size - 1)
      + if size < widths.size { gap } else { 0 }
    if row <= room and fewest_rows(widths[size..], room, gap, gap) is some(rest) {
      counts.push(1 + rest)
    }
  }

  counts.min()
}

test "steps take the fewest rows, and are refused only if no rows would do" (seed: u32) {
  var rng = random.new(seed)
  widths: List<Length> = List.filled_by(1 + rng.below(7), _ => Length(1 + rng.below(40)))
  part = to_part(:all_of(widths.map(width => :word(width, 20))))
  for style in [Style {}, avoiding(Style {}), random_style(edit rng)] {
    for room in 0..200 {
      if fewest_rows(widths, room, gap_of(style), 0) is some(count) {
        expect Set.of(railroad.layout(part, room, style).boxes.map(box => box.y)).size == count
      } else {
        expect railroad.layout(part, room, style) fails railroad.TooNarrow { .. }
      }
    }
  }
}
