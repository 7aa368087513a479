// Lays out trees that are far longer and deeper than the other tests'. If the work grew with the
// square of either, this would take minutes.

import railroad { Caption, Part, Style, choice, group, one_or_more, optional, sequence, step }

fn check(name: Str, part: Part<Int>, step_count: Int, room: Int = 800) {
  width = max(room, railroad.minimum_width(part))
  diagram = railroad.layout(part, width)
  if diagram.width > width { panic("{name}: the diagram is too wide") }
  if diagram.boxes.map(box => box.value) != List.filled_by(step_count, i => i) {
    panic("{name}: the boxes aren't the steps, in order")
  }
}

// Runs whose steps are joined two at a time, with empty parts among them, as a parser might leave.
fn runs_in_pairs(count: Int, length: Int) -> Part<Int> {
  sequence(List.filled_by(count, number => {
    (first, last) = (number * length, (number + 1) * length - 1)
    var run = sequence<Int>([])
    for i in 0..length {
      run = if number % 2 == 0 {
        sequence([run, step(first + i, 30, 20), sequence<Int>([])])
      } else {
        sequence([sequence<Int>([]), step(last - i, 30, 20), run])
      }
    }

    run
  }))
}

fn bracketed(take part: Part<Int>, levels: Int) -> Part<Int> {
  for _ in 0..levels { part = sequence([part]) }
  part
}

// The groups' values count from 0 in the tree's order.
fn check_groups(name: Str, part: Part<Int>, group_count: Int, room: Int = 800) {
  diagram = railroad.layout(part, max(room, railroad.minimum_width(part)))
  if diagram.frames.map(frame => frame.value) != List.filled_by(group_count, i => i) {
    panic("{name}: the frames aren't the groups, in order")
  }
}

// Groups inside one another, each with a step before the next.
fn nested_groups(first: Int, levels: Int, caption: Caption) -> Part<Int> {
  var nested = sequence<Int>([])
  for i in reverse first..first + levels {
    nested = group(i, sequence([step(i, 30, 20), nested]), caption)
  }

  nested
}

// Three steps and `last`, which would be alone on the second row in a room of 219.
fn after_three(take last: Part<Int>) -> Part<Int> {
  sequence([step(0, 40, 20), step(1, 40, 20), step(2, 40, 20), last])
}

// The part's boxes come in fours, and each four has to be on two rows of two.
fn check_company(name: Str, part: Part<Int>, room: Int, step_count: Int) {
  boxes = railroad.layout(part, room, Style { avoids_lone_step: true }).boxes
  if boxes.size != step_count { panic("{name}: the boxes aren't the steps") }
  for four in boxes.chunks(4) {
    if four[0].y != four[1].y or four[1].y >= four[2].y or four[2].y != four[3].y {
      panic("{name}: the rows aren't two and two")
    }
  }
}

fn main() {
  count = 100_000
  check("long", sequence(List.filled_by(count, i => optional(step(i, 30, 20)))), count)
  check("tall", choice(List.filled_by(count, i => step(i, 30, 20))), count)

  levels = 5_000
  var nested = step(levels, 30, 20)
  for i in reverse 0..levels { nested = one_or_more(step(i, 30, 20), sequence([nested])) }
  check("deep", nested, levels + 1)

  // At the largest width every level stays whole, and at 800 nearly all of them are split.
  pairs = runs_in_pairs(20, 20_000)
  check("split pairs", pairs, 400_000)
  check("whole pairs", pairs, 400_000, Int.max_value())

  nothing = bracketed(sequence<Int>([]), 20_000)
  check("brackets", sequence([nothing, bracketed(step(0, 30, 20), 20_000), nothing]), 1)

  largest = Caption { width: 1 << 32, height: 1 << 32 }
  check_groups(
    "many groups",
    sequence(List.filled_by(count, i => group(i, step(i, 30, 20), largest))),
    count,
  )

  // At the largest width no level wraps, and at the minimum nearly all of them do.
  groups = sequence(List.filled_by(20, i => nested_groups(i * 10_000, 10_000, Caption {
    width: 50,
    height: 12,
  })))

  check_groups("wrapped groups", groups, 200_000)
  check_groups("whole groups", groups, 200_000, Int.max_value())

  lone = step(3, 40, 20)
  check_company("many lone steps", choice(List.filled(count, after_three(lone))), 259, 4 * count)

  hidden = choice(List.filled_by(40, _ => after_three(bracketed(lone, 20_000))))
  check_company("lone steps in brackets", hidden, 259, 160)
}
