// Lays out trees that are far longer and deeper than the other tests'. If the work grew with the
// square of either, this would take minutes.

import railroad { Part, choice, one_or_more, optional, sequence, step }

fn check(name: Str, part: Part<Int>, step_count: Int) {
  width = max(800, railroad.minimum_width(part))
  diagram = railroad.layout(part, width)
  if diagram.width > width { panic("{name}: the diagram is too wide") }
  if diagram.boxes.map(box => box.value) != List.filled_by(step_count, i => i) {
    panic("{name}: the boxes aren't the steps, in order")
  }
}

fn main() {
  count = 100_000
  check("long", sequence(List.filled_by(count, i => optional(step(i, 30, 20)))), count)
  check("tall", choice(List.filled_by(count, i => step(i, 30, 20))), count)

  levels = 5_000
  var nested = step(levels, 30, 20)
  for i in reverse 0..levels { nested = one_or_more(step(i, 30, 20), sequence([nested])) }
  check("deep", nested, levels + 1)
}
