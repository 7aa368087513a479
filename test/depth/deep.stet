// Lays out deep trees for test/depth.py, which says how deep they are in each kind of build.

import railroad { Caption, EmptyChoice, Part, Style, TooNarrow, sequence, step }

// The depths are promised for any value. If each level of a recursion kept one of these on the
// stack, a library would run out.
data Bulky { name: Text = "bulky", numbers: [Int; 128] = [0; 128] }

// Each way to put one part inside another, and the levels and the steps that it adds.
pub table Nesting   | levels: Int | steps: Int {
  brackets          | 1           | 0
  first_of_pair     | 1           | 1
  last_of_pair      | 1           | 1
  last_of_four      | 1           | 3
  first_alternative | 1           | 1
  last_alternative  | 1           | 1
  optional          | 1           | 0
  body              | 1           | 0
  separator         | 1           | 1
  zero_or_more      | 2           | 0
  group             | 1           | 0
  captioned_group   | 1           | 0
}

fn Nesting.around<T: Owned + Copy>(self, take part: Part<T>, value: T) -> Part<T> {
  other = step(value, 40, 20)
  match self {
    :brackets => sequence([part])
    :first_of_pair => sequence([part, other])
    :last_of_pair => sequence([other, part])
    :last_of_four => sequence([other, other, other, part])
    :first_alternative => railroad.choice([part, other])
    :last_alternative => railroad.choice([other, part])
    :optional => railroad.optional(part)
    :body => railroad.one_or_more(part)
    :separator => railroad.one_or_more(other, part)
    :zero_or_more => railroad.zero_or_more(part)
    :group => railroad.group(value, part)
    :captioned_group => railroad.group(value, part, Caption { width: 30, height: 12 })
  }
}

// Lays out trees that are `levels` deep: with this nesting alone, and then taking turns with each
// other one. It panics if any is too deep, or loses a step.
export fn check_nesting(nesting_name: Str, levels: Int) fails EmptyChoice | TooNarrow {
  nesting = Nesting.from_name(nesting_name) else panic("there's no such nesting")
  check_in_turn(0, [nesting], levels)
  check_in_turn(Bulky {}, [nesting], levels)
  for other in Nesting.all[..Int(nesting)] { check_in_turn(0, [nesting, other], levels) }
}

// Lays out deep trees whose boxes have known places. It panics if any is out of place.
export fn check_places(levels: Int) fails TooNarrow {
  check_in_brackets(0, levels)
  check_in_brackets(Bulky {}, levels)
  check_nested_loops()
}

fn check_in_turn<T: Owned + Copy>(value: T, nestings: [Nesting], levels: Int) {
  var part = step(value, 40, 20), depth = 1, step_count = 1, turn = 0
  while depth < levels {
    var nesting = nestings[turn % nestings.size]
    if depth + nesting.levels > levels { nesting = :optional }
    part = nesting.around(part, value)
    depth += nesting.levels
    step_count += nesting.steps
    turn += 1
  }

  // At the minimum nearly every sequence wraps. At the largest width none does, so the setting
  // makes no difference.
  minimum = railroad.minimum_width(part)
  for (width, avoids_lone_step) in [(minimum, true), (minimum, false), (Int.max_value(), true)] {
    diagram = railroad.layout(part, width, Style { avoids_lone_step })
    if diagram.boxes.size != step_count { panic("{nestings}: the boxes aren't the steps") }
  }
}

// Layout has to look through all the brackets, to find that a part is one step or is empty.
fn check_in_brackets<T: Owned + Copy>(value: T, levels: Int) {
  one = step(value, 40, 20)
  var lone = one, nothing = sequence<T>([])
  for _ in 2..levels {
    lone = sequence([lone])
    nothing = sequence([nothing])
  }

  part = sequence([one, one, one, lone, nothing])
  diagram = railroad.layout(part, 219, Style { avoids_lone_step: true })
  if diagram.boxes.map(box => box.y) != [0, 0, 40, 40] { panic("the rows aren't two and two") }
}

// This tree has 999 levels, so every kind of build has to take it.
fn check_nested_loops() {
  var part = step(0, 40, 20)
  for _ in 0..499 { part = railroad.zero_or_more(part) }

  diagram = railroad.layout(part, 40_000)
  corners = diagram.boxes.map(box => (box.x, box.y))
  if (diagram.width, diagram.height) != (39_960, 10_000) or corners != [(19_960, 4_990)] {
    panic("the nested loops are out of place")
  }
}

// The diagram's width and height, for `count` steps that are joined in pairs from the left.
export fn size_of_pairs(count: Int, width: Int, is_bulky: Bool) -> (Int, Int) fails TooNarrow {
  if is_bulky { lay_out_pairs(Bulky {}, count, width) } else { lay_out_pairs(0, count, width) }
}

fn lay_out_pairs<T: Owned + Copy>(value: T, count: Int, width: Int) -> (Int, Int) {
  var run = step(value, 40, 20)
  for _ in 1..count { run = sequence([run, step(value, 40, 20)]) }

  diagram = railroad.layout(run, width)
  (diagram.width, diagram.height)
}
