// Lays out deep trees for test/depth.py, which says how deep they are in each kind of build.

import railroad { sequence, step }

// The depths are promised for any value. If each level of a recursion kept one of these on the
// stack, a library would run out.
data Bulky { name: Text = "bulky", numbers: [Int; 128] = [0; 128] }

// The diagram's width and height, for `count` steps that are joined in pairs from the left.
export fn size_of_pairs(count: Int, width: Int, is_bulky: Bool) -> (Int, Int)
    fails railroad.TooNarrow {
  if is_bulky { lay_out_pairs(Bulky {}, count, width) } else { lay_out_pairs(0, count, width) }
}

fn lay_out_pairs<T: Owned + Copy>(value: T, count: Int, width: Int) -> (Int, Int) {
  var run = step(value, 40, 20)
  for _ in 1..count { run = sequence([run, step(value, 40, 20)]) }

  diagram = railroad.layout(run, width)
  (diagram.width, diagram.height)
}
