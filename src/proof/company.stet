// What follows from the model's rule for a lone last step. None of this is compiled.

import ../rules/fit { Rows, gap_of, rows }
import ../rules/runs { is_one_step, is_plain_list }
import ../tree { Part, Style }

// The model fills a sequence's rows and then moves a piece down. Layout starts the last row early
// instead, which comes to the same.

// The same as `rows`, except that the last piece but one starts a new row if it `comes_down`.
pub spec fn rows_so_far(widths: [Int], count: Int, comes_down: Bool, room: Int, gap: Int) -> Rows {
  claim result.breaks >= 0 and result.width >= 0
  claim if not comes_down or count <= widths.size - 2 { result == rows(widths, count, room, gap) }

  if not 1 <= count <= widths.size { return Rows { breaks: 0, on_last: 0, reach: -gap, width: 0 } }
  before = rows_so_far(widths, count - 1, comes_down, room, gap)
  margin = if count < widths.size { gap } else { 0 }
  fits = before.reach + gap + widths[count - 1] + margin <= room
  joins = count == 1 or (fits and not (comes_down and count == widths.size - 1))
  reach = (if joins { before.reach } else { 0 }) + gap + widths[count - 1]
  Rows {
    breaks: before.breaks + (if joins { 0 } else { 1 }),
    on_last: (if joins { before.on_last } else { 0 }) + 1,
    reach,
    width: max(before.width, reach + margin),
  }
}

// Whether a piece comes down can be told from the rows before it.
pub proof fn is_known_early<T: Owned>(placed: [Part<T>], widths: [Int], room: Int, style: Style) {
  spec count = placed.size
  spec above = rows(widths, count - 2, room, gap_of(style))
  spec pair = fit.last_pair(widths, gap_of(style))

  require widths.size == count

  claim fit.comes_down(placed, widths, room, style)
    == (style.avoids_lone_step
      and count >= 3
      and above.reach + widths[count - 2] + 2 * gap_of(style) <= room
      and pair <= room < above.reach + pair
      and is_one_step(placed[count - 1])
      and not (above.on_last == 1 and is_one_step(placed[count - 3])))
}

pub proof fn ends_the_same<T: Owned>(placed: [Part<T>], widths: [Int], room: Int, style: Style) {
  spec comes_down = fit.comes_down(placed, widths, room, style)

  require widths.size == placed.size

  claim rows_so_far(widths, widths.size, comes_down, room, gap_of(style))
    == fit.final_rows(placed, widths, room, style)
}

// A plain list takes as many rows with the setting on as with it off.
pub proof fn list_breaks_the_same<T: Owned>(part: Part<T>, room: Int, a: Style, b: Style) {
  require gap_of(a) == gap_of(b) and is_plain_list(part)
  claim fit.breaks(part, room, a) == fit.breaks(part, room, b)

  if part is :sequence(steps) { steps_stay_as_they_are(steps, steps.size, room, a, b) }
}

proof fn steps_stay_as_they_are<T: Owned>(
  steps: [Part<T>],
  count: Int,
  room: Int,
  a: Style,
  b: Style,
) {
  require 0 <= count <= steps.size and every each in steps { each is :step(_) }
  claim identical(fit.pieces(steps, count, fit.alone(), room, a), steps[..count])
    and identical(fit.pieces(steps, count, fit.alone(), room, b), steps[..count])
  claim fit.widths(steps, count, room, gap_of(a), a) == fit.widths(steps, count, room, gap_of(b), b)
  claim fit.breaks_inside(steps, count, room, gap_of(a), a)
    == fit.breaks_inside(steps, count, room, gap_of(b), b)

  if count > 0 { steps_stay_as_they_are(steps, count - 1, room, a, b) }
}
