// What's true of a wrapped sequence's rows as they're stacked. None of this is compiled.

import ./seal
import ../block { Child, is_tidy }
import ../geometry { Track }
import ../rules/area { Area }
import ../rules/ends { Spot }
import ../tree { Style }

// The rows so far, and the tracks that lead as far as the last of them.
pub spec fn is_stack<T: Owned>(
  rows: [Child<T>],
  tracks: [Track],
  top: Int,
  width: Int,
  style: Style,
) -> Bool {
  opaque
  last = rows.last() else return false
  is_tidy(
    rows,
    tracks,
    Area { left: 0, top, right: width, bottom: last.area().bottom },
    style.clearance,
  )
    and area.are_all_spaced(tracks, style.clearance)
    and seal.are_separate(rows, tracks)
    and seal.keep_turns(rows, tracks, last.end(:finish).at.y)
    and last.position.origin.y >= 0
    and (every row in rows { seal.may_arrive(row, Spot { x: 0, y: 0 }) })
    and (every track in tracks { is_on_way_to(track, last, style) })
    and every i in 0..rows.size - 1 { rows[i].area().bottom + style.clearance <= last.area().top }
}

// The track is above the row, or leads in on its left.
spec fn is_on_way_to<T: Owned>(track: Track, row: Child<T>, style: Style) -> Bool {
  (span, start) = (area.of_track(track), row.end(:start).at)
  span.bottom <= start.y
    and (span.bottom + style.clearance <= row.area().top
      or (track.from.x < start.x and (track.to.x < start.x or ends.spot(track.to) == start)))
}

// The track is below the row, or leads out on its right.
spec fn is_on_way_from<T: Owned>(track: Track, row: Child<T>, style: Style) -> Bool {
  (span, finish) = (area.of_track(track), row.end(:finish).at)
  span.top >= finish.y
    and (span.top >= row.area().bottom + style.clearance
      or (track.to.x > finish.x and (track.from.x > finish.x or ends.spot(track.from) == finish)))
}

// Tracks have been added that lead on from the row, and that are spaced among themselves.
spec fn lead_on<T: Owned>(
  row: Child<T>,
  before: [Track],
  after: [Track],
  width: Int,
  style: Style,
) -> Bool {
  after.size >= before.size
    and (every i, track in after {
      if i < before.size {
        track == before[i]
      } else {
        is_on_way_from(track, row, style)
          and 0 <= area.of_track(track).left
          and area.of_track(track).right <= width
      }
    })
    and every i in before.size..after.size {
      every j in before.size..i { area.are_spaced(after[j], after[i], style.clearance) }
    }
}

pub proof fn add_row<T: Owned>(
  rows: [Child<T>],
  row: Child<T>,
  before: [Track],
  after: [Track],
  top: Int,
  width: Int,
  style: Style,
) {
  require not row.position.is_mirrored and 0 <= row.area().left and row.area().right <= width
  require if rows.last() is some(above) {
    is_stack(rows, before, top, width, style)
      and above.area().bottom + style.clearance <= row.area().top
      and lead_on(above, before, after, width, style)
      and every i in before.size..after.size { is_on_way_to(after[i], row, style) }
  } else {
    after.is_empty() and row.end(:start).at == Spot { x: 0, y: 0 } and top == row.area().top
  }

  claim is_stack(rows + [row], after, top, width, style)

  if rows.last() is some(above) {
    leaves_rows_alone(rows, before, after, top, width, style)
    prove every each in rows { each.area().bottom + style.clearance <= row.area().top }
    prove every track in after { is_on_way_to(track, row, style) }
    prove is_tidy(
      rows + [row],
      after,
      Area { left: 0, top, right: width, bottom: row.area().bottom },
      style.clearance,
    )
    prove seal.are_separate(rows + [row], after)
    prove seal.keep_turns(rows + [row], after, row.end(:finish).at.y)
  }
}

// The last row has been led out to the right edge.
pub proof fn finish<T: Owned>(
  rows: [Child<T>],
  before: [Track],
  after: [Track],
  top: Int,
  width: Int,
  style: Style,
) {
  require rows.size > 0 and is_stack(rows, before, top, width, style)

  spec last = rows[rows.size - 1]
  spec exit = Spot { x: width, y: last.end(:finish).at.y }

  require lead_on(last, before, after, width, style)
  require every i in before.size..after.size { area.of_track(after[i]).bottom <= exit.y }

  claim is_tidy(
    rows,
    after,
    Area { left: 0, top, right: width, bottom: last.area().bottom },
    style.clearance,
  )
  claim area.are_all_spaced(after, style.clearance)
  claim seal.is_sealed(:in_turn, rows, after, exit)
}

proof fn leaves_rows_alone<T: Owned>(
  rows: [Child<T>],
  before: [Track],
  after: [Track],
  top: Int,
  width: Int,
  style: Style,
) {
  require rows.size > 0 and is_stack(rows, before, top, width, style)
  require lead_on(rows[rows.size - 1], before, after, width, style)
  claim area.are_all_spaced(after, style.clearance) and seal.are_separate(rows, after)
  claim every row in rows {
    every track in after {
      area.are_apart(area.of_track(track), row.area(), style.clearance)
        and seal.keeps_turn(row, ends.spot(track.from), ends.spot(track.to))
    }
  }
}
