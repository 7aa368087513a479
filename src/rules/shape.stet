// What it means for a track's shape to agree with its ends. None of this is compiled.

import ./area
import ../geometry { Heading, Point, Track, Turn }

// From one point to another.
pub spec data Offset { x: Int, y: Int }

pub spec fn offset(from: Point, to: Point) -> Offset {
  Offset { x: to.x - from.x, y: to.y - from.y }
}

// With y growing downward, a clockwise quarter turn takes (x, y) to (-y, x).
spec fn rotated(v: Offset, turn: Turn) -> Offset {
  if turn == :clockwise { Offset { x: -v.y, y: v.x } } else { Offset { x: v.y, y: -v.x } }
}

spec fn points_along(v: Offset, heading: Heading) -> Bool {
  match heading {
    :right => v.x > 0 and v.y == 0
    :down => v.x == 0 and v.y > 0
    :left => v.x < 0 and v.y == 0
    :up => v.x == 0 and v.y < 0
  }
}

// A straight leads along its heading. An arc is a quarter turn about its center, with the given
// radius, and its headings are its tangents.
pub spec fn is_true(track: Track, radius: Int) -> Bool {
  match track.shape {
    :straight => points_along(offset(track.from, track.to), track.heading)
      and track.end_heading() == track.heading
    :arc(arc) => {
      (start, end) = (offset(arc.center, track.from), offset(arc.center, track.to))
      arc.radius == radius
        and max(start.x, -start.x) + max(start.y, -start.y) == radius
        and end == rotated(start, arc.turn)
        and points_along(rotated(start, arc.turn), track.heading)
        and points_along(rotated(end, arc.turn), track.end_heading())
    }
  }
}

pub spec fn are_true(tracks: [Track], radius: Int) -> Bool {
  opaque
  every track in tracks { is_true(track, radius) }
}

// Turning from `a` toward `b` takes half a turn or less.
pub spec fn is_swept(a: Offset, b: Offset, turn: Turn) -> Bool {
  if turn == :clockwise { a.x * b.y >= a.y * b.x } else { a.x * b.y <= a.y * b.x }
}

// The point (x / scale, y / scale) is measured from an arc's center. If it's on the curve or inside
// it, then it's in the rectangle that the arc's ends span.
pub spec fn stays_in_its_area(track: Track, radius: Int, x: Int, y: Int, scale: Int) -> Bool {
  if track.shape is :arc(arc)
      and x * x + y * y <= (radius * scale) * (radius * scale)
      and is_swept(offset(arc.center, track.from), Offset { x, y }, arc.turn)
      and is_swept(Offset { x, y }, offset(arc.center, track.to), arc.turn) {
    span = area.of_track(track)
    (span.left - arc.center.x) * scale <= x <= (span.right - arc.center.x) * scale
      and (span.top - arc.center.y) * scale <= y <= (span.bottom - arc.center.y) * scale
  }
}
