// What it means for a track's shape to agree with its ends. None of this is compiled.

import ./area
import ../geometry { Heading, Point, Track, Turn }

// From one point to another.
spec data Offset { x: Int, y: Int }

spec fn offset(from: Point, to: Point) -> Offset { Offset { x: to.x - from.x, y: to.y - from.y } }

// With y growing downward, a clockwise quarter turn takes (x, y) to (-y, x).
spec fn rotated(v: Offset, turn: Turn) -> Offset {
  if turn == :clockwise { Offset { x: -v.y, y: v.x } } else { Offset { x: v.y, y: -v.x } }
}

spec fn points_along(v: Offset, heading: Heading) -> Bool {
  match heading {
    :right => v.x > 0 and v.y == 0
    :down => v.x == 0 and v.y > 0
    :left => v.x < 0 and v.y == 0
    :up => v.x == 0 and v.y < 0
  }
}

// A straight leads along its heading. An arc is a quarter turn about its center, with the given
// radius, and its headings are its tangents.
pub spec fn is_true(track: Track, radius: Int) -> Bool {
  match track.shape {
    :straight => points_along(offset(track.from, track.to), track.heading)
      and track.end_heading() == track.heading
    :arc(arc) => {
      (start, end) = (offset(arc.center, track.from), offset(arc.center, track.to))
      arc.radius == radius
        and max(start.x, -start.x) + max(start.y, -start.y) == radius
        and end == rotated(start, arc.turn)
        and points_along(rotated(start, arc.turn), track.heading)
        and points_along(rotated(end, arc.turn), track.end_heading())
    }
  }
}

pub spec fn are_true(tracks: [Track], radius: Int) -> Bool {
  opaque
  every track in tracks { is_true(track, radius) }
}

// `to` is `distance` or more in front of someone at `from`.
pub spec fn is_ahead(from: Point, heading: Heading, distance: Int, to: Point) -> Bool {
  match heading {
    :right => to.y == from.y and to.x >= from.x + distance
    :down => to.x == from.x and to.y >= from.y + distance
    :left => to.y == from.y and to.x <= from.x - distance
    :up => to.x == from.x and to.y <= from.y - distance
  }
}

// Turning from `a` toward `b` takes half a turn or less.
spec fn is_swept(a: Offset, b: Offset, turn: Turn) -> Bool {
  if turn == :clockwise { a.x * b.y >= a.y * b.x } else { a.x * b.y <= a.y * b.x }
}

// The curve that's drawn stays in the rectangle that its ends span, which is what the claims about
// boxes are stated in. The point (x / scale, y / scale) is measured from the center, and is on the
// curve or inside it.
pub proof fn arc_stays_in_its_area(track: Track, radius: Int, x: Int, y: Int, scale: Int) {
  require is_true(track, radius) and radius > 0 and scale > 0
  require x * x + y * y <= (radius * scale) * (radius * scale)
  claim if track.shape is :arc(arc)
      and is_swept(offset(arc.center, track.from), Offset { x, y }, arc.turn)
      and is_swept(Offset { x, y }, offset(arc.center, track.to), arc.turn) {
    span = area.of_track(track)
    (span.left - arc.center.x) * scale <= x <= (span.right - arc.center.x) * scale
      and (span.top - arc.center.y) * scale <= y <= (span.bottom - arc.center.y) * scale
  }

  is_within_radius(x, radius * scale)
  is_within_radius(y, radius * scale)
  if track.shape is :arc(arc) {
    span = area.of_track(track)
    (start, end) = (offset(arc.center, track.from), offset(arc.center, track.to))
    if is_swept(start, Offset { x, y }, arc.turn) and is_swept(Offset { x, y }, end, arc.turn) {
      // The sweep puts the point in the same quadrant as the rectangle, across and then down.
      prove (if span.left == arc.center.x { x >= 0 } else { x <= 0 }) by {
        cases track.heading
        cases arc.turn
      }

      prove (if span.top == arc.center.y { y >= 0 } else { y <= 0 }) by {
        cases track.heading
        cases arc.turn
      }

      is_within_side(x, span.left - arc.center.x, span.right - arc.center.x, radius, scale)

      // The same holds for y.
      is_within_side(y, span.top - arc.center.y, span.bottom - arc.center.y, radius, scale)
    }
  }
}

proof fn is_within_radius(n: Int, radius: Int) {
  require radius > 0 and n * n <= radius * radius
  claim -radius <= n <= radius
}

proof fn is_within_side(n: Int, low: Int, high: Int, radius: Int, scale: Int) {
  require -(radius * scale) <= n <= radius * scale
  require if low == 0 { high == radius and n >= 0 } else { low == -radius and high == 0 and n <= 0 }
  claim low * scale <= n <= high * scale
}
