// Why an arc's curve stays in the rectangle that its ends span. None of this is compiled.

import ../geometry { Track }
import ../rules/area
import ../rules/shape { Offset, is_swept, is_true, offset }

pub proof fn point_stays_inside(track: Track, radius: Int, x: Int, y: Int, scale: Int) {
  require is_true(track, radius) and radius > 0 and scale > 0
  require x * x + y * y <= (radius * scale) * (radius * scale)
  claim shape.stays_in_its_area(track, radius, x, y, scale)

  is_within_radius(x, radius * scale)
  is_within_radius(y, radius * scale)
  if track.shape is :arc(arc) {
    span = area.of_track(track)
    (start, end) = (offset(arc.center, track.from), offset(arc.center, track.to))
    if is_swept(start, Offset { x, y }, arc.turn) and is_swept(Offset { x, y }, end, arc.turn) {
      // The sweep puts the point in the same quadrant as the rectangle, across and then down.
      prove (if span.left == arc.center.x { x >= 0 } else { x <= 0 }) by { cases track.heading }
      prove (if span.top == arc.center.y { y >= 0 } else { y <= 0 }) by { cases track.heading }

      is_within_side(x, span.left - arc.center.x, span.right - arc.center.x, radius, scale)

      // The same holds for y.
      is_within_side(y, span.top - arc.center.y, span.bottom - arc.center.y, radius, scale)
    }
  }
}

proof fn is_within_radius(n: Int, radius: Int) {
  require radius > 0 and n * n <= radius * radius
  claim -radius <= n <= radius
}

proof fn is_within_side(n: Int, low: Int, high: Int, radius: Int, scale: Int) {
  require -(radius * scale) <= n <= radius * scale
  require if low == 0 { high == radius and n >= 0 } else { low == -radius and high == 0 and n <= 0 }
  claim low * scale <= n <= high * scale
}
