// Reads a diagram as a stranger would, from its coordinates and headings alone.

import railroad { Diagram, Heading, Point, Rectangle, Style, Track }
import ./grammar { Language }

// Follows the tracks, and returns the sequences of boxes that lead from the entry to the exit.
pub fn traced_language(diagram: Diagram<Int>) -> Language {
  start = reachable(diagram, diagram.entry)
  var language = Language { allows_empty: start.has(diagram.exit) }
  for box in diagram.boxes {
    if start.has(box.entry()) { language.first.add(box.value) }
    onward = reachable(diagram, box.exit())
    if onward.has(diagram.exit) { language.last.add(box.value) }
    for next in diagram.boxes {
      if onward.has(next.entry()) { language.pairs.add((box.value, next.value)) }
    }
  }

  language
}

// The points that can be reached without passing through a box.
fn reachable(diagram: Diagram<Int>, start: Point) -> Set<Point> {
  var seen = Set.of([start]), waiting: List<Point> = [start]
  while waiting.pop() is some(point) {
    for track in diagram.tracks {
      if track.from == point and not seen.has(track.to) {
        seen.add(track.to)
        waiting.push(track.to)
      }
    }
  }

  seen
}

// Wherever something ends, something else starts with the same heading, and the other way around.
pub fn expect_ends_meet(diagram: Diagram<Int>) {
  var arrivals = Set.of([(diagram.entry, Heading.right)])
  var departures = Set.of([(diagram.exit, Heading.right)])
  for track in diagram.tracks {
    departures.add((track.from, track.heading))
    arrivals.add((track.to, track.end_heading()))
  }

  for box in diagram.boxes {
    departures.add((box.entry(), box.heading))
    arrivals.add((box.exit(), box.heading))
  }

  expect arrivals == departures

  // With one heading at each point, no junction has a kink, and no two lines cross at one.
  expect Set.of(arrivals.map(((point, _)) => point)).size == arrivals.size
}

// Each track's shape and heading really do lead from its start to its end.
pub fn expect_true_shapes(diagram: Diagram<Int>, style: Style) {
  for track in diagram.tracks {
    (dx, dy) = (track.to.x - track.from.x, track.to.y - track.from.y)
    match track.shape {
      :straight => expect (dx.sign(), dy.sign()) == direction(track.heading)
      :arc(arc) => {
        // With y growing downward, a clockwise quarter turn takes (x, y) to (-y, x).
        sign = if arc.turn == :clockwise { 1 } else { -1 }
        (x, y) = (track.from.x - arc.center.x, track.from.y - arc.center.y)
        expect arc.radius == style.radius and x.abs() + y.abs() == arc.radius
        expect track.to == Point { x: arc.center.x - sign * y, y: arc.center.y + sign * x }
        expect direction(track.heading) == (-sign * y.sign(), sign * x.sign())
        expect direction(track.end_heading()) == (-x.sign(), -y.sign())
      }
    }
  }
}

table direction(heading: Heading) -> (Int, Int) {
  :right => (1, 0)
  :down  => (0, 1)
  :left  => (-1, 0)
  :up    => (0, -1)
}

data Area { left: Int, top: Int, right: Int, bottom: Int }

fn area_of(a: Point, b: Point) -> Area {
  Area { left: min(a.x, b.x), top: min(a.y, b.y), right: max(a.x, b.x), bottom: max(a.y, b.y) }
}

fn area_in(rectangle: Rectangle) -> Area {
  Rectangle { x, y, width, height } = rectangle
  Area { left: x, top: y, right: x + width, bottom: y + height }
}

// What two areas share, counting their edges.
fn shared_area(a: Area, b: Area) -> Area? {
  area = Area {
    left: max(a.left, b.left),
    top: max(a.top, b.top),
    right: min(a.right, b.right),
    bottom: min(a.bottom, b.bottom),
  }

  if area.left <= area.right and area.top <= area.bottom { area } else { none }
}

fn is_inside_reached(area: Area, by: Area) -> Bool {
  by.left < area.right and area.left < by.right and by.top < area.bottom and area.top < by.bottom
}

// A box or a track. An arc counts as the whole square that its ends span.
data Piece { area: Area, ends: [Point; 2], is_arc: Bool }

fn pieces_of(diagram: Diagram<Int>) -> List<Piece> {
  boxes = diagram.boxes.map(box => Piece {
    area: Area { left: box.x, top: box.y, right: box.x + box.width, bottom: box.y + box.height },
    ends: [box.entry(), box.exit()],
    is_arc: false,
  })

  boxes + diagram.tracks.map(track => Piece {
    area: area_of(track.from, track.to),
    ends: [track.from, track.to],
    is_arc: track.shape is :arc(_),
  })
}

// No two pieces have any point in common but one that's an end of both.
pub fn expect_nothing_collides(diagram: Diagram<Int>) {
  pieces = pieces_of(diagram)
  for i, a in pieces {
    for j, b in pieces {
      if i == j { continue }
      common = shared_area(a.area, b.area) else continue
      if a.is_arc {
        // An arc is strictly inside its square, apart from its ends.
        expect not is_inside_reached(a.area, b.area)
        for end in a.ends {
          if not b.is_arc and shared_area(area_of(end, end), b.area) is not none {
            expect b.ends.has(end)
          }
        }
      } else if not b.is_arc {
        expect a.ends.any(end => common == area_of(end, end) and b.ends.has(end))
      }
    }
  }
}

// A box is the clearance away from whatever is above or below it, and so are two lines of track.
pub fn expect_clearance(diagram: Diagram<Int>, style: Style) {
  pieces = pieces_of(diagram)
  for i, box in pieces[..diagram.boxes.size] {
    for other in pieces[i + 1..] {
      (a, b) = (box.area, other.area)
      if are_stacked(a, b) {
        expect max(b.top - a.bottom, a.top - b.bottom) >= style.clearance
      }
    }
  }

  lines = diagram.tracks.filter_map(line_of)
  for i, a in lines {
    for b in lines[..i] {
      if are_stacked(a, b) and a.top != b.top { expect (a.top - b.top).abs() >= style.clearance }
    }
  }
}

fn are_stacked(a: Area, b: Area) -> Bool { a.left < b.right and b.left < a.right }

// A level track, or an arc flattened onto the line that it leaves or joins.
fn line_of(track: Track) -> Area? {
  if track.from.x == track.to.x { return none }
  y = if track.heading is :left | :right { track.from.y } else { track.to.y }
  area_of(Point { x: track.from.x, y }, Point { x: track.to.x, y })
}

// The diagram's size is exactly the area that's drawn on.
pub fn expect_tight_bounds(diagram: Diagram<Int>) {
  areas = pieces_of(diagram).map(piece => piece.area)
    + diagram.frames.map(frame => area_in(frame.rectangle))
    + [area_of(diagram.entry, diagram.exit)]
  expect areas.map(area => area.left).min() == 0 and areas.map(area => area.top).min() == 0
  expect areas.map(area => area.right).max() == diagram.width
  expect areas.map(area => area.bottom).max() == diagram.height
  expect diagram.entry.x == 0 and diagram.exit.x == diagram.width
}
