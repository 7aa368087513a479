// Reads a diagram as a stranger would, from its coordinates and headings alone.

import railroad { Diagram, Heading, Point, Rectangle, Style, Track }
import ./grammar { Contents, Language }

// Follows the tracks, and returns the sequences of boxes that lead from the entry to the exit.
pub fn traced_language(diagram: Diagram<Int>) -> Language {
  start = reachable(diagram, diagram.entry)
  var language = Language { allows_empty: start.has(diagram.exit) }
  for box in diagram.boxes {
    if start.has(box.entry()) { language.first.add(box.value) }
    onward = reachable(diagram, box.exit())
    if onward.has(diagram.exit) { language.last.add(box.value) }
    for next in diagram.boxes {
      if onward.has(next.entry()) { language.pairs.add((box.value, next.value)) }
    }
  }

  language
}

// The points that can be reached without passing through a box.
fn reachable(diagram: Diagram<Int>, start: Point) -> Set<Point> {
  var seen = Set.of([start]), waiting: List<Point> = [start]
  while waiting.pop() is some(point) {
    for track in diagram.tracks {
      if track.from == point and not seen.has(track.to) {
        seen.add(track.to)
        waiting.push(track.to)
      }
    }
  }

  seen
}

// Wherever something ends, something else starts with the same heading, and the other way around.
pub fn expect_ends_meet(diagram: Diagram<Int>) {
  var arrivals = Set.of([(diagram.entry, Heading.right)])
  var departures = Set.of([(diagram.exit, Heading.right)])
  for track in diagram.tracks {
    departures.add((track.from, track.heading))
    arrivals.add((track.to, track.end_heading()))
  }

  for box in diagram.boxes {
    departures.add((box.entry(), box.heading))
    arrivals.add((box.exit(), box.heading))
  }

  expect arrivals == departures

  // With one heading at each point, no junction has a kink, and no two lines cross at one.
  expect Set.of(arrivals.map(((point, _)) => point)).size == arrivals.size
}

// Each track's shape and heading really do lead from its start to its end.
pub fn expect_true_shapes(diagram: Diagram<Int>, style: Style) {
  for track in diagram.tracks {
    (dx, dy) = (track.to.x - track.from.x, track.to.y - track.from.y)
    match track.shape {
      :straight => expect (dx.sign(), dy.sign()) == direction(track.heading)
      :arc(arc) => {
        // With y growing downward, a clockwise quarter turn takes (x, y) to (-y, x).
        sign = if arc.turn == :clockwise { 1 } else { -1 }
        (x, y) = (track.from.x - arc.center.x, track.from.y - arc.center.y)
        expect arc.radius == style.radius and x.abs() + y.abs() == arc.radius
        expect track.to == Point { x: arc.center.x - sign * y, y: arc.center.y + sign * x }
        expect direction(track.heading) == (-sign * y.sign(), sign * x.sign())
        expect direction(track.end_heading()) == (-x.sign(), -y.sign())
      }
    }
  }
}

table direction(heading: Heading) -> (Int, Int) {
  :right => (1, 0)
  :down  => (0, 1)
  :left  => (-1, 0)
  :up    => (0, -1)
}

data Area { left: Int, top: Int, right: Int, bottom: Int }

fn area_of(a: Point, b: Point) -> Area {
  Area { left: min(a.x, b.x), top: min(a.y, b.y), right: max(a.x, b.x), bottom: max(a.y, b.y) }
}

fn spot(point: Point) -> Area { area_of(point, point) }

fn area_in(rectangle: Rectangle) -> Area {
  Rectangle { x, y, width, height } = rectangle
  Area { left: x, top: y, right: x + width, bottom: y + height }
}

// What two areas share, counting their edges.
fn shared_area(a: Area, b: Area) -> Area? {
  area = Area {
    left: max(a.left, b.left),
    top: max(a.top, b.top),
    right: min(a.right, b.right),
    bottom: min(a.bottom, b.bottom),
  }

  if area.left <= area.right and area.top <= area.bottom { area } else { none }
}

fn is_touching(a: Area, b: Area) -> Bool { shared_area(a, b) is not none }

// It's inside the other, and doesn't touch its edge.
fn is_well_inside(area: Area, outer: Area) -> Bool {
  outer.left < area.left
    and area.right < outer.right
    and outer.top < area.top
    and area.bottom < outer.bottom
}

fn is_inside_reached(area: Area, by: Area) -> Bool {
  by.left < area.right and area.left < by.right and by.top < area.bottom and area.top < by.bottom
}

// A box or a track. An arc counts as the whole square that its ends span.
data Piece { area: Area, ends: [Point; 2], is_arc: Bool }

fn pieces_of(diagram: Diagram<Int>) -> List<Piece> {
  boxes = diagram.boxes.map(box => Piece {
    area: Area { left: box.x, top: box.y, right: box.x + box.width, bottom: box.y + box.height },
    ends: [box.entry(), box.exit()],
    is_arc: false,
  })

  boxes + diagram.tracks.map(track => Piece {
    area: area_of(track.from, track.to),
    ends: [track.from, track.to],
    is_arc: track.shape is :arc(_),
  })
}

// No two pieces have any point in common but one that's an end of both.
pub fn expect_nothing_collides(diagram: Diagram<Int>) {
  pieces = pieces_of(diagram)
  for i, a in pieces {
    for j, b in pieces {
      if i == j { continue }
      common = shared_area(a.area, b.area) else continue
      if a.is_arc {
        // An arc is strictly inside its square, apart from its ends.
        expect not is_inside_reached(a.area, b.area)
        for end in a.ends {
          if not b.is_arc and shared_area(area_of(end, end), b.area) is not none {
            expect b.ends.has(end)
          }
        }
      } else if not b.is_arc {
        expect a.ends.any(end => common == area_of(end, end) and b.ends.has(end))
      }
    }
  }
}

// A box is the clearance away from whatever is above or below it, and so are two lines of track.
pub fn expect_clearance(diagram: Diagram<Int>, style: Style) {
  pieces = pieces_of(diagram)
  for i, box in pieces[..diagram.boxes.size] {
    for other in pieces[i + 1..] {
      (a, b) = (box.area, other.area)
      if are_stacked(a, b) {
        expect max(b.top - a.bottom, a.top - b.bottom) >= style.clearance
      }
    }
  }

  lines = diagram.tracks.filter_map(line_of)
  for i, a in lines {
    for b in lines[..i] {
      if are_stacked(a, b) and a.top != b.top { expect (a.top - b.top).abs() >= style.clearance }
    }
  }
}

fn are_stacked(a: Area, b: Area) -> Bool { a.left < b.right and b.left < a.right }

// A level track, or an arc flattened onto the line that it leaves or joins.
fn line_of(track: Track) -> Area? {
  if track.from.x == track.to.x { return none }
  y = if track.heading is :left | :right { track.from.y } else { track.to.y }
  area_of(Point { x: track.from.x, y }, Point { x: track.to.x, y })
}

// Each frame has its group's own steps and groups inside it, and no others reach it.
pub fn expect_frames_hold_their_own(diagram: Diagram<Int>, contents: [Contents]) {
  expect diagram.frames.map(frame => frame.value) == List.filled_by(contents.size, i => i)
  boxes = pieces_of(diagram)[..diagram.boxes.size].map(box => box.area)
  frames = diagram.frames.map(frame => area_in(frame.rectangle))
  for i, frame in frames {
    for j, box in boxes {
      expect if contents[i].steps.has(j) {
        is_well_inside(box, frame)
      } else {
        not is_touching(box, frame)
      }
    }

    for j in i + 1..frames.size {
      expect if contents[i].groups.has(j) {
        is_well_inside(frames[j], frame)
      } else {
        not is_touching(frames[j], frame)
      }
    }
  }
}

// One level track leads in from a side of each frame, and one leads out to the other side. Other
// tracks meet its edge only where those two do.
pub fn expect_one_way_through_frames(diagram: Diagram<Int>) {
  for frame in diagram.frames.map(own => area_in(own.rectangle)) {
    inside = diagram.tracks.filter(track => is_inside_reached(frame, area_of(track.from, track.to)))
    [way_in] = inside.filter(track => not is_well_inside(spot(track.from), frame))
      else panic("a frame has one way in")
    [way_out] = inside.filter(track => not is_well_inside(spot(track.to), frame))
      else panic("a frame has one way out")

    expect way_in.shape == :straight and way_out.shape == :straight
    expect way_in.from.y == way_in.to.y and way_out.from.y == way_out.to.y
    expect Set.of([way_in.from.x, way_out.to.x]) == Set.of([frame.left, frame.right])

    for track in diagram.tracks {
      if inside.has(track) { continue }

      // An arc is strictly inside its square, apart from its ends.
      reach: List<Area> = if track.shape is :arc(_) {
        [spot(track.from), spot(track.to)]
      } else {
        [area_of(track.from, track.to)]
      }

      for common in reach.filter_map(area => shared_area(area, frame)) {
        expect common == spot(way_in.from) or common == spot(way_out.to)
      }
    }
  }
}

// A caption is inside its frame, and nothing touches it. It keeps the clearance from all that's
// above or below it, and so do a frame's top and bottom edges.
pub fn expect_clear_captions_and_edges(diagram: Diagram<Int>, style: Style) {
  // Captions, and top and bottom edges, go in `level`.
  var level = List<Area>(), others = pieces_of(diagram).map(piece => piece.area)
  for own in diagram.frames {
    frame = area_in(own.rectangle)
    level.extend([Area { ..frame, bottom: frame.top }, Area { ..frame, top: frame.bottom }])
    others.extend([Area { ..frame, right: frame.left }, Area { ..frame, left: frame.right }])
  }

  edge_count = level.size
  for frame in diagram.frames {
    caption = area_in(frame.caption else continue)
    expect is_well_inside(caption, area_in(frame.rectangle))
    level.push(caption)
  }

  for i, a in level {
    for b in level[..i] + others {
      if i >= edge_count { expect not is_touching(a, b) }
      if are_stacked(a, b) {
        expect max(b.top - a.bottom, a.top - b.bottom) >= style.clearance
      }
    }
  }
}

// The diagram's size is exactly the area that's drawn on.
pub fn expect_tight_bounds(diagram: Diagram<Int>) {
  areas = pieces_of(diagram).map(piece => piece.area)
    + diagram.frames.map(frame => area_in(frame.rectangle))
    + [area_of(diagram.entry, diagram.exit)]
  expect areas.map(area => area.left).min() == 0 and areas.map(area => area.top).min() == 0
  expect areas.map(area => area.right).max() == diagram.width
  expect areas.map(area => area.bottom).max() == diagram.height
  expect diagram.entry.x == 0 and diagram.exit.x == diagram.width
}
