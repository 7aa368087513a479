// Where tracks and boxes start and finish. None of this is compiled.

import ../geometry { Diagram, Heading, Point, StepBox, Track }

// A Point whose coordinates have no limit.
pub spec data Spot { x: Int, y: Int }

// Where a traveler is, and which way they're going.
pub spec data Pose { at: Spot, heading: Heading }

pub type Side = start | finish

pub spec fn spot(point: Point) -> Spot { Spot { x: point.x, y: point.y } }
pub spec fn pose(point: Point, heading: Heading) -> Pose { Pose { at: spot(point), heading } }

pub spec fn of_track(track: Track, side: Side) -> Pose {
  if side == :start { pose(track.from, track.heading) } else { pose(track.to, track.end_heading()) }
}

pub spec fn of_box<T: Owned>(box: StepBox<T>, side: Side) -> Pose {
  is_on_right = (side == :start) == (box.heading == :left)
  x = if is_on_right { box.x + box.width } else { box.x }
  Pose { at: Spot { x, y: box.y + box.height / 2 }, heading: box.heading }
}

pub spec fn on_tracks(tracks: [Track], side: Side, end: Pose) -> Bool {
  any track in tracks { of_track(track, side) == end }
}

pub spec fn on_boxes<T: Owned>(boxes: [StepBox<T>], side: Side, end: Pose) -> Bool {
  any box in boxes { of_box(box, side) == end }
}

pub spec fn on_diagram<T: Owned>(diagram: Diagram<T>, side: Side, end: Pose) -> Bool {
  on_tracks(diagram.tracks, side, end) or on_boxes(diagram.boxes, side, end)
}

// Wherever something finishes, something starts with the same heading, and the other way around.
// The entry counts as a finish, and the exit as a start.
pub spec fn all_meet<T: Owned>(diagram: Diagram<T>) -> Bool {
  every end: Pose {
    (end == pose(diagram.entry, :right) or on_diagram(diagram, :finish, end))
      == (end == pose(diagram.exit, :right) or on_diagram(diagram, :start, end))
  }
}
