// Where tracks and boxes start and finish. None of this is compiled.

import ./geometry { Heading, Point, Track }

// A Point whose coordinates have no limit.
pub spec data Spot { x: Int, y: Int }

// Where a traveler is, and which way they're going.
pub spec data Pose { at: Spot, heading: Heading }

pub type Side = start | finish

pub spec fn spot(point: Point) -> Spot { Spot { x: point.x, y: point.y } }
pub spec fn pose(point: Point, heading: Heading) -> Pose { Pose { at: spot(point), heading } }
pub spec fn rightward(x: Int, y: Int) -> Pose { Pose { at: Spot { x, y }, heading: :right } }

pub spec fn of_track(track: Track, side: Side) -> Pose {
  if side == :start { pose(track.from, track.heading) } else { pose(track.to, track.end_heading()) }
}
