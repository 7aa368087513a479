// Converts areas and spots between a block's own coordinates and those of whatever it's in. None of
// this is compiled.

import ../geometry { Heading, Track }
import ../position { Position }
import ../rules/area { Area }
import ../rules/ends { Pose, Spot }

// Where an area in a block goes, when the block is at this position.
pub spec fn placed_area(a: Area, position: Position) -> Area {
  Area {
    left: if position.is_mirrored {
      position.origin.x - a.right
    } else {
      position.origin.x + a.left
    },
    top: position.origin.y + a.top,
    right: if position.is_mirrored {
      position.origin.x - a.left
    } else {
      position.origin.x + a.right
    },
    bottom: position.origin.y + a.bottom,
  }
}

// The same spot, in the coordinates of the block that's at this position.
pub spec fn spot_inside(at: Spot, position: Position) -> Spot {
  x = at.x - position.origin.x
  Spot { x: if position.is_mirrored { -x } else { x }, y: at.y - position.origin.y }
}

pub spec fn pose_inside(end: Pose, position: Position) -> Pose {
  heading: Heading = match end.heading {
    :right if position.is_mirrored => :left
    :left if position.is_mirrored => :right
    else => end.heading
  }

  Pose { at: spot_inside(end.at, position), heading }
}

// What the proofs need to know of a track once it has been put in its place.
pub spec fn is_placed(track: Track, position: Position, placed: Track) -> Bool {
  area.of_track(placed) == placed_area(area.of_track(track), position)
    and area.level_of(placed) == position.origin.y + area.level_of(track)
    and (placed.shape is :arc(_)) == (track.shape is :arc(_))
    and pose_inside(ends.of_track(placed, :start), position) == ends.of_track(track, :start)
    and pose_inside(ends.of_track(placed, :finish), position) == ends.of_track(track, :finish)
}
