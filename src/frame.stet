// Converts from a block's own coordinates to those of whatever it's in. A Frame is a frame of
// reference, and isn't drawn. The one that's drawn around a group is a GroupFrame.

import ./geometry { Arc, Heading, Point, Shape, Track, Turn }
import ./rules/area
import ./rules/ends
import ./rules/shape { is_true }

// Where a block's entry goes, and whether the block is mirrored so that it runs from right to left.
pub data Frame { origin: Point, is_mirrored: Bool = false }

pub fn Frame.point(self, point: Point) -> Point {
  Point {
    x: if @is_mirrored { @origin.x - point.x } else { @origin.x + point.x },
    y: @origin.y + point.y,
  }
}

pub fn Frame.heading(self, heading: Heading) -> Heading {
  match heading {
    :right if @is_mirrored => :left
    :left if @is_mirrored => :right
    else => heading
  }
}

fn Frame.turn(self, turn: Turn) -> Turn {
  if not @is_mirrored { turn } else if turn == :clockwise { :counterclockwise } else { :clockwise }
}

// What the proofs need to know of a track once a frame has put it in its place.
pub spec fn is_placed(track: Track, frame: Frame, placed: Track) -> Bool {
  area.of_track(placed) == area.placed(area.of_track(track), frame)
    and area.level_of(placed) == frame.origin.y + area.level_of(track)
    and (placed.shape is :arc(_)) == (track.shape is :arc(_))
    and ends.pose_inside(ends.of_track(placed, :start), frame) == ends.of_track(track, :start)
    and ends.pose_inside(ends.of_track(placed, :finish), frame) == ends.of_track(track, :finish)
}

pub fn Frame.track(self, track: Track) -> Track {
  claim is_placed(track, self, result)
  claim every radius: Int {
    if is_true(track, radius) { is_true(result, radius) }
  }

  shape: Shape = match track.shape {
    :straight => :straight
    :arc(arc) => :arc(Arc { center: @point(arc.center), radius: arc.radius, turn: @turn(arc.turn) })
  }

  Track { from: @point(track.from), to: @point(track.to), heading: @heading(track.heading), shape }
}

// The frame of a block that's inside this frame's block.
pub fn Frame.inner(self, inner: Frame) -> Frame {
  Frame { origin: @point(inner.origin), is_mirrored: @is_mirrored != inner.is_mirrored }
}
