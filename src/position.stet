// Converts from a block's own coordinates to those of whatever it's in.

import ./geometry { Arc, Heading, Point, Shape, Track, Turn }
import ./proof/placing { is_placed }
import ./rules/shape { is_true }

// Where a block's entry goes, and whether the block is mirrored so that it runs from right to left.
pub data Position { origin: Point, is_mirrored: Bool = false }

pub fn Position.point(self, point: Point) -> Point {
  Point {
    x: if @is_mirrored { @origin.x - point.x } else { @origin.x + point.x },
    y: @origin.y + point.y,
  }
}

pub fn Position.heading(self, heading: Heading) -> Heading {
  match heading {
    :right if @is_mirrored => :left
    :left if @is_mirrored => :right
    else => heading
  }
}

fn Position.turn(self, turn: Turn) -> Turn {
  if not @is_mirrored { turn } else if turn == :clockwise { :counterclockwise } else { :clockwise }
}

pub fn Position.track(self, track: Track) -> Track {
  claim is_placed(track, self, result)
  claim every radius: Int {
    if is_true(track, radius) { is_true(result, radius) }
  }

  shape: Shape = match track.shape {
    :straight => :straight
    :arc(arc) => :arc(Arc { center: @point(arc.center), radius: arc.radius, turn: @turn(arc.turn) })
  }

  Track { from: @point(track.from), to: @point(track.to), heading: @heading(track.heading), shape }
}

// The position of a block that's inside the one at this position.
pub fn Position.inner(self, inner: Position) -> Position {
  Position { origin: @point(inner.origin), is_mirrored: @is_mirrored != inner.is_mirrored }
}
