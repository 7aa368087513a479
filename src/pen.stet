// Lays track the way that it will be traveled, so that each piece starts where the last one ended.

import ./fit
import ./geometry { Arc, Heading, Point, Track, Turn }
import ./shape

pub spec data Count { value: Int }

pub type Pen {
  pub readonly radius: Int,
  pub readonly at: Point,
  pub readonly heading: Heading,
  pub readonly tracks: List<Track>,
  pub readonly bends: ProofOnly<Count>,
}
  claim @bends.value == fit.arcs_in(@tracks)
  claim @radius > 0 and shape.are_true(@tracks, @radius)

// A pen starts at a block's entry.
pub fn Pen.new(radius: Int) -> Pen {
  proved require radius > 0

  Pen {
    radius,
    at: Point { x: 0, y: 0 },
    heading: :right,
    tracks: [],
    bends: proof_only(Count { value: 0 }),
  }
}

// Moves the pen without laying any track.
pub fn Pen.jump(edit self, to: Point, heading: Heading) {
  @at = to
  @heading = heading
}

// Goes straight on to a point that's ahead.
pub fn Pen.run(edit self, to: Point) {
  proved require shape.is_ahead(@at, @heading, 0, to)

  if to != @at {
    @tracks.push(Track { from: @at, to, heading: @heading, shape: :straight })
  }

  @at = to
}

// Goes straight on toward the corner at (x, y), and rounds it with an arc.
pub fn Pen.bend(edit self, x: Int, y: Int, turn: Turn) {
  proved require shape.is_ahead(@at, @heading, @radius, Point { x, y })

  corner = Point { x, y }
  heading = @heading.turned(turn)
  @run(corner.moved(@heading, -@radius))
  arc = Arc { center: @at.moved(heading, @radius), radius: @radius, turn }
  to = corner.moved(heading, @radius)
  @tracks.push(Track { from: @at, to, heading: @heading, shape: :arc(arc) })
  @bends = proof_only(Count { value: @bends.value + 1 })
  @jump(to, heading)
}

pub fn Pen.finish(take self) -> List<Track> { @tracks }
