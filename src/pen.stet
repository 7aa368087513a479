// Lays track the way that it will be traveled, so that each piece starts where the last one ended.

import ./geometry { Arc, Heading, Point, Track, Turn }
import ./proof/strokes { Stroke }
import ./proof/wiring { Kind, Wiring, rightward }
import ./rules/ends { Pose }
import ./rules/fit
import ./rules/shape

// What the proofs remember: the number of arcs, the finished strokes, and where this one began.
pub spec data History { arcs: Int, done: List<Stroke>, from: Pose, first: Int }

pub type Pen {
  pub readonly radius: Int,
  pub readonly at: Point,
  pub readonly heading: Heading,
  pub readonly tracks: List<Track>,
  pub readonly history: ProofOnly<History>,
}
  claim @radius > 0 and shape.are_true(@tracks, @radius)
  claim @history.arcs == fit.arcs_in(@tracks)
  claim strokes.make_up(strokes_of(@history, ends.pose(@at, @heading), @tracks.size), @tracks)

spec fn strokes_of(history: History, to: Pose, end: Int) -> [Stroke] {
  history.done + [Stroke { from: history.from, to, first: history.first, end }]
}

pub spec fn Pen.pose(self) -> Pose { ends.pose(@at, @heading) }
pub spec fn Pen.strokes(self) -> [Stroke] { strokes_of(@history, @pose(), @tracks.size) }

pub spec fn Pen.wiring(self, kind: Kind) -> Wiring {
  Wiring { kind, strokes: @strokes(), arcs: @history.arcs }
}

spec fn is_between(track: Track, from: Pose, to: ends.Spot) -> Bool {
  ends.pose(track.from, track.heading) == from and ends.spot(track.to) == to and to != from.at
}

// `to` is `distance` or more in front of someone at `from`.
spec fn is_ahead(from: Point, heading: Heading, distance: Int, to: Point) -> Bool {
  match heading {
    :right => to.y == from.y and to.x >= from.x + distance
    :down => to.x == from.x and to.y >= from.y + distance
    :left => to.y == from.y and to.x <= from.x - distance
    :up => to.x == from.x and to.y <= from.y - distance
  }
}

spec fn beyond(x: Int, y: Int, heading: Heading, distance: Int) -> ends.Spot {
  match heading {
    :right => ends.Spot { x: x + distance, y }
    :down => ends.Spot { x, y: y + distance }
    :left => ends.Spot { x: x - distance, y }
    :up => ends.Spot { x, y: y - distance }
  }
}

// A pen starts at a block's entry.
pub fn Pen.new(radius: Int) -> Pen {
  proved require radius > 0

  spec history = History { arcs: 0, done: [], from: rightward(0, 0), first: 0 }
  proof strokes.begin([], [], history.from)
  Pen {
    radius,
    at: Point { x: 0, y: 0 },
    heading: :right,
    tracks: [],
    history: proof_only(history),
  }
}

// Makes room for this many more tracks, which is quicker than growing as they're laid.
pub fn Pen.reserve(edit self, count: Size) { @tracks.reserve(count) }

// Moves the pen without laying any track, and begins a stroke.
pub fn Pen.jump(edit self, to: Point, heading: Heading) {
  spec from = ends.pose(to, heading)
  proof strokes.begin(@strokes(), @tracks, from)
  @history = proof_only(History { ..@history, done: @strokes(), from, first: @tracks.size })
  @at = to
  @heading = heading
}

// Begins a stroke where the pen is, since another track forks or joins here.
pub fn Pen.mark_junction(edit self) { @jump(@at, @heading) }

// Goes straight on to a point that's ahead.
pub fn Pen.run(edit self, to: Point) {
  proved require is_ahead(@at, @heading, 0, to)
  claim @radius == old @radius and @at == to and @heading == old @heading
  claim @history == old @history and @tracks.size >= old @tracks.size
  claim every i, track in @tracks {
    if i < old @tracks.size {
      track == (old @tracks)[i]
    } else {
      is_between(track, (old self).pose(), ends.spot(to))
    }
  }

  if to != @at {
    @lay(Track { from: @at, to, heading: @heading, shape: :straight })
  }
}

// Goes straight on toward the corner at (x, y), and rounds it with an arc.
pub fn Pen.bend(edit self, x: Int, y: Int, turn: Turn) {
  proved require is_ahead(@at, @heading, @radius, Point { x, y })
  spec start = ends.Pose { at: beyond(x, y, old @heading, -old @radius), heading: old @heading }
  claim @radius == old @radius and @heading == (old @heading).turned(turn)
  claim ends.spot(@at) == beyond(x, y, @heading, @radius)
  claim @history == History { ..old @history, arcs: old @history.arcs + 1 }
    and @tracks.size >= old @tracks.size
  claim every i, track in @tracks {
    if i < old @tracks.size {
      track == (old @tracks)[i]
    } else {
      is_between(track, (old self).pose(), start.at) or is_between(track, start, ends.spot(@at))
    }
  }

  corner = Point { x, y }
  heading = @heading.turned(turn)
  @run(corner.moved(@heading, -@radius))
  arc = Arc { center: @at.moved(heading, @radius), radius: @radius, turn }
  @lay(Track { from: @at, to: corner.moved(heading, @radius), heading: @heading, shape: :arc(arc) })
}

fn Pen.lay(edit self, track: Track) {
  proved require track.from == @at and track.heading == @heading and shape.is_true(track, @radius)

  // The track makes the current stroke longer.
  proof strokes.extend(@history.done, @strokes()[@history.done.size], @tracks, track)
  spec arcs = @history.arcs + (if track.shape is :arc(_) { 1 } else { 0 })
  @history = proof_only(History { ..@history, arcs })
  @tracks.push(track)
  @at = track.to
  @heading = track.end_heading()
}

pub fn Pen.finish(take self) -> List<Track> { @tracks }
