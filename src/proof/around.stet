// The tracks around a choice, an optional part or a repeat. If each track is in one of a few
// places, then none of them collide. That leaves the code one short proof for each track, which
// matters because every importer repeats it for its own type of step. None of this is compiled.

import ./seal
import ./wiring { Kind }
import ../block { Child, is_tidy }
import ../geometry { Track }
import ../rules/area { Area, is_upright, level_of }
import ../rules/ends { Side, Spot }
import ../tree { Style }

// Within two radii of the left edge or the right, where there are no children.
pub spec fn is_in_margin(x: Int, width: Int, style: Style) -> Bool {
  x < 2 * style.radius or x > width - 2 * style.radius
}

// The track is level, or leaves its level only in a margin.
pub spec fn bends_in_margin(track: Track, width: Int, style: Style) -> Bool {
  span = area.of_track(track)
  off_level = if level_of(track) == track.from.y { track.to } else { track.from }
  0 <= span.left
    and span.right <= width
    and (span.top == span.bottom
      or (is_in_margin(off_level.x, width, style)
        and (span.right <= 2 * style.radius or span.left >= width - 2 * style.radius)))
}

// The track is on the line that leads to the child's start, or away from its finish.
pub spec fn is_beside<T: Owned>(track: Track, child: Child<T>, side: Side) -> Bool {
  end = child.end(side).at
  (near, far) = if side == :start { (track.to.x, track.from.x) } else { (track.from.x, track.to.x) }
  is_on_left = (side == :start) != child.position.is_mirrored
  level_of(track) == end.y
    and if is_on_left { far < end.x and near <= end.x } else { far > end.x and near >= end.x }
}

pub spec fn is_side_track(track: Track, width: Int, style: Style) -> Bool {
  is_upright(track) and is_in_margin(track.from.x, width, style)
}

pub spec fn serves<T: Owned>(track: Track, child: Child<T>) -> Bool {
  is_beside(track, child, :start) or is_beside(track, child, :finish)
}

// The children are across the middle, clear of the margins, and one under another.
pub spec fn are_stacked<T: Owned>(
  kind: Kind,
  children: [Child<T>],
  width: Int,
  style: Style,
) -> Bool {
  (every i, child in children {
    a = child.area()
    child.position.is_mirrored == (kind == :looped and i == 1)
      and 2 * style.radius <= a.left
      and a.right <= width - 2 * style.radius
      and width - 1 <= a.left + a.right <= width
  })
    and every i in 0..children.size {
      every j in 0..i {
        children[j].area().bottom + style.clearance <= children[i].area().top
      }
    }
}

// The tracks are all in their places. A bypass runs along `top`.
pub spec fn are_in_place<T: Owned>(
  kind: Kind,
  children: [Child<T>],
  tracks: [Track],
  bounds: Area,
  style: Style,
) -> Bool {
  every track in tracks {
    bends_in_margin(track, bounds.right, style)
      and bounds.top <= area.of_track(track).top
      and area.of_track(track).bottom <= bounds.bottom
      and (is_side_track(track, bounds.right, style)
        or (kind == :bypassed and level_of(track) == bounds.top and track.from.x < track.to.x)
        or any child in children { serves(track, child) })
  }
}

pub proof fn keeps_clear<T: Owned>(
  kind: Kind,
  children: [Child<T>],
  tracks: [Track],
  bounds: Area,
  exit: Spot,
  style: Style,
) {
  spec above = if kind == :bypassed { style.clearance } else { 0 }

  require kind != :in_turn
    and bounds.left == 0
    and bounds.right == exit.x
    and exit.x >= 4 * style.radius
  require every child in children {
    bounds.top + above <= child.area().top and child.area().bottom <= bounds.bottom
  }

  require are_stacked(kind, children, exit.x, style)
  require are_in_place(kind, children, tracks, bounds, style)

  claim is_tidy(children, tracks, bounds, style.clearance)
  claim area.are_all_spaced(tracks, style.clearance)
  claim seal.is_sealed(kind, children, tracks, exit)
}
