// Why no route can take a shortcut where two coordinates happen to be equal: a block's tracks touch
// a child only at its ends, and never get past one without going through it. None of this is
// compiled.

import ./wiring { Kind }
import ../block { Block, Child }
import ../geometry { Track }
import ../rules/ends { Spot, spot }

pub spec fn is_sealed<T: Owned>(
  kind: Kind,
  children: [Child<T>],
  tracks: [Track],
  exit: Spot,
) -> Bool {
  opaque
  are_separate(children, tracks)
    and (every child in children {
      may_arrive(child, Spot { x: 0, y: 0 }) and may_depart(child, exit)
    })
    and if kind == :in_turn {
      keep_turns(children, tracks, exit.y) and every child in children { is_past(child, exit) }
    } else {
      keep_sides(kind, children, tracks, exit.x)
    }
}

// The spot is in the child's area or on its edge. A child with no width draws nothing.
pub spec fn covers<T: Owned>(child: Child<T>, at: Spot) -> Bool {
  a = child.area()
  child.block.width > 0 and a.left <= at.x <= a.right and a.top <= at.y <= a.bottom
}

pub spec fn may_arrive<T: Owned>(child: Child<T>, at: Spot) -> Bool {
  if covers(child, at) { at == child.end(:start).at }
}

pub spec fn may_depart<T: Owned>(child: Child<T>, at: Spot) -> Bool {
  if covers(child, at) { at == child.end(:finish).at }
}

// `a` is above `b`, or before it in a row.
pub spec fn is_before<T: Owned>(a: Child<T>, b: Child<T>) -> Bool {
  a.area().bottom < b.area().top
    or (a.area().right < b.area().left and a.end(:finish).at.y <= b.end(:start).at.y)
}

pub spec fn are_separate<T: Owned>(children: [Child<T>], tracks: [Track]) -> Bool {
  (every i in 0..children.size {
    every j in 0..i { is_before(children[j], children[i]) }
  })
    and every child in children {
      every track in tracks {
        may_depart(child, spot(track.from)) and may_arrive(child, spot(track.to))
      }
    }
}

// In a sequence, the spot comes after the child, as in reading a page.
pub spec fn is_past<T: Owned>(child: Child<T>, at: Spot) -> Bool {
  at.y > child.area().bottom or (at.y >= child.area().top and at.x >= child.area().right)
}

// A sequence never goes back to a child, and skips only those that are empty.
pub spec fn keeps_turn<T: Owned>(child: Child<T>, from: Spot, to: Spot) -> Bool {
  if is_past(child, from) {
    is_past(child, to)
  } else {
    child.block.width == 0 or not is_past(child, to)
  }
}

pub spec fn keep_turns<T: Owned>(children: [Child<T>], tracks: [Track], exit_y: Int) -> Bool {
  (every track in tracks { track.from.y <= exit_y and track.to.y <= exit_y })
    and (every child in children {
      not child.position.is_mirrored
        and child.end(:finish).at.y <= exit_y
        and (child.block.width == 0 or not is_past(child, Spot { x: 0, y: 0 }))
    })
    and every child in children {
      every track in tracks { keeps_turn(child, spot(track.from), spot(track.to)) }
    }
}

// Every other construct has its children across its middle.
pub spec fn is_on_right(at: Spot, width: Int) -> Bool { 2 * at.x >= width }

// A track crosses the middle only as a bypass, or in place of an empty child that goes that way.
pub spec fn keep_sides<T: Owned>(
  kind: Kind,
  children: [Child<T>],
  tracks: [Track],
  width: Int,
) -> Bool {
  (every i, child in children {
    is_backward = child.position.is_mirrored
    is_backward == (kind == :looped and i == 1)
      and (child.block.width == 0
        or (is_on_right(child.end(:start).at, width) == is_backward
          and is_on_right(child.end(:finish).at, width) != is_backward))
  })
    and every track in tracks {
      is_backward = is_on_right(spot(track.from), width)
      is_on_right(spot(track.to), width) == is_backward
        or (kind == :bypassed and not is_backward)
        or any child in children {
          child.block.width == 0 and child.position.is_mirrored == is_backward
        }
    }
}

// A child has been put at the end of a row, with a track to it unless it's the first.
pub proof fn append<T: Owned>(row: Block<T>, child: Child<T>, tracks: [Track]) {
  spec (exit, start) = (row.exit_pose().at, child.end(:start).at)

  require row.wiring.kind == :in_turn and not child.position.is_mirrored and start.y == exit.y
  require if tracks.size == row.tracks.size {
    start.x == 0 and row.width == 0 and row.children.is_empty()
  } else {
    tracks.size == row.tracks.size + 1
      and (every i, track in row.tracks { track == tracks[i] })
      and spot(tracks[row.tracks.size].from) == exit
      and spot(tracks[row.tracks.size].to) == start
      and start.x > exit.x
  }

  claim is_sealed(:in_turn, row.children + [child], tracks, child.end(:finish).at)

  prove are_separate(row.children, row.tracks) and keep_turns(row.children, row.tracks, exit.y)

  prove every track in row.tracks { track.from.x < start.x and track.to.x < start.x }
  prove are_separate(row.children + [child], tracks)
}
