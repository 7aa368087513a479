// The rectangles that the claims about overlapping are stated in. None of this is compiled.

import ../geometry { Diagram, StepBox, Track }

pub spec data Area { left: Int, top: Int, right: Int, bottom: Int }

pub spec fn is_within(a: Area, outer: Area) -> Bool {
  outer.left <= a.left
    and a.right <= outer.right
    and outer.top <= a.top
    and a.bottom <= outer.bottom
}

// They're side by side, where their edges may touch, or one is the clearance above the other.
pub spec fn are_apart(a: Area, b: Area, clearance: Int) -> Bool {
  a.right <= b.left
    or b.right <= a.left
    or a.bottom + clearance <= b.top
    or b.bottom + clearance <= a.top
}

// The rectangle that a track's ends span. railroad.stet claims that an arc stays inside it.
pub spec fn of_track(track: Track) -> Area {
  Area {
    left: min(track.from.x, track.to.x),
    top: min(track.from.y, track.to.y),
    right: max(track.from.x, track.to.x),
    bottom: max(track.from.y, track.to.y),
  }
}

// The y of a level track, or of an arc's level end.
pub spec fn level_of(track: Track) -> Int {
  if track.heading is :left | :right { track.from.y } else { track.to.y }
}

pub spec fn is_upright(track: Track) -> Bool { track.from.x == track.to.x }

// If one track is above the other, they're on the same line, as at a fork, or the clearance apart.
pub spec fn are_spaced(a: Track, b: Track, clearance: Int) -> Bool {
  is_upright(a)
    or is_upright(b)
    or of_track(a).right <= of_track(b).left
    or of_track(b).right <= of_track(a).left
    or level_of(a) == level_of(b)
    or level_of(a) + clearance <= level_of(b)
    or level_of(b) + clearance <= level_of(a)
}

pub spec fn are_all_spaced(tracks: [Track], clearance: Int) -> Bool {
  opaque
  every i in 0..tracks.size {
    every j in 0..i { are_spaced(tracks[j], tracks[i], clearance) }
  }
}

pub spec fn of_box<T: Owned>(box: StepBox<T>) -> Area {
  Area { left: box.x, top: box.y, right: box.x + box.width, bottom: box.y + box.height }
}

// No track runs through a box, and no two boxes overlap. Nothing that's above or below a box is
// nearer than the clearance.
pub spec fn has_clear_boxes<T: Owned>(diagram: Diagram<T>, clearance: Int) -> Bool {
  (every box in diagram.boxes {
    every track in diagram.tracks { are_apart(of_track(track), of_box(box), clearance) }
  })
    and every i in 0..diagram.boxes.size {
      every j in 0..i {
        are_apart(of_box(diagram.boxes[j]), of_box(diagram.boxes[i]), clearance)
      }
    }
}

// Every box and track is inside the diagram's width and height.
pub spec fn is_in_bounds<T: Owned>(diagram: Diagram<T>) -> Bool {
  bounds = Area { left: 0, top: 0, right: diagram.width, bottom: diagram.height }
  (every box in diagram.boxes { is_within(of_box(box), bounds) })
    and every track in diagram.tracks { is_within(of_track(track), bounds) }
}

// The entry is on the left edge and the exit is on the right, even if nothing is drawn.
pub spec fn has_ends_on_edges<T: Owned>(diagram: Diagram<T>) -> Bool {
  diagram.entry.x == 0
    and diagram.exit.x == diagram.width
    and 0 <= diagram.entry.y <= diagram.height
    and 0 <= diagram.exit.y <= diagram.height
}
