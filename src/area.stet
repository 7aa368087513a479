// The rectangles that the claims about overlapping are stated in. None of this is compiled.

import ./frame { Frame }
import ./geometry { Diagram, StepBox, Track }

pub spec data Area { left: Int, top: Int, right: Int, bottom: Int }

pub spec fn is_within(a: Area, outer: Area) -> Bool {
  outer.left <= a.left
    and a.right <= outer.right
    and outer.top <= a.top
    and a.bottom <= outer.bottom
}

// Neither reaches inside the other, though their edges may touch.
pub spec fn are_apart(a: Area, b: Area) -> Bool {
  a.right <= b.left or b.right <= a.left or a.bottom <= b.top or b.bottom <= a.top
}

// The rectangle that a track's ends span. A quarter circle stays inside it, as a straight does.
pub spec fn of_track(track: Track) -> Area {
  Area {
    left: min(track.from.x, track.to.x),
    top: min(track.from.y, track.to.y),
    right: max(track.from.x, track.to.x),
    bottom: max(track.from.y, track.to.y),
  }
}

pub spec fn of_box<T: Owned>(box: StepBox<T>) -> Area {
  Area { left: box.x, top: box.y, right: box.x + box.width, bottom: box.y + box.height }
}

// Where a frame puts an area.
pub spec fn placed(a: Area, frame: Frame) -> Area {
  Area {
    left: if frame.is_mirrored { frame.origin.x - a.right } else { frame.origin.x + a.left },
    top: frame.origin.y + a.top,
    right: if frame.is_mirrored { frame.origin.x - a.left } else { frame.origin.x + a.right },
    bottom: frame.origin.y + a.bottom,
  }
}

// No track runs through a box, and no two boxes overlap.
pub spec fn has_clear_boxes<T: Owned>(diagram: Diagram<T>) -> Bool {
  (every box in diagram.boxes {
    every track in diagram.tracks { are_apart(of_track(track), of_box(box)) }
  })
    and every i in 0..diagram.boxes.size {
      every j in 0..i {
        are_apart(of_box(diagram.boxes[j]), of_box(diagram.boxes[i]))
      }
    }
}

// Every box and track is inside the diagram's width and height.
pub spec fn is_in_bounds<T: Owned>(diagram: Diagram<T>) -> Bool {
  bounds = Area { left: 0, top: 0, right: diagram.width, bottom: diagram.height }
  (every box in diagram.boxes { is_within(of_box(box), bounds) })
    and every track in diagram.tracks { is_within(of_track(track), bounds) }
}

// Nothing has been drawn in the area.
pub spec fn is_vacant<T: Owned>(a: Area, diagram: Diagram<T>) -> Bool {
  (every box in diagram.boxes { are_apart(of_box(box), a) })
    and every track in diagram.tracks { are_apart(of_track(track), a) }
}

// The only change is that boxes and tracks have been added inside the area.
pub spec fn grew_within<T: Owned>(before: Diagram<T>, after: Diagram<T>, a: Area) -> Bool {
  after.width == before.width
    and after.height == before.height
    and after.boxes.size >= before.boxes.size
    and after.tracks.size >= before.tracks.size
    and (every i, box in after.boxes {
      if i < before.boxes.size {
        of_box(box) == of_box(before.boxes[i])
      } else {
        is_within(of_box(box), a)
      }
    })
    and every i, track in after.tracks {
      if i < before.tracks.size { track == before.tracks[i] } else { is_within(of_track(track), a) }
    }
}
