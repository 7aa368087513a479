// What it means for frames and captions to keep clear of everything else. None of this is compiled.

import ./area { Area, are_apart, is_within }
import ../geometry { Diagram, GroupFrame, Rectangle, Track }

pub spec fn of_rectangle(a: Rectangle) -> Area {
  Area { left: a.x, top: a.y, right: a.x + a.width, bottom: a.y + a.height }
}

pub spec fn edge_of<T: Owned>(frame: GroupFrame<T>) -> Area { of_rectangle(frame.rectangle) }

// What a frame leaves for its part: all that's a clearance inside its edge, and below its caption.
pub spec fn inside_of<T: Owned>(frame: GroupFrame<T>, clearance: Int) -> Area {
  edge = edge_of(frame)
  above = if frame.caption is some(caption) { of_rectangle(caption).bottom } else { edge.top }
  Area {
    left: edge.left + clearance,
    top: above + clearance,
    right: edge.right - clearance,
    bottom: edge.bottom - clearance,
  }
}

// The frame has room for a part. Any caption is a clearance from the top and left edges, and at
// least that from the right.
pub spec fn is_well_formed<T: Owned>(frame: GroupFrame<T>, clearance: Int) -> Bool {
  (edge, inside) = (edge_of(frame), inside_of(frame, clearance))
  inside.left <= inside.right
    and inside.top <= inside.bottom
    and if frame.caption is some(caption) {
      caption.x == inside.left
        and caption.y == edge.top + clearance
        and 0 < caption.width <= inside.right - inside.left
        and 0 < caption.height
    } else {
      true
    }
}

// The area is outside the frame and clear of it, or in the space for its part.
pub spec fn respects<T: Owned>(a: Area, frame: GroupFrame<T>, clearance: Int) -> Bool {
  are_apart(a, edge_of(frame), clearance) or is_within(a, inside_of(frame, clearance))
}

// The area is a level line, which may run out from the space for a part as far as the frame's
// sides.
pub spec fn is_way_through(a: Area, inside: Area, clearance: Int) -> Bool {
  a.top == a.bottom and is_within(a, Area {
    ..inside,
    left: inside.left - clearance,
    right: inside.right + clearance,
  })
}

pub spec fn admits<T: Owned>(frame: GroupFrame<T>, track: Track, clearance: Int) -> Bool {
  respects(area.of_track(track), frame, clearance)
    or is_way_through(area.of_track(track), inside_of(frame, clearance), clearance)
}

// Every box, track and later frame respects each frame, apart from the level tracks through it.
pub spec fn are_clear<T: Owned>(diagram: Diagram<T>, clearance: Int) -> Bool {
  opaque
  every i, frame in diagram.frames {
    is_well_formed(frame, clearance)
      and (every box in diagram.boxes { respects(area.of_box(box), frame, clearance) })
      and (every track in diagram.tracks { admits(frame, track, clearance) })
      and every j in i + 1..diagram.frames.size {
        respects(edge_of(diagram.frames[j]), frame, clearance)
      }
  }
}

// A frame's four edges, each as an area with no thickness.
spec fn top_of(a: Area) -> Area { Area { ..a, bottom: a.top } }
spec fn bottom_of(a: Area) -> Area { Area { ..a, top: a.bottom } }
spec fn left_of(a: Area) -> Area { Area { ..a, right: a.left } }
spec fn right_of(a: Area) -> Area { Area { ..a, left: a.right } }

// They don't touch, and if one is above the other, it's by the clearance.
spec fn are_well_apart(a: Area, b: Area, clearance: Int) -> Bool {
  are_apart(a, Area { ..b, left: b.left - 1, right: b.right + 1 }, clearance)
}

// No box, track, other caption or frame's edge touches a caption, or is within the clearance above
// or below it.
pub spec fn have_clear_captions<T: Owned>(diagram: Diagram<T>, clearance: Int) -> Bool {
  opaque
  every i, frame in diagram.frames {
    if frame.caption is some(own) {
      caption = of_rectangle(own)
      (every box in diagram.boxes { are_well_apart(area.of_box(box), caption, clearance) })
        and (every track in diagram.tracks {
          are_well_apart(area.of_track(track), caption, clearance)
        })
        and every j, other in diagram.frames {
          edge = edge_of(other)
          are_well_apart(top_of(edge), caption, clearance)
            and are_well_apart(bottom_of(edge), caption, clearance)
            and are_well_apart(left_of(edge), caption, clearance)
            and are_well_apart(right_of(edge), caption, clearance)
            and if i != j and other.caption is some(second) {
              are_well_apart(of_rectangle(second), caption, clearance)
            } else {
              true
            }
        }
    }
  }
}

spec fn clears_top_and_bottom(a: Area, edge: Area, clearance: Int) -> Bool {
  are_apart(a, top_of(edge), clearance) and are_apart(a, bottom_of(edge), clearance)
}

// No box, track or other frame's edge is within the clearance above or below a frame's top edge, or
// its bottom edge.
pub spec fn have_clear_edges<T: Owned>(diagram: Diagram<T>, clearance: Int) -> Bool {
  opaque
  every i, frame in diagram.frames {
    edge = edge_of(frame)
    (every box in diagram.boxes { clears_top_and_bottom(area.of_box(box), edge, clearance) })
      and (every track in diagram.tracks {
        clears_top_and_bottom(area.of_track(track), edge, clearance)
      })
      and every j, other in diagram.frames {
        i == j
          or (clears_top_and_bottom(top_of(edge_of(other)), edge, clearance)
            and clears_top_and_bottom(bottom_of(edge_of(other)), edge, clearance)
            and clears_top_and_bottom(left_of(edge_of(other)), edge, clearance)
            and clears_top_and_bottom(right_of(edge_of(other)), edge, clearance))
      }
  }
}

// Every frame is inside the diagram's width and height.
pub spec fn are_in_bounds<T: Owned>(diagram: Diagram<T>) -> Bool {
  bounds = Area { left: 0, top: 0, right: diagram.width, bottom: diagram.height }
  every frame in diagram.frames { is_within(edge_of(frame), bounds) }
}
