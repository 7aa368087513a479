// What it means for frames and captions to keep clear of everything else. None of this is compiled.

import ./area { Area, are_apart, is_within }
import ../geometry { Diagram, GroupFrame, Rectangle, Track }

pub spec fn of_rectangle(a: Rectangle) -> Area {
  Area { left: a.x, top: a.y, right: a.x + a.width, bottom: a.y + a.height }
}

pub spec fn edge_of<T: Owned>(frame: GroupFrame<T>) -> Area { of_rectangle(frame.rectangle) }

// What a frame leaves for its part: all that's a clearance inside its edge, and below its caption.
pub spec fn inside_of<T: Owned>(frame: GroupFrame<T>, clearance: Int) -> Area {
  edge = edge_of(frame)
  above = if frame.caption is some(caption) { of_rectangle(caption).bottom } else { edge.top }
  Area {
    left: edge.left + clearance,
    top: above + clearance,
    right: edge.right - clearance,
    bottom: edge.bottom - clearance,
  }
}

// The frame has room for a part. Any caption is a clearance from the top and left edges, and at
// least that from the right.
pub spec fn is_well_formed<T: Owned>(frame: GroupFrame<T>, clearance: Int) -> Bool {
  (edge, inside) = (edge_of(frame), inside_of(frame, clearance))
  inside.left <= inside.right
    and inside.top <= inside.bottom
    and if frame.caption is some(caption) {
      caption.x == inside.left
        and caption.y == edge.top + clearance
        and 0 < caption.width <= inside.right - inside.left
        and 0 < caption.height
    } else {
      true
    }
}

// The area is outside the frame and clear of it, or in the space for its part.
pub spec fn respects<T: Owned>(a: Area, frame: GroupFrame<T>, clearance: Int) -> Bool {
  are_apart(a, edge_of(frame), clearance) or is_within(a, inside_of(frame, clearance))
}

// The area is a level line, which may run out from the space for a part as far as the frame's
// sides.
pub spec fn is_way_through(a: Area, inside: Area, clearance: Int) -> Bool {
  a.top == a.bottom and is_within(a, Area {
    ..inside,
    left: inside.left - clearance,
    right: inside.right + clearance,
  })
}

pub spec fn admits<T: Owned>(frame: GroupFrame<T>, track: Track, clearance: Int) -> Bool {
  respects(area.of_track(track), frame, clearance)
    or is_way_through(area.of_track(track), inside_of(frame, clearance), clearance)
}

// Every box, track and later frame respects each frame, apart from the level tracks through it.
pub spec fn are_clear<T: Owned>(diagram: Diagram<T>, clearance: Int) -> Bool {
  opaque
  every i, frame in diagram.frames {
    is_well_formed(frame, clearance)
      and (every box in diagram.boxes { respects(area.of_box(box), frame, clearance) })
      and (every track in diagram.tracks { admits(frame, track, clearance) })
      and every j in i + 1..diagram.frames.size {
        respects(edge_of(diagram.frames[j]), frame, clearance)
      }
  }
}

// Every frame is inside the diagram's width and height.
pub spec fn are_in_bounds<T: Owned>(diagram: Diagram<T>) -> Bool {
  bounds = Area { left: 0, top: 0, right: diagram.width, bottom: diagram.height }
  every frame in diagram.frames { is_within(edge_of(frame), bounds) }
}

// Whatever is drawn in the area will respect the frames so far.
pub spec fn leave_free<T: Owned>(frames: [GroupFrame<T>], a: Area, clearance: Int) -> Bool {
  every frame in frames { respects(a, frame, clearance) }
}

// The only change is that frames have been added inside the area.
pub spec fn grew_within<T: Owned>(
  before: [GroupFrame<T>],
  after: [GroupFrame<T>],
  a: Area,
) -> Bool {
  after.size >= before.size and every i, frame in after {
    if i < before.size { identical(frame, before[i]) } else { is_within(edge_of(frame), a) }
  }
}
