// Why each frame has just its own group's boxes in it, as blocks are drawn one after another. None
// of this is compiled.

import ../geometry { Diagram, GroupFrame, StepBox }
import ../rules/area { Area, are_apart, is_within, of_box }
import ../rules/frames { edge_of }
import ../rules/groups { Grouped, boxes_in, of_frame, of_frames }
import ../rules/steps

// The groups that can be read from what has been drawn since `start`.
pub spec fn groups_since<T: Owned>(start: Diagram<T>, diagram: Diagram<T>) -> [Grouped<T>] {
  opaque
  if start.frames.size > diagram.frames.size or start.boxes.size > diagram.boxes.size { return [] }
  of_frames(diagram.frames[start.frames.size..], diagram.boxes[start.boxes.size..])
}

pub spec fn have_sizes<T: Owned>(boxes: [StepBox<T>]) -> Bool {
  every box in boxes { box.width > 0 and box.height > 0 }
}

// The frames that have been drawn since `start` are all clear of the area.
pub spec fn keep_off<T: Owned>(
  start: Diagram<T>,
  diagram: Diagram<T>,
  a: Area,
  clearance: Int,
) -> Bool {
  every i, frame in diagram.frames {
    i < start.frames.size or are_apart(edge_of(frame), a, clearance)
  }
}

// A block has been drawn in an area of its own, so its groups come after the others.
pub proof fn add_block<T: Owned>(
  start: Diagram<T>,
  before: Diagram<T>,
  after: Diagram<T>,
  a: Area,
  clearance: Int,
) {
  require start.frames.size <= before.frames.size and start.boxes.size <= before.boxes.size
  require clearance > 0
    and area.is_vacant(a, before, clearance)
    and keep_off(start, before, a, clearance)
  require area.grew_within(before, after, a) and frames.grew_within(before.frames, after.frames, a)
  require identical(after.boxes[..before.boxes.size], before.boxes) and have_sizes(after.boxes)
  claim identical(
    groups_since(start, after),
    groups_since(start, before) + groups_since(before, after),
  )

  (earlier, later) = (before.frames[start.frames.size..], after.frames[before.frames.size..])
  (first, rest) = (before.boxes[start.boxes.size..], after.boxes[before.boxes.size..])
  keep_to_their_own(earlier, first, later, rest)
}

spec fn is_outside_all<T: Owned>(boxes: [StepBox<T>], frame: GroupFrame<T>) -> Bool {
  every box in boxes { not is_within(of_box(box), edge_of(frame)) }
}

proof fn keep_to_their_own<T: Owned>(
  earlier: [GroupFrame<T>],
  first: [StepBox<T>],
  later: [GroupFrame<T>],
  rest: [StepBox<T>],
) {
  require every frame in earlier { is_outside_all(rest, frame) }
  require every frame in later { is_outside_all(first, frame) }
  claim identical(
    of_frames(earlier + later, first + rest),
    of_frames(earlier, first) + of_frames(later, rest),
  )

  // The later boxes add nothing to an earlier frame.
  prove every frame in earlier {
    identical(of_frame(frame, first + rest), of_frame(frame, first))
  }

  // Nor do the earlier boxes add to a later one.
  prove every frame in later {
    identical(of_frame(frame, first + rest), of_frame(frame, rest))
  }
}

// One frame was drawn first, and it's around all the boxes that followed.
pub proof fn add_outline<T: Owned>(start: Diagram<T>, outlined: Diagram<T>, after: Diagram<T>) {
  require outlined.frames.size == start.frames.size + 1 and outlined.boxes.size == start.boxes.size
  require outlined.frames.size <= after.frames.size and start.boxes.size <= after.boxes.size

  spec frame = after.frames[start.frames.size]
  spec boxes = after.boxes[start.boxes.size..]

  require every box in boxes { is_within(of_box(box), edge_of(frame)) }

  claim identical(
    groups_since(start, after),
    [
      Grouped {
        value: frame.value,
        caption: groups.of_place(frame.caption),
        steps: steps.of_boxes(boxes),
      },
    ] + groups_since(outlined, after),
  )
}
