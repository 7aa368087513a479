// Why each frame keeps clear, and has just its own group's boxes in it, as blocks are drawn one
// after another. None of this is compiled.

import ./drawing { area_of }
import ./placing { placed_area }
import ../draw { Placed }
import ../geometry { Diagram, GroupFrame, StepBox }
import ../rules/area { Area, are_apart, is_within, of_box }
import ../rules/frames { edge_of, inside_of }
import ../rules/groups { Grouped, boxes_in }
import ../rules/steps { SizedStep }

pub spec fn have_sizes<T: Owned>(boxes: [StepBox<T>]) -> Bool {
  every box in boxes { box.width > 0 and box.height > 0 }
}

// Whatever is drawn in the area will respect the frames so far.
pub spec fn leave_free<T: Owned>(drawn: [GroupFrame<T>], a: Area, clearance: Int) -> Bool {
  every frame in drawn { frames.respects(a, frame, clearance) }
}

// The only change is that frames have been added inside the area.
pub spec fn grew_within<T: Owned>(
  before: [GroupFrame<T>],
  after: [GroupFrame<T>],
  a: Area,
) -> Bool {
  after.size >= before.size and every i, frame in after {
    if i < before.size { identical(frame, before[i]) } else { is_within(edge_of(frame), a) }
  }
}

// The steps of those waiting blocks that are inside the frame.
spec fn steps_to_come<T: Owned>(
  frame: GroupFrame<T>,
  waiting: [Placed<T>],
  clearance: Int,
) -> [SizedStep<T>] {
  waiting
    .filter(each => is_within(area_of(each), inside_of(frame, clearance)))
    .flat_map(each => each.block.steps())
}

spec fn final_group<T: Owned>(
  frame: GroupFrame<T>,
  boxes: [StepBox<T>],
  waiting: [Placed<T>],
  clearance: Int,
) -> Grouped<T> {
  opaque
  so_far = groups.of_frame(frame, boxes)
  Grouped { ..so_far, steps: so_far.steps + steps_to_come(frame, waiting, clearance) }
}

// The groups that the frames so far will show, once the waiting blocks have been drawn.
pub spec fn when_drawn<T: Owned>(
  diagram: Diagram<T>,
  waiting: [Placed<T>],
  clearance: Int,
) -> [Grouped<T>] {
  opaque
  diagram.frames.map(frame => final_group(frame, diagram.boxes, waiting, clearance))
}

// The block's own box or frame has been drawn, if it has one, and no other.
pub spec fn is_added<T: Owned>(before: Diagram<T>, placed: Placed<T>, after: Diagram<T>) -> Bool {
  block = placed.block
  (if block.is_step() {
    after.boxes.last() is some(box)
      and identical(after.boxes, before.boxes + [box])
      and of_box(box) == area_of(placed)
      and identical(steps.of_boxes([box]), block.steps())
  } else {
    identical(after.boxes, before.boxes)
  })
    and if block.frame is none {
      identical(after.frames, before.frames)
    } else {
      after.frames.last() is some(frame)
        and identical(after.frames, before.frames + [frame])
        and edge_of(frame) == area_of(placed)
        and identical(
          [
            Grouped {
              value: frame.value,
              caption: groups.of_place(frame.caption),
              steps: block.steps(),
            },
          ],
          block.own_group(),
        )
        and every child in block.children {
          is_within(
            placed_area(child.area(), placed.position),
            inside_of(frame, block.style.clearance),
          )
        }
    }
}

// Drawing the next block changes no frame's group, and its own frame gets its own group.
pub proof fn stays_the_same<T: Owned>(
  before: Diagram<T>,
  next: Placed<T>,
  rest: [Placed<T>],
  after: Diagram<T>,
  inner: [Placed<T>],
  clearance: Int,
) {
  require clearance == next.block.style.clearance and is_added(before, next, after)
  require have_sizes(after.boxes) and frames.are_clear(after, clearance)
  require drawing.is_free(before, next)
  require every each in rest { are_apart(area_of(next), area_of(each), clearance) }
  require inner.size == next.block.children.size and every i, each in inner {
    area_of(each) == placed_area(next.block.children[i].area(), next.position)
      and is_within(area_of(each), area_of(next))
  }

  require identical(
    inner.flat_map(each => each.block.steps()),
    next.block.children.flat_map(child => child.block.steps()),
  )
  claim identical(
    when_drawn(after, inner + rest, clearance),
    when_drawn(before, [next] + rest, clearance) + next.block.own_group(),
  )

  added = after.boxes[before.boxes.size..]
  prove identical(after.boxes, before.boxes + added)
  prove identical(
    next.block.steps(),
    steps.of_boxes(added) + inner.flat_map(each => each.block.steps()),
  )
  prove every frame in before.frames {
    identical(
      final_group(frame, after.boxes, inner + rest, clearance),
      final_group(frame, before.boxes, [next] + rest, clearance),
    )
  } by {
    is_all_in_or_all_out(frame, next, added, inner, clearance)
  }

  if next.block.frame is not none and after.frames.last() is some(frame) {
    prove boxes_in(frame, after.boxes).is_empty()
    prove steps_to_come(frame, rest, clearance).is_empty()
    prove identical(steps_to_come(frame, inner, clearance), next.block.steps())
    prove identical(
      [final_group(frame, after.boxes, inner + rest, clearance)],
      next.block.own_group(),
    )
  }
}

proof fn is_all_in_or_all_out<T: Owned>(
  frame: GroupFrame<T>,
  next: Placed<T>,
  added: [StepBox<T>],
  inner: [Placed<T>],
  clearance: Int,
) {
  require clearance > 0 and frames.is_well_formed(frame, clearance)
  require frames.respects(area_of(next), frame, clearance) and have_sizes(added)
  require every box in added { of_box(box) == area_of(next) }
  require every each in inner { is_within(area_of(each), area_of(next)) }
  require identical(
    next.block.steps(),
    steps.of_boxes(added) + inner.flat_map(each => each.block.steps()),
  )
  claim identical(
    steps_to_come(frame, [next], clearance),
    steps.of_boxes(boxes_in(frame, added)) + steps_to_come(frame, inner, clearance),
  )

  inside = inside_of(frame, clearance)
  if is_within(area_of(next), inside) {
    prove identical(boxes_in(frame, added), added)
    prove identical(inner.filter(each => is_within(area_of(each), inside)), inner)
  } else {
    // The block is clear of the frame, so its box and its children are too.
    prove boxes_in(frame, added).is_empty()
    prove inner.filter(each => is_within(area_of(each), inside)).is_empty()
  }
}

// If everything respects each frame, then it keeps clear of the captions and the edges.
pub proof fn keep_the_clearance<T: Owned>(diagram: Diagram<T>, clearance: Int) {
  require clearance > 0 and frames.are_clear(diagram, clearance)
  claim frames.have_clear_captions(diagram, clearance)
  claim frames.have_clear_edges(diagram, clearance)
}
