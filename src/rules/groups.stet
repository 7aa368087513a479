// The groups of a tree and of a diagram, in order. None of this is compiled.

import ./area
import ./frames
import ./steps { SizedStep }
import ../geometry { GroupFrame, Rectangle, StepBox }
import ../tree { Caption, Group, Part }

pub spec data Extent { width: Int, height: Int }

// What a group and its frame have in common: the value, the caption's size and the steps inside.
pub spec data Grouped<T: Owned> { value: T, caption: Extent?, steps: List<SizedStep<T>> }

pub spec fn of_caption(caption: Caption?) -> Extent? {
  if caption is some(own) { Extent { width: own.width, height: own.height } } else { none }
}

pub spec fn of_place(caption: Rectangle?) -> Extent? {
  if caption is some(own) { Extent { width: own.width, height: own.height } } else { none }
}

pub spec fn of_group<T: Owned>(group: Group<T>, inside: [SizedStep<T>]) -> Grouped<T> {
  Grouped { value: group.value, caption: of_caption(group.caption), steps: inside }
}

// An outer group comes before those inside it.
pub spec fn of_part<T: Owned>(part: Part<T>) -> [Grouped<T>] {
  match part {
    :step(_) => []
    :sequence(parts) => parts.flat_map(each => of_part(each))
    :choice(alternatives) => alternatives.flat_map(each => of_part(each))
    :optional(body) => of_part(body)
    :repeat(body, separator) => of_part(body) + of_part(separator)
    :group(group, body) => [of_group(group, steps.of_part(body))] + of_part(body)
  }
}

pub spec fn of_parts<T: Owned>(parts: [Part<T>]) -> [Grouped<T>] {
  parts.flat_map(each => of_part(each))
}

pub spec fn boxes_in<T: Owned>(frame: GroupFrame<T>, boxes: [StepBox<T>]) -> [StepBox<T>] {
  boxes.filter(box => area.is_within(area.of_box(box), frames.edge_of(frame)))
}

// A frame's steps are found from the coordinates alone.
pub spec fn of_frame<T: Owned>(frame: GroupFrame<T>, boxes: [StepBox<T>]) -> Grouped<T> {
  Grouped {
    value: frame.value,
    caption: of_place(frame.caption),
    steps: steps.of_boxes(boxes_in(frame, boxes)),
  }
}

pub spec fn of_frames<T: Owned>(drawn: [GroupFrame<T>], boxes: [StepBox<T>]) -> [Grouped<T>] {
  opaque
  drawn.map(frame => of_frame(frame, boxes))
}
