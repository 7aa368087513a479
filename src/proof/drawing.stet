// What holds of a diagram while some blocks are still waiting to be drawn. They're listed here in
// the order that they'll be drawn. None of this is compiled.

import ./framing
import ./meaning
import ./meeting
import ./moves { move_inside }
import ./placing { placed_area, pose_inside, spot_inside }
import ../block { Child }
import ../draw { Placed }
import ../geometry { Diagram }
import ../rules/area { Area, are_apart, is_within }
import ../rules/ends { Pose, Side }
import ../rules/fit
import ../rules/frames
import ../rules/routes { Move, follows_track, is_move }
import ../rules/shape
import ../rules/steps
import ../tree { Style }

pub spec fn area_of<T: Owned>(placed: Placed<T>) -> Area {
  placed_area(placed.block.area(), placed.position)
}

spec fn has_end<T: Owned>(placed: Placed<T>, side: Side, end: Pose) -> Bool {
  meeting.has_end(placed.block, side, pose_inside(end, placed.position))
}

spec fn has_move<T: Owned>(placed: Placed<T>, move: Move<T>) -> Bool {
  moves.has_move(placed.block, move_inside(move, placed.position))
}

// This shows that the drawing ends.
pub spec fn blocks_in<T: Owned>(waiting: [Placed<T>]) -> Int {
  waiting.sum(each => meaning.node_count(each.block))
}

pub spec fn is_child<T: Owned>(placed: Placed<T>, parent: Placed<T>, child: Child<T>) -> Bool {
  identical(placed.block, child.block)
    and spot_inside(ends.spot(placed.position.origin), parent.position)
      == ends.spot(child.position.origin)
    and placed.position.is_mirrored == (parent.position.is_mirrored != child.position.is_mirrored)
}

pub spec fn are_children<T: Owned>(inner: [Placed<T>], parent: Placed<T>) -> Bool {
  inner.size == parent.block.children.size
    and every i, each in inner { is_child(each, parent, parent.block.children[i]) }
}

pub spec fn is_well_drawn<T: Owned>(diagram: Diagram<T>, style: Style) -> Bool {
  area.has_clear_boxes(diagram, style.clearance)
    and area.are_all_spaced(diagram.tracks, style.clearance)
    and shape.are_true(diagram.tracks, style.radius)
    and framing.have_sizes(diagram.boxes)
    and every box in diagram.boxes { box.heading is :left | :right }
}

pub spec fn is_sound<T: Owned>(diagram: Diagram<T>, style: Style) -> Bool {
  is_well_drawn(diagram, style)
    and frames.are_clear(diagram, style.clearance)
    and area.is_in_bounds(diagram)
    and frames.are_in_bounds(diagram)
}

// Nothing has been drawn in the area, or within the clearance above or below it.
spec fn is_vacant<T: Owned>(a: Area, diagram: Diagram<T>, clearance: Int) -> Bool {
  (every box in diagram.boxes { are_apart(area.of_box(box), a, clearance) })
    and every track in diagram.tracks { are_apart(area.of_track(track), a, clearance) }
}

// The block's place is in bounds, and nothing that has been drawn is in its way.
pub spec fn is_free<T: Owned>(diagram: Diagram<T>, placed: Placed<T>) -> Bool {
  (own, clearance) = (area_of(placed), placed.block.style.clearance)
  is_within(own, Area { left: 0, top: 0, right: diagram.width, bottom: diagram.height })
    and is_vacant(own, diagram, clearance)
    and framing.leave_free(diagram.frames, own, clearance)
}

// Each waiting block has a free place of its own.
pub spec fn has_room<T: Owned>(diagram: Diagram<T>, waiting: [Placed<T>], style: Style) -> Bool {
  is_sound(diagram, style)
    and (every each in waiting { each.block.style == style and is_free(diagram, each) })
    and every i in 0..waiting.size {
      every j in 0..i {
        are_apart(area_of(waiting[j]), area_of(waiting[i]), style.clearance)
      }
    }
}

// What has been drawn, and what's waiting, make up the whole.
pub spec fn adds_up<T: Owned>(diagram: Diagram<T>, waiting: [Placed<T>], whole: Placed<T>) -> Bool {
  identical(
    steps.of_boxes(diagram.boxes) + waiting.flat_map(each => each.block.steps()),
    whole.block.steps(),
  )
    and identical(
      framing.when_drawn(diagram, waiting, whole.block.style.clearance)
        + waiting.flat_map(each => each.block.groups()),
      whole.block.groups(),
    )
    and fit.arcs_in(diagram.tracks) + waiting.sum(each => each.block.arcs()) == whole.block.arcs()
    and (every side: Side, end: Pose {
      has_end(whole, side, end)
        == (ends.on_diagram(diagram, side, end) or any each in waiting { has_end(each, side, end) })
    })
    and every move: Move<T> {
      has_move(whole, move)
        == (is_move(diagram, move) or any each in waiting { has_move(each, move) })
    }
}

// The only change is that boxes and tracks have been added inside the area.
spec fn grew_within<T: Owned>(before: Diagram<T>, after: Diagram<T>, a: Area) -> Bool {
  after.width == before.width
    and after.height == before.height
    and after.boxes.size >= before.boxes.size
    and after.tracks.size >= before.tracks.size
    and (every i, box in after.boxes {
      if i < before.boxes.size {
        area.of_box(box) == area.of_box(before.boxes[i])
      } else {
        is_within(area.of_box(box), a)
      }
    })
    and every i, track in after.tracks {
      if i < before.tracks.size {
        track == before.tracks[i]
      } else {
        is_within(area.of_track(track), a)
      }
    }
}

// The only change is that the block's own box, frame and tracks have been drawn.
pub spec fn is_added<T: Owned>(before: Diagram<T>, placed: Placed<T>, after: Diagram<T>) -> Bool {
  (block, position, own) = (placed.block, placed.position, area_of(placed))
  grew_within(before, after, own)
    and framing.grew_within(before.frames, after.frames, own)
    and framing.is_added(before, placed, after)
    and (every child in block.children {
      is_vacant(placed_area(child.area(), position), after, block.style.clearance)
        and framing.leave_free(
          after.frames,
          placed_area(child.area(), position),
          block.style.clearance,
        )
    })
    and fit.arcs_in(after.tracks) == fit.arcs_in(before.tracks) + block.wiring.arcs
    and (every side: Side, end: Pose {
      ends.on_diagram(after, side, end)
        == (ends.on_diagram(before, side, end)
          or ends.on_tracks(block.tracks, side, pose_inside(end, position))
          or (block.is_step() and has_end(placed, side, end)))
    })
    and every move: Move<T> {
      is_move(after, move)
        == (is_move(before, move)
          or follows_track(move_inside(move, position), block.tracks)
          or (block.is_step() and has_move(placed, move)))
    }
}

// The next block has been drawn, and its children are waiting in its place.
pub proof fn goes_on<T: Owned>(
  before: Diagram<T>,
  next: Placed<T>,
  rest: [Placed<T>],
  after: Diagram<T>,
  waiting: [Placed<T>],
  whole: Placed<T>,
) {
  spec style = whole.block.style
  spec count = next.block.children.size

  require has_room(before, [next] + rest, style) and adds_up(before, [next] + rest, whole)
  require is_added(before, next, after) and is_sound(after, style)
  require count <= waiting.size
    and are_children(waiting[..count], next)
    and identical(waiting[count..], rest)

  claim has_room(after, waiting, style)
  claim adds_up(after, waiting, whole)
  claim blocks_in(waiting) < blocks_in([next] + rest)

  inner = waiting[..count]
  children_have_places(inner, next)
  children_add_up(inner, next)
  keeps_room(before, next, rest, after, inner, style)
  framing.stays_the_same(before, next, rest, after, inner, style.clearance)
  still_adds_up(before, next, rest, after, inner, whole)
}

proof fn keeps_room<T: Owned>(
  before: Diagram<T>,
  next: Placed<T>,
  rest: [Placed<T>],
  after: Diagram<T>,
  inner: [Placed<T>],
  style: Style,
) {
  require has_room(before, [next] + rest, style) and are_children(inner, next)
  require is_added(before, next, after) and is_sound(after, style)
  claim has_room(after, inner + rest, style)

  children_have_places(inner, next)
  prove every each in rest { are_apart(area_of(next), area_of(each), style.clearance) }
  prove every each in rest { each.block.style == style and is_free(after, each) }
}

proof fn still_adds_up<T: Owned>(
  before: Diagram<T>,
  next: Placed<T>,
  rest: [Placed<T>],
  after: Diagram<T>,
  inner: [Placed<T>],
  whole: Placed<T>,
) {
  spec clearance = whole.block.style.clearance

  require adds_up(before, [next] + rest, whole) and are_children(inner, next)
  require is_added(before, next, after)
  require identical(
    framing.when_drawn(after, inner + rest, clearance),
    framing.when_drawn(before, [next] + rest, clearance) + next.block.own_group(),
  )

  claim adds_up(after, inner + rest, whole)

  children_add_up(inner, next)
}

proof fn children_have_places<T: Owned>(inner: [Placed<T>], parent: Placed<T>) {
  require are_children(inner, parent)
  claim every i, each in inner {
    area_of(each) == placed_area(parent.block.children[i].area(), parent.position)
      and is_within(area_of(each), area_of(parent))
      and each.block.style == parent.block.style
  }

  claim every i in 0..inner.size {
    every j in 0..i {
      are_apart(area_of(inner[j]), area_of(inner[i]), parent.block.style.clearance)
    }
  }
}

proof fn children_add_up<T: Owned>(inner: [Placed<T>], parent: Placed<T>) {
  spec children = parent.block.children

  require are_children(inner, parent)

  claim identical(
    inner.flat_map(each => each.block.steps()),
    children.flat_map(child => child.block.steps()),
  )
  claim identical(
    inner.flat_map(each => each.block.groups()),
    children.flat_map(child => child.block.groups()),
  )
  claim inner.sum(each => each.block.arcs()) == children.sum(child => child.block.arcs())
  claim blocks_in(inner) < meaning.node_count(parent.block)
  claim every side: Side, end: Pose {
    parent.block.is_step()
      or has_end(parent, side, end)
        == (ends.on_tracks(parent.block.tracks, side, pose_inside(end, parent.position))
          or any each in inner { has_end(each, side, end) })
  }

  claim every move: Move<T> {
    parent.block.is_step()
      or has_move(parent, move)
        == (follows_track(move_inside(move, parent.position), parent.block.tracks)
          or any each in inner { has_move(each, move) })
  }

  flat_map_same(inner, each => each.block.steps(), children, child => child.block.steps())
  flat_map_same(inner, each => each.block.groups(), children, child => child.block.groups())
  prove every i, child in children {
    every move: Move<T> {
      has_move(inner[i], move) == moves.has_move(
        child.block,
        move_inside(move_inside(move, parent.position), child.position),
      )
    }
  }
}
