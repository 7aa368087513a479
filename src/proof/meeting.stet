// Proves that every end in a block meets another. None of this is compiled.

import ./placing { pose_inside }
import ./wiring { entry }
import ../block { Block }
import ../rules/ends { Pose, Side }

// A track or a box starts or finishes here, in the block or in one that's inside it.
pub spec fn has_end<T: Owned>(block: Block<T>, side: Side, end: Pose) -> Bool {
  if block.is_step() {
    return end == (if side == :start { entry() } else { block.exit_pose() })
  }

  ends.on_tracks(block.tracks, side, end)
    or any child in block.children { has_end(child.block, side, pose_inside(end, child.position)) }
}

pub spec fn is_reached<T: Owned>(block: Block<T>, end: Pose) -> Bool {
  opaque
  end == entry() or has_end(block, :finish, end)
}

pub spec fn goes_on<T: Owned>(block: Block<T>, end: Pose) -> Bool {
  opaque
  end == block.exit_pose() or has_end(block, :start, end)
}

pub spec fn all_meet<T: Owned>(block: Block<T>) -> Bool {
  every end: Pose { is_reached(block, end) == goes_on(block, end) }
}

spec fn is_met<T: Owned>(block: Block<T>, end: Pose) -> Bool {
  is_reached(block, end) and goes_on(block, end)
}

// This is true of a stroke or a child. One that draws nothing starts where it finishes.
spec fn spans<T: Owned>(block: Block<T>, from: Pose, to: Pose) -> Bool {
  (if is_reached(block, from) { is_reached(block, to) })
    and if goes_on(block, to) { goes_on(block, from) }
}

spec fn all_span<T: Owned>(block: Block<T>) -> Bool {
  (every stroke in block.wiring.strokes { spans(block, stroke.from, stroke.to) })
    and every child in block.children { spans(block, child.end(:start), child.end(:finish)) }
}

// The ends of the block, of its strokes and of its children all meet something.
spec fn joints_meet<T: Owned>(block: Block<T>) -> Bool {
  is_met(block, entry())
    and is_met(block, block.exit_pose())
    and (every stroke in block.wiring.strokes {
      is_met(block, stroke.from) and is_met(block, stroke.to)
    })
    and every child in block.children {
      is_met(block, child.end(:start)) and is_met(block, child.end(:finish))
    }
}

pub proof fn ends_meet<T: Owned>(block: Block<T>) {
  claim all_meet(block)

  if not block.is_step() {
    prove every child in block.children { all_meet(child.block) } by { ends_meet(child.block) }

    prove every i, child in block.children {
      spans(block, child.end(:start), child.end(:finish))
    } by {
      child_spans(block, i)
    }

    match block.wiring.kind {
      :in_turn => joints_meet_in_turn(block)
      :branched => joints_meet_branched(block)
      :bypassed | :looped => joints_meet_otherwise(block)
    }

    prove every end: Pose { is_reached(block, end) == goes_on(block, end) } by {
      end_meets(block, end)
    }
  }
}

proof fn child_spans<T: Owned>(block: Block<T>, index: Int) {
  require 0 <= index < block.children.size

  spec child = block.children[index]

  require all_meet(child.block)

  claim spans(block, child.end(:start), child.end(:finish))

  prove pose_inside(child.end(:start), child.position) == entry()
  prove pose_inside(child.end(:finish), child.position) == child.block.exit_pose()
}

proof fn joints_meet_in_turn<T: Owned>(block: Block<T>) {
  require not block.is_step() and block.wiring.kind == :in_turn and all_span(block)
  claim joints_meet(block)

  laid = block.wiring.strokes
  prove every i, stroke in laid { is_met(block, stroke.from) and is_met(block, stroke.to) } by {
    goes_on_in_turn(block, i)
  }
}

proof fn goes_on_in_turn<T: Owned>(block: Block<T>, index: Int) {
  spec laid = block.wiring.strokes

  require wiring.is_in_turn(laid, block.children, block.exit_pose()) and all_span(block)
  require 0 <= index < laid.size

  claim goes_on(block, laid[index].to)

  decreases laid.size - index

  if index < block.children.size { goes_on_in_turn(block, index + 1) }
}

// The four strokes that are listed for one child of a choice meet something, and so does the child.
spec fn alternative_meets<T: Owned>(block: Block<T>, index: Int) -> Bool {
  laid = block.wiring.strokes
  0 <= index < block.children.size
    and 4 * index + 3 < laid.size
    and is_met(block, block.children[index].end(:start))
    and is_met(block, block.children[index].end(:finish))
    and every i in 4 * index..4 * index + 4 {
      is_met(block, laid[i].from) and is_met(block, laid[i].to)
    }
}

proof fn joints_meet_branched<T: Owned>(block: Block<T>) {
  require not block.is_step() and block.wiring.kind == :branched and all_span(block)
  claim joints_meet(block)

  laid = block.wiring.strokes
  prove every i, stroke in laid { is_met(block, stroke.from) and is_met(block, stroke.to) } by {
    branch_meets(block, i / 4)
  }
}

proof fn branch_meets<T: Owned>(block: Block<T>, index: Int) {
  spec laid = block.wiring.strokes

  require block.children.size >= 2 and wiring.is_branched(laid, block.children, block.exit_pose())
  require all_span(block) and 0 <= index < block.children.size

  claim alternative_meets(block, index)

  // The first child's strokes include the tops of the two sides, which lead to the second child.
  later = max(index, 1)
  sides_lead_on(block, later - 1)
  sides_lead_on(block, later)
  prove is_reached(block, block.children[later].end(:start))
    and goes_on(block, block.children[later].end(:finish))
  prove is_met(block, laid[4 * later + 1].from) and is_met(block, laid[4 * later + 1].to)
  prove is_met(block, laid[4 * later + 2].from) and is_met(block, laid[4 * later + 2].to)
  prove is_met(block, laid[4 * later].from) and is_met(block, laid[4 * later].to)
  if index == 0 {
    prove is_reached(block, entry()) and goes_on(block, block.exit_pose())
  }
}

proof fn sides_lead_on<T: Owned>(block: Block<T>, index: Int) {
  spec laid = block.wiring.strokes

  require wiring.is_branched(laid, block.children, block.exit_pose())
  require all_span(block) and 0 <= index < block.children.size

  claim is_reached(block, wiring.fork(laid, index)) and goes_on(block, wiring.join(laid, index))

  if index > 0 { sides_lead_on(block, index - 1) }
}

proof fn joints_meet_otherwise<T: Owned>(block: Block<T>) {
  require not block.is_step() and block.wiring.kind is :bypassed | :looped and all_span(block)
  claim joints_meet(block)

  prove is_reached(block, entry()) and goes_on(block, block.exit_pose())
}

// Any other end is partway along a stroke, or inside a child.
proof fn end_meets<T: Owned>(block: Block<T>, end: Pose) {
  require not block.is_step() and joints_meet(block)
  require every child in block.children { all_meet(child.block) }
  claim is_reached(block, end) == goes_on(block, end)

  prove every i, track in block.tracks {
    is_met(block, ends.of_track(track, :start)) and is_met(block, ends.of_track(track, :finish))
  } by {
    track_meets(block, i)
  }

  prove every child in block.children {
    if has_end(child.block, :start, pose_inside(end, child.position))
        or has_end(child.block, :finish, pose_inside(end, child.position)) {
      is_met(block, end)
    }
  } by {
    inner = pose_inside(end, child.position)
    prove is_met(child.block, inner)
  }
}

proof fn track_meets<T: Owned>(block: Block<T>, index: Int) {
  require not block.is_step() and 0 <= index < block.tracks.size
  require every stroke in block.wiring.strokes {
    is_met(block, stroke.from) and is_met(block, stroke.to)
  }

  spec (start, finish) =
    (ends.of_track(block.tracks[index], :start), ends.of_track(block.tracks[index], :finish))
  claim is_met(block, start) and is_met(block, finish)
}
