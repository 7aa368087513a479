// Which ends a block's strokes join. None of this is compiled.

import ./strokes { Stroke }
import ../block { Child }
import ../rules/ends { Pose, Spot }

// A row and a stack of rows both take their children in turn.
pub type Kind = in_turn | branched | bypassed | looped

pub spec data Wiring { kind: Kind, strokes: List<Stroke>, arcs: Int }

pub spec fn rightward(x: Int, y: Int) -> Pose { Pose { at: Spot { x, y }, heading: :right } }
pub spec fn entry() -> Pose { rightward(0, 0) }

pub spec fn is_wired<T: Owned>(wiring: Wiring, children: [Child<T>], exit: Pose) -> Bool {
  opaque
  match wiring.kind {
    :in_turn => is_in_turn(wiring.strokes, children, exit)
    :branched => children.size >= 2 and is_branched(wiring.strokes, children, exit)
    :bypassed => is_bypassed(wiring.strokes, children, exit)
    :looped => is_looped(wiring.strokes, children, exit)
  }
}

spec fn joins(stroke: Stroke, from: Pose, to: Pose) -> Bool {
  stroke.from == from and stroke.to == to
}

// A stroke leads to each child, and one leads on from the last.
pub spec fn is_in_turn<T: Owned>(strokes: [Stroke], children: [Child<T>], exit: Pose) -> Bool {
  strokes.size == children.size + 1
    and strokes[0].from == entry()
    and strokes[children.size].to == exit
    and every i, child in children {
      strokes[i].to == child.end(:start) and strokes[i + 1].from == child.end(:finish)
    }
}

// The first two strokes start the tracks on each side, and the next two are the main line. Each
// later child has four: down the left side, across to it, away from it, and up the right side.
pub spec fn is_branched<T: Owned>(strokes: [Stroke], children: [Child<T>], exit: Pose) -> Bool {
  strokes.size == max(4 * children.size, 2)
    and strokes[0].from == entry()
    and strokes[1].to == exit
    and (children.is_empty()
      or (joins(strokes[2], entry(), children[0].end(:start))
        and joins(strokes[3], children[0].end(:finish), exit)))
    and every i in 1..children.size {
      strokes[4 * i].from == fork(strokes, i - 1)
        and joins(strokes[4 * i + 1], fork(strokes, i), children[i].end(:start))
        and strokes[4 * i + 2].from == children[i].end(:finish)
        and strokes[4 * i + 2].to == join(strokes, i)
        and strokes[4 * i + 3].to == join(strokes, i - 1)
    }
}

// How far down the left side's track has come at a child, and the same for the right side's.
pub spec fn fork(strokes: [Stroke], index: Int) -> Pose {
  if strokes.get(4 * index) is some(stroke) { stroke.to } else { entry() }
}

pub spec fn join(strokes: [Stroke], index: Int) -> Pose {
  if strokes.get(if index == 0 { 1 } else { 4 * index + 3 }) is some(stroke) {
    stroke.from
  } else {
    entry()
  }
}

pub spec fn is_bypassed<T: Owned>(strokes: [Stroke], children: [Child<T>], exit: Pose) -> Bool {
  strokes.size == 3
    and children.size == 1
    and joins(strokes[0], entry(), children[0].end(:start))
    and joins(strokes[1], children[0].end(:finish), exit)
    and joins(strokes[2], entry(), exit)
}

// The way back leaves where the third stroke ends, and comes back in where the first one ends.
pub spec fn is_looped<T: Owned>(strokes: [Stroke], children: [Child<T>], exit: Pose) -> Bool {
  strokes.size == 6
    and children.size == 2
    and strokes[0].from == entry()
    and joins(strokes[1], strokes[0].to, children[0].end(:start))
    and strokes[2].from == children[0].end(:finish)
    and joins(strokes[3], strokes[2].to, exit)
    and joins(strokes[4], strokes[2].to, children[1].end(:start))
    and joins(strokes[5], children[1].end(:finish), strokes[0].to)
}
