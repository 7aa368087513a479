// The moves that a block has, in its own coordinates. None of this is compiled.

import ./placing { spot_inside }
import ../block { Block }
import ../geometry { Diagram }
import ../position { Position }
import ../rules/ends { Spot }
import ../rules/routes { Move, Progress }

pub spec fn inside(progress: Progress, position: Position) -> Progress {
  Progress { at: spot_inside(progress.at, position), passed: progress.passed }
}

pub spec fn move_inside<T: Owned>(move: Move<T>, position: Position) -> Move<T> {
  Move { word: move.word, from: inside(move.from, position), to: inside(move.to, position) }
}

pub spec fn origin() -> Spot { Spot { x: 0, y: 0 } }

pub spec fn has_move<T: Owned>(block: Block<T>, move: Move<T>) -> Bool {
  if block.step is some(step) {
    return move.from.at == origin()
      and move.to.at == block.exit_pose().at
      and move.reads(step.value)
  }

  routes.follows_track(move, block.tracks)
    or any child in block.children { has_move(child.block, move_inside(move, child.position)) }
}

// The diagram has just the block's moves, and the same entry and exit.
pub spec fn is_drawing_of<T: Owned>(diagram: Diagram<T>, block: Block<T>) -> Bool {
  position = Position { origin: diagram.entry }
  spot_inside(ends.spot(diagram.exit), position) == block.exit_pose().at and every move: Move<T> {
    routes.is_move(diagram, move) == has_move(block, move_inside(move, position))
  }
}
