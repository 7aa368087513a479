// Proves that every sequence that a block allows has a route on its drawing, by joining up routes
// along its strokes and through its children. None of this is compiled.

import ./meaning { allows }
import ./moves { has_move, inside, move_inside }
import ./strokes { Stroke, is_laid }
import ./wiring { entry }
import ../block { Block }
import ../geometry { Diagram }
import ../position { Position }
import ../rules/ends { Pose, Spot }
import ../rules/routes { Move, Progress, Route, Span, Word }

spec fn is_way<T: Owned>(
  block: Block<T>,
  word: Word<T>,
  route: Route,
  from: Progress,
  to: Progress,
) -> Bool {
  route.stops.size > 0
    and route.stops[0] == from
    and route.stops[route.stops.size - 1] == to
    and every i in 1..route.stops.size {
      has_move(block, Move { word, from: route.stops[i - 1], to: route.stops[i] })
    }
}

spec fn reaches<T: Owned>(block: Block<T>, word: Word<T>, from: Progress, to: Progress) -> Bool {
  opaque
  any route: Route { is_way(block, word, route, from, to) }
}

proof fn joins_up<T: Owned>(block: Block<T>, word: Word<T>, a: Progress, b: Progress, c: Progress) {
  about reaches(block, word, a, b), reaches(block, word, b, c)

  require reaches(block, word, a, b) and reaches(block, word, b, c)

  claim reaches(block, word, a, c)

  prove every first: Route, second: Route {
    if is_way(block, word, first, a, b) and is_way(block, word, second, b, c) {
      reaches(block, word, a, c)
    }
  } by {
    prove is_way(block, word, Route { stops: first.stops + second.stops[1..] }, a, c)
  }
}

spec fn at(end: Pose, passed: Int) -> Progress { Progress { at: end.at, passed } }

spec fn leads<T: Owned>(block: Block<T>, from: Pose, to: Pose, span: Span<T>) -> Bool {
  reaches(block, span.word, at(from, span.from), at(to, span.to))
}

spec fn is_traceable<T: Owned>(block: Block<T>) -> Bool {
  every span: Span<T> {
    if allows(block, span) { leads(block, entry(), block.exit_pose(), span) }
  }
}

pub proof fn allowed_is_traced<T: Owned>(diagram: Diagram<T>, block: Block<T>, word: Word<T>) {
  require moves.is_drawing_of(diagram, block)
  claim if allows(block, word.whole()) { routes.can_trace(diagram, word) }

  traces_all(block)
  position = Position { origin: diagram.entry }
  prove every route: Route {
    if is_way(block, word, route, at(entry(), 0), at(block.exit_pose(), word.values.size)) {
      routes.can_trace(diagram, word)
    }
  } by {
    stops = route.stops.map(stop => outside(stop, position))

    prove routes.is_route(diagram, word, Route { stops })
  }
}

spec fn outside(progress: Progress, position: Position) -> Progress {
  claim inside(result, position) == progress

  x = if position.is_mirrored { -progress.at.x } else { progress.at.x }
  Progress {
    at: Spot { x: position.origin.x + x, y: position.origin.y + progress.at.y },
    passed: progress.passed,
  }
}

proof fn traces_all<T: Owned>(block: Block<T>) {
  claim is_traceable(block)

  prove every child in block.children { is_traceable(child.block) } by { traces_all(child.block) }
  prove every span: Span<T> {
    if allows(block, span) { leads(block, entry(), block.exit_pose(), span) }
  } by {
    traces(block, span)
  }
}

spec fn has_traceable_children<T: Owned>(block: Block<T>) -> Bool {
  opaque
  every child in block.children { is_traceable(child.block) }
}

proof fn traces<T: Owned>(block: Block<T>, span: Span<T>) {
  require allows(block, span) and has_traceable_children(block)
  claim leads(block, entry(), block.exit_pose(), span)

  if block.is_step() {
    makes_move(block, Move {
      word: span.word,
      from: at(entry(), span.from),
      to: at(block.exit_pose(), span.to),
    })
  } else {
    match block.wiring.kind {
      :in_turn => traces_in_turn(block, block.children.size, span)
      :branched => {
        prove every i, child in block.children {
          if allows(child.block, span) { leads(block, entry(), block.exit_pose(), span) }
        } by {
          traces_branch(block, i, span)
        }
      }
      :bypassed => traces_bypassed(block, span)
      :looped => {
        along(block, 0, span.word, span.from)
        traces_passes(block, span)
        along(block, 3, span.word, span.to)
      }
    }
  }
}

proof fn makes_move<T: Owned>(block: Block<T>, move: Move<T>) {
  require has_move(block, move)
  claim reaches(block, move.word, move.from, move.to)

  prove is_way(block, move.word, Route { stops: [move.from, move.to] }, move.from, move.to)
}

// A stroke can be followed, and passes no steps.
proof fn along<T: Owned>(block: Block<T>, index: Int, word: Word<T>, passed: Int) {
  require not block.is_step() and 0 <= index < block.wiring.strokes.size

  spec stroke = block.wiring.strokes[index]
  claim reaches(block, word, at(stroke.from, passed), at(stroke.to, passed))

  along_stroke(block, stroke, word, passed)
}

proof fn along_stroke<T: Owned>(block: Block<T>, stroke: Stroke, word: Word<T>, passed: Int) {
  require not block.is_step() and is_laid(stroke, block.tracks)

  spec (from, to) = (at(stroke.from, passed), at(stroke.to, passed))
  claim reaches(block, word, from, to)

  decreases stroke.end

  if stroke.first == stroke.end {
    prove is_way(block, word, Route { stops: [from] }, from, to)
  } else {
    last = ends.of_track(block.tracks[stroke.end - 1], :start)
    along_stroke(block, Stroke { ..stroke, to: last, end: stroke.end - 1 }, word, passed)
    makes_move(block, Move { word, from: at(last, passed), to })
  }
}

// A route through a child is one in its block too.
proof fn through<T: Owned>(block: Block<T>, index: Int, span: Span<T>) {
  require 0 <= index < block.children.size and has_traceable_children(block)

  spec child = block.children[index]

  require allows(child.block, span)

  claim leads(block, child.end(:start), child.end(:finish), span)

  word = span.word
  prove every route: Route {
    if is_way(
      child.block,
      word,
      route,
      at(entry(), span.from),
      at(child.block.exit_pose(), span.to),
    ) {
      leads(block, child.end(:start), child.end(:finish), span)
    }
  } by {
    stops = route.stops.map(stop => outside(stop, child.position))

    // Each of the child's moves is one of the block's.
    prove every i in 1..stops.size {
      has_move(block, Move { word, from: stops[i - 1], to: stops[i] })
    } by {
      prove identical(
        move_inside(Move { word, from: stops[i - 1], to: stops[i] }, child.position),
        Move { word, from: route.stops[i - 1], to: route.stops[i] },
      )
    }

    prove is_way(
      block,
      word,
      Route { stops },
      at(child.end(:start), span.from),
      at(child.end(:finish), span.to),
    )
  }
}

// From the entry through `count` children, to the end of the stroke that leads on from them.
proof fn traces_in_turn<T: Owned>(block: Block<T>, count: Int, span: Span<T>) {
  require not block.is_step() and has_traceable_children(block)
  require wiring.is_in_turn(block.wiring.strokes, block.children, block.exit_pose())
  require 0 <= count <= block.children.size and meaning.allows_in_turn(block.children, count, span)
  claim leads(block, entry(), block.wiring.strokes[count].to, span)

  along(block, count, span.word, span.to)
  if count > 0 {
    prove every middle in span.from..=span.to {
      if meaning.allows_in_turn(block.children, count - 1, span.before(middle))
          and allows(block.children[count - 1].block, span.after(middle)) {
        leads(block, entry(), block.wiring.strokes[count].to, span)
      }
    } by {
      traces_in_turn(block, count - 1, span.before(middle))
      through(block, count - 1, span.after(middle))
    }
  }
}

proof fn traces_branch<T: Owned>(block: Block<T>, index: Int, span: Span<T>) {
  require not block.is_step() and has_traceable_children(block)
  require wiring.is_branched(block.wiring.strokes, block.children, block.exit_pose())
  require 0 <= index < block.children.size and allows(block.children[index].block, span)
  claim leads(block, entry(), block.exit_pose(), span)

  through(block, index, span)
  if index == 0 {
    along(block, 2, span.word, span.from)
    along(block, 3, span.word, span.to)
  } else {
    along_sides(block, index, span)
    along(block, 4 * index + 1, span.word, span.from)
    along(block, 4 * index + 2, span.word, span.to)
  }
}

// Down the left side before the span, and up the right side after it.
proof fn along_sides<T: Owned>(block: Block<T>, index: Int, span: Span<T>) {
  spec laid = block.wiring.strokes

  require not block.is_step() and wiring.is_branched(laid, block.children, block.exit_pose())
  require 0 <= index < block.children.size

  claim leads(block, entry(), wiring.fork(laid, index), span.before(span.from))
  claim leads(block, wiring.join(laid, index), block.exit_pose(), span.after(span.to))

  along(block, 4 * index, span.word, span.from)
  along(block, if index == 0 { 1 } else { 4 * index + 3 }, span.word, span.to)
  if index > 0 { along_sides(block, index - 1, span) }
}

proof fn traces_bypassed<T: Owned>(block: Block<T>, span: Span<T>) {
  require not block.is_step() and block.wiring.kind == :bypassed and has_traceable_children(block)
  require allows(block, span)
  claim leads(block, entry(), block.exit_pose(), span)

  if span.is_empty() {
    along(block, 2, span.word, span.from)
  } else {
    along(block, 0, span.word, span.from)
    through(block, 0, span)
    along(block, 1, span.word, span.to)
  }
}

// From where the way back comes in to where it leaves, going around as often as the span needs.
proof fn traces_passes<T: Owned>(block: Block<T>, span: Span<T>) {
  spec laid = block.wiring.strokes

  require not block.is_step() and block.wiring.kind == :looped and has_traceable_children(block)
  require wiring.is_looped(laid, block.children, block.exit_pose()) and allows(block, span)

  claim leads(block, laid[0].to, laid[2].to, span)

  decreases span.to - span.from

  (body, separator) = (block.children[0].block, block.children[1].block)
  along(block, 2, span.word, span.to)
  if allows(body, span) {
    along(block, 1, span.word, span.from)
    through(block, 0, span)
  } else {
    prove every passed in span.from..span.to, back in passed..=span.to {
      if allows(block, span.before(passed))
          and allows(separator, span.after(passed).before(back))
          and allows(body, span.after(back)) {
        leads(block, laid[0].to, laid[2].to, span)
      }
    } by {
      traces_passes(block, span.before(passed))

      along(block, 4, span.word, passed)

      // The way back goes through the separator.
      through(block, 1, span.after(passed).before(back))
      along(block, 5, span.word, back)
      along(block, 1, span.word, back)

      // Then the body is passed once more.
      through(block, 0, span.after(back))
    }
  }
}
