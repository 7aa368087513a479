// Lays tracks around blocks that already have their sizes. The tracks keep to a margin of one gap
// on each side, and to lanes above and below the blocks.

import ./block { Block, Child, Frame, blocks_of }
import ./geometry { Point, Rectangle }
import ./pen { Pen }
import ./position { Position }
import ./proof/around
import ./proof/stack
import ./proof/wiring
import ./rules/area { Area }
import ./rules/ends
import ./rules/groups
import ./tree { Group, Style }

// A bend lays an arc, and may lay a straight that leads to it.
const max_bend_tracks = 2

// There's a straight on each side of the body, and four bends. The first has no straight, since its
// arc starts at the entry.
const max_bypass_tracks = 2 + (4 * max_bend_tracks - 1)

// There are two straights on each side of the body, four bends, and a straight to the separator.
// The first bend has no straight, since its arc starts at the fork.
const max_loop_tracks = 4 + (4 * max_bend_tracks - 1) + 1

// Stacks two or more rows of a sequence, with a return curve from the end of each to the next.
//
//     ── a ── b ─╮
//     ╭──────────╯
//     ╰─ c ───────
pub fn fold<T: Owned>(take rows: List<Block<T>>, style: Style) -> Block<T> {
  proved require rows.size >= 2 and every row in rows { row.style == style }
  claim result.style == style and result.holds(rows) and result.wiring.kind == :in_turn
  claim result.wiring.arcs == 4 * (rows.size - 1) and result.frame is none
  claim every i, row in rows { result.width >= row.width + style.margins(i, rows.size) }
  claim any i, row in rows { result.width == row.width + style.margins(i, rows.size) }

  var width = 0
  for index, row in rows {
    invariant width >= 0 and (index > 0 or width == 0)
    invariant index == 0
      or any i in 0..index { width == rows[i].width + style.margins(i, rows.size) }
    invariant every i in 0..index { width >= rows[i].width + style.margins(i, rows.size) }

    width = max(width, row.width + style.margins(index, rows.size))
  }

  top = rows[0].top

  var pen = Pen.new(style.radius), children = List<Child<T>>()
  for index, row in take rows {
    invariant children.size == index and identical(blocks_of(children), (old rows)[..index])
    invariant pen.history.arcs == 4 * max(index - 1, 0)
    invariant wiring.is_in_turn(pen.strokes(), children, pen.pose())
    invariant if children.last() is some(above) {
      not above.position.is_mirrored
        and pen.at == above.exit()
        and above.exit().x + style.margin_after(index - 1, (old rows).size) <= width
        and above.entry().x >= 0
        and above.entry().y >= 0
        and stack.is_stack(children, pen.tracks, top, width, style)
    } else {
      pen.at == Point { x: 0, y: 0 } and pen.tracks.is_empty()
    }

    invariant pen.heading == :right and pen.radius == style.radius

    spec laid = pen.tracks
    var y = 0
    if children.last() is some(above) {
      lane = line_below(above.exit().y, above.bottom(), 0, style)
      y = line_below(lane, lane, row.top, style)
      pen.bend(width, above.exit().y, :clockwise)
      pen.bend(width, lane, :clockwise)
      pen.bend(0, lane, :counterclockwise)
      pen.bend(0, y, :counterclockwise)
    }

    child = Child {
      block: row,
      position: Position { origin: Point { x: style.margin_before(index), y } },
    }

    pen.run(child.entry())
    proof stack.add_row(children, child, laid, pen.tracks, top, width, style)
    pen.jump(child.exit(), :right)
    children.push(child)
  }

  last = children[children.size - 1]
  exit = Point { x: width, y: last.exit().y }
  bottom = last.bottom()
  spec laid = pen.tracks
  pen.run(exit)
  proof stack.finish(children, laid, pen.tracks, top, width, style)
  spec wired = pen.wiring(:in_turn)
  Block.of_children(exit, top, bottom, children, pen.finish(), style, proof_only(wired))
}

// Stacks two or more alternatives, with a track down the left side and one back up the right.
//
//     ─┬─ a ─┬─
//      ├─ b ─┤
//      ╰─ c ─╯
pub fn branch<T: Owned>(take alternatives: List<Block<T>>, style: Style) -> Block<T> {
  proved require alternatives.size >= 2
  proved require every block in alternatives { block.style == style }
  claim result.style == style and result.holds(alternatives) and result.wiring.kind == :branched
  claim result.wiring.arcs == 2 * alternatives.size and result.frame is none
  claim every block in alternatives { result.width >= block.width + style.width_for_tracks() }
  claim any block in alternatives { result.width == block.width + style.width_for_tracks() }

  radius = style.radius
  width = widest(alternatives) + style.width_for_tracks()
  exit = Point { x: width, y: alternatives[0].exit_y }
  top = alternatives[0].top

  var pen = Pen.new(radius), children = List<Child<T>>()
  pen.bend(radius, 0, :clockwise)
  pen.jump(Point { x: width - radius, y: exit.y + radius }, :up)
  pen.bend(width - radius, exit.y, :clockwise)

  // How far down each side's track has been laid.
  var fork = Point { x: radius, y: radius }, join = Point { x: width - radius, y: exit.y + radius }
  for index, block in take alternatives {
    invariant every child in children { child.block.style == style }
    invariant children.size == index and pen.radius == radius
    invariant identical(blocks_of(children), (old alternatives)[..index])
    invariant pen.history.arcs == 2 * max(index, 1)
    invariant wiring.is_branched(pen.strokes(), children, ends.pose(exit, :right))
    invariant wiring.fork(pen.strokes(), max(index - 1, 0)) == ends.pose(fork, :down)
    invariant wiring.join(pen.strokes(), max(index - 1, 0)) == ends.pose(join, :up)
    invariant fork.x == radius and join.x == width - radius
    invariant around.are_stacked(:branched, children, width, style)
    invariant every child in children { top <= child.top() }

    // The first two arcs are laid before the first alternative, and may reach below it.
    invariant every track in pen.tracks {
      span = area.of_track(track)
      around.bends_in_margin(track, width, style)
        and top <= span.top
        and span.bottom <= max(bottom_of(children), exit.y + radius)
        and if index == 0 {
          (area.level_of(track) == 0 and span.right <= radius)
            or (area.level_of(track) == exit.y and span.left >= width - radius)
        } else {
          around.is_side_track(track, width, style)
            or any child in children { around.serves(track, child) }
        }
    }

    invariant every child in children { child.bottom() <= bottom_of(children) }
    invariant if children.last() is some(above) {
      above.entry().y >= 0
        and exit.y <= above.exit().y
        and (index == 1 or exit.y + radius <= above.exit().y)
        and 0 <= fork.y <= above.entry().y + radius
        and 0 <= join.y <= above.exit().y + radius
    } else {
      fork.y == radius and join.y == exit.y + radius
    }

    y = if children.last() is some(above) {
      line_below(above.exit().y, above.bottom(), block.top, style)
    } else {
      0
    }

    child = centered(block, width, y)
    if children.is_empty() {
      pen.jump(Point { x: 0, y: 0 }, :right)
      pen.run(child.entry())
      pen.jump(child.exit(), :right)
      pen.run(exit)
    } else {
      pen.jump(fork, :down)
      fork.y = y - radius
      pen.run(fork)
      pen.mark_junction()
      pen.bend(fork.x, y, :counterclockwise)
      pen.run(child.entry())
      pen.jump(child.exit(), :right)
      pen.bend(join.x, child.exit().y, :counterclockwise)
      pen.mark_junction()
      pen.run(join)
      join.y = child.exit().y - radius
    }

    children.push(child)
  }

  bottom = children[children.size - 1].bottom()
  spec bounds = Area { left: 0, top, right: width, bottom }
  proof around.keeps_clear(:branched, children, pen.tracks, bounds, ends.spot(exit), style)
  spec wired = pen.wiring(:branched)
  Block.of_children(exit, top, bottom, children, pen.finish(), style, proof_only(wired))
}

// Lays a track over the top of the body.
//
//      ╭─────╮
//     ─┴─ a ─┴─
pub fn bypass<T: Owned>(take body: Block<T>, style: Style) -> Block<T> {
  proved require body.style == style
  claim result.style == style and result.holds([body]) and result.wiring.kind == :bypassed
  claim result.wiring.arcs == 4 and result.frame is none
  claim result.width == body.width + style.width_for_tracks()

  radius = style.radius
  width = body.width + style.width_for_tracks()
  child = centered(body, width, 0)
  exit = Point { x: width, y: child.exit().y }
  lane = min(-2 * radius, child.top() - style.clearance)

  var pen = Pen.new(radius)
  pen.reserve(max_bypass_tracks)
  pen.run(child.entry())
  pen.jump(child.exit(), :right)
  pen.run(exit)

  pen.jump(Point { x: 0, y: 0 }, :right)
  pen.bend(radius, 0, :counterclockwise)
  pen.bend(radius, lane, :clockwise)
  pen.bend(width - radius, lane, :clockwise)
  pen.bend(width - radius, exit.y, :counterclockwise)

  spec bounds = Area { left: 0, top: lane, right: width, bottom: child.area().bottom }
  proof around.keeps_clear(:bypassed, [child], pen.tracks, bounds, ends.spot(exit), style)
  spec wired = pen.wiring(:bypassed)
  Block.of_children(exit, lane, child.bottom(), [child], pen.finish(), style, proof_only(wired))
}

// Lays a track from the end of the body back to its start, by way of the separator.
//
//     ─╭─ a ─╮─
//      ╰─ , ─╯
pub fn loop_back<T: Owned>(
  take body: Block<T>,
  take separator: Block<T>,
  style: Style,
) -> Block<T> {
  proved require body.style == style and separator.style == style
  claim result.style == style and result.holds([body, separator]) and result.wiring.kind == :looped
  claim result.wiring.arcs == 4 and result.frame is none
  claim result.width == max(body.width, separator.width) + style.width_for_tracks()

  radius = style.radius
  width = max(body.width, separator.width) + style.width_for_tracks()
  lane = line_below(body.exit_y, body.bottom, separator.top, style)
  forward = centered(body, width, 0)
  backward = centered_backward(separator, width, lane)
  exit = Point { x: width, y: forward.exit().y }
  fork = exit.moved(:left, radius)

  var pen = Pen.new(radius)
  pen.reserve(max_loop_tracks)
  pen.run(Point { x: radius, y: 0 })
  pen.mark_junction()
  pen.run(forward.entry())
  pen.jump(forward.exit(), :right)
  pen.run(fork)
  pen.mark_junction()
  pen.run(exit)

  pen.jump(fork, :right)
  pen.bend(width, exit.y, :clockwise)
  pen.bend(width, lane, :clockwise)
  pen.run(backward.entry())
  pen.jump(backward.exit(), :left)
  pen.bend(0, backward.exit().y, :clockwise)
  pen.bend(0, 0, :clockwise)

  spec bounds = Area {
    left: 0,
    top: forward.area().top,
    right: width,
    bottom: backward.area().bottom,
  }

  proof around.keeps_clear(:looped, [forward, backward], pen.tracks, bounds, ends.spot(exit), style)
  spec wired = pen.wiring(:looped)
  Block.of_children(
    exit,
    forward.top(),
    backward.bottom(),
    [forward, backward],
    pen.finish(),
    style,
    proof_only(wired),
  )
}

// Puts a group's frame around the body, with a level track from each side.
//
//     ┌╌╌╌╌╌╌╌╌╌┐
//     ╎ caption ╎
//    ─┼─── a ───┼─
//     └╌╌╌╌╌╌╌╌╌┘
pub fn enclose<T: Owned + Copy>(group: Group<T>, take body: Block<T>, style: Style) -> Block<T> {
  proved require body.style == style
  claim result.style == style and result.holds([body]) and result.wiring.kind == :in_turn
  claim result.wiring.arcs == 0
  claim identical(result.own_group(), [groups.of_group(group, body.steps())])
  claim result.width == group.width_around(body.width, style)

  clearance = style.clearance
  width = group.width_around(body.width, style)
  child = centered(body, width, 0)
  exit = Point { x: width, y: child.exit().y }
  caption = group.caption.map(size => Rectangle {
    x: clearance,
    y: clearance,
    width: size.width,
    height: size.height,
  })

  headroom = if caption is some(above) { above.y + above.height + clearance } else { clearance }
  top = child.top() - headroom
  bottom = child.bottom() + clearance

  var pen = Pen.new(style.radius)
  pen.run(child.entry())
  pen.jump(child.exit(), :right)
  pen.run(exit)

  spec wired = pen.wiring(:in_turn)
  Block.of_children(exit, top, bottom, [child], pen.finish(), style, proof_only(wired))
    .framed(Frame { value: group.value, caption })
}

// The y of a line that goes under the one at `y`, whose contents reach down to `bottom`. There's
// room between them for two arcs, and the new line's contents, which reach up by `-top`, are clear.
fn line_below(y: Int, bottom: Int, top: Int, style: Style) -> Int {
  max(y + 2 * style.radius, bottom + style.clearance - top)
}

fn centered<T: Owned>(take block: Block<T>, width: Int, y: Int) -> Child<T> {
  Child { position: Position { origin: Point { x: (width - block.width) / 2, y } }, block }
}

fn centered_backward<T: Owned>(take block: Block<T>, width: Int, y: Int) -> Child<T> {
  Child {
    position: Position { origin: Point { x: (width + block.width) / 2, y }, is_mirrored: true },
    block,
  }
}

fn widest<T: Owned>(blocks: [Block<T>]) -> Int {
  blocks.map(block => block.width).max() else panic("a choice has alternatives")
}

spec fn bottom_of<T: Owned>(stack: [Child<T>]) -> Int {
  if stack.last() is some(last) { last.bottom() } else { 0 }
}
