// A part that has been laid out, in coordinates of its own. A block can be put anywhere without
// touching what's inside it, so the work doesn't grow with the depth of the tree.

import ./position { Position, is_placed }
import ./geometry { Diagram, GroupFrame, Point, Rectangle, StepBox, Track }
import ./proof/completeness
import ./proof/drawing
import ./proof/framing
import ./proof/meaning
import ./proof/meeting
import ./proof/moves { move_inside }
import ./proof/seal { is_sealed }
import ./proof/soundness
import ./proof/strokes
import ./proof/wiring { Wiring, is_wired }
import ./rules/area { Area, are_apart, is_within }
import ./rules/ends { Pose, Side }
import ./rules/fit
import ./rules/frames
import ./rules/groups { Grouped }
import ./rules/routes { Move, Word, follows_track }
import ./rules/shape
import ./rules/steps { SizedStep }
import ./tree { Step, Style }

// Routes enter at (0, 0) and leave at (width, exit_y), heading right. The block reaches from `top`,
// which is at or above the entry, down to `bottom`.
pub type Block<T: Owned> {
  pub readonly width: Int,
  pub readonly top: Int,
  pub readonly bottom: Int,
  pub readonly exit_y: Int,
  pub readonly style: ProofOnly<Style>,
  pub readonly wiring: ProofOnly<Wiring>,
  pub readonly step: Step<T>? = none,
  // Most blocks have none, and the Box keeps those small.
  pub readonly frame: Box<Frame<T>>? = none,
  pub readonly children: List<Child<T>> = [],
  pub readonly tracks: List<Track> = [],
}
  claim @width >= 0 and @top <= 0 <= @exit_y <= @bottom
  claim if @step is some(step) {
    step.width == @width
      and step.height == @bottom - @top
      and @top == -(step.height / 2)
      and @exit_y == 0
      and @children.is_empty()
      and @tracks.is_empty()
  }
  claim is_tidy(
    @children,
    @tracks,
    Area { left: 0, top: @top, right: @width, bottom: @bottom },
    @style.clearance,
  )
  claim area.are_all_spaced(@tracks, @style.clearance)
  claim every child in @children { child.block.style == @style }
  claim shape.are_true(@tracks, @style.radius)
  claim strokes.make_up(@wiring.strokes, @tracks) and @wiring.arcs == fit.arcs_in(@tracks)
  claim if @wiring.kind == :in_turn and @wiring.strokes.last() is some(last) {
    last.end == @tracks.size
  }
  claim if @step is none {
    is_wired(@wiring, @children, ends.rightward(@width, @exit_y))
  }
  claim is_sealed(@wiring.kind, @children, @tracks, ends.Spot { x: @width, y: @exit_y })
  claim if @width == 0 {
    @tracks.is_empty() and @wiring.kind == :in_turn and @exit_y == 0
  }
  claim if @frame is some(frame) {
    @step is none
      and is_framed(
        frame,
        @children,
        @tracks,
        Area { left: 0, top: @top, right: @width, bottom: @bottom },
        @style.clearance,
      )
  }

// A group's frame, which runs along its block's edges. Drawing it gives a GroupFrame. A caption is
// never mirrored, so it's measured from the corner that ends up at the top left of the page.
pub data Frame<T: Owned> { value: T, caption: Rectangle? }

// A block that has been given a place in another one.
pub data Child<T: Owned> { block: Block<T>, position: Position }

pub fn Child.entry(self) -> Point { @position.origin }
pub fn Child.exit(self) -> Point { @position.point(@block.exit()) }
pub fn Child.top(self) -> Int { @position.origin.y + @block.top }
pub fn Child.bottom(self) -> Int { @position.origin.y + @block.bottom }

pub spec fn Block.area(self) -> Area { Area { left: 0, top: @top, right: @width, bottom: @bottom } }
pub spec fn Child.area(self) -> Area { area.placed(@block.area(), @position) }

// Everything is in bounds, and nothing reaches into a child's area or the clearance above and below
// it.
pub spec fn is_tidy<T: Owned>(
  children: [Child<T>],
  tracks: [Track],
  bounds: Area,
  clearance: Int,
) -> Bool {
  opaque
  (every track in tracks { is_within(area.of_track(track), bounds) })
    and (every child in children { is_within(child.area(), bounds) })
    and (every child in children {
      every track in tracks { are_apart(area.of_track(track), child.area(), clearance) }
    })
    and every i in 0..children.size {
      every j in 0..i { are_apart(children[j].area(), children[i].area(), clearance) }
    }
}

// The caption is in its place, and the children and tracks keep to the space under it.
pub spec fn is_framed<T: Owned>(
  frame: Frame<T>,
  children: [Child<T>],
  tracks: [Track],
  bounds: Area,
  clearance: Int,
) -> Bool {
  opaque
  above = if frame.caption is some(caption) { caption.y + caption.height } else { 0 }
  inside = Area {
    left: bounds.left + clearance,
    top: bounds.top + above + clearance,
    right: bounds.right - clearance,
    bottom: bounds.bottom - clearance,
  }

  children.size == 1
    and is_within(children[0].area(), inside)
    and (every track in tracks {
      frames.is_way_through(area.of_track(track), inside, clearance)
    })
    and if frame.caption is some(caption) {
      caption.x == clearance
        and caption.y == clearance
        and 0 < caption.width <= inside.right - inside.left
        and 0 < caption.height
    } else {
      true
    }
}

pub spec fn Child.end(self, side: Side) -> Pose {
  (x, y) = if side == :start { (0, 0) } else { (@block.width, @block.exit_y) }
  Pose {
    at: ends.Spot {
      x: @position.origin.x + (if @position.is_mirrored { -x } else { x }),
      y: @position.origin.y + y,
    },
    heading: if @position.is_mirrored { :left } else { :right },
  }
}

pub fn Block.empty(style: Style) -> Block<T> {
  spec first = strokes.begun(wiring.entry(), [])
  proof strokes.begin([], [], wiring.entry())
  Block {
    width: 0,
    top: 0,
    bottom: 0,
    exit_y: 0,
    style: proof_only(style),
    wiring: proof_only(Wiring { kind: :in_turn, strokes: [first], arcs: 0 }),
  }
}

pub fn Block.of_step(take step: Step<T>, style: Style) -> Block<T> {
  top = -(step.height / 2)
  Block {
    width: step.width,
    top,
    bottom: top + step.height,
    exit_y: 0,
    style: proof_only(style),
    wiring: proof_only(Wiring { kind: :in_turn, strokes: [], arcs: 0 }),
    step,
  }
}

pub fn Block.of_children(
  exit: Point,
  top: Int,
  bottom: Int,
  take children: List<Child<T>>,
  take tracks: List<Track>,
  style: Style,
  wiring: ProofOnly<Wiring>,
) -> Block<T> {
  proved require exit.x > 0 and top <= 0 <= exit.y <= bottom
  proved require is_tidy(
    children,
    tracks,
    Area { left: 0, top, right: exit.x, bottom },
    style.clearance,
  )
  proved require area.are_all_spaced(tracks, style.clearance)
  proved require every child in children { child.block.style == style }
  proved require shape.are_true(tracks, style.radius)
  proved require strokes.make_up(wiring.strokes, tracks) and wiring.arcs == fit.arcs_in(tracks)
  proved require if wiring.strokes.last() is some(last) { last.end == tracks.size }
  proved require is_wired(wiring, children, ends.pose(exit, :right))
  proved require is_sealed(wiring.kind, children, tracks, ends.spot(exit))

  Block {
    width: exit.x,
    top,
    bottom,
    exit_y: exit.y,
    style: proof_only(style),
    wiring,
    children,
    tracks,
  }
}

pub fn Block.framed(take self, take frame: Frame<T>) -> Block<T> {
  proved require not @is_step() and is_framed(frame, @children, @tracks, @area(), @style.clearance)

  Block { ..self, frame: Box.of(frame) }
}

// The steps that the block draws, in order.
pub spec fn Block.steps(self) -> [SizedStep<T>] {
  if @step is some(step) { return [steps.of_step(step)] }
  @children.flat_map(child => child.block.steps())
}

pub spec fn steps_in<T: Owned>(blocks: [Block<T>]) -> [SizedStep<T>] {
  blocks.flat_map(block => block.steps())
}

// The groups that the block draws, in order.
pub spec fn Block.groups(self) -> [Grouped<T>] {
  @own_group() + @children.flat_map(child => child.block.groups())
}

pub spec fn Block.own_group(self) -> [Grouped<T>] {
  frame: Frame<T> = @frame else return []
  [Grouped { value: frame.value, caption: groups.of_place(frame.caption), steps: @steps() }]
}

pub spec fn groups_in<T: Owned>(blocks: [Block<T>]) -> [Grouped<T>] {
  blocks.flat_map(block => block.groups())
}

// The number of arcs that the block draws.
pub spec fn Block.arcs(self) -> Int { @wiring.arcs + @children.sum(child => child.block.arcs()) }

pub spec fn arcs_in<T: Owned>(blocks: [Block<T>]) -> Int { blocks.sum(block => block.arcs()) }

pub spec fn blocks_of<T: Owned>(children: [Child<T>]) -> [Block<T>] {
  children.map(child => child.block)
}

// The block has these blocks directly inside it, and no step of its own.
pub spec fn Block.holds(self, blocks: [Block<T>]) -> Bool {
  not @is_step() and identical(blocks_of(@children), blocks)
}

pub proof fn has_their_contents<T: Owned>(block: Block<T>, inner: [Block<T>]) {
  about block.holds(inner)

  require block.holds(inner)

  claim identical(block.steps(), steps_in(inner))
  claim identical(block.groups(), block.own_group() + groups_in(inner))
  claim block.arcs() == block.wiring.arcs + arcs_in(inner)

  flat_map_same(block.children, child => child.block.steps(), inner, each => each.steps())
}

pub spec fn Block.is_step(self) -> Bool { @step is not none }

pub spec fn Block.exit_pose(self) -> Pose { ends.rightward(@width, @exit_y) }

pub fn Block.exit(self) -> Point { Point { x: @width, y: @exit_y } }

// Lays `gap` of track from the exit, and adds `next` at the end of it.
pub fn Block.append(edit self, gap: Int, take next: Block<T>) {
  proved require gap >= 0 and not @is_step() and @wiring.kind == :in_turn and next.style == @style
  proved require @frame is none
  proved require gap > 0 or (@width == 0 and @children.is_empty())

  child = Child { block: next, position: Position { origin: @exit().moved(:right, gap) } }
  spec was = self
  spec done = @wiring.strokes[..@children.size]
  spec var last = @wiring.strokes[@children.size]
  prove @wiring.strokes == done + [last]
  if gap > 0 {
    track = Track { from: @exit(), to: child.entry(), heading: :right, shape: :straight }
    proof strokes.extend(done, last, @tracks, track)
    spec last = strokes.extended(last, track)
    @tracks.push(track)
  }

  proof strokes.begin(done + [last], @tracks, child.end(:finish))
  @wiring = proof_only(
    Wiring { ..@wiring, strokes: done + [last] + [strokes.begun(child.end(:finish), @tracks)] }
  )

  proof seal.append(was, child, @tracks)
  @width = child.exit().x
  @exit_y = child.exit().y
  @top = min(@top, child.top())
  @bottom = max(@bottom, child.bottom())
  @children.push(child)
}

pub spec fn is_well_drawn<T: Owned>(diagram: Diagram<T>, style: Style) -> Bool {
  area.has_clear_boxes(diagram, style.clearance)
    and area.are_all_spaced(diagram.tracks, style.clearance)
    and shape.are_true(diagram.tracks, style.radius)
    and framing.have_sizes(diagram.boxes)
    and every box in diagram.boxes { box.heading is :left | :right }
}

// Moves the block's top left corner to (0, 0), and lists all that's in it.
pub fn Block.to_diagram<T: Owned + Copy>(self) -> Diagram<T> {
  claim result.width == @width and area.is_in_bounds(result) and is_well_drawn(result, @style)
  claim identical(steps.of_boxes(result.boxes), @steps())
  claim identical(groups.of_frames(result.frames, result.boxes), @groups())
  claim fit.arcs_in(result.tracks) == @arcs()
  claim area.has_ends_on_edges(result)
  claim frames.are_clear(result, @style.clearance) and frames.are_in_bounds(result)
  claim ends.all_meet(result) by { meeting.ends_meet(self) }
  claim moves.is_drawing_of(result, self)
  claim every word: Word<T> {
    routes.can_trace(result, word) == meaning.allows(self, word.whole())
  } by {
    soundness.traced_is_allowed(result, self, word)
    completeness.allowed_is_traced(result, self, word)
  }

  position = Position { origin: Point { x: 0, y: -@top } }
  var diagram = Diagram<T> {
    width: @width,
    height: @bottom - @top,
    entry: position.origin,
    exit: position.point(@exit()),
    boxes: [],
    tracks: [],
    frames: [],
  }

  // The last of these is drawn next.
  var waiting: List<Placed<T>> = [Placed { block: self, position }]
  spec whole = waiting[0]
  spec blank = diagram
  while waiting.pop() is some(next) {
    invariant diagram.width == blank.width and diagram.height == blank.height
    invariant diagram.entry == blank.entry and diagram.exit == blank.exit
    invariant drawing.has_room(diagram, waiting.reversed(), @style)
    invariant drawing.adds_up(diagram, waiting.reversed(), whole)
    decreases drawing.blocks_in(waiting.reversed())

    spec before = diagram
    spec rest = waiting.reversed()
    next.draw(edit diagram)
    next.add_children(edit waiting)
    proof drawing.goes_on(before, next, rest, diagram, waiting.reversed(), whole)
  }

  diagram
}

// A block, and its place in the diagram.
pub data Placed<T: Owned> { block: read Block<T>, position: Position }

fn Placed.add_children(self, edit waiting: List<Placed<T>>) {
  from self

  claim waiting.size == old waiting.size + @block.children.size
  claim identical(waiting.reversed()[@block.children.size..], (old waiting).reversed())
  claim drawing.are_children(waiting.reversed()[..@block.children.size], self)

  for index, child in reverse @block.children {
    invariant waiting.size == old waiting.size + @block.children.size - index
    invariant every i, each in waiting {
      if i < old waiting.size {
        identical(each, (old waiting)[i])
      } else {
        drawing.is_child(
          each,
          self,
          @block.children[old waiting.size + @block.children.size - 1 - i],
        )
      }
    }

    waiting.push(Placed { block: child.block, position: @position.inner(child.position) })
  }
}

// Draws all of the block but its children.
fn Placed.draw<T: Owned + Copy>(self, edit diagram: Diagram<T>) {
  proved require drawing.is_sound(diagram, @block.style) and drawing.is_free(diagram, self)
  claim drawing.is_sound(diagram, @block.style)
  claim drawing.is_added(old diagram, self, diagram)

  @block.draw_step(@position, edit diagram.boxes)
  @block.draw_frame(@position, edit diagram.frames)
  @block.draw_tracks(@position, edit diagram.tracks)
}

fn Block.draw_step<T: Owned + Copy>(self, position: Position, edit drawn: List<StepBox<T>>) {
  step = @step else return
  drawn.push(StepBox {
    value: step.value,
    x: min(position.origin.x, position.point(@exit()).x),
    y: position.origin.y + @top,
    width: step.width,
    height: step.height,
    heading: position.heading(:right),
  })
}

fn Block.draw_frame<T: Owned + Copy>(self, position: Position, edit drawn: List<GroupFrame<T>>) {
  spec clearance = @style.clearance

  claim if @frame is none {
    identical(drawn, old drawn)
  } else {
    drawn.last() is some(added)
      and identical(drawn, old drawn + [added])
      and frames.edge_of(added) == area.placed(@area(), position)
      and frames.is_well_formed(added, clearance)
      and (every child in @children {
        is_within(area.placed(child.area(), position), frames.inside_of(added, clearance))
      })
      and every track in @tracks {
        frames.is_way_through(
          area.placed(area.of_track(track), position),
          frames.inside_of(added, clearance),
          clearance,
        )
      }
  }

  frame: Frame<T> = @frame else return
  rectangle = Rectangle {
    x: min(position.origin.x, position.point(@exit()).x),
    y: position.origin.y + @top,
    width: @width,
    height: @bottom - @top,
  }

  caption =
    frame.caption.map(own => Rectangle { ..own, x: rectangle.x + own.x, y: rectangle.y + own.y })
  drawn.push(GroupFrame { value: frame.value, rectangle, caption })
}

fn Block.draw_tracks(self, position: Position, edit drawn: List<Track>) {
  spec own = area.placed(@area(), position)
  spec count = old drawn.size

  proved require area.are_all_spaced(drawn, @style.clearance)
  proved require every track in drawn { are_apart(area.of_track(track), own, @style.clearance) }
  claim drawn.size == count + @tracks.size
  claim every i, track in drawn {
    if i < count { track == (old drawn)[i] } else { is_placed(@tracks[i - count], position, track) }
  }

  claim area.are_all_spaced(drawn, @style.clearance)
  claim fit.arcs_in(drawn) == fit.arcs_in(old drawn) + @wiring.arcs
  claim every side: Side, end: Pose {
    ends.on_tracks(drawn, side, end)
      == (ends.on_tracks(old drawn, side, end)
        or ends.on_tracks(@tracks, side, ends.pose_inside(end, position)))
  }

  claim every move: Move<T> {
    follows_track(move, drawn)
      == (follows_track(move, old drawn) or follows_track(move_inside(move, position), @tracks))
  }

  claim if shape.are_true(old drawn, @style.radius) { shape.are_true(drawn, @style.radius) }

  for index, track in @tracks {
    invariant drawn.size == count + index
    invariant every i, each in drawn {
      if i < count { each == (old drawn)[i] } else { is_placed(@tracks[i - count], position, each) }
    }

    invariant fit.arcs_in(drawn) == fit.arcs_in(old drawn) + fit.arcs_in(@tracks[..index])

    drawn.push(position.track(track))
  }

  prove every i in count..drawn.size { is_within(area.of_track(drawn[i]), own) }
  prove every i in count..drawn.size {
    every j in count..i {
      area.are_spaced(@tracks[j - count], @tracks[i - count], @style.clearance)
        and area.are_spaced(drawn[j], drawn[i], @style.clearance)
    }
  }
}
