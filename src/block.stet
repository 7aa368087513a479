// A part that has been laid out, in coordinates of its own. A block can be put anywhere without
// touching what's inside it, so the work doesn't grow with the depth of the tree.

import ./geometry { Point, Rectangle, Track }
import ./position { Position }
import ./proof/placing { placed_area }
import ./proof/seal { is_sealed }
import ./proof/strokes
import ./proof/wiring { Wiring, is_wired, rightward }
import ./rules/area { Area, are_apart, is_within }
import ./rules/ends { Pose, Side }
import ./rules/fit
import ./rules/frames
import ./rules/groups { Grouped }
import ./rules/shape
import ./rules/steps { SizedStep }
import ./tree { Step, Style }

// Routes enter at (0, 0) and leave at (width, exit_y), heading right. The block reaches from `top`,
// which is at or above the entry, down to `bottom`.
pub type Block<T: Owned> {
  pub readonly width: Int,
  pub readonly top: Int,
  pub readonly bottom: Int,
  pub readonly exit_y: Int,
  pub readonly style: ProofOnly<Style>,
  pub readonly wiring: ProofOnly<Wiring>,
  pub readonly step: Step<T>? = none,
  // Most blocks have none, and the Box keeps those small.
  pub readonly frame: Box<Frame<T>>? = none,
  pub readonly children: List<Child<T>> = [],
  pub readonly tracks: List<Track> = [],
}
  claim @width >= 0 and @top <= 0 <= @exit_y <= @bottom
  claim if @step is some(step) {
    step.width == @width
      and step.height == @bottom - @top
      and @top == -(step.height / 2)
      and @exit_y == 0
      and @children.is_empty()
      and @tracks.is_empty()
  }
  claim is_tidy(
    @children,
    @tracks,
    Area { left: 0, top: @top, right: @width, bottom: @bottom },
    @style.clearance,
  )
  claim area.are_all_spaced(@tracks, @style.clearance)
  claim every child in @children { child.block.style == @style }
  claim shape.are_true(@tracks, @style.radius)
  claim strokes.make_up(@wiring.strokes, @tracks) and @wiring.arcs == fit.arcs_in(@tracks)
  claim if @wiring.kind == :in_turn and @wiring.strokes.last() is some(last) {
    last.end == @tracks.size
  }
  claim if @step is none { is_wired(@wiring, @children, rightward(@width, @exit_y)) }
  claim is_sealed(@wiring.kind, @children, @tracks, ends.Spot { x: @width, y: @exit_y })
  claim if @width == 0 {
    @tracks.is_empty() and @wiring.kind == :in_turn and @exit_y == 0
  }
  claim if @frame is some(frame) {
    @step is none
      and is_framed(
        frame,
        @children,
        @tracks,
        Area { left: 0, top: @top, right: @width, bottom: @bottom },
        @style.clearance,
      )
  }

// A group's frame, which runs along its block's edges. Drawing it gives a GroupFrame. A caption is
// never mirrored, so it's measured from the corner that ends up at the top left of the page.
pub data Frame<T: Owned> { value: T, caption: Rectangle? }

// A block that has been given a place in another one.
pub data Child<T: Owned> { block: Block<T>, position: Position }

pub fn Child.entry(self) -> Point { @position.origin }
pub fn Child.exit(self) -> Point { @position.point(@block.exit()) }
pub fn Child.top(self) -> Int { @position.origin.y + @block.top }
pub fn Child.bottom(self) -> Int { @position.origin.y + @block.bottom }

pub spec fn Block.area(self) -> Area { Area { left: 0, top: @top, right: @width, bottom: @bottom } }
pub spec fn Child.area(self) -> Area { placed_area(@block.area(), @position) }

// Everything is in bounds, and nothing reaches into a child's area or the clearance above and below
// it.
pub spec fn is_tidy<T: Owned>(
  children: [Child<T>],
  tracks: [Track],
  bounds: Area,
  clearance: Int,
) -> Bool {
  opaque
  (every track in tracks { is_within(area.of_track(track), bounds) })
    and (every child in children { is_within(child.area(), bounds) })
    and (every child in children {
      every track in tracks { are_apart(area.of_track(track), child.area(), clearance) }
    })
    and every i in 0..children.size {
      every j in 0..i { are_apart(children[j].area(), children[i].area(), clearance) }
    }
}

// The caption is in its place, and the children and tracks keep to the space under it.
pub spec fn is_framed<T: Owned>(
  frame: Frame<T>,
  children: [Child<T>],
  tracks: [Track],
  bounds: Area,
  clearance: Int,
) -> Bool {
  opaque
  above = if frame.caption is some(caption) { caption.y + caption.height } else { 0 }
  inside = Area {
    left: bounds.left + clearance,
    top: bounds.top + above + clearance,
    right: bounds.right - clearance,
    bottom: bounds.bottom - clearance,
  }

  children.size == 1
    and is_within(children[0].area(), inside)
    and (every track in tracks {
      frames.is_way_through(area.of_track(track), inside, clearance)
    })
    and if frame.caption is some(caption) {
      caption.x == clearance
        and caption.y == clearance
        and 0 < caption.width <= inside.right - inside.left
        and 0 < caption.height
    } else {
      true
    }
}

pub spec fn Child.end(self, side: Side) -> Pose {
  (x, y) = if side == :start { (0, 0) } else { (@block.width, @block.exit_y) }
  Pose {
    at: ends.Spot {
      x: @position.origin.x + (if @position.is_mirrored { -x } else { x }),
      y: @position.origin.y + y,
    },
    heading: if @position.is_mirrored { :left } else { :right },
  }
}

pub fn Block.empty(style: Style) -> Block<T> {
  spec first = strokes.begun(wiring.entry(), [])
  Block {
    width: 0,
    top: 0,
    bottom: 0,
    exit_y: 0,
    style: proof_only(style),
    wiring: proof_only(Wiring { kind: :in_turn, strokes: [first], arcs: 0 }),
  }
}

pub fn Block.of_step(take step: Step<T>, style: Style) -> Block<T> {
  top = -(step.height / 2)
  Block {
    width: step.width,
    top,
    bottom: top + step.height,
    exit_y: 0,
    style: proof_only(style),
    wiring: proof_only(Wiring { kind: :in_turn, strokes: [], arcs: 0 }),
    step,
  }
}

pub fn Block.of_children(
  exit: Point,
  top: Int,
  bottom: Int,
  take children: List<Child<T>>,
  take tracks: List<Track>,
  style: Style,
  wiring: ProofOnly<Wiring>,
) -> Block<T> {
  proved require exit.x > 0 and top <= 0 <= exit.y <= bottom
  proved require is_tidy(
    children,
    tracks,
    Area { left: 0, top, right: exit.x, bottom },
    style.clearance,
  )
  proved require area.are_all_spaced(tracks, style.clearance)
  proved require every child in children { child.block.style == style }
  proved require shape.are_true(tracks, style.radius)
  proved require strokes.make_up(wiring.strokes, tracks) and wiring.arcs == fit.arcs_in(tracks)
  proved require if wiring.strokes.last() is some(last) { last.end == tracks.size }
  proved require is_wired(wiring, children, ends.pose(exit, :right))
  proved require is_sealed(wiring.kind, children, tracks, ends.spot(exit))

  Block {
    width: exit.x,
    top,
    bottom,
    exit_y: exit.y,
    style: proof_only(style),
    wiring,
    children,
    tracks,
  }
}

pub fn Block.framed(take self, take frame: Frame<T>) -> Block<T> {
  proved require not @is_step() and is_framed(frame, @children, @tracks, @area(), @style.clearance)

  Block { ..self, frame: Box.of(frame) }
}

// The steps that the block draws, in order.
pub spec fn Block.steps(self) -> [SizedStep<T>] {
  if @step is some(step) { return [steps.of_step(step)] }
  @children.flat_map(child => child.block.steps())
}

pub spec fn steps_in<T: Owned>(blocks: [Block<T>]) -> [SizedStep<T>] {
  blocks.flat_map(block => block.steps())
}

// The groups that the block draws, in order.
pub spec fn Block.groups(self) -> [Grouped<T>] {
  @own_group() + @children.flat_map(child => child.block.groups())
}

pub spec fn Block.own_group(self) -> [Grouped<T>] {
  frame: Frame<T> = @frame else return []
  [Grouped { value: frame.value, caption: groups.of_place(frame.caption), steps: @steps() }]
}

pub spec fn groups_in<T: Owned>(blocks: [Block<T>]) -> [Grouped<T>] {
  blocks.flat_map(block => block.groups())
}

// The number of arcs that the block draws.
pub spec fn Block.arcs(self) -> Int { @wiring.arcs + @children.sum(child => child.block.arcs()) }

pub spec fn arcs_in<T: Owned>(blocks: [Block<T>]) -> Int { blocks.sum(block => block.arcs()) }

pub spec fn blocks_of<T: Owned>(children: [Child<T>]) -> [Block<T>] {
  children.map(child => child.block)
}

// The block has these blocks directly inside it, and no step of its own.
pub spec fn Block.holds(self, blocks: [Block<T>]) -> Bool {
  not @is_step() and identical(blocks_of(@children), blocks)
}

pub proof fn has_their_contents<T: Owned>(block: Block<T>, inner: [Block<T>]) {
  about block.holds(inner)

  require block.holds(inner)

  claim identical(block.steps(), steps_in(inner))
  claim identical(block.groups(), block.own_group() + groups_in(inner))
  claim block.arcs() == block.wiring.arcs + arcs_in(inner)

  flat_map_same(block.children, child => child.block.steps(), inner, each => each.steps())
}

pub spec fn Block.is_step(self) -> Bool { @step is not none }

pub spec fn Block.exit_pose(self) -> Pose { rightward(@width, @exit_y) }

pub fn Block.exit(self) -> Point { Point { x: @width, y: @exit_y } }

// Lays `gap` of track from the exit, and adds `next` at the end of it.
pub fn Block.append(edit self, gap: Int, take next: Block<T>) {
  proved require gap >= 0 and not @is_step() and @wiring.kind == :in_turn and next.style == @style
  proved require @frame is none
  proved require gap > 0 or (@width == 0 and @children.is_empty())

  child = Child { block: next, position: Position { origin: @exit().moved(:right, gap) } }
  spec was = self
  spec done = @wiring.strokes[..@children.size]
  spec var last = @wiring.strokes[@children.size]
  prove @wiring.strokes == done + [last]
  if gap > 0 {
    track = Track { from: @exit(), to: child.entry(), heading: :right, shape: :straight }
    proof strokes.extend(done, last, @tracks, track)
    spec last = strokes.extended(last, track)
    @tracks.push(track)
  }

  proof strokes.begin(done + [last], @tracks, child.end(:finish))
  @wiring = proof_only(
    Wiring { ..@wiring, strokes: done + [last] + [strokes.begun(child.end(:finish), @tracks)] }
  )

  proof seal.append(was, child, @tracks)
  @width = child.exit().x
  @exit_y = child.exit().y
  @top = min(@top, child.top())
  @bottom = max(@bottom, child.bottom())
  @children.push(child)
}
