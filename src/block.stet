// A part that has been laid out, in coordinates of its own. A block can be put anywhere without
// touching what's inside it, so the work doesn't grow with the depth of the tree.

import ./geometry { Diagram, Point, StepBox, Track }
import ./tree { Step }

// Routes enter at (0, 0) and leave at (width, exit_y), heading right. The block reaches from `top`,
// which is at or above the entry, down to `bottom`.
pub type Block<T: Owned> {
  pub readonly width: Int = 0,
  pub readonly top: Int = 0,
  pub readonly bottom: Int = 0,
  pub readonly exit_y: Int = 0,
  step: Step<T>? = none,
  children: List<Child<T>> = [],
  tracks: List<Track> = [],
}

type Child<T: Owned> { block: Block<T>, entry: Point }

pub fn Block.empty() -> Block<T> { Block {} }

pub fn Block.of_step(take step: Step<T>) -> Block<T> {
  top = -(step.height / 2)
  Block { width: step.width, top, bottom: top + step.height, step }
}

pub fn Block.exit(self) -> Point { Point { x: @width, y: @exit_y } }

// Lays `gap` of track from the exit, and adds `next` at the end of it.
pub fn Block.append(edit self, gap: Int, take next: Block<T>) {
  entry = @exit().moved(:right, gap)
  if gap > 0 {
    @tracks.push(Track { from: @exit(), to: entry, heading: :right })
  }

  @width = entry.x + next.width
  @top = min(@top, entry.y + next.top)
  @bottom = max(@bottom, entry.y + next.bottom)
  @exit_y = entry.y + next.exit_y
  @children.push(Child { block: next, entry })
}

// Moves the block's top left corner to (0, 0), and lists all that's in it.
pub fn Block.to_diagram<T: Owned + Copy>(self) -> Diagram<T> {
  entry = Point { x: 0, y: -@top }
  var diagram = Diagram<T> {
    width: @width,
    height: @bottom - @top,
    entry,
    exit: shifted(@exit(), entry),
    boxes: [],
    tracks: [],
  }

  @draw(entry, edit diagram)
  diagram
}

fn Block.draw<T: Owned + Copy>(self, entry: Point, edit diagram: Diagram<T>) {
  if @step is some(step) {
    diagram.boxes.push(StepBox {
      value: step.value,
      x: entry.x,
      y: entry.y + @top,
      width: step.width,
      height: step.height,
    })
  }

  for track in @tracks {
    diagram.tracks.push(Track {
      ..track,
      from: shifted(track.from, entry),
      to: shifted(track.to, entry),
    })
  }

  for child in @children { child.block.draw(shifted(child.entry, entry), edit diagram) }
}

fn shifted(point: Point, origin: Point) -> Point {
  Point { x: origin.x + point.x, y: origin.y + point.y }
}
