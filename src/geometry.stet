// What a finished diagram is made of. Coordinates are whole numbers, so ends that meet are exactly
// equal. x grows to the right, and y grows downward.

import ./rules/ends

pub data Point { x: Int, y: Int }

// A direction of travel, with the distance that one unit of it covers along each axis.
pub table Heading | dx: Int | dy: Int {
  right           | 1       | 0
  down            | 0       | 1
  left            | -1      | 0
  up              | 0       | -1
}

pub fn Point.moved(self, heading: Heading, distance: Int) -> Point {
  Point { x: @x + heading.dx * distance, y: @y + heading.dy * distance }
}

// The way that an arc turns, as it's seen on the page.
pub type Turn = clockwise | counterclockwise

pub table Heading.turned(self, turn: Turn) -> Heading {
  :right | :clockwise        => :down
  :down  | :clockwise        => :left
  :left  | :clockwise        => :up
  :up    | :clockwise        => :right
  :right | :counterclockwise => :up
  :up    | :counterclockwise => :left
  :left  | :counterclockwise => :down
  :down  | :counterclockwise => :right
}

// A quarter of a circle.
pub data Arc { center: Point, radius: Int, turn: Turn }

// A straight track is level or upright, and is never 0 long.
pub type Shape = straight | arc(Arc)

// A piece of track, which is traveled one way only. Other tracks join it only at its ends.
// `heading` is the direction of travel at `from`.
pub data Track { from: Point, to: Point, heading: Heading, shape: Shape }

// The direction of travel at `to`.
pub fn Track.end_heading(self) -> Heading {
  match @shape {
    :straight => @heading
    :arc(arc) => @heading.turned(arc.turn)
  }
}

// Where a step goes. (x, y) is its top left corner. Its heading is :right, or :left on the way back
// around a loop.
pub data StepBox<T: Owned> { value: T, x: Int, y: Int, width: Int, height: Int, heading: Heading }

// Where the track arrives at the box.
pub fn StepBox.entry(self) -> Point {
  claim ends.spot(result) == ends.of_box(self, :start).at

  Point { x: if @heading == :left { @x + @width } else { @x }, y: @y + @height / 2 }
}

// Where the track leaves the box.
pub fn StepBox.exit(self) -> Point {
  claim if @heading is :left | :right { ends.spot(result) == ends.of_box(self, :finish).at }

  @entry().moved(@heading, @width)
}

// (x, y) is its top left corner.
pub data Rectangle { x: Int, y: Int, width: Int, height: Int }

// Where a group goes, and its caption if it has one.
pub data GroupFrame<T: Owned> { value: T, rectangle: Rectangle, caption: Rectangle? }

// Everything lies between (0, 0) and (width, height). Routes start at `entry` on the left edge, and
// finish at `exit` on the right edge.
pub data Diagram<T: Owned> {
  width: Int,
  height: Int,
  entry: Point,
  exit: Point,
  boxes: List<StepBox<T>>,
  tracks: List<Track>,
  frames: List<GroupFrame<T>>,
}
