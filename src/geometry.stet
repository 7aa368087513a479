// What a finished diagram is made of. Coordinates are whole numbers, so ends that meet are exactly
// equal. x grows to the right, and y grows downward.

pub data Point { x: Int, y: Int }

// A direction of travel, with the distance that one unit of it covers along each axis.
pub table Heading | dx: Int | dy: Int {
  right           | 1       | 0
  down            | 0       | 1
  left            | -1      | 0
  up              | 0       | -1
}

pub fn Point.moved(self, heading: Heading, distance: Int) -> Point {
  Point { x: @x + heading.dx * distance, y: @y + heading.dy * distance }
}

// A piece of track, which is traveled one way only. Other tracks join it only at its ends.
pub data Track { from: Point, to: Point, heading: Heading }

// Where a step goes. (x, y) is its top left corner.
pub data StepBox<T: Owned> { value: T, x: Int, y: Int, width: Int, height: Int }

// Where the track arrives at the box.
pub fn StepBox.entry(self) -> Point { Point { x: @x, y: @y + @height / 2 } }

// Where the track leaves the box.
pub fn StepBox.exit(self) -> Point { Point { x: @x + @width, y: @y + @height / 2 } }

// Everything lies between (0, 0) and (width, height). Routes start at `entry` on the left edge, and
// finish at `exit` on the right edge.
pub data Diagram<T: Owned> {
  width: Int,
  height: Int,
  entry: Point,
  exit: Point,
  boxes: List<StepBox<T>>,
  tracks: List<Track>,
}
