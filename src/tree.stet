// What the user hands in: a tree of parts, and the style to draw it in.

// The upper limits keep the sum of a whole diagram's lengths well inside an Int.
pub type Length = Int where 1 <= it <= 1 << 32
pub type Padding = Int where 0 <= it <= 1 << 32

// A step is never 0 wide, or the tracks on either side would meet and a route could skip it.
pub data Step<T: Owned> { value: T, width: Length, height: Length }

// The room that a group keeps for its caption.
pub data Caption { width: Length, height: Length }

// What a group adds to the part that it holds.
pub data Group<T: Owned> { value: T, caption: Caption? }

// The width of the group's frame, around a part of the given width.
pub fn Group.width_around(self, part_width: Int, style: Style) -> Int {
  max(part_width, @caption?.width else 0) + style.width_for_frame()
}

pub type Part<T: Owned> =
  | step(Step<T>)
  | sequence(List<Part<T>>)
  | choice(Alternatives<T>)
  | optional(Part<T>)
  // The body, and then the separator that comes between its passes.
  | repeat(Part<T>, Part<T>)
  | group(Group<T>, Part<T>)

pub type Alternatives<T: Owned> = List<Part<T>> where it.size >= 2

// The parts that are directly inside this one, in order.
pub spec fn inner_parts<T: Owned>(part: Part<T>) -> [Part<T>] {
  match part {
    :step(_) => []
    :sequence(parts) => parts
    :choice(alternatives) => alternatives
    :optional(body) | :group(_, body) => [body]
    :repeat(body, separator) => [body, separator]
  }
}

pub fn inner_count<T: Owned>(part: Part<T>) -> Size {
  claim result == inner_parts(part).size

  match part {
    :step(_) => 0
    :sequence(parts) => parts.size
    :choice(alternatives) => alternatives.size
    :optional(_) | :group(_, _) => 1
    :repeat(_, _) => 2
  }
}

pub fn inner_part<T: Owned>(part: Part<T>, index: Int) -> read Part<T> {
  proved require 0 <= index < inner_parts(part).size
  claim identical(result, inner_parts(part)[index])

  match part {
    :step(_) => panic("a step has no parts inside it")
    :sequence(parts) => parts[index]
    :choice(alternatives) => alternatives[index]
    :optional(body) | :group(_, body) => body
    :repeat(body, separator) => if index == 0 { body } else { separator }
  }
}

pub data Style {
  // The radius of every arc.
  radius: Length = 8,
  // Track that's added beside each part, on top of the two radii that its curves may need.
  padding: Padding = 4,
  // The least space between things that are above one another.
  clearance: Length = 10,
  // Whether a step that's alone on a sequence's last row is joined by a part from the row above.
  avoids_lone_step: Bool = false,
}

// The length of track between neighbors in a row, and the width that curves take beside a part.
pub fn Style.gap(self) -> Int { 2 * @radius + @padding }

// The width that a choice, an optional part or a repeat takes for its tracks: a gap on each side.
pub fn Style.width_for_tracks(self) -> Int { 2 * @gap() }

// The width that a group takes for its frame: a clearance on each side.
pub fn Style.width_for_frame(self) -> Int { 2 * @clearance }

// In a sequence, a row needs a margin for its return curve on each side where the sequence goes on.
// A margin is one gap, so a part takes the same width whether its neighbor is beside it or on
// another row. That's why wrapping never makes a sequence wider.
pub fn Style.margin_before(self, index: Int) -> Int {
  if index > 0 { @gap() } else { 0 }
}

pub fn Style.margin_after(self, index: Int, count: Int) -> Int {
  if index < count - 1 { @gap() } else { 0 }
}

pub fn Style.margins(self, index: Int, count: Int) -> Int {
  @margin_before(index) + @margin_after(index, count)
}
