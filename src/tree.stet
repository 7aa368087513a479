// What the user hands in: a tree of parts, and the style to draw it in.

// The upper limits keep the sum of a whole diagram's lengths well inside an Int.
pub type Length = Int where 1 <= it <= 1 << 32
pub type Padding = Int where 0 <= it <= 1 << 32

// A step is never 0 wide, or the tracks on either side would meet and a route could skip it.
pub data Step<T: Owned> { value: T, width: Length, height: Length }

pub type Part<T: Owned> =
  | step(Step<T>)
  | sequence(List<Part<T>>)
  | choice(Alternatives<T>)
  | optional(Part<T>)
  // The body, and then the separator that comes between its passes.
  | repeat(Part<T>, Part<T>)

pub type Alternatives<T: Owned> = List<Part<T>> where it.size >= 2

pub data Style {
  // The radius of every arc.
  radius: Length = 8,
  // Track that's added beside each part, on top of the two radii that its curves may need.
  padding: Padding = 4,
  // The least space between things that are above one another.
  clearance: Length = 10,
}

// The length of track between neighbors in a row, and the width that curves take beside a part.
pub fn Style.gap(self) -> Int { 2 * @radius + @padding }
