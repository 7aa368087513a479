// Worked examples, with exact coordinates. The tests in tests/ try the rules on many more trees.

import ./tests/grammar { gap_of }

// Trees and settings. A step is 40 wide and 20 high, unless a test gives its size.

fn word(name: Str, width: Length = 40) -> Part<Text> { step(Text(name), width, 20) }

fn words(names: Str) -> Part<Text> { sequence(names.words().map(name => word(name))) }

fn nothing() -> Part<Text> { sequence([]) }

fn framed(take part: Part<Text>) -> Part<Text> { group("group", part) }

fn captioned(take part: Part<Text>, width: Length = 30) -> Part<Text> {
  group("group", part, Caption { width, height: 12 })
}

fn clause() -> Part<Text> { sequence([word("a"), captioned(words("b c d")), word("e")]) }

fn after_three(take last: Part<Text>) -> Part<Text> {
  sequence([word("a"), word("b"), word("c"), last])
}

fn joined_from_the_left(count: Int) -> Part<Text> {
  var pairs = word("a")
  for _ in 1..count { pairs = sequence([pairs, word("a")]) }
  pairs
}

const unlimited = Int.max_value()

const avoiding = Style { avoids_lone_step: true }

// Reading a diagram.

fn size_of(diagram: Diagram<Text>) -> (Int, Int) { (diagram.width, diagram.height) }

// The entry, and then the exit.
fn ends_of(diagram: Diagram<Text>) -> List<(Int, Int)> {
  [(diagram.entry.x, diagram.entry.y), (diagram.exit.x, diagram.exit.y)]
}

fn corners(diagram: Diagram<Text>) -> List<(Int, Int)> { diagram.boxes.map(box => (box.x, box.y)) }

fn headings_of(diagram: Diagram<Text>) -> List<Heading> { diagram.boxes.map(box => box.heading) }

// Where each row starts, and how many steps it has.
fn rows_of(diagram: Diagram<Text>) -> List<(Int, Int)> {
  diagram.boxes.chunks_by(box => box.y).map(row => (row[0].x, row.size))
}

// A rectangle's x, y, width and height.
fn numbers_of(rectangle: Rectangle) -> (Int, Int, Int, Int) {
  (rectangle.x, rectangle.y, rectangle.width, rectangle.height)
}

fn frames_of(diagram: Diagram<Text>) -> List<(Int, Int, Int, Int)> {
  diagram.frames.map(frame => numbers_of(frame.rectangle))
}

fn captions_of(diagram: Diagram<Text>) -> List<(Int, Int, Int, Int)> {
  diagram.frames.filter_map(frame => frame.caption.map(numbers_of))
}

fn has_straight(diagram: Diagram<Text>, from: (Int, Int), to: (Int, Int)) -> Bool {
  diagram.tracks.any(track => {
    track.shape == :straight
      and (track.from.x, track.from.y) == from
      and (track.to.x, track.to.y) == to
  })
}

fn expect_nothing_moves(part: Part<Text>, width: Int) {
  expect layout(part, width, avoiding) == layout(part, width)
}

// Each kind of part.

test "a tree of one step is one box, with no track" {
  diagram = layout(word("a"), 500)
  expect diagram.boxes
    == [StepBox { value: "a", x: 0, y: 0, width: 40, height: 20, heading: :right }]
  expect diagram.tracks == []
  expect diagram.entry == Point { x: 0, y: 10 } and diagram.exit == Point { x: 40, y: 10 }
}

test "steps of different heights are centered on one track" {
  diagram = layout(sequence([word("a"), step("tall", 30, 51)]), 500)
  expect corners(diagram) == [(0, 15), (60, 0)]
  expect (diagram.width, diagram.height) == (90, 51)
  expect diagram.tracks.map(track => (track.from, track.to))
    == [(diagram.boxes[0].exit(), diagram.boxes[1].entry())]
}

test "an empty sequence is left where it's entered" {
  diagram = layout(sequence<Text>([]), 500)
  expect diagram.entry == diagram.exit and diagram.tracks == []
}

test "an empty sequence fits in a width of 0, and in no less" {
  expect minimum_width(nothing()) == 0
  expect layout(nothing(), -1) fails TooNarrow { minimum: 0 }

  diagram = layout(nothing(), 0)
  expect size_of(diagram) == (0, 0) and ends_of(diagram) == [(0, 0), (0, 0)]
}

test "a choice stacks its alternatives, centered, under the first" {
  diagram = layout(choice([word("a"), word("b", 60), word("c")]), 500)
  expect corners(diagram) == [(30, 0), (20, 30), (30, 60)]
  expect (diagram.width, diagram.height) == (100, 80)
  expect diagram.entry == Point { x: 0, y: 10 } and diagram.exit == Point { x: 100, y: 10 }

  arc = Arc { center: Point { x: 0, y: 18 }, radius: 8, turn: :clockwise }
  expect diagram.tracks.has(Track {
    from: diagram.entry,
    to: Point { x: 8, y: 18 },
    heading: :right,
    shape: :arc(arc),
  })
}

test "a choice of one is that part, and a choice of none is refused" {
  expect choice([word("a")]) == word("a")
  expect choice<Text>([]) fails EmptyChoice {}
}

test "an optional part has a bypass above it" {
  diagram = layout(optional(word("a")), 500)
  expect corners(diagram) == [(20, 10)]
  expect (diagram.width, diagram.height) == (80, 30)
  expect diagram.tracks.has(Track {
    from: Point { x: 16, y: 0 },
    to: Point { x: 64, y: 0 },
    heading: :right,
    shape: :straight,
  })
}

test "a separator's steps run from right to left, under the body" {
  diagram = layout(one_or_more(word("a"), sequence([word("b"), word("c")])), 500)
  expect corners(diagram) == [(50, 0), (80, 30), (20, 30)]
  expect headings_of(diagram) == [:right, :left, :left]
  expect diagram.boxes[1].entry() == Point { x: 120, y: 40 }
  expect diagram.boxes[1].exit() == Point { x: 80, y: 40 }
}

test "a separator inside a separator runs from left to right again" {
  diagram = layout(one_or_more(word("a"), one_or_more(word("b"), word("c"))), 500)
  expect headings_of(diagram) == [:right, :left, :right]
}

test "zero or more is a loop with a bypass" {
  expect zero_or_more(word("a")) == optional(one_or_more(word("a")))
  expect zero_or_more(word("a"), word(",")) == optional(one_or_more(word("a"), word(",")))
}

test "zero or more has its bypass above the body, and its separator below" {
  part = zero_or_more(word("a"), word("b"))
  expect minimum_width(part) == 120

  diagram = layout(part, 120)
  expect size_of(diagram) == (120, 60) and diagram.entry == Point { x: 0, y: 20 }
  expect corners(diagram) == [(40, 10), (40, 40)] and headings_of(diagram) == [:right, :left]
}

test "a bypass is still above its part on a way back" {
  diagram = layout(one_or_more(word("a"), optional(word("b"))), 200)
  expect size_of(diagram) == (120, 60) and has_straight(diagram, (84, 30), (36, 30))
  expect corners(diagram) == [(40, 0), (40, 40)] and headings_of(diagram) == [:right, :left]
}

// Widths and wrapping.

test "a sequence wraps when it's one unit too wide, and no sooner" {
  expect corners(layout(words("a b c"), 160)) == [(0, 0), (60, 0), (120, 0)]

  diagram = layout(words("a b c"), 159)
  expect corners(diagram) == [(0, 0), (60, 0), (20, 40)]
  expect (diagram.width, diagram.height) == (120, 60)
  expect diagram.exit == Point { x: 120, y: 50 }
}

test "the outer sequence wraps before an inner one does" {
  expect corners(layout(sequence([word("a"), words("b c")]), 159)) == [(0, 0), (20, 40), (80, 40)]
}

test "a wrapped separator is read from right to left, and then downward" {
  diagram = layout(one_or_more(word("a"), words("b c d")), 160)
  expect corners(diagram) == [(60, 0), (100, 30), (40, 30), (80, 70)]
}

test "a choice or a loop is left at the last row of its main line" {
  (part, heading) = each(
    (choice([words("a b c"), word("d")]), Heading.right),
    (one_or_more(words("a b c"), word("d")), Heading.left),
  )

  diagram = layout(part, 199)
  expect size_of(diagram) == (160, 90) and ends_of(diagram) == [(0, 10), (160, 50)]
  expect corners(diagram) == [(20, 0), (80, 0), (40, 40), (60, 70)]
  expect headings_of(diagram) == [:right, :right, :right, heading]
}

test "alternatives, bypasses, loops and rows are exactly the clearance apart" {
  clearance = each(7, 11, 500, 1 << 32)
  style = Style { radius: 2, clearance }
  expect layout(choice([word("a"), word("b")]), 500, style).boxes[1].y == 20 + clearance
  expect layout(optional(word("a")), 500, style).boxes[0].y == clearance
  expect layout(one_or_more(word("a")), 500, style).height == 20 + clearance
  expect layout(one_or_more(word("a"), word("b")), 500, style).boxes[1].y == 20 + clearance

  // The return track runs between the rows.
  expect layout(words("a b"), 50, style).boxes[1].y == 20 + 2 * clearance
}

test "a return curve keeps rows four radii apart, however small the clearance" {
  diagram = layout(words("a b"), 119, Style { radius: 20, padding: 0, clearance: 1 })
  expect size_of(diagram) == (80, 100) and corners(diagram) == [(0, 0), (40, 80)]
}

test "an impossible width is answered with the minimum" {
  part = optional(words("a b c"))
  expect minimum_width(part) == 120
  expect layout(part, each(119, 0, -1, Int.min_value())) fails TooNarrow { minimum: 120 }
  expect layout(part, 120).width == 120
  expect "{TooNarrow { minimum: 120 }}" == "the diagram needs a width of at least 120"
}

test "the largest width, steps and style don't overflow" {
  huge = 1 << 32
  part = zero_or_more(sequence([step("a", huge, huge), step("b", huge, huge)]))
  style = Style { radius: huge, padding: huge, clearance: huge }
  expect layout(part, Int.max_value(), style).width == 17 * huge
  expect layout(part, 16 * huge, style).width == 16 * huge
}

// NOTES.md's rules about where things go, in any style.

test "alternatives, and a body and its separator, are centered" (
  a: Length,
  b: Length,
  style: Style,
) {
  part = each(choice([word("a", a), word("b", b)]), one_or_more(word("a", a), word("b", b)))
  diagram = layout(part, unlimited, style)
  expect diagram.width == max(a, b) + 2 * gap_of(style)

  // A unit that can't be shared goes on the right.
  for box in diagram.boxes { expect box.x == (diagram.width - box.width) / 2 }
  expect diagram.boxes[0].entry().y == diagram.entry.y
}

test "a later row is indented, and the track carries on from it" (style: Style) {
  gap = gap_of(style)
  wide = word("wide", 100)

  // The inner sequence is one unit short of the room for one row, which leaves enough for "c".
  diagram = layout(sequence([sequence([wide, wide]), word("c", 1)]), 199 + 2 * gap, style)
  [first, second, after] = diagram.boxes else panic("there are three steps")
  expect (first.x, second.x, after.x) == (0, gap, 100 + 2 * gap)
  expect second.y > first.y and after.y == second.y and diagram.exit == after.exit()
}

test "the track carries on from the last row of a part that has wrapped" (style: Style) {
  gap = gap_of(style)
  wrapped = optional(sequence([word("wide", 100), word("wide", 100)]))
  diagram = layout(sequence([wrapped, word("c", 1)]), 199 + 4 * gap, style)
  [first, second, after] = diagram.boxes else panic("there are three steps")
  expect (first.x, second.x, after.x) == (gap, 2 * gap, 100 + 4 * gap)
  expect second.y > first.y and after.y == second.y
}

test "an empty sequence takes no place in a row" (style: Style) {
  diagram = layout(sequence([word("a"), nothing(), word("b")]), unlimited, style)
  expect corners(diagram) == [(0, 0), (40 + gap_of(style), 0)]
}

// Empty sequences.

test "empty sequences need no width, however they're nested" {
  part = sequence([nothing(), word("a"), sequence([nothing(), nothing()]), word("b"), nothing()])
  expect minimum_width(part) == 60
  expect minimum_width(sequence([nothing(), word("a"), nothing()])) == 40

  diagram = layout(part, 100)
  expect corners(diagram) == [(0, 0), (60, 0)] and size_of(diagram) == (100, 20)
  expect diagram.tracks.all(track => track.shape == :straight)
}

test "an empty part doesn't make a sequence wrap" {
  part = sequence([word("a"), word("b"), each(nothing(), choice([nothing()]))])
  expect corners(layout(words("a b"), 100)) == [(0, 0), (60, 0)]
  expect corners(layout(part, 100)) == [(0, 0), (60, 0)]
}

test "an optional part around nothing is still drawn" {
  diagram = layout(sequence([word("a"), optional(nothing()), word("b")]), 160)
  expect corners(diagram) == [(0, 6), (120, 6)] and size_of(diagram) == (160, 26)
}

test "outside a sequence, a sequence of empty ones is a plain track" {
  empties = sequence([nothing(), sequence([nothing(), nothing()])])
  expect layout(empties, 0) == layout(nothing(), 0)
  expect layout(optional(empties), 40) == layout(optional(nothing()), 40)
  expect layout(choice([word("a"), empties]), 80) == layout(choice([word("a"), nothing()]), 80)
  expect layout(one_or_more(empties, empties), 40) == layout(one_or_more(nothing()), 40)
}

test "an empty first alternative or body runs along the diagram's top" {
  (part, heading) = each(
    (choice([nothing(), word("a")]), Heading.right),
    (one_or_more(nothing(), word("a")), Heading.left),
  )

  diagram = layout(part, 200)
  expect size_of(diagram) == (80, 30) and ends_of(diagram) == [(0, 0), (80, 0)]
  expect corners(diagram) == [(20, 10)] and headings_of(diagram) == [heading]
}

// A sequence directly inside another.

test "a run that's joined in pairs from the left is laid out as one list is" {
  pairs = joined_from_the_left(50)
  flat = sequence(List.filled(50, word("a")))
  expect minimum_width(pairs) == 80 and minimum_width(flat) == 80

  diagram = layout(pairs, 600)
  expect corners(diagram) == corners(layout(flat, 600)) and size_of(diagram) == (600, 220)
  expect rows_of(diagram) == [(0, 10), (20, 9), (20, 9), (20, 9), (20, 9), (20, 4)]
}

test "a run of 20,000 steps in pairs shares its rows" {
  expect size_of(layout(joined_from_the_left(20_000), 600)) == (600, 88_860)
}

test "a run that's joined in pairs from the right keeps its last row whole" {
  var pairs = word("a")
  for _ in 1..50 { pairs = sequence([word("a"), pairs]) }
  expect minimum_width(pairs) == 80
  expect rows_of(layout(pairs, 600)) == [(0, 10), (20, 9), (20, 9), (20, 9), (20, 3), (20, 10)]
}

test "an inner sequence stays whole down to an exact fit" {
  part = sequence([word("a"), each(words("b c"), choice([words("b c")]))])
  expect corners(layout(part, each(159, 120))) == [(0, 0), (20, 40), (80, 40)]
  expect corners(layout(part, 119)) == [(0, 0), (20, 40), (20, 80)]
}

test "more width can cost a row, when it lets a sequence stay whole" {
  part = sequence([word("a"), sequence([word("b"), words("c d")]), word("e")])
  expect minimum_width(part) == 80
  expect corners(layout(part, 200)) == [(0, 0), (20, 40), (80, 40), (140, 40), (20, 80)]

  diagram = layout(part, 199)
  expect corners(diagram) == [(0, 0), (60, 0), (20, 40), (80, 40), (140, 40)]
  expect size_of(diagram) == (180, 60)
}

test "the parts of a sequence that's too wide share the outer one's rows" {
  part = sequence([sequence([word("a", 100), word("b", 30), word("c", 30)]), word("d")])
  expect minimum_width(part) == 120

  diagram = layout(part, each(180, 190))
  expect corners(diagram) == [(0, 0), (120, 0), (20, 40), (70, 40)]
  expect size_of(diagram) == (170, 60)
}

test "nested sequences share rows on a loop's way back" {
  part = one_or_more(word("a"), sequence([word("b"), words("c d e")]))
  expect minimum_width(part) == 120

  diagram = layout(part, 160)
  expect corners(diagram) == [(60, 0), (100, 30), (40, 30), (80, 70), (20, 70)]
  expect headings_of(diagram) == [:right, :left, :left, :left, :left]
  expect size_of(diagram) == (160, 90)
}

// The clearance between two tracks is measured from an arc's level end.
test "an arc's upright end can be nearer to the line above than the clearance" {
  part = choice([sequence<Text>([]), sequence<Text>([])])
  diagram = layout(part, 100, Style { clearance: 20 })
  expect diagram.entry.y == 0
  expect diagram.tracks.any(track => {
    track.from == Point { x: 8, y: 12 } and track.to == Point { x: 16, y: 20 }
  })
}

// Groups.

test "a group's frame is a clearance from its part on every side" {
  part = framed(word("a"))
  expect minimum_width(part) == 60

  diagram = layout(part, each(60, 500))
  expect size_of(diagram) == (60, 40) and frames_of(diagram) == [(0, 0, 60, 40)]
  expect corners(diagram) == [(10, 10)] and captions_of(diagram) == []
  expect diagram.entry == Point { x: 0, y: 20 } and diagram.exit == Point { x: 60, y: 20 }
  expect diagram.tracks.size == 2
  expect has_straight(diagram, (0, 20), (10, 20)) and has_straight(diagram, (50, 20), (60, 20))
}

test "a group around nothing takes a place, with a plain track through it" {
  diagram = layout(sequence([word("a"), sequence([framed(nothing())]), word("b")]), 140)
  expect size_of(diagram) == (140, 20) and frames_of(diagram) == [(60, 0, 20, 20)]
  expect corners(diagram) == [(0, 0), (100, 0)]
  expect has_straight(diagram, (60, 10), (70, 10)) and has_straight(diagram, (70, 10), (80, 10))
}

test "frames have their groups' values, in the tree's order with the outer one first" {
  body = group("body", sequence([group("first", word("a")), group("second", word("b"))]))
  part = group("all", one_or_more(body, group("separator", group("inner", word("c")))))
  diagram = layout(part, each(minimum_width(part), 500))
  expect diagram.frames.map(frame => frame.value)
    == ["all", "body", "first", "second", "separator", "inner"]
  expect diagram.boxes.map(box => box.value) == ["a", "b", "c"]
}

test "a tree without groups has no frames" {
  expect layout(zero_or_more(choice([words("a b"), nothing()])), 500).frames == []
}

test "a caption goes above the part, a clearance from it and from the frame" {
  diagram = layout(captioned(word("a")), each(60, 500))
  expect size_of(diagram) == (60, 62) and frames_of(diagram) == [(0, 0, 60, 62)]
  expect captions_of(diagram) == [(10, 10, 30, 12)] and corners(diagram) == [(10, 32)]
}

test "a wide caption sets the minimum, and the part is centered under it" {
  part = captioned(word("a"), 101)
  expect layout(part, 120) fails TooNarrow { minimum: 121 }
  expect corners(layout(part, 121)) == [(40, 32)]
}

test "a group that fits shares a row with its neighbors" {
  diagram = layout(clause(), 300)
  expect size_of(diagram) == (300, 62) and frames_of(diagram) == [(60, 0, 180, 62)]
  expect corners(diagram) == [(0, 32), (70, 32), (130, 32), (190, 32), (260, 32)]
}

test "a group moves to a new row as a whole" {
  diagram = layout(clause(), 220)
  expect size_of(diagram) == (220, 142) and frames_of(diagram) == [(20, 40, 180, 62)]
  expect corners(diagram) == [(0, 0), (30, 72), (90, 72), (150, 72), (20, 122)]
}

test "a sequence inside a group has rows of its own" {
  expect minimum_width(clause()) == 140

  diagram = layout(clause(), 219)
  expect size_of(diagram) == (180, 182) and frames_of(diagram) == [(20, 40, 140, 102)]
  expect corners(diagram) == [(0, 0), (30, 72), (90, 72), (50, 112), (20, 162)]
  expect has_straight(diagram, (20, 82), (30, 82)) and has_straight(diagram, (150, 122), (160, 122))
}

test "groups nest" {
  part = captioned(sequence([framed(word("a")), word("b")]))
  expect minimum_width(part) == 100

  wide = layout(part, 140)
  expect frames_of(wide) == [(0, 0, 140, 82), (10, 32, 60, 40)]
  expect corners(wide) == [(20, 42), (90, 42)]

  narrow = layout(part, 139)
  expect frames_of(narrow) == [(0, 0, 100, 122), (10, 32, 60, 40)]
  expect corners(narrow) == [(20, 42), (30, 92)] and narrow.exit == Point { x: 100, y: 102 }
}

test "a remark on a loop is a caption around nothing, and isn't a step" {
  part = one_or_more(word("a"), captioned(nothing(), 60))
  expect minimum_width(part) == 120

  diagram = layout(part, each(120, 500))
  expect size_of(diagram) == (120, 72) and corners(diagram) == [(40, 0)]
  expect frames_of(diagram) == [(20, 30, 80, 42)] and captions_of(diagram) == [(30, 40, 60, 12)]
  expect has_straight(diagram, (100, 62), (60, 62)) and has_straight(diagram, (60, 62), (20, 62))
}

test "on a way back the part is mirrored, and the caption stays on the left" {
  part = one_or_more(word("a"), captioned(words("b c")))

  wide = layout(part, 160)
  expect size_of(wide) == (160, 92) and frames_of(wide) == [(20, 30, 120, 62)]
  expect captions_of(wide) == [(30, 40, 30, 12)] and corners(wide)[1..] == [(90, 62), (30, 62)]
  expect wide.boxes[1..].all(box => box.heading == :left)

  narrow = layout(part, 159)
  expect size_of(narrow) == (120, 132) and frames_of(narrow) == [(20, 30, 80, 102)]
  expect captions_of(narrow) == [(30, 40, 30, 12)] and corners(narrow)[1..] == [(50, 62), (30, 102)]
}

test "on a way back, a unit that can't be shared goes to the left, as an alternative's does" {
  grouped = layout(one_or_more(word("a"), captioned(word("b"), 61)), 500)
  expect frames_of(grouped) == [(20, 30, 81, 62)] and corners(grouped)[1] == (41, 62)

  chosen = layout(one_or_more(word("a"), choice([word("b"), word("c", 41)])), 500)
  expect corners(chosen)[1..] == [(41, 30), (40, 60)]
}

test "bypasses and alternatives keep their distance from a frame" {
  diagram = layout(choice([optional(captioned(word("a"))), framed(word("b"))]), 200)
  expect size_of(diagram) == (140, 122) and has_straight(diagram, (36, 0), (104, 0))
  expect frames_of(diagram) == [(40, 10, 60, 62), (40, 82, 60, 40)]
  expect corners(diagram) == [(50, 42), (50, 92)]
}

test "a caption's width counts in whether a nested sequence stays whole" {
  part = sequence([word("a"), sequence([word("b"), captioned(word("c"), 100)])])
  expect minimum_width(part) == 140

  whole = layout(part, 200)
  expect corners(whole) == [(0, 0), (20, 72), (120, 72)] and frames_of(whole) == [(80, 40, 120, 62)]

  split = layout(part, 199)
  expect corners(split) == [(0, 0), (60, 0), (60, 72)] and frames_of(split) == [(20, 40, 120, 62)]
}

test "a frame and its caption follow the style's clearance" {
  style = Style { radius: 5, padding: 0, clearance: 3 }
  diagram = layout(sequence([word("a"), captioned(word("b"))]), 200, style)
  expect size_of(diagram) == (96, 41) and frames_of(diagram) == [(50, 0, 46, 41)]
  expect captions_of(diagram) == [(53, 3, 30, 12)] and corners(diagram) == [(0, 18), (53, 18)]
}

// A lone last step.

test "a lone last step is joined by the part before it, but only if the style asks" {
  part = words("a b c d")
  expect minimum_width(part, avoiding) == 80
  expect rows_of(layout(part, 220, avoiding)) == [(0, 4)]

  on = layout(part, 219, avoiding)
  expect size_of(on) == (120, 60) and on.exit == Point { x: 120, y: 50 }
  expect corners(on) == [(0, 0), (60, 0), (20, 40), (80, 40)]

  off = layout(part, 219)
  expect size_of(off) == (180, 60) and corners(off) == [(0, 0), (60, 0), (120, 0), (20, 40)]
}

test "earlier rows keep their parts when one comes down" {
  diagram = layout(words("a b c d e f g"), 200, avoiding)
  expect size_of(diagram) == (180, 100)
  expect corners(diagram) == [(0, 0), (60, 0), (120, 0), (20, 40), (80, 40), (20, 80), (80, 80)]
}

test "nothing comes down to a last row of two steps" {
  part = words("a b c d e f g h")
  diagram = layout(part, 200, avoiding)
  expect size_of(diagram) == (200, 100) and rows_of(diagram) == [(0, 3), (20, 3), (20, 2)]
  expect_nothing_moves(part, 200)
  expect_nothing_moves(sequence([word("a"), word("b"), word("c"), words("d e")]), 219)
}

test "the row above isn't left empty, or with just one step" {
  a = each(word("a"), sequence([nothing(), words("a"), nothing()]))
  part = sequence([a, word("b"), word("c")])
  expect corners(layout(part, 159, avoiding)) == [(0, 0), (60, 0), (20, 40)]
  expect corners(layout(part, 80, avoiding)) == [(0, 0), (20, 40), (20, 80)]
}

test "the row above may be left with one part that isn't a step" {
  first = each(words("a b"), optional(word("a")), framed(word("a")))
  part = sequence([first, word("c"), word("d")])
  diagram = layout(part, layout(part, unlimited).width - 1, avoiding)
  expect rows_of(diagram)[1..] == [(20, 2)]
}

test "an inner sequence that stayed whole comes down as one part" {
  diagram = layout(sequence([word("a"), word("b"), words("c d"), word("e")]), 279, avoiding)
  expect size_of(diagram) == (180, 60)
  expect corners(diagram) == [(0, 0), (60, 0), (20, 40), (80, 40), (140, 40)]
}

test "a sequence of one step is a lone step, whatever its brackets" {
  part = sequence([word("a"), word("b"), word("c"), sequence([nothing(), word("d")]), nothing()])
  expect layout(part, 219, avoiding) == layout(words("a b c d"), 219, avoiding)
}

test "an optional part, a group, a choice or a repeat may be alone on the last row" {
  bypassed = layout(after_three(optional(word("d"))), 219, avoiding)
  expect size_of(bypassed) == (180, 70) and corners(bypassed)[2..] == [(120, 0), (40, 50)]

  grouped = layout(after_three(framed(word("d"))), 219, avoiding)
  expect size_of(grouped) == (180, 80) and corners(grouped)[2..] == [(120, 0), (30, 50)]

  expect_nothing_moves(after_three(choice([word("d"), nothing()])), 219)
  expect_nothing_moves(after_three(one_or_more(word("d"))), 219)
  expect_nothing_moves(after_three(sequence([word("d"), framed(nothing())])), 219)
}

test "a group that comes down takes its height with it" {
  part = sequence([word("a"), word("b"), captioned(word("c")), word("d")])
  diagram = layout(part, 239, avoiding)
  expect size_of(diagram) == (140, 102) and frames_of(diagram) == [(20, 40, 60, 62)]
  expect captions_of(diagram) == [(30, 50, 30, 12)]
  expect corners(diagram) == [(0, 0), (60, 0), (30, 72), (100, 72)]
  expect diagram.entry == Point { x: 0, y: 10 }
  expect layout(part, 239).entry == Point { x: 0, y: 42 }
}

test "a part that has wrapped comes down with its rows as they were" {
  wrapped = framed(sequence([word("c", 100), word("d", 100)]))
  part = sequence([word("a", 10), word("b", 10), wrapped, word("e")])
  expect corners(layout(part, 220)) == [(0, 10), (30, 10), (70, 10), (90, 50), (20, 100)]
  expect corners(layout(part, 220, avoiding)) == [(0, 0), (30, 0), (30, 50), (50, 90), (180, 90)]
}

test "a lone last step gets company on a loop's way back" {
  diagram = layout(one_or_more(word("a"), words("b c d e")), 259, avoiding)
  expect size_of(diagram) == (160, 90)
  expect corners(diagram) == [(60, 0), (100, 30), (40, 30), (80, 70), (20, 70)]
  expect diagram.boxes[1..].all(box => box.heading == :left)
}

test "what's around a sequence is laid out from the size of its new rows" {
  part = sequence([framed(words("a b c d")), word("e")])
  on = layout(part, 240, avoiding)
  expect size_of(on) == (200, 80) and frames_of(on) == [(0, 0, 140, 80)]
  expect corners(on) == [(10, 10), (70, 10), (30, 50), (90, 50), (160, 50)]

  off = layout(part, 240)
  expect size_of(off) == (220, 120) and corners(off)[4] == (20, 100)
}

test "a part comes down only if it fits beside the last step" {
  part = after_three(word("d", 140))
  expect_nothing_moves(part, 219)
  expect corners(layout(part, 219, avoiding)) == [(0, 0), (60, 0), (120, 0), (20, 40)]

  diagram = layout(part, 220, avoiding)
  expect size_of(diagram) == (220, 60) and corners(diagram) == [(0, 0), (60, 0), (20, 40), (80, 40)]
}

test "new rows that are wider can cost the sequence around them a row" {
  part = sequence([framed(after_three(word("d", 140))), word("e")])
  expect corners(layout(part, 260))[3..] == [(30, 50), (220, 50)]
  expect corners(layout(part, 260, avoiding))[3..] == [(90, 50), (20, 100)]
}

test "a run that's joined in pairs keeps its lone step, and one list doesn't" {
  run = "do statement while ( expression ) ;".words()
    .map(text => step(Text(text), 8 * text.size + 20, 24))

  var from_left = run[0], from_right = run[6]
  for next in run[1..] { from_left = sequence([from_left, next]) }
  for next in reverse run[..6] { from_right = sequence([next, from_right]) }

  listed = layout(sequence(run), 480, avoiding)
  expect size_of(listed) == (416, 68) and rows_of(listed) == [(0, 5), (20, 2)]

  left = layout(from_left, 480, avoiding)
  expect size_of(left) == (464, 68) and rows_of(left) == [(0, 6), (20, 1)]

  right = layout(from_right, 480, avoiding)
  expect size_of(right) == (456, 68) and rows_of(right) == [(0, 1), (20, 6)]
}
