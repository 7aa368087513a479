# railroad

This Stet package lays out railroad diagrams within a given width. Such a diagram shows a command's syntax, a file format or a procedure as tracks that a reader follows from left to right.

You build a tree of measured steps, choices, optional parts, repeats and groups. You get back boxes, straight tracks and arcs, each with its direction of travel, and a frame for each group, to draw however you like. A sequence that doesn't fit folds onto new rows:

                ╭──────────────╮
    ├─ SELECT ──┴── DISTINCT ──┴──╮
    ╭─────────────────────────────╯
    ╰──╭── column ──╮── FROM ─────┤
       ╰──── , ─────╯

## A first diagram
You need `stet` on your PATH, and the shell variable `RAILROAD` set to the full path of the folder that holds this file. In an empty folder outside that one, make a project and add the package to it:

```sh
stet new . tool empty
stet add "$RAILROAD" local/railroad
```

Replace all of the new project's src/main.stet with this example:

```stet
import local/railroad { Caption, Part, group, layout, one_or_more, optional, sequence, step }

// You measure each step. Its first argument is a value of yours, and is copied into its box.
fn word(text: Str) -> Part<Text> { step(Text(text), 8 * text.size + 20, 24) }

// A group puts a frame around a part. You measure its caption too, which can't be 0 wide.
fn captioned(text: Str, take part: Part<Text>) -> Part<Text> {
  if text.is_empty() { return group(Text(text), part) }
  group(Text(text), part, Caption { width: 7 * text.size, height: 12 })
}

fn main() {
  tree = sequence([
    word("SELECT"),
    optional(word("DISTINCT")),
    one_or_more(word("column"), captioned("at most 3", word(","))),
    word("FROM"),
  ])

  // If 240 were too narrow, this would fail with TooNarrow { minimum }.
  diagram = layout(tree, 240)
  for box in diagram.boxes { Console.print("{box.value} at ({box.x}, {box.y})") }
  for frame in diagram.frames {
    Console.print("frame in {frame.rectangle}")
    if frame.caption is some(place) { Console.print("{frame.value} in {place}") }
  }

  for track in diagram.tracks {
    match track.shape {
      :straight => Console.print("line from {track.from} to {track.to}, going {track.heading}")
      :arc(arc) => Console.print("arc from {track.from} to {track.to}, {arc.turn}")
    }
  }
}
```

Run it from the same folder:

```sh
stet run src/main.stet
```

It prints five boxes, a frame, a caption and 35 tracks. The output begins like this:

```text
SELECT at (0, 10)
DISTINCT at (108, 10)
column at (47, 54)
, at (68, 120)
FROM at (163, 54)
frame in Rectangle { x: 40, y: 88, width: 83, height: 66 }
at most 3 in Rectangle { x: 50, y: 98, width: 63, height: 12 }
line from Point { x: 212, y: 22 } to Point { x: 224, y: 22 }, going right
arc from Point { x: 224, y: 22 } to Point { x: 232, y: 30 }, clockwise
```

To see a picture, run the demo in this package's own folder. It draws a longer statement as SVG, within the width that you give it, and you can copy its renderer from demo/svg.stet.

    stet build demo/main.stet -o tmp/demo
    tmp/demo 480 > tmp/select.svg

## Using it
These calls build a tree and lay it out.

| Call | What it gives |
|-|-|
| `step(value, width, height)` | A box. The value can't be borrowed or `unique`. Each size is a `Length`, from 1 to 2^32. |
| `sequence(parts)` | Each part in turn. `sequence<T>([])` takes no place inside a sequence, and is a plain track anywhere else. |
| `choice(alternatives)` | One of them, with the first on the main line. It fails with `EmptyChoice` if there are none. |
| `optional(part)` | The part, with a bypass above it. |
| `one_or_more(body, separator)` | The body, with a way back below it. The separator can be left out. |
| `zero_or_more(body, separator)` | The same, with a bypass. |
| `group(value, part, caption)` | The part, in a frame. The value has the same type as a step's. The caption can be left out, and is a `Caption { width, height }` of two `Length`s. |
| `minimum_width(part, style)` | The least width that `layout` accepts. |
| `layout(part, width, style)` | A `Diagram` that's at most that wide. It fails with `TooNarrow { minimum }`. |

The style can be left out, and is then `Style { radius: 8, padding: 4, clearance: 10, avoids_lone_step: false }`. Neighbors in a row are two radii and the padding apart. Things that are above one another are at least the clearance apart. An arc has to meet the track that it leaves or joins, so between two tracks that's measured from an arc's level end.

A `Diagram` has a `width`, a `height`, an `entry` on its left edge, an `exit` on its right edge, `boxes`, `tracks` and `frames`.
- Coordinates are whole numbers, from (0, 0) at the top left. Round your measurements up, or use a smaller unit.
- A track runs `from` one point `to` another. It starts out along its `heading`, and finishes along its `end_heading()`. An arc is a quarter circle, with a `center`, a `radius` and a `turn`.
- A box is entered at `entry()` and left at `exit()`. Its `heading` is `:left` when it's on the way back around a loop. Boxes are listed in the tree's order.
- A `GroupFrame` has its group's `value`, a `rectangle`, and the rectangle of its `caption` if it has one. A `Rectangle` has its top left corner's `x` and `y`, a `width` and a `height`. Frames are listed in the tree's order, with an outer one before those inside it.

### Groups
A group names a clause, or carries a remark. It allows just what its part does, and neither it nor its caption is a box. For a remark on a loop that has no separator, make the separator a group around `sequence<T>([])`.

    ──╭───── column ────╮──
      │  ┌╌╌╌╌╌╌╌╌╌╌╌┐  │
      │  ╎ at most 3 ╎  │
      ╰──┼──── , ────┼──╯
         └╌╌╌╌╌╌╌╌╌╌╌┘

- The frame is as wide as the part or the caption, whichever is wider, plus a clearance on each side. The part is centered across it.
- From the top down, it has a clearance, any caption and another clearance, the part, and a clearance. The caption is one clearance from the left edge, even on a loop's way back.
- To everything outside it, a group is its frame's rectangle. It moves to a new row as a whole, and is never split across rows.

### Nested and empty sequences
You can join a run two parts at a time, and leave empty sequences in it. Its minimum width and its routes are those of one list.
- A sequence directly inside another stays whole if it fits on a row of its own with nothing inside it wrapped, counting that row's indent and return curve. So you can use one to keep steps together.
- Otherwise its parts take its place, and share the outer sequence's rows. Those that are sequences are judged in the same way.
- As an alternative, a body, a separator or a group's part, a sequence has rows of its own. A choice of one alternative counts as that alternative.
- A sequence that holds only empty ones counts as empty. An optional part, a repeat or a group around nothing is still drawn.

A part is never squeezed to keep a neighbor beside it, and there's no search for the fewest rows. So more width can cost a row. With steps of 40, `[a, [b, [c, d]], e]` takes two rows at 199, and three at 200, where `[b, [c, d]]` stays whole.

### A lone last step
A sequence that's a little too long can end with a row that holds just one step. With `Style { avoids_lone_step: true }`, the last part of the row above comes down to join it:

    ── a ── b ── c ─╮        ── a ── b ─╮
    ╭───────────────╯        ╭──────────╯
    ╰─ d ────────────        ╰─ c ── d ──

- Nothing moves if that would leave the row above empty or with just one step, or if the part doesn't fit beside the last step.
- A sequence that holds only one step counts as that step, whatever brackets or empty sequences it has. A choice of two or more alternatives, an optional part, a repeat or a group isn't a step.
- Only one part moves, and it keeps its own layout. It may be of any kind, or an inner sequence that stayed whole.
- This applies to every sequence that has rows of its own, at any depth. The sequence is then as wide and as high as its new rows need. That may be more or less than before, so a sequence around it can gain or lose a row, and that one's last step may be left alone.

**A run that's joined in pairs can keep its lone step, so gather such a run into one list.** The tree can't tell a parser's brackets from those that you meant, and an inner sequence that stays whole is one part. Take `do statement while ( expression ) ;` at 480, measured as in the example above. As one list, it has rows of five steps and two. Joined in pairs from the left it still has `;` alone, and from the right it has `do` alone.

### Size and depth
Time and memory grow in step with the size of the tree, however it's nested: a million optional steps, which have 11 million tracks, take about 3 seconds and 2 GB.

A step or an empty sequence is one level deep. Each sequence, choice, optional part, one-or-more or group around it adds one, and a zero-or-more adds two. So a run that's joined in pairs has a level for each step.

| Your build | The levels that it takes |
|-|-|
| A native program | 30,000 |
| A native library, called from another language | 1,500 for each MiB of the calling thread's stack, from 1 to 8 MiB |
| JavaScript, under Node | 3,000 |
| Wasm, under Node | 1,000 |

Those depths go for every kind of nesting, wrapped or not, and for any type of value. A deeper tree may panic, and a browser may allow fewer levels. If your trees come from outside, limit their depth as you read them.

## What's proved
These hold for every tree, width and style, whenever `layout` doesn't panic. Each is proved for steps that hold an Int, one of the demo's labels or a large record, and layout never looks inside a value.
- **The routes are exactly the tree's sequences.** A list of step values can be traced from the entry to the exit if the tree allows it, and only then. A route may go on wherever one end has the same coordinates as another, so two ends that met by accident would count.
- **Each step has one box,** with its value and its size, in the tree's order.
- **Each group has one frame,** with its value and its caption's size, in the tree's order. The steps of the boxes that lie inside a frame are those of its group's part, in order.
- **Ends meet.** Wherever a track or a box finishes, another starts at identical coordinates and with the same heading, or the exit is there. Wherever one starts, another finishes, or the entry is there.
- **Tracks have the shapes that they say.** A straight leads along its heading. An arc is a quarter circle of the style's radius, and its center, turn and headings agree with its ends.
- **No track runs through a box,** counting the whole of an arc's curve, and no two boxes overlap.
- **The clearance is kept** between a box and anything that's above or below it. Two tracks that are above one another keep it too, unless they're on the same line. An arc counts as being at its level end there, and upright tracks are left out.
- **Frames keep clear.** Each box and track is either outside a frame, or a clearance inside it and under its caption. Only a level track can run on from there to the frame's side. Two frames don't overlap, unless one is inside the other in the same way.
- **Nothing touches a caption:** no track, box, other caption or frame's edge. A caption is inside its frame, one clearance from the top and from the left. A caption, and a frame's top and bottom edges, keep the clearance from all that's above or below them.
- **The diagram fits.** It's no wider than you asked and no narrower than the minimum, everything is inside it, and its entry and exit are on its edges. `layout` fails exactly when the width is less than `minimum_width`, and the failure holds that number.
- **A diagram wraps only when its tree doesn't fit.** It has no return curve exactly when the whole tree fits without one. If it does wrap, its width and its number of return curves are those that the rules above give, with each row filled in turn.
- **The brackets in a tree's outermost run change neither its minimum nor its routes.** If two trees are sequences of the same parts, once their inner brackets and empty sequences are gone, they have the same `minimum_width` and the same routes.
- **Avoiding a lone last step changes neither the minimum nor the routes.** A tree that's one plain list of steps also has as many return curves, and so as many rows, with the setting on as with it off.
- **Each part allows what you asked for.** A function that builds a part allows just the sequences that its name says, and keeps your steps and groups, with their sizes and in your order. A group allows just what its part does. `choice` fails exactly when it has no alternatives.

To trust these, read the claims in railroad.stet, the terms that they use in src/rules/, and the types that they're about in src/tree.stet and src/geometry.stet. The prover checks the rest, including all of src/proof/ and the `claim` and `decreases` lines inside a term's definition. Your own `stet prove` repeats some of the proofs for your type of value, which takes about a minute the first time.

## What's only tested
The following are tried on every tree of up to five nodes, at every width and in two styles, and on larger random trees in random styles, with `avoids_lone_step` on and off. The same runs check the proved rules again, with a separate model of the tree and by reading the diagram's coordinates.
- Tracks don't cross or overlap, and touch one another or a box only at their ends.
- Everything that meets at a point has the same heading there.
- A frame has one level track in from one side and one out to the other, and other tracks meet its edge only at those two ends. It holds the frames of its own groups, and no other frame or box touches it.
- The diagram's edges touch what's drawn.
- Each box, frame and caption is exactly where a separate model puts it, each box faces the same way, and the diagram has the same height. That covers which sequences wrap, where their rows break, which part comes down to a lone last step, the rows' indent, the centering of alternatives and of a group's part, and that no more height is left between parts than the clearance and the arcs need.
- A part that fits in its room has its boxes placed just as it would with no limit on the width. So a sequence that fits unwrapped on a row of its own is never split.
- Putting empty sequences into a tree's sequences changes nothing in its diagram.
- New brackets on a run inside a choice, an optional part, a repeat or a group leave the tree's minimum and its routes as they were.

Each of the rest has tests of its own.
- One list of steps takes the fewest rows, and no other row breaks would fit in less than the minimum. This is tried on runs of up to seven steps, against a search of all breaks.
- `layout` doesn't panic, short of the limits that are given here. Besides the runs above, this is tried on trees of four nodes, with steps, captions and styles up to the largest.
- A tree of the depth that's given here doesn't run out of stack. test/depth.py tries each kind of nesting, alone and in turn with each other, wrapped and not, in development builds and releases. Its native library is called from Python, and its JavaScript and Wasm are programs. The steps hold an Int, and for each nesting alone also a value of 1 KiB.
- The demo draws its diagram as SVG, and the example prints what's shown above. test/import.sh runs the example's commands in an empty folder. The helpers of both are also given generated words and remarks, including empty ones.

## What's checked at run time
The sizes of a step, a caption and a style are checked at run time, and one that's out of range panics. `Length.of(n)` tests a number first. Overflow is checked at run time too, and would take hundreds of millions of steps or groups of the largest size.

## Working on it
The comment at the top of railroad.stet lists layout's stages and their files, and NOTES.md has the rules that a change has to keep. In this folder, these commands prove the claims and run all the tests, which takes a few minutes:

    stet prove --thorough
    stet test --thorough --scripts
