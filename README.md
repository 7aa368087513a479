# railroad

Lays out railroad diagrams within a given width. You build a tree of measured steps, choices, optional parts and repeats. You get back boxes, straight tracks and arcs, each with its direction of travel, to draw however you like. A sequence that doesn't fit folds onto new rows:

                ╭──────────────╮
    ├─ SELECT ──┴── DISTINCT ──┴──╮
    ╭─────────────────────────────╯
    ╰──╭── column ──╮── FROM ─────┤
       ╰──── , ─────╯

## Using it
Add it to your project with `stet add DIR local/railroad`, where DIR is this folder.

```stet
import local/railroad { Part, layout, one_or_more, optional, sequence, step }

// You measure each step. Its first argument is a value of yours, and is copied into its box.
fn word(text: Str) -> Part<Text> { step(Text(text), 8 * text.size + 20, 24) }

fn main() {
  tree = sequence([
    word("SELECT"),
    optional(word("DISTINCT")),
    one_or_more(word("column"), word(",")),
    word("FROM"),
  ])

  // If 240 were too narrow, this would fail with TooNarrow { minimum }.
  diagram = layout(tree, 240)
  for box in diagram.boxes { Console.print("{box.value} at ({box.x}, {box.y})") }
  for track in diagram.tracks {
    match track.shape {
      :straight => Console.print("line from {track.from} to {track.to}, going {track.heading}")
      :arc(arc) => Console.print("arc from {track.from} to {track.to}, {arc.turn}")
    }
  }
}
```

The demo draws a longer statement as SVG, and demo/svg.stet is a renderer that you can copy:

    stet build demo/main.stet -o tmp/demo
    tmp/demo 480 > tmp/select.svg

| Call | What it gives |
|-|-|
| `step(value, width, height)` | A box. The value can't be borrowed or `unique`. Each size is a `Length`, from 1 to 2^32. |
| `sequence(parts)` | Each part in turn. `sequence<T>([])` takes no place inside a sequence, and is a plain track anywhere else. |
| `choice(alternatives)` | One of them, with the first on the main line. It fails with `EmptyChoice` if there are none. |
| `optional(part)` | The part, with a bypass above it. |
| `one_or_more(body, separator)` | The body, with a way back below it. The separator can be left out. |
| `zero_or_more(body, separator)` | The same, with a bypass. |
| `minimum_width(part, style)` | The least width that `layout` accepts. |
| `layout(part, width, style)` | A `Diagram` that's at most that wide. It fails with `TooNarrow { minimum }`. |

The style can be left out, and is then `Style { radius: 8, padding: 4, clearance: 10 }`. Neighbors in a row are two radii and the padding apart. Things that are above one another are at least the clearance apart. An arc has to meet the track that it leaves or joins, so between two tracks that's measured from an arc's level end.

A `Diagram` has a `width`, a `height`, an `entry` on its left edge, an `exit` on its right edge, `boxes` and `tracks`.
- Coordinates are whole numbers, from (0, 0) at the top left. Round your measurements up, or use a smaller unit.
- A track runs `from` one point `to` another. It starts out along its `heading`, and finishes along its `end_heading()`. An arc is a quarter circle, with a `center`, a `radius` and a `turn`.
- A box is entered at `entry()` and left at `exit()`. Its `heading` is `:left` when it's on the way back around a loop. Boxes are listed in the tree's order.

### Nested and empty sequences
You can join a run two parts at a time, and leave empty sequences in it. Its minimum width and its routes are those of one list.
- A sequence directly inside another stays whole if it fits on a row of its own with nothing inside it wrapped, counting that row's indent and return curve. So you can use one to keep steps together.
- Otherwise its parts take its place, and share the outer sequence's rows. Those that are sequences are judged in the same way.
- As an alternative, a body or a separator, a sequence has rows of its own. A choice of one alternative counts as that alternative.
- A sequence that holds only empty ones counts as empty. An optional part or a repeat around nothing is still drawn.

A part is never squeezed to keep a neighbor beside it, and there's no search for the fewest rows. So more width can cost a row. With steps of 40, `[a, [b, [c, d]], e]` takes two rows at 199, and three at 200, where `[b, [c, d]]` stays whole.

### Size and depth
Time and memory grow in step with the size of the tree, however it's nested: a million optional steps, which have 11 million tracks, take about 3 seconds and 2.3 GB. Layout is recursive: in a native build a tree 30,000 levels deep works, and one of 100,000 can run out of stack and panic. Under Node those depths are 3,000 and 5,000 for JavaScript, and 1,000 and 1,500 for Wasm. A browser may allow fewer. A run that's joined in pairs has a level for each step. If your trees come from outside, limit their depth as you read them.

## What's proved
These hold for every tree, width and style, whenever `layout` doesn't panic. They're checked for the types of value that the demo and test/large.stet put in their steps, and layout never looks inside a value.
- **The routes are exactly the tree's sequences.** A list of step values can be traced from the entry to the exit if the tree allows it, and only then. A route may go on wherever one end has the same coordinates as another, so two ends that met by accident would count. That no track crosses, overlaps or ends in the middle of another is only tested.
- **Each step has one box,** with its value and its size, in the tree's order.
- **Ends meet.** Wherever a track or a box finishes, another starts at identical coordinates and with the same heading, or the exit is there. Wherever one starts, another finishes, or the entry is there.
- **Tracks have the shapes that they say.** A straight leads along its heading. An arc is a quarter circle of the style's radius, and its center, turn and headings agree with its ends.
- **No track runs through a box,** counting the whole of an arc's curve, and no two boxes overlap.
- **The clearance is kept** between a box and anything that's above or below it. Two tracks that are above one another keep it too, unless they're on the same line. An arc counts as being at its level end there, and upright tracks are left out.
- **The diagram fits.** It's no wider than you asked and no narrower than the minimum, everything is inside it, and its entry and exit are on its edges. `layout` fails exactly when the width is less than `minimum_width`, and the failure holds that number.
- **A sequence wraps only when it doesn't fit.** A diagram has no return curve exactly when the whole tree fits without one. Otherwise its width and its number of return curves are those of a model, in which empty and nested sequences are treated as above, each part is given all the room there is, a part that fits in its room isn't wrapped, and a row ends only when the next part doesn't fit. The proof counts return curves by their arcs, and doesn't say where each one is.
- **A run's brackets change neither its minimum nor its routes.** Two sequences that have the same parts, once their inner brackets and empty sequences are gone, have the same `minimum_width` and allow the same steps. That compares two whole trees, and is checked for steps that hold an Int. Doing the same inside a choice, an optional part or a repeat is only tested.
- **The tree is the one that you asked for.** Each function that builds a part allows just the sequences that its name says, and keeps your steps, with their sizes and in your order. `choice` fails exactly when it has no alternatives.

The claims are in railroad.stet, and the terms that they use are defined in src/rules/. The lemmas in src/proof/ are checked, so you needn't read them to trust the claims. Your own `stet prove` repeats some of them for your type of value, which takes about 20 seconds the first time.

## What's only tested
The first seven are tried on every tree of up to five nodes, at every width and in two styles, and on larger random trees in random styles. The same runs check the proved rules again, with a separate model of the tree and by reading the diagram's coordinates.
- Tracks don't cross or overlap, and touch one another or a box only at their ends.
- Everything that meets at a point has the same heading there.
- The diagram's edges touch what's drawn.
- Each box is where a separate model puts it, and faces the same way. That covers where rows break, their indent, the centering of alternatives, and that no more height is left between parts than the clearance and the arcs need.
- A part that fits in its room has its boxes placed just as it would with no limit on the width. So a sequence that fits unwrapped on a row of its own is never split.
- Putting empty sequences into a tree's sequences changes nothing in its diagram.
- New brackets on every run in a tree, at any depth, leave its minimum and its routes as they were.
- One list of steps takes the fewest rows, and no other row breaks would fit in less than the minimum. This is tried on runs of up to seven steps, against a search of all breaks.
- `layout` doesn't panic, short of the limits that are given here. This is also tried on trees of four nodes, with steps and styles up to the largest.
- The demo's SVG, and the example above, which test/import.sh runs from another project.

## What's checked at run time
A step's sizes and a style's are checked at run time, and one that's out of range panics. `Length.of(n)` tests a number first. Overflow is checked at run time too, and would take hundreds of millions of steps of the largest size.
