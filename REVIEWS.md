# Reviews

## 2027-01-08, of f5c9204
I found no wrong diagram, and one small bug, about depth.

### What I tried
All of it was from other projects that import the package.
- About 420,000 calls of `layout` on 24,000 random trees, with `avoids_lone_step` on and off. They had many ties, sizes and styles from 1 to 2^32, widths at and just under the minimum and the unwrapped width, and the least and greatest Int. A part came down about 17,000 times. Each minimum, size, box, frame and caption matched a model that I wrote in Python. The routes were the tree's, and no track crossed another or touched a box except at its ends.
- Twelve ways of nesting, at README.md's depths, in a program, in JavaScript and in Wasm. Some of them also in a task, with large values in the steps, and from Python.
- Five flat trees, of 100,000 and of a million parts. Time and memory grew about in step, and the setting cost nothing that I could measure.
- An importer's `stet prove` for six types of value, and its `stet release` and `stet prove deps` for README.md's example. All passed.
- Sizes and styles that are out of range, an empty choice and an empty tree. The demo's SVG is well formed at every width from its minimum to 2,000, though I didn't see it drawn.

### Bugs
1. **A native library panics at about half the depth that README.md promises.** It's minor, since few trees are this deep.
   - Input: an `export fn` starts with `var run = step(0, 40, 20)`, does `run = sequence([run, step(i, 40, 20)])` for `i in 1..30_000`, and calls `layout(run, 2_000_000)`. Build it with `stet release FILE --lib python`, and call it from Python's main thread, with the usual stack of 8 MiB.
   - Right answer: one row of 30,000 boxes. README.md says that "in a native build a tree 30,000 levels deep works", and in a program it does.
   - What it did: it panicked, and Python got `TooDeepStop`. The deepest tree that worked had about 16,200 levels, as it did with nested optional parts.

### For the owner to decide
README.md or NOTES.md names each of these, and I saw each happen.
- **Should a tree that's too deep be a failure, and not a panic?** A long run that a parser joined in pairs is the likely way to get one. Under Node, such a run panicked from about 3,100 steps in JavaScript and 1,700 in Wasm. `zero_or_more` counts as two levels, which README.md doesn't say, so Wasm took only 567 of those.
- **Is a step left alone when its company won't fit?** That's the open question in NOTES.md. Steps of 40, 40, 40 and 140 stay as three and one at 219, and become two and two at 220. I'd keep that, since a move at 219 would draw outside the width.
- **May the setting leave another step alone?** Take `[group([a, b, c, d]), e]` at 260, where d is 140 wide, the others are 40, and all are 20 high. With the setting off it's 80 high, with e beside the frame. With it on it's 120 high, and e is alone on a new row. That follows the ticket.

## 2027-01-08, a second review, of bfcf9d9
The code is as it was for the review above, so I looked where that one didn't. I found no new bug.

### What I tried
- About 280,000 random trees, each laid out again with one thing changed. The diagram stayed the same at its own finished width, and with parts put in sequences or choices of one. Its tracks, boxes and frames scaled exactly with its sizes, and were mirrored on a loop's way back. A group around it moved its boxes by just the clearance.
- 20,000 more through a library that I called from Go, from Rust and from four Python threads at once. All gave the same answers. I didn't run JavaScript or Wasm.
- The demo's SVG at 292, 480 and 800, drawn by a small renderer of my own, with blocks for letters. The curves, arrowheads, frames and labels looked right. Bad arguments to the demo get a message.
- Upright tracks, which the proved clearance leaves out. In the default style, none came nearer than 12 to a box's side, or 10 to a frame's.
- Twelve odd types of value, such as a NaN, Html, an empty record, a Map, a stored function and a `Part`. Each ran, and passed an importer's `stet prove` in 8 to 37 seconds. An importer could also prove that trying again at `TooNarrow`'s minimum succeeds.
- A choice that's built or cut down by hand to fewer than two alternatives, and a style that's edited out of range. Each panics in the caller, before any layout.
- Four kinds of tree that are both deep and wide, up to 4,000 levels of 20 parts. Time grew about in step. A run 29,000 levels deep could be copied, compared and used twice in one tree, and four tasks could share one of 30,000.
- The sizes and boxes in the ticket's eight cases, with the setting on. All are as it says.

### Bugs
None that's new. The depth bug above is still there, and isn't only Python's. From Rust, the same run failed with `TooDeep` past about 17,200 levels on the main thread, and about 4,100 on one from `std::thread::spawn`. From Go it failed past about 14,500. Those libraries came from `stet build --lib`.

### For the owner to decide
- **Should a run that's joined in pairs get company too?** This one matters most, since the ticket asks for the setting on behalf of generated grammars, and README.md says that you can join a run two parts at a time. Take the ticket's `do statement while ( expression ) ;`, measured by README.md's `word`, with the setting on, at any width from 464 to 491. As one list, its rows have five steps and two. Joined from the left, as `[[[do, statement], while], …]`, they have six and one, so the `;` is still alone. Joined from the right, they have one and six, so `do` is alone instead. That follows the ticket and NOTES.md, since the six steps are one part that stayed whole. I'd at least have README.md say that the setting works best on one flat list.
- **Should README.md's example allow an empty caption?** Its `captioned("", part)` panics, since the caption is 0 wide. README.md does say that a size out of range panics, but callers copy the example, and a remark that's read from a grammar may well be empty.
- **May more width make a diagram much higher?** README.md's `[a, [b, [c, d]], e]`, with steps of 40 by 20, is 60 high at 199 and 100 high at 200. A page that lays out again as its window widens would jump there. I'd keep that, since it follows from NOTES.md's rule 11.
