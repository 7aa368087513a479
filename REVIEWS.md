# Reviews

## 2027-01-08, of f5c9204
I found no wrong diagram, and one small bug, about depth.

### What I tried
All of it was from other projects that import the package.
- About 420,000 calls of `layout` on 24,000 random trees, with `avoids_lone_step` on and off. They had many ties, sizes and styles from 1 to 2^32, widths at and just under the minimum and the unwrapped width, and the least and greatest Int. A part came down about 17,000 times. Each minimum, size, box, frame and caption matched a model that I wrote in Python. The routes were the tree's, and no track crossed another or touched a box except at its ends.
- Twelve ways of nesting, at README.md's depths, in a program, in JavaScript and in Wasm. Some of them also in a task, with large values in the steps, and from Python.
- Five flat trees, of 100,000 and of a million parts. Time and memory grew about in step, and the setting cost nothing that I could measure.
- An importer's `stet prove` for six types of value, and its `stet release` and `stet prove deps` for README.md's example. All passed.
- Sizes and styles that are out of range, an empty choice and an empty tree. The demo's SVG is well formed at every width from its minimum to 2,000, though I didn't see it drawn.

### Bugs
1. **A native library panics at about half the depth that README.md promises.** It's minor, since few trees are this deep.
   - Input: an `export fn` starts with `var run = step(0, 40, 20)`, does `run = sequence([run, step(i, 40, 20)])` for `i in 1..30_000`, and calls `layout(run, 2_000_000)`. Build it with `stet release FILE --lib python`, and call it from Python's main thread, with the usual stack of 8 MiB.
   - Right answer: one row of 30,000 boxes. README.md says that "in a native build a tree 30,000 levels deep works", and in a program it does.
   - What it did: it panicked, and Python got `TooDeepStop`. The deepest tree that worked had about 16,200 levels, as it did with nested optional parts.

### For the owner to decide
README.md or NOTES.md names each of these, and I saw each happen.
- **Should a tree that's too deep be a failure, and not a panic?** A long run that a parser joined in pairs is the likely way to get one. Under Node, such a run panicked from about 3,100 steps in JavaScript and 1,700 in Wasm. `zero_or_more` counts as two levels, which README.md doesn't say, so Wasm took only 567 of those.
- **Is a step left alone when its company won't fit?** That's the open question in NOTES.md. Steps of 40, 40, 40 and 140 stay as three and one at 219, and become two and two at 220. I'd keep that, since a move at 219 would draw outside the width.
- **May the setting leave another step alone?** Take `[group([a, b, c, d]), e]` at 260, where d is 140 wide, the others are 40, and all are 20 high. With the setting off it's 80 high, with e beside the frame. With it on it's 120 high, and e is alone on a new row. That follows the ticket.
