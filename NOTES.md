# Notes

## Open questions
- **What does "answered with the minimum" return?** Here `layout` fails with `TooNarrow { minimum }`, so that nobody gets a diagram wider than they asked for without noticing. A caller who would rather overflow lays the tree out again at that width.
- **When does a sequence "fit"?** Here it fits if its parts go on one row when each has been given all the width that it could have on a row of its own. So the outer sequence wraps first, and a part is never squeezed to keep its neighbors beside it. More width can then cost a row: with steps of `[[100, 30, 30], 40]`, 180 gives two rows and 190 gives three. The alternative is to try narrower rooms for each part, which takes a search.
- **Should a sequence that's directly inside another share its rows?** Here it's a group with its own return curves, so each level adds to the minimum. Fifty steps of 40 need 80 as one sequence, but 1,020 if they're joined two at a time, as a parser might. The alternative is to merge an inner sequence into the outer one when it doesn't fit on a row, which loses the grouping.
- **Should an empty sequence take a place in a row?** Here it has no width, but gets track beside it like any other part. Two steps of 40 fit in 100, and wrap there if an empty part follows them. The alternative is to drop empty parts from a sequence.
- **Does the clearance apply to curves?** It can't apply to all of one, since an arc meets the track that it leaves or joins. Here a box keeps it from every part of a curve, and between two tracks it's measured from an arc's level end. So with a clearance of 20 and a radius of 8, the arc into a second alternative can start 12 below the main line. The alternative is to add a radius between such lines.
- **Should a tree that's too deep be refused?** Here it panics when the stack runs out, at the depths in README.md. The alternative is a limit and a second kind of failure. One that's safe on every target would refuse trees that a native build can draw.

## Rules that must always hold
1. I can trace exactly the sequences that my tree allows, and no others.
2. Tracks join up: each end meets another track, a box, the entry or the exit at identical coordinates, going the same way.
3. No track runs through a box, no boxes overlap, and tracks touch only where their ends meet.
4. Nothing is drawn outside the width that I gave.
5. A sequence wraps only when it doesn't fit.
6. If my width is impossible I'm told the minimum. That width works, and nothing narrower does.
7. Things that are above one another are at least my clearance apart. Between two tracks, an arc counts as being at its level end, and upright tracks don't count.
8. Each track's shape and headings agree with its ends, so what I draw is what was laid out.

## Other rules
- Rows are filled in order, each with as many parts as fit. Rows after the first are indented by the distance between neighbors.
- A sequence inside another moves to a new row as a whole, and wraps only if it doesn't fit there either.
- After a part that has wrapped, the track carries on from that part's last row.
- Alternatives, and a loop's body and separator, are centered on one another.
- Rows, alternatives, bypasses and ways back are as close as the clearance and two arcs allow. Each part counts as a whole rectangle, so nothing is tucked into its empty corners.
- A track meets a box at half its height, rounded toward the top.
- A choice of one alternative is drawn as just that alternative.
- A diagram has no lead-in or end marks. Its entry and exit may be on a box, or at a fork.
- A line that looks straight may be several tracks, end to end, in no particular order in the list.
