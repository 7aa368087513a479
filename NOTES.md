# Notes

## Open questions
- **What does "answered with the minimum" return?** Here `layout` fails with `TooNarrow { minimum }`, so that nobody gets a diagram wider than they asked for without noticing. A caller who would rather overflow lays the tree out again at that width.
- **When does a sequence "fit"?** Here it fits if its parts go on one row when each has been given all the width that it could have on a row of its own. So the outer sequence wraps first, and a part is never squeezed to keep its neighbors beside it.
- **Does the clearance apply to curves?** It can't apply to all of one, since an arc meets the track that it leaves or joins. Here a box keeps it from every part of a curve, and between two tracks it's measured from an arc's level end.

## Rules that must always hold
1. I can trace exactly the sequences that my tree allows, and no others.
2. Tracks join up: each end meets another track, a box, the entry or the exit at identical coordinates, going the same way.
3. No track runs through a box, no boxes overlap, and tracks touch only where their ends meet.
4. Nothing is drawn outside the width that I gave.
5. A sequence wraps only when it doesn't fit.
6. If my width is impossible I'm told the minimum. That width works, and nothing narrower does.
7. Things that are above one another are at least my clearance apart.
8. Each track's shape and headings agree with its ends, so what I draw is what was laid out.

## Other rules
- Rows are filled in order, each with as many parts as fit. Rows after the first are indented by the distance between neighbors.
- A sequence inside another moves to a new row as a whole, and wraps only if it doesn't fit there either.
- After a part that has wrapped, the track carries on from that part's last row.
- Alternatives, and a loop's body and separator, are centered on one another.
- Rows, alternatives, bypasses and ways back are as close as the clearance and two arcs allow. Each part counts as a whole rectangle, so nothing is tucked into its empty corners.
- A track meets a box at half its height, rounded toward the top.
- A choice of one alternative is drawn as just that alternative.
- An empty sequence has no width, but takes a place in a row like any other part.
- A diagram has no lead-in or end marks. Its entry and exit may be on a box, or at a fork.
- A line that looks straight may be several tracks, end to end, in no particular order in the list.
