# Notes

## Open questions
None.

## Rules that must always hold
1. I can trace exactly the sequences that my tree allows, and no others.
2. Tracks join up: each end meets another track, a box, the entry or the exit at identical coordinates, going the same way.
3. No track runs through a box, no boxes overlap, and tracks touch only where their ends meet.
4. Nothing is drawn outside the width that I gave.
5. A sequence wraps only when it doesn't fit.
6. If my width is impossible I'm told the minimum. That width works, and nothing narrower does.
7. Things that are above one another are at least my clearance apart. Between two tracks, an arc counts as being at its level end, and upright tracks don't count.
8. Each track's shape and headings agree with its ends, so what I draw is what was laid out.
9. How I bracket a run into sequences never changes its minimum width, or its routes.
10. Putting an empty sequence into a sequence never moves a box, or changes the diagram's size.
11. A sequence that fits unwrapped on a row of its own is never split.
12. A frame holds all of its own part and nothing else, and only that part's way in and way out cross its edge.
13. No track, box, other caption or frame's edge touches a caption. A caption, and a frame's top and bottom edges, keep my clearance from all that's above or below them.
14. Putting a part in a group never changes the routes.
15. Avoiding a lone last step never changes the routes or the minimum width.
16. Avoiding a lone last step never changes how many rows a plain list of steps takes.
17. A tree within the depth that README.md gives for my kind of build never panics for being deep.
18. README.md's example takes an empty remark as well as any other.

## Other rules
- Rows are filled in order, each with as many parts as fit. Rows after the first are indented by the distance between neighbors.
- The style's `avoids_lone_step` is off by default. With it on, if a sequence's rows are filled and the last of several holds just one step, the last part of the row above comes down in front of that step. That goes for every sequence that has rows of its own.
- Nothing comes down if that would leave the row above empty or with just one step, or make the last row too wide for the sequence's room. An exact fit counts as fitting.
- For both of those rows, a sequence that holds only one step counts as that step, whatever brackets or empty sequences it has. A choice of two or more alternatives, an optional part, a repeat or a group isn't a step.
- Only one part comes down. It may be of any kind, or an inner sequence that stayed whole, and it keeps its own layout. The sequence is then as wide and as high as its new rows need, and what's around it is laid out from that size.
- A sequence directly inside another stays whole, and moves to a new row as a whole, if it fits on a row of its own with nothing inside it wrapped. Otherwise its parts take its place in the outer sequence, and those that are sequences are judged in the same way.
- That row of its own has an indent if any part of the run comes before it, and room for a return curve if any comes after it. Each counts once, however deep the nesting, and an exact fit counts as fitting.
- As an alternative, a body, a separator or a group's part, a sequence has rows of its own.
- Inside a sequence, an empty sequence takes no place, and doesn't come before or after another part. Nor does one that holds only empty ones. Elsewhere it's a plain track, and an optional part, a repeat or a group around nothing is still drawn.
- A part is never squeezed to keep a neighbor beside it, and there's no search for the fewest rows.
- After a part that has wrapped, the track carries on from that part's last row.
- Alternatives, and a loop's body and separator, are centered on one another.
- Rows, alternatives, bypasses and ways back are as close as the clearance and two arcs allow. Each part counts as a whole rectangle, so nothing is tucked into its empty corners.
- A group's part is laid out in the group's room, less one clearance on each side. The frame is as wide as the part or the caption, whichever is wider, plus those two clearances.
- The part is centered across its frame. As with an alternative, a unit that can't be shared goes on the side of its exit, which is the left on a loop's way back.
- From the top down, a frame has a clearance, any caption and another clearance, the part, and a clearance. The caption is one clearance from the frame's left edge on the page, also on a way back.
- The track runs level from one side of a frame to its part's entry, and level from the part's exit to the other side.
- Seen from outside, a group is its frame's rectangle. It moves to a new row as a whole, and its caption's width counts wherever it's asked whether something fits.
- A track meets a box at half its height, rounded toward the top.
- A choice of one alternative counts as just that alternative.
- A diagram has no lead-in or end marks. Its entry and exit may be on a box, on a frame's edge, or at a fork.
- A line that looks straight may be several tracks, end to end, in no particular order in the list.
