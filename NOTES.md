# Notes

## Open questions
None.

## Rules that must always hold
1. I can trace exactly the sequences that my tree allows, and no others.
2. Rebracketing a run, avoiding a lone last step and putting a part in a group never change the routes. The first two never change the minimum width either.
3. Tracks join up: each end meets another track, a box, the entry or the exit at identical coordinates, going the same way.
4. Each track's shape and headings agree with its ends, so what I draw is what was laid out.
5. No track runs through a box, no boxes overlap, and tracks touch only where their ends meet. No track, box, other caption or frame's edge touches a caption.
6. Things that are above one another are at least my clearance apart, including captions and the top and bottom edges of frames. Between two tracks, an arc counts as being at its level end, and upright tracks don't count.
7. A frame holds all of its own part and nothing else, and only that part's way in and way out cross its edge.
8. Nothing is drawn outside the width that I gave. If my width is impossible I'm told the minimum. That width works, and nothing narrower does.
9. A sequence wraps only when it doesn't fit. One that fits unwrapped on a row of its own is never split.
10. Putting an empty sequence into a sequence never moves a box, or changes the diagram's size.
11. Avoiding a lone last step never changes how many rows a plain list of steps takes.
12. A tree within the depth that README.md gives for my kind of build never panics for being deep.
13. README.md's example takes an empty remark as well as any other.

## Other rules
- Rows are filled in order, each with as many parts as fit. Rows after the first are indented by the distance between neighbors.
- An exact fit counts as fitting, also for an inner sequence on a row of its own, and for a part that comes down to a lone last step.
- An inner sequence's row of its own has an indent if any part of the run comes before it, and room for a return curve if any comes after it. Each counts once, however deep the nesting, and an empty sequence doesn't count as a part.
- After a part that has wrapped, the track carries on from that part's last row.
- Alternatives, and a loop's body and separator, are centered on one another. When one of those or a group's part is centered, a unit that can't be shared goes on the side of the choice's, the loop's or the group's exit, which is the left on a way back.
- Rows, alternatives, bypasses and ways back are as close as the clearance and two arcs allow. Each part counts as a whole rectangle, so nothing is tucked into its empty corners.
- A group's part is laid out in the group's room, less one clearance on each side.
- The track runs level from one side of a frame to its part's entry, and level from the part's exit to the other side.
- A track meets a box at half its height, rounded toward the top.
- A diagram has no lead-in or end marks. Its entry and exit may be on a box, on a frame's edge, or at a fork.
- A line that looks straight may be several tracks, end to end, in no particular order in the list.
