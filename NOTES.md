# Notes

## Rules that must always hold
1. Two robots never share a cell.
2. No robot settles outside the shape, and one that has settled never moves again.
3. A robot acts only on its own memory, its touch sensors and the messages that it really heard.
4. A message reaches only the robots that touch its sender, and is lost where it collides.
5. A swarm is called finished only if a settled robot stands on every spot. Any other run ends, is
   called unfinished, and lists each spot that's unfilled.
6. The same drawing and options always give the same run.
7. A robot moves at most one cell in a round, into a cell that was empty when the round began. It
   moves only by its own steps.
8. No robot settles in a hole, and when the shape is finished every hole is empty. No robot, not even
   a spare one, is left walled in by the shape.
9. The program that the robots share never changes during a run, and gives no robot a spot of its own.
10. A robot's memory fits in 36 bytes, and a message in 8. The shape, and anything that's worked out
    from the drawing beforehand, is a part of the shared program and not of that memory.
11. Up to the round where `--stop-at` ends a run, every robot does just what it does without it.
12. Saving a film never destroys a file that holds anything but a GIF, however the drawing arrives.
13. A share is 100 only when every spot is filled.
14. The film's last frame shows every robot that the report's map shows.

## Other rules that a user would notice
- The table is just large enough for the shape and the clump, with a margin. It can have at most
  65,536 cells, so that a message can name a cell in two bytes. That's about 20,000 poured robots in
  a round shape.
- A drawing is refused if its shape is in several pieces, if a robot other than the seed starts
  inside the shape, or if a robot isn't joined to the seed by other robots.
- A hole is an `x`'s cell, and every cell that can be reached from it without entering the outline.
  Several `x`s in one hole mean the same as one. Its cells are bare table, and not spots.
- An `x` that the outline doesn't enclose, an `x` in the same cell as a `#` or the `S`, and a robot in
  a hole are each refused at that mark's own line and column. An island in a hole is a second piece.
- `oo` in one cell is one robot, just as `##` is one spot. An `o` in the same cell as a `#` or the `S`
  is refused.
- A drawing with an `S` supplies all its own robots, so `--robots` is refused with it.
- The seed counts as one of the robots, and fills one of the spots. When robots are poured, it's the
  shape's leftmost spot, or the highest of those in a tie.
- A run ends as soon as the shape is full, or its share reaches `--stop-at`. The other robots stay
  wherever they are.
- A run that reaches `--stop-at` in the round when its robots run out is reported as stopped. One that
  jams or runs out before then is reported as it is without the option.
- A stopped film shows the same rounds as the whole one, at the same pace, until its last frame.
- A jam means that no robot has settled for `--patience` rounds. By default that's 100 for each
  open side of a cell in the shape or the clump, with no cap, so a verdict may take minutes. A side
  that faces a hole is open.
- A swarm that's too slow for its patience is jammed, even if it would finish with more.
- A poured clump should finish as surely with holes as without. A drawn clump may jam, and
  may shut a walker in between itself and the shape.
- No walker enters a hole. So a part that juts into one may be built from its tip, by robots that
  settle against the hole's edge before it's joined to the rest. Their hop counts start again at 1.
- A part that hangs into a hole from a drawn `S` alone can't be reached, so the swarm is unfinished.
- All robots face the same way. A robot knows which of its six sides a message came from, and feels
  whether a step was made.
- Who sends in a round is double-buffered. Steps and changes to a robot's message are listed, and
  applied at the round's end.
- If two robots step toward one cell, the one that was drawn or poured first gets it.
- A spot that has only a walker on it counts as unfilled.
- An unfilled spot is listed by the first of its cell's two columns, even if its `#` is in the second.
- What `--out` holds is looked at last of all before the run. So a mistake in the drawing, or a path
  that can't be saved to, is reported as that, even if the file isn't a GIF.
- `--out` can't be a pipe or a device, other than /dev/null. If the GIF can't be saved, no report is
  printed.
