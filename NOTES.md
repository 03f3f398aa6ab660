# Notes

## Rules that must always hold
1. Two robots never share a cell. A robot moves only by its own steps, and at most one cell in a
   round, into a cell that was empty when the round began.
2. No robot settles outside the shape or in one of its holes, and one that has settled never moves
   again.
3. When the shape is finished, every hole is empty. No robot, not even a spare one, is left walled in
   by the shape.
4. A robot acts only on its own memory, its touch sensors and the messages that it really heard. A
   message reaches only the robots that touch its sender, and is lost where it collides.
5. A robot's memory fits in 36 bytes, and a message in 8.
6. The program that the robots share never changes during a run, and gives no robot a spot of its own.
   The shape, and anything that's worked out from the drawing beforehand, is a part of that program
   and not of a robot's memory.
7. A swarm is called finished, and its share is 100, only if a settled robot stands on every spot. Any
   other run ends, is called unfinished, and lists each spot that's unfilled.
8. The same drawing and options always give the same run. Up to the round where `--stop-at` ends a
   run, every robot does just what it does without it.
9. Saving a film never destroys a file that holds anything but a GIF, however the drawing arrives.
10. The film's last frame shows every robot that the report's map shows.

## Other rules that a user would notice
The drawing:
- The table is just large enough for the shape and the clump, with a margin. It can have at most
  65,536 cells, so that a message can name a cell in two bytes. That's about 20,000 poured robots in
  a round shape.
- A drawing is refused if its shape is in several pieces, or if a robot isn't joined to the seed by
  other robots. An island in a hole is a second piece.
- `oo` in one cell is one robot, just as `##` is one spot, and several `x`s in one hole mean the same
  as one. An `o` in the same cell as a `#` or the `S` is refused.
- A misplaced `x` or `o` is refused at that mark's own line and column.
- A drawing with an `S` supplies all its own robots, so `--robots` is refused with it.
- The seed counts as one of the robots. When robots are poured, it's the shape's leftmost spot, or the
  highest of those in a tie.

The run:
- All robots face the same way. A robot knows which of its six sides a message came from, and feels
  whether a step was made.
- If two robots step toward one cell, the one that was drawn or poured first gets it.
- A poured clump should finish as surely with holes as without.
- A part that juts into a hole may be built from its tip, by robots that settle against the hole's
  edge before it's joined to the rest. Their hop counts start again at 1.
- When the shape is full, the spare robots stay wherever they are.
- By default, `--patience` is 100 rounds for each open side of a cell in the shape or the clump, with
  no cap, so a verdict may take minutes. A side that faces a hole is open. A swarm that's too slow for
  its patience is jammed, even if it would finish with more.

The report and the film:
- A hole is shown as bare table.
- An unfilled spot is listed by the first of its cell's two columns, even if its `#` is in the second.
- What `--out` holds is looked at last of all before the run. So a mistake in the drawing, or a path
  that can't be saved to, is reported as that, even if the file isn't a GIF.
- `--out` can't be a pipe or a device, other than /dev/null. If the GIF can't be saved, no report is
  printed.
