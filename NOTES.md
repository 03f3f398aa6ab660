# Notes

## Open questions
- **Does the shape count as a robot's memory?** It can't fit in a few dozen bytes. As in Harvard's
  Kilobots, it's part of the read-only program that all the robots share.
- **Can a shape have holes?** The spec speaks of an outline, so all that the outline encloses is
  filled. A letter such as O needs a gap in its ring, as on a stencil.
- **What can a robot's hardware tell it?** We assume that all robots face the same way, that a robot
  knows which of its six sides a message came from, and that it feels whether a step was made.
- **What has to be double-buffered?** Who sends in a round is: robots read one flat array and write
  the other. Steps and changes to a robot's message are few, so they're listed, and applied to one
  set of flat arrays once every robot has acted.

## Rules that must always hold
1. Two robots never share a cell.
2. No robot settles outside the shape, and one that has settled never moves again.
3. A robot acts only on its own memory, its touch sensors and the messages that it really heard.
4. A message reaches only the robots that touch its sender, and is lost where it collides.
5. A swarm is called finished only if a settled robot stands on every spot. Any other run ends, is
   called unfinished, and lists each spot that's unfilled.
6. The same drawing and options always give the same run.
7. A robot moves at most one cell in a round, into a cell that was empty when the round began.

## Other rules that a user would notice
- The table is just large enough for the shape and the clump, with a margin. It can have at most
  65,536 cells, so that a message can name a cell in two bytes. That's about 20,000 poured robots in
  a round shape.
- A drawing is refused if its shape is in several pieces, if a robot other than the seed starts
  inside the shape, or if a robot isn't joined to the seed by other robots.
- A drawing with an `S` supplies all its own robots, so `--robots` is refused with it.
- The seed counts as one of the robots, and fills one of the spots. When robots are poured, it's the
  shape's leftmost spot, or the highest of those in a tie.
- A run ends as soon as the shape is full, and spare robots stay wherever they are.
- A jam means that no robot has settled for `--patience` rounds. By default that's 100 for each
  open side of a cell in the shape or the clump. It doesn't grow with an extreme `--chatter`, so a
  swarm that's merely very slow may be called jammed.
- If two robots step toward one cell, the one that was drawn or poured first gets it.
- A spot that has only a walker on it counts as unfilled.
- `--out` replaces its file, but never the drawing, whether that's named or comes by `<`. It can't
  tell where a pipe's drawing came from. If the GIF can't be saved, no report is printed.
