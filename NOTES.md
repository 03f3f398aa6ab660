# Notes

## Open questions
- **Should a slow swarm be called jammed?** Now it is, once no robot has settled for `--patience`
  rounds. So shapes/heart.txt is jammed at `--chatter 80`, though with more patience it finishes in
  round 1.6 million, and at 90 in round 42 million. The default could grow with the chatter, but it
  would need a cap, and even at 80 the film would last 20 minutes.
- **May a verdict take minutes?** The default patience counts the sides of every hole in the clump.
  With 39,000 robots in a clump full of holes, that's 10 million rounds, or about 7 minutes. A cap
  would answer sooner, and call more slow swarms jammed.
- **Does a clump that wraps around the shape have to fill it?** It often jams, as its walkers crowd
  or wall each other in, and it's reported as unfinished. We could refuse such drawings, or give the
  robots more rules.
- **Is `oo` one robot or two?** A cell is two characters wide, so it's one if they fall in the same
  cell, just as `##` is one spot. We could refuse that. An `o` in the same cell as a `#` or the `S` is
  refused, and we could leave that robot out instead.
- **Does the shape count as a robot's memory?** It can't fit in a few dozen bytes. As in Harvard's
  Kilobots, it's part of the read-only program that all the robots share.
- **Can a shape have holes?** The spec speaks of an outline, so all that the outline encloses is
  filled. A letter such as O needs a gap in its ring, as on a stencil.
- **What can a robot's hardware tell it?** We assume that all robots face the same way, that a robot
  knows which of its six sides a message came from, and that it feels whether a step was made.
- **What has to be double-buffered?** Who sends in a round is: robots read one flat array and write
  the other. Steps and changes to a robot's message are few, so they're listed, and applied to one
  set of flat arrays once every robot has acted.

## Rules that must always hold
1. Two robots never share a cell.
2. No robot settles outside the shape, and one that has settled never moves again.
3. A robot acts only on its own memory, its touch sensors and the messages that it really heard.
4. A message reaches only the robots that touch its sender, and is lost where it collides.
5. A swarm is called finished only if a settled robot stands on every spot. Any other run ends, is
   called unfinished, and lists each spot that's unfilled.
6. The same drawing and options always give the same run.
7. A robot moves at most one cell in a round, into a cell that was empty when the round began.

## Other rules that a user would notice
- The table is just large enough for the shape and the clump, with a margin. It can have at most
  65,536 cells, so that a message can name a cell in two bytes. That's about 20,000 poured robots in
  a round shape.
- A drawing is refused if its shape is in several pieces, if a robot other than the seed starts
  inside the shape, or if a robot isn't joined to the seed by other robots.
- A drawing with an `S` supplies all its own robots, so `--robots` is refused with it.
- The seed counts as one of the robots, and fills one of the spots. When robots are poured, it's the
  shape's leftmost spot, or the highest of those in a tie.
- A run ends as soon as the shape is full, and spare robots stay wherever they are.
- A jam means that no robot has settled for `--patience` rounds. By default that's 100 for each
  open side of a cell in the shape or the clump.
- If two robots step toward one cell, the one that was drawn or poured first gets it.
- A spot that has only a walker on it counts as unfilled.
- An unfilled spot is listed by the first of its cell's two columns, even if its `#` is in the second.
- `--out` replaces its file, but never the drawing, whether that's named or comes by `<`. It can't
  tell where standard input came from if that's a pipe, is partly read or is open for writing too.
- `--out` can't be a pipe or a device, other than /dev/null. If the GIF can't be saved, no report is
  printed.
