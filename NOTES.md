# Notes

## Open questions
- **Does the shape count as a robot's memory?** It can't fit in a few dozen bytes. As in Harvard's
  Kilobots, it's part of the read-only program that all the robots share.
- **Can a shape have holes?** The spec speaks of an outline, so all that the outline encloses is
  filled. A letter such as O needs a gap in its ring, as on a stencil.
- **What can a robot's hardware tell it?** We assume that all robots face the same way, that a robot
  knows which of its six sides a message came from, and that it feels whether a step was made.

## Rules that must always hold
1. Two robots never share a cell.
2. No robot settles outside the shape, and one that has settled never moves again.
3. A robot acts only on its own memory, its touch sensors and the messages that it really heard.
4. A message reaches only the robots that touch its sender, and is lost where it collides.
5. A swarm is called finished only if a settled robot stands on every spot. Any other run ends, is
   called unfinished, and lists each spot that's unfilled.
6. The same drawing and options always give the same run.
