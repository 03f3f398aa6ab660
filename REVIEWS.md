# Reviews

## 2027-01-08, at 09262dc
**No bug was found.**

### For the owner to decide
Each of these is deliberate or already known, but could hurt a user. The worst is first.

1. **`--stop-at 100` can stop short of the whole shape, and call that 100%.**
   `swarm shapes/star.txt --stop-at 100` says `Unfinished: stopped at 100% in round 45,457.`, with 995
   of 1,000 spots filled, and exits with 1. It would have finished 196 rounds later. The heart stops
   at 212 of 213, and a block of 18,125 spots stops 90 short. A line of 199 spots finishes, and one of
   200 doesn't. The ticket asks for `Finished` and exit code 0 here, so the program departs from it,
   but that answer would break rule 5 in NOTES.md. This is the open question there. A teacher who asks
   for 100 most likely wants the whole shape.
2. **A drawing that's piped in can be lost.** `cat heart.txt | swarm - -o heart.txt` replaces the
   drawing with the GIF, gives no warning and exits with 0. NOTES.md names this gap, but README.md said
   that the GIF is never saved over the drawing. Should `--out` replace a file that isn't a GIF?
3. **A stopped film hides the walkers that are inside the shape.** With `--stop-at 50 -o x.gif`, the
   last frame paints them red like the unfilled spots that they stand on: 6 in the heart, 4 in the
   face and 7 in the star. The ticket asks for the usual last frame, but these are the robots that a
   class would look at to guess what comes next. The report shows them.

### What was tried
- 30,000 generated drawings (freehand, blobs, scribbles, sponges, mazes and cracked blocks), with and
  without holes and drawn clumps, at various robot counts, chatter and patience. Each that was accepted
  was run whole and with two values of `--stop-at`. A separate checker agreed with every refusal, map,
  count, list of spots, verdict and exit code. Nothing panicked, no robot ended in a hole or walled in
  by the shape, and no poured clump jammed at the usual chatter and patience.
- 138 small runs filmed with `--every 1`, whole and stopped twice, and read with Go's GIF decoder. Each
  stopped in the first round that reached its share, with the whole film's frames until then.
- Large and awkward shapes: 18,125 spots, a lattice of 4,200 holes, lines, combs and spirals, 44,000
  robots for 25 spots, and films of tables 13,000 cells wide and 10,000 high. The slowest was a thin
  spiral of 5,200 spots, which took 6 million rounds and 45 s.
- Odd values of `--stop-at`, the largest numbers for the other options, Windows text, odd file names,
  links as the drawing and as `--out`, a full standard output, and the program's output as its input.
- The gaps that the owner has accepted, which are as NOTES.md says. The heart is jammed at
  `--chatter 80`. A part that hangs from the `S` alone stays unfilled. A porous clump of about 15,000
  took 41 s to be called jammed. Straggly drawn clumps jammed in 25% of runs, or 43% with holes, but a
  neat block beside a supplied shape jammed in only 1 of 140.
