# Reviews

## 2027-01-08, at 09262dc
**No bug was found.**

### For the owner to decide
Each of these is deliberate or already known, but could hurt a user. The worst is first.

1. **`--stop-at 100` can stop short of the whole shape, and call that 100%.**
   `swarm shapes/star.txt --stop-at 100` says `Unfinished: stopped at 100% in round 45,457.`, with 995
   of 1,000 spots filled, and exits with 1. It would have finished 196 rounds later. The heart stops
   at 212 of 213, and a block of 18,125 spots stops 90 short. A line of 199 spots finishes, and one of
   200 doesn't. The ticket asks for `Finished` and exit code 0 here, so the program departs from it,
   but that answer would break rule 5 in NOTES.md. This is the open question there. A teacher who asks
   for 100 most likely wants the whole shape.
2. **A drawing that's piped in can be lost.** `cat heart.txt | swarm - -o heart.txt` replaces the
   drawing with the GIF, gives no warning and exits with 0. NOTES.md names this gap, but README.md said
   that the GIF is never saved over the drawing. Should `--out` replace a file that isn't a GIF?
3. **A stopped film hides the walkers that are inside the shape.** With `--stop-at 50 -o x.gif`, the
   last frame paints them red like the unfilled spots that they stand on: 6 in the heart, 4 in the
   face and 7 in the star. The ticket asks for the usual last frame, but these are the robots that a
   class would look at to guess what comes next. The report shows them.

### What was tried
- 30,000 generated drawings (freehand, blobs, scribbles, sponges, mazes and cracked blocks), with and
  without holes and drawn clumps, at various robot counts, chatter and patience. Each that was accepted
  was run whole and with two values of `--stop-at`. A separate checker agreed with every refusal, map,
  count, list of spots, verdict and exit code. Nothing panicked, no robot ended in a hole or walled in
  by the shape, and no poured clump jammed at the usual chatter and patience.
- 138 small runs filmed with `--every 1`, whole and stopped twice, and read with Go's GIF decoder. Each
  stopped in the first round that reached its share, with the whole film's frames until then.
- Large and awkward shapes: 18,125 spots, a lattice of 4,200 holes, lines, combs and spirals, 44,000
  robots for 25 spots, and films of tables 13,000 cells wide and 10,000 high. The slowest was a thin
  spiral of 5,200 spots, which took 6 million rounds and 45 s.
- Odd values of `--stop-at`, the largest numbers for the other options, Windows text, odd file names,
  links as the drawing and as `--out`, a full standard output, and the program's output as its input.
- The gaps that the owner has accepted, which are as NOTES.md says. The heart is jammed at
  `--chatter 80`. A part that hangs from the `S` alone stays unfilled. A porous clump of about 15,000
  took 41 s to be called jammed. Straggly drawn clumps jammed in 25% of runs, or 43% with holes, but a
  neat block beside a supplied shape jammed in only 1 of 140.

## 2027-01-08, at 6e0f858
**No bug was found.** This review looked where the one above didn't, and that one's three points stand.

### For the owner to decide
1. **An outline that looks closed can leak, and the run is still called finished.** This drawing gives
   `Spots filled: 29 of 29`. Put a blank line above it, and only the outline is built, with
   `Finished in round 577.`, `Spots filled: 17 of 17`, exit code 0 and no warning:

       # # # # #
       #         #
       #         #
       #         #
       # # # # # #

   The top right corner steps two columns in one line, and those cells touch only on every second line.
   A drawing that's cut short passes the same way: `head -n 25 shapes/star.txt | swarm -` finishes with
   78 of 78. Open outlines are allowed on purpose, and the map shows what was built. But README.md
   doesn't say that such a corner can be a gap, or that a blank line can change the shape. Should it,
   or should the report say when an outline encloses nothing?
2. **A jam that's certain from the start can take two minutes to report.** At `--chatter 100` no robot
   ever steps. The sieve in test/largest.sh then prints nothing for 122 s, and is called jammed with 1
   of 14,981 spots filled. At `--chatter 0` the same verdict takes 0.2 s. A disk of 18,280 spots takes
   11 s, and the supplied flower 1 s. NOTES.md allows minutes, since the patience has no cap.

### What was tried
- 11,200 generated runs against a separate, plain simulator in Go, which follows src/robot.stet and runs
  every robot in every round. They had nested rings, crossing circles, strokes and porous blocks, poured
  and drawn clumps of up to 39,600 robots, chatter from 1 to 99, and `--stop-at`. In 60 of them, over
  400 robots walked at once. Every report was the same, byte for byte. In that simulator, no robot
  entered a hole or reached the table's side in any round.
- The films of 1,744 of those runs, at all 15 sizes of cell. In each of 285,000 frames, the caption and
  every cell's color were right for that round.
- All 28,057 shapes with holes that fit in a hexagon of 19 cells, and 229,000 larger shapes, about half
  of them with holes. A poured clump finished each one. In 139,000 more runs, at chatter from 2 to 70
  and with too few robots or up to 4,000 spares, no shape with holes jammed.
- An `S` on each outer spot of 46,000 shapes with holes, in the separate simulator's copy of the plan.
  It left out only the parts that hang from the `S` alone, as NOTES.md says.
- Tables of 65,535 cells, with the clump in the last corner, and one that's a row too large.
- A save that's interrupted by each of four signals or by a limit on file size, and six saves of one
  file at once. The film was always a whole one. An interrupted save leaves a hidden file, which the
  next save removes.
- One, two and three cores, which give the same bytes. Closed standard streams, a named pipe as
  `--out`, a drawing that arrives in parts, and one that's replaced during the run.
