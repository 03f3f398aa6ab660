# Tabletop Robot Swarm
Draw an outline in a text file, and watch a clump of identical robots fill it. Each has 18 bytes of
memory, six touch sensors and a radio that reaches only the robots beside it.

    stet build -o tmp/swarm
    tmp/swarm shapes/star.txt -o tmp/star.gif    # 1,000 robots make a star
    tmp/swarm shapes/face.txt -o tmp/face.gif    # this has holes, as do ring.txt and b.txt
    tmp/swarm shapes/heart.txt                   # this drawing has its own clump
    tmp/swarm shapes/heart.txt --chatter 90      # too much talk is so slow that it counts as a jam
    tmp/swarm shapes/star.txt --robots 990       # too few robots leave spots unfilled
    tmp/swarm shapes/heart.txt --stop-at 50      # stop when it's half built

It prints the final table, with `S` for the seed, `@` for a settled robot, `o` for any other robot
and `_` for an unfilled spot. Then it gives its verdict, and lists the unfilled spots. It exits with
0 if the shape was finished, 1 if it wasn't, 2 for bad input and 3 if output couldn't be written.

`-o` saves an animated GIF. Robots are gray until they hear something, blue in the clump, white as
they walk, and orange to green once they've settled. The stripes are their hop counts, the seed is
pink, and the last frame is red just where the map has `_`. For slow motion, try a small shape with
`--every 2`. `--help` lists the other options.

`-o` replaces a file only if it's empty, or begins with `GIF87a` or `GIF89a`. Its name doesn't matter,
and a link is judged by the file that it leads to. Any other file is refused, with exit code 2 and no
report, or with 3 if it can't be read. That's checked before the run, and again when the film is ready.

## Stopping part of the way
`--stop-at P` stops the swarm with its clump and its walkers still on the table, so that a class can
guess what comes next. P is a whole number from 1 to 100. Up to then, the run is just the same as
without the option, so give a larger P to see who was right.

The shape's *share* is its filled spots as a percentage of all its spots, to the nearest whole number,
with halves rounded up. So 3 of 8 is 38. But it's at most 99 until the last spot is filled. The seed
counts, and holes don't. The run and its film end after the first round that brings the share to P or
more, or in round 0 if the seed is enough. The verdict gives the share that was reached, and the exit
code is 1:

    Unfinished: stopped at 50% in round 4,891.

If that round fills the last spot, the swarm is finished as usual. One that jams or runs out of robots
before it reaches P is reported as usual too. So `--stop-at 100` is the same as leaving the option out.

## Drawing a shape
Draw the outline with `#`. All that it encloses is part of the shape, unless it's marked as a hole.
Spaces and periods are empty. A cell is two characters wide, and you can draw freehand.

An outline with a gap encloses nothing, so only the line itself is built. A corner that steps two
columns from one line to the next can be a gap, since those cells touch only on every second line. For
the same reason, a blank line above a drawing can change its shape. To be sure that an outline is
closed, have each `#` touch the next, side by side, one above the other or corner to corner:

    may leak        surely closed
    # # # # #       ##########
    #         #     #         #
    #         #     #         #
    # # # # # #     ###########

If the shape has no hole, and no spot with six spots around it, this line goes to standard error after
the report, whatever the verdict. An open outline may be meant, so the exit code is as usual.

    swarm: the shape has no inside. If it should have one, look for a gap in the outline.

A gap gets no warning if another part of the shape has an inside, so look at the map too.

An `x` marks a hole: its own cell, and every cell that can be reached from there without entering the
outline. So a thick O is two circles, with an `x` in the inner one:

        # # # # #
       #         #
      #   # # #   #
     #   #     #   #
    #   #   x   #   #
     #   #     #   #
      #   # # #   #
       #         #
        # # # # #

There can be any number of holes. Each `x` needs a closed outline around it, and can't share a cell
with that outline. A hole can't hold a robot or an island.

A robot is poured for each spot, to the left of the shape. Or draw your own clump with `o`, outside
the shape and with spaces between, and put an `S` in the outline where the two touch:

    o o o o # # #
     o o o #     #
    o o o o S     #
     o o o #     #
    o o o o # # #

## The robots' rules
src/robot.stet has their whole program. In each round, a robot may send a 5-byte message or take one
step. If two of its neighbors send at once, it hears neither.
1. **Count.** You're one hop further from the seed than your nearest neighbor. Its message also
   tells you where you are.
2. **Leave** the clump when you have room, and no neighbor is further from the seed or walking.
3. **Walk** clockwise around the others. If you meet a walker in a narrow passage, turn back.
4. **Settle** inside the shape, at the end of the layer that's being built, unless you'd block a
   passage.

For a shape with holes, the shared program also has a plan, which src/plan.stet works out from the
drawing. It says which of each spot's neighbors have to be filled first, so that every spot has a way
in until it's filled. Any robot may fill any spot. The last rule is then:

4. **Follow the plan,** once you're on the shape and meet a settled robot. Settle if you've heard that
   the earlier spots beside you are filled. Otherwise step to one of them, along the edge of the
   settled robots or of a hole.

So no robot ever enters a hole, and none can be shut in one.

## Speed
A thousand robots run about six million rounds a second. They fill the star in 7 ms, or 14 ms with
the GIF, and ten times as many take about 0.2 s. That's on four cores with AVX-512. With AVX2 alone,
a run takes twice as long. It needs 2.5 MB, or 5 MB with the GIF. The ring, the B and the face each
take about 25 ms with the GIF, and a ring of 18,000 spots takes about a second.

- Only the robots that a round could change are run, and the others' dice are caught up on when
  they're needed (src/radio.stet).
- A walker's routine runs for 64 walkers at once (src/routine.stet).
- A frame paints only what has changed, and is compressed a run of pixels at a time, on another core
  (src/picture.stet, src/lzw.stet).

## What's proved
These hold for the tuned code that really runs. They don't rule out a panic: indexes and sums are
checked as it runs, and one that's out of range would stop it with no report.

- **Two robots never share a cell,** from the start, whether the clump is drawn or poured.
- **No robot settles outside the shape, and a settled robot never moves.** Every robot that has woken
  knows which cell it's really in.
- **The table is laid out with just the drawing's spots,** and a starting cell for each robot. Finding
  the spots, the holes and the robots in the text is only tested, as is putting a robot in each of
  those cells.
- **A robot moves at most one cell in a round,** into one that was empty. A step off the table's side
  would wrap around to the other side. That no robot gets there is only tested.
- **A robot's program can't see the table.** It's given only its own memory, its own senses and the
  shared program, even when 64 walkers are run at once. The simulator rebuilds a part of a walker's
  memory from the table. That this adds nothing unheard is only tested.
- **A robot that's run in a round feels just the robots beside it.** It hears a neighbor exactly when
  that one sent, and neither the robot itself nor another neighbor did. Keeping track of who sent from
  one round to the next, and handing the robot's program what it felt and heard, are only tested.
- **A robot's memory fits in 18 bytes, and a message in 5.** The simulator doesn't pack them so tightly.

For a shape with holes:
- **The plan leads only to spots.** That it leaves each spot a way in is only tested.
- **A walker on a spot settles exactly when** it has met a settled robot, has heard from all its
  neighbors, and knows the earlier spots beside it to be filled.
- **A walker that follows the plan doesn't choose a step from a spot into a hole.** Nor does one that's
  still going around the clump, if it has heard the robot that it's going around, and that robot
  touches no hole. That a whole swarm keeps out of the holes is only tested.

For the end of a run:
- **Every run ends,** within `--patience` rounds for each robot that has still to settle.
- **A run counts as over exactly when** the shape is full, no robot is left, the share has reached
  `--stop-at`, or no robot has settled for `--patience` rounds. That the command hands this rule your
  options, and stops in just the round when it's first met, is only tested. So is the loop that saves
  the film.
- **The verdict fits the table as it was left:**
  - It's "finished" exactly when every spot has a settled robot.
  - Otherwise it's "stopped" exactly when the share has reached `--stop-at`, and that share is rightly
    rounded. It's never 100 while a spot is unfilled, so no run is stopped at 100%, and
    `--stop-at 100` changes no verdict.
  - Otherwise it's "jammed" if there are robots left, and "ran out" if there aren't. That a swarm was
    given its whole patience before it's called jammed is only tested.
- **The unfilled spots are exactly those with no settled robot,** and the count of settled robots is
  the real one. Putting these and the verdict into the report and the film is only tested.
- **After a report, the exit code is 0 if no spot is unfilled,** and otherwise 1. If the report can't
  be written, it's 3.

For speed, the simulator takes shortcuts in place of a robot's whole program. These are proved for one
robot in one round:
- A walker's quick routine remembers, sends and steps as the whole program would, or else hands the
  round on to it with nothing lost.
- Off the shape, it makes no difference which of the robots that a walker goes around have settled.
- A spot that one walker passes would be passed by another that had heard the same from the robots
  that stand around it.
- A robot that has nothing to learn and can't leave only rolls its dice, to see whether it sends.

It's only tested that each shortcut is taken just where it applies, that the routine is told the truth
about a walker's cell and neighbors, and that a skipped robot's dice are rightly caught up.

The compiler also checks that parsing, running, painting and wording the report use no clock, file
or outside random numbers, so a run repeats exactly.

## What's checked on every run
- The seed is on one of the shape's spots.
- There are few enough robots to number in 16 bits.

## What's only tested
- A whole swarm does what it would on a plain table, which runs every robot's whole program. Their
  memories are compared after each round: on small drawings with and without holes until they're
  filled, on tangled clumps at any chatter, and on 3,100 robots that outgrow the radio's links and then
  fit again. Larger runs with no holes are compared with the untuned program's reports and films.
- A run with `--stop-at` ends in the first round that reaches it, with every robot's cell and memory
  as they are in that round without it. Its film is the start of the whole one, and then a last frame.
- The film's last frame shows each robot and each `_` that the report's map does, and no others.
- The warning is given for just the shapes that have no inside, and an outline whose characters touch
  is closed wherever it's drawn.
- The clump stays in one piece, and walkers keep to its edge. A hole that it touches counts as a part
  of that piece.
- No robot is in a hole after any round, and the shape walls in no robot and no unfilled spot.
- Runs usually finish. A poured clump has filled every outline that was tried at the usual chatter. A
  ragged clump that's drawn against a ragged outline jams in about one run in forty, and one that's
  packed around the shape in about two of five.
- With holes, a poured clump finished on all of 30,000 ragged shapes (blobs, scribbles, sponges,
  cracked disks and mazes), both with a robot for each spot and with spares, and on all of 400 sponges
  of up to 6,800 spots. A drawn clump jams more often than it does without holes. These are 5,000 of
  the same shapes, each run with its `x`s and without them:

  | The clump | Jams with holes | Jams without |
  |-|-:|-:|
  | poured | 0 | 0 |
  | drawn, ragged and pressed against the outline | 18% | 3% |
  | drawn, and packed all around the shape | 44% | 12% |

  Often a walker is caught between the shape and the clump, which then can't move. And a part that
  hangs into a hole from the `S` alone is never filled, so put the `S` elsewhere.
- The GIF reads back with a separate decoder, and has the same bytes as one that's painted and
  compressed a pixel at a time. It's saved whole or not at all, despite a full disk, a kill or a
  power cut.
- The film replaces only an empty file or a GIF, however the drawing arrives, and even if the file is
  written during the run. But one that's written in the instant after the second check would be lost.
