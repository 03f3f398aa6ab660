# Tabletop Robot Swarm
This command is for teachers who want to show a class how simple rules can make something large. You
draw an outline in a text file, and it simulates a clump of identical robots that fill it, on a table
of hexagonal cells. No robot can see the table or is in charge. Each has only 18 bytes of memory, six
touch sensors and a radio that reaches the robots beside it. The command reports how the run ended,
and can save a film of it.

## A first run
Save this drawing as hexagon.txt in the project's folder:

```
  # # #
 #     #
#       #
 #     #
  # # #
```

Then build the program, and run it on the drawing:

```sh
stet build -o tmp/swarm
tmp/swarm hexagon.txt -o hexagon.gif
```

It saves the film as hexagon.gif, and prints this report:

```
  @ @ @
 @ @ @ @
S @ @ @ @
 @ @ @ @
  @ @ @

Finished in round 803.
Spots filled: 19 of 19
Robots left over: 0
```

A *spot* is one of the shape's cells, and a *round* is one tick of the clock that all the robots share.
The *seed* is the one robot that starts in its place, and the others count their distance from it in
*hops*. They leave the clump, walk around its edge, and *settle* on a spot for good.

The report begins with a map of the final table, with `S` for the seed, `@` for a settled robot, `o`
for any other robot and `_` for an unfilled spot. Then it gives its verdict, and lists any unfilled
spots. A run is unfinished if the robots run out, if you stop it, or if it's *jammed*, which means that
no robot has settled for `--patience` rounds. The command exits with 0 if the shape was finished, 1 if
it wasn't, 2 for bad input and 3 if output couldn't be written.

There are larger drawings in shapes/, and `--help` lists all the options. Here are some to try:

    tmp/swarm shapes/star.txt -o tmp/star.gif    # 1,000 robots make a star
    tmp/swarm shapes/face.txt -o tmp/face.gif    # this has holes, as do ring.txt and b.txt
    tmp/swarm shapes/heart.txt                   # this drawing has its own clump
    tmp/swarm shapes/heart.txt --chatter 90      # too much talk is so slow that it counts as a jam
    tmp/swarm shapes/star.txt --robots 990       # too few robots leave spots unfilled
    tmp/swarm shapes/heart.txt --stop-at 50      # stop when it's half built

## The film
`-o` saves an animated GIF. Robots are gray until they hear something, blue in the clump, white as
they walk, and orange to green once they've settled. The stripes are their hop counts, the seed is
pink, and the last frame is red just where the map has `_`. For slow motion, try a small shape with
`--every 2`.

`-o` replaces a file only if it's empty, or begins with `GIF87a` or `GIF89a`. Its name doesn't matter,
and a link is judged by the file that it leads to. Any other file is refused, with exit code 2 and no
report, or with 3 if it can't be read. That's checked before the run, and again when the film is ready.

## Stopping part of the way
`--stop-at P` stops the swarm with its clump and its walkers still on the table, so that a class can
guess what comes next. P is a whole number from 1 to 100. Up to then, the run is just the same as
without the option, so give a larger P to see who was right.

The shape's *share* is its filled spots as a percentage of all its spots, to the nearest whole number,
with halves rounded up. So 3 of 8 is 38. But it's at most 99 until the last spot is filled. The seed
counts, and holes don't. The run and its film end after the first round that brings the share to P or
more, or in round 0 if the seed is enough. The verdict gives the share that was reached, and the exit
code is 1:

    Unfinished: stopped at 50% in round 4,891.

If that round fills the last spot, the swarm is finished as usual, so `--stop-at 100` is the same as
leaving the option out. If it only uses up the last robot, the swarm is still called stopped. One that
jams or runs out of robots before it reaches P is reported as usual.

## Drawing a shape
Draw the outline with `#`. All that it encloses is part of the shape, unless it's marked as a hole.
Spaces and periods are empty. A cell is two characters wide, and you can draw freehand.

An outline with a gap encloses nothing, so only the line itself is built. A corner that steps two
columns from one line to the next can be a gap, since those cells touch only on every second line. For
the same reason, a blank line above a drawing can change its shape. To be sure that an outline is
closed, have each `#` touch the next, side by side, one above the other or corner to corner:

    may leak        surely closed
    # # # # #       ##########
    #         #     #         #
    #         #     #         #
    # # # # # #     ###########

If the shape has no hole, and no spot with six spots around it, this line goes to standard error after
the report, whatever the verdict. An open outline may be meant, so the exit code is as usual.

    swarm: the shape has no inside. If it should have one, look for a gap in the outline.

A gap gets no warning if another part of the shape has an inside, so look at the map too.

An `x` marks a hole: its own cell, and every cell that can be reached from there without entering the
outline. So a thick O is two circles, with an `x` in the inner one:

        # # # # #
       #         #
      #   # # #   #
     #   #     #   #
    #   #   x   #   #
     #   #     #   #
      #   # # #   #
       #         #
        # # # # #

There can be any number of holes. Each `x` needs a closed outline around it, and can't share a cell
with that outline. A hole can't hold a robot or an island.

The program *pours* a clump to the left of the shape, with a robot for each spot. Or you can draw your
own clump with `o`, outside the shape and with spaces between, and put an `S` in the outline where the
two touch:

    o o o o # # #
     o o o #     #
    o o o o S     #
     o o o #     #
    o o o o # # #

## The robots' rules
src/robot.stet has their whole program. In each round, a robot may send a 5-byte message or take one
step. `--chatter` is the percentage of rounds in which it sends, and it rolls dice to pick them. If two
of its neighbors send at once, it hears neither. A robot that's on its way to a spot is a *walker*.
1. **Count.** You're one hop further from the seed than your nearest neighbor. Its message also
   tells you where you are.
2. **Leave** the clump when you have room, and no neighbor is further from the seed or walking.
3. **Walk** clockwise around the others. If you meet a walker in a narrow passage, turn back.
4. **Settle** inside the shape, at the end of the layer that's being built, unless you'd block a
   passage.

For a shape with holes, the shared program also has a plan, which src/plan.stet works out from the
drawing. It says which of each spot's neighbors have to be filled first, so that every spot has a way
in until it's filled. Any robot may fill any spot. The last rule is then:

4. **Follow the plan,** once you're on the shape and meet a settled robot. Settle if you've heard that
   the earlier spots beside you are filled. Otherwise step to one of them, along the edge of the
   settled robots or of a hole.

So no robot ever enters a hole, and none can be shut in one.

## Speed
A thousand robots run about six million rounds a second. They fill the star in 7 ms, or 14 ms with
the GIF, and ten times as many take about 0.2 s. That's on four cores with AVX-512. With AVX2 alone,
a run takes twice as long. It needs 2.5 MB, or 5 MB with the GIF. The ring, the B and the face each
take about 25 ms with the GIF, and a ring of 18,000 spots takes about a second.

The simulator takes these shortcuts:
- Only the robots that a round could change are run, and the others' dice are caught up on when
  they're needed (src/radio.stet).
- The part of the program that a walker needs in most rounds has a quicker copy, its *routine*, which
  runs for 64 walkers at once (src/routine.stet).
- A frame paints only what has changed, and is compressed a run of pixels at a time, on another core
  (src/picture.stet, src/lzw.stet).

## What's proved
Stet's compiler proves the statements in this section for every drawing and every choice of options,
in the same code that you run. `stet prove` checks them again. They don't rule out a crash: indexes and
sums are checked as the program runs, and one that's out of range would stop it with no report. Each
statement covers just what it says, and "What's only tested" lists the gaps between them.

On the table:
- **Two robots never share a cell,** from the start, whether the clump is drawn or poured.
- **No robot settles outside the shape, and a settled robot never moves.** Every robot that has worked
  out which cell it's in is right.
- **Once a drawing has been read, the table has just its spots,** and a starting cell for each robot.
- **A robot moves at most one cell in a round,** into one that was empty. Here the table's two sides
  count as joined, since a step off one would wrap around to the other.

For each robot:
- **Its program can't see the table.** It's given only the robot's memory, its senses and the program
  that all the robots share, even when 64 walkers are run at once.
- **When the simulator runs it in a round, its senses are rightly worked out.** It feels just the
  robots beside it. It hears a neighbor exactly when that one sent, and neither the robot itself nor
  another neighbor did.
- **Its memory fits in 18 bytes, and a message in 5,** though the simulator doesn't pack them so
  tightly.

For a shape with holes:
- **The plan leads only to spots.**
- **A walker on a spot settles exactly when** it has met a settled robot, has heard from all its
  neighbors, and knows the earlier spots beside it to be filled.
- **A walker that follows the plan doesn't choose a step from a spot into a hole.** Nor does one that's
  still going around the clump, if it has heard the robot that it's going around, and that robot
  touches no hole.

At the end of a run:
- **Every run ends,** within `--patience` rounds for each robot that has still to settle.
- **A run counts as over exactly when** the shape is full, no robot is left, the share has reached
  `--stop-at`, or no robot has settled for `--patience` rounds.
- **The verdict fits the table as it was left:**
  - It's "finished" exactly when every spot has a settled robot.
  - Otherwise it's "stopped" exactly when the share has reached `--stop-at`, and that share is rightly
    rounded. It's never 100 while a spot is unfilled, so no run is stopped at 100%, and
    `--stop-at 100` changes no verdict.
  - Otherwise it's "jammed" if there are robots left, and "ran out" if there aren't.
- **The spots that are found to be unfilled are exactly those with no settled robot,** and the count of
  settled robots is the real one.
- **After a report, the exit code is 0 if no spot is unfilled,** and otherwise 1. If the report can't
  be written, it's 3.

For the shortcuts that stand in for a robot's whole program, taking one robot in one round:
- A walker's routine remembers, sends and steps as the whole program would, or else hands the round on
  to that program with nothing lost.
- Off the shape, it makes no difference which of the robots that a walker goes around have settled.
- A spot that one walker passes would be passed by another that had heard the same from the robots
  that stand around it.
- A robot that has nothing to learn and can't leave only rolls its dice, to see whether it sends.

The compiler also checks that reading the drawing's text, running the swarm, painting the film and
wording the report use no clock, file or outside random numbers, so a run repeats exactly.

## What's checked on every run
The program would stop with no report if either of these were false:
- The seed is on one of the shape's spots.
- There are few enough robots to number in 16 bits.

## What's only tested
The statements in this section have held on the cases that were tried, but they aren't proved.
`stet test --scripts` runs the tests.

In reading a drawing:
- The spots, the holes and the robots are rightly found in the text, and a robot is put in each
  starting cell.
- An outline whose characters touch is closed wherever it's drawn, and the warning is given for just
  the shapes that have no inside.

In the simulator:
- It keeps track of who sent from one round to the next, and hands each robot's program what that
  robot felt and heard.
- It rebuilds a part of a walker's memory from the table, and this adds nothing that the walker hadn't
  heard.
- It takes each shortcut just where it applies, tells the routine the truth about a walker's cell and
  neighbors, and rightly catches up on the dice of a robot that it skipped.
- A whole swarm does what it would in a slow, plain simulator, which runs every robot's whole program.
  The robots' memories are compared after each round: on small drawings with and without holes until
  they're filled, on tangled clumps at any chatter, and on 3,100 robots, of which so many are busy at
  once that the simulator changes to a slower way of finding neighbors, and back. For larger runs with
  no holes, the reports and films are compared with those of this program's first version, which took
  no shortcuts.

In how the swarm behaves:
- No robot reaches the side of the table.
- The clump stays in one piece, and walkers keep to its edge. A hole that it touches counts as a part
  of that piece.
- The plan leaves each spot a way in. No robot is in a hole after any round, and the shape walls in no
  robot and no unfilled spot.
- Runs usually finish. A poured clump has filled every outline that was tried at the usual chatter. A
  ragged clump that's drawn against a ragged outline jams in about one run in forty, and one that's
  packed around the shape in about two of five.
- With holes, a poured clump finished on all of 30,000 ragged shapes (blobs, scribbles, sponges,
  cracked disks and mazes), both with a robot for each spot and with spares, and on all of 400 sponges
  of up to 6,800 spots. A drawn clump jams more often than it does without holes. These are 5,000 of
  the same shapes, each run with its `x`s and without them:

  | The clump | Jams with holes | Jams without |
  |-|-:|-:|
  | poured | 0 | 0 |
  | drawn, ragged and pressed against the outline | 18% | 3% |
  | drawn, and packed all around the shape | 44% | 12% |

  Often a walker is caught between the shape and the clump, which then can't move. And a part that
  hangs into a hole from the `S` alone is never filled, so put the `S` elsewhere.

At the end of a run:
- The command hands your options to the rule for when a run is over, and stops in just the round when
  that rule is first met. So a swarm is given its whole patience before it's called jammed.
- A run with `--stop-at` ends in the first round that reaches it, with every robot's cell and memory
  as they are in that round without it.
- The verdict, the count of settled robots and the unfilled spots are rightly put into the report and
  the film.

In the film:
- The loop that saves the film ends, and stops the run in the same round as a run with no film.
- A stopped run's film is the start of the whole one, at the same pace, and then a last frame.
- The last frame shows each robot and each `_` that the report's map does, and no others.
- The GIF reads back with a separate decoder, and has the same bytes as one that's painted and
  compressed a pixel at a time. It's saved whole or not at all, despite a full disk, a kill or a
  power cut.
- The film replaces only an empty file or a GIF, however the drawing arrives, and even if the file is
  written during the run. But one that's written in the instant after the second check would be lost.
