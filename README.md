# Tabletop Robot Swarm
Draw an outline in a text file, and watch a clump of identical robots fill it. Each has 17 bytes of
memory, six touch sensors and a radio that reaches only the robots beside it.

    stet build -o tmp/swarm
    tmp/swarm shapes/star.txt -o tmp/star.gif    # 1,000 robots make a star
    tmp/swarm shapes/heart.txt                   # this drawing has its own clump
    tmp/swarm shapes/heart.txt --chatter 90      # too much talk jams the swarm
    tmp/swarm shapes/star.txt --robots 990       # too few robots leave spots unfilled

It prints the final table, with `S` for the seed, `@` for a settled robot, `o` for any other robot
and `_` for an unfilled spot. Then it gives its verdict, and lists the unfilled spots. It exits with
0 if the shape was finished, 1 if it wasn't, 2 for bad input and 3 if output couldn't be written.

`-o` saves an animated GIF. Robots are gray until they hear something, blue in the clump, white as
they walk, and orange to green once they've settled. The stripes are their hop counts, the seed is
pink, and spots that end up unfilled turn red. For slow motion, try a small shape with `--every 2`.
`--help` lists the other options.

## Drawing a shape
Draw the outline with `#`. All that it encloses is part of the shape, so to keep a hole, leave a gap
that leads out of it, as on a stencil. Spaces and periods are empty. A cell is two characters wide,
and you can draw freehand.

A robot is poured for each spot, to the left of the shape. Or draw your own clump with `o`, outside
the shape, and put an `S` in the outline where the two touch:

    o o o o # # #
     o o o #     #
    o o o o S     #
     o o o #     #
    o o o o # # #

## The robots' rules
src/robot.stet has their whole program. In each round, a robot may send a 5-byte message or take one
step. If two of its neighbors send at once, it hears neither.
1. **Count.** You're one hop further from the seed than your nearest neighbor. Its message also
   tells you where you are.
2. **Leave** the clump when you have room, and no neighbor is further from the seed or walking.
3. **Walk** clockwise around the others. If you meet a walker in a narrow passage, turn back.
4. **Settle** inside the shape, at the end of the layer that's being built, unless you'd block a
   passage.

## Speed
A thousand robots run about six million rounds a second. They fill the star in 7 ms, or 14 ms with
the GIF, and ten times as many take about 0.2 s. That's on four cores with AVX-512. With AVX2 alone,
a run takes twice as long. It needs 2.5 MB, or 5 MB with the GIF.

- Only the robots that a round could change are run, and the others' dice are caught up on when
  they're needed (src/radio.stet).
- A walker's routine runs for 64 walkers at once (src/routine.stet).
- A frame paints only what has changed, and is compressed a run of pixels at a time, on another core
  (src/picture.stet, src/lzw.stet).

## What's proved
- The verdict is "finished" exactly when every spot has a settled robot, and the unfilled spots are
  exactly the others. Printing them is only tested.
- A robot's program settles only where it believes that a spot is, and once it has, it stays settled
  and asks for no step. That the table carries this out is only tested.

## What's checked on every run
- The robots start in different cells.
- A robot is where it believes it is when it wakes, leaves the clump or settles, and it settles on a
  spot. Turning the drawing into a shape is only tested.

## What's only tested
- No round puts two robots in one cell, a settled robot never moves, and a walker always knows which
  cell it's in.
- A robot acts only on its own memory, its senses and the shared shape. After each round, the robots
  are compared with those on a plain table, which runs the whole program of every one.
- The clump stays in one piece, and walkers keep to its edge.
- Runs end, repeat exactly, and usually finish. A poured clump has filled every outline that was
  tried at the usual chatter. A ragged clump that's drawn against the outline jams in about one run
  in two hundred.
- The GIF reads back with a separate decoder, and has the same bytes as one that's painted and
  compressed a pixel at a time.
