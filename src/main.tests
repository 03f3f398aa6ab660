// These tests run the real main on a simulated machine. Their subjects are, in order: how a run
// ends, the input, holes, shapes with no inside, --stop-at, the film, and the file that --out
// names.
import file_details
import random
import sim
import server/scenarios {
  CommandResult, main_host, read_file, read_file_bytes, run_command, write_file,
}
import ./fixtures {
  block_of_200, block_of_8, clump_along_outline, hanging_from_seed, hexagon, holed_hexagon,
  read_map, ring,
}
import ./gif_reader { Movie, read_gif }
import ./hex { Point }
import ./holed
import ./sheet { Sheet }

const not_a_gif = "--out would replace a file that isn't a GIF"

const no_inside =
  "swarm: the shape has no inside. If it should have one, look for a gap in the outline.\n"

fn with_tool(scene: fn()) {
  scenarios.run(main, autostart: false, files: [("ring", ring)], scene)
}

fn saved_film(name: Str) -> Movie {
  read_gif(read_file_bytes(name) else panic("no film was saved"))
}

fn refusal(message: Str) -> CommandResult {
  CommandResult { exit_code: 2, stderr: "swarm: {message}\n" }
}

// How a run ends

test "a finished swarm exits with 0" with scenarios {
  with_tool(() => {
    stdout = """
        @ @
       S @ @
        @ @

      Finished in round 238.
      Spots filled: 7 of 7
      Robots left over: 0

      """
    expect run_command("ring") == CommandResult { stdout }
    expect run_command("-", input: ring) == CommandResult { stdout }
    expect run_command("ring --random-seed 2").stdout != stdout
  })
}

test "a seed alone fills a shape of one spot" with scenarios {
  with_tool(() => {
    expect run_command("-", input: "#").stdout.starts_with("S\n\nFinished in round 0.\n")
  })
}

test "a drawn clump fills its shape, and its spare robot is left over" with scenarios {
  with_tool(() => {
    stdout = """
          o
       @ @ @
      @ @ @ @
       S @ @ @
      @ @ @ @
       @ @ @

      Finished in round 722.
      Spots filled: 18 of 18
      Robots left over: 1

      """
    expect run_command("-", input: clump_along_outline) == CommandResult { stdout }
  })
}

test "too few robots leave spots unfilled" with scenarios {
  with_tool(() => {
    stdout = """
        @ _
       S @ _
        @ _

      Unfinished: the robots ran out in round 93.
      Spots filled: 4 of 7
      Robots left over: 0
      Unfilled spots, by their places in the drawing:
        line 1, column 5
        line 2, column 6
        line 3, column 5

      """
    expect run_command("ring --robots 4") == CommandResult { exit_code: 1, stdout }
  })
}

test "a jammed swarm is unfinished" with scenarios {
  with_tool(() => {
    stdout = """
          o   _ _
       o o o S _ _
        o o   _ _

      Unfinished: jammed. No robot settled from round 1 to 500.
      Spots filled: 1 of 7
      Robots left over: 6
      Unfilled spots, by their places in the drawing:
        line 1, columns 3, 5
        line 2, columns 4, 6
        line 3, columns 3, 5

      """
    expect run_command("ring --chatter 0 --patience 500") == CommandResult { exit_code: 1, stdout }
  })
}

// Reading the input

test "a drawing from Windows is built like any other" with scenarios {
  with_tool(() => {
    stdout = """
        @ @ @ @
       S @ @ @ @
        @ @ @ @
       @ @ @ @ @

      Finished in round 662.
      Spots filled: 18 of 18
      Robots left over: 0

      """
    input = "\u{feff}########\r\n#......#\r\n#......#\r\n########\r\n"
    expect run_command("-", input: input) == CommandResult { stdout }
  })
}

test "bad input exits with 2" with scenarios {
  with_tool(() => {
    expect run_command("missing") == refusal("\"missing\": no such file or folder")
    expect run_command("-", input: "# X")
      == refusal("line 1, column 3: expected #, x, o, S, a period or a space")
    expect run_command("ring --chatter 101").exit_code == 2
    expect run_command("- --robots 5", input: "o S #")
      == refusal("--robots is only for a drawing that has no seed or clump of its own")
    expect run_command("- --robots 30", input: clump_along_outline)
      == refusal("--robots is only for a drawing that has no seed or clump of its own")
  })
}

// Holes

test "a hole's cells aren't counted, shown or listed" with scenarios {
  with_tool(() => {
    input = """
          # # # # #
         #         #
        #   # # #   #
       #   # x   #   #
      #   #       #   #
       #   #   x #   #
        #   # # #   #
         #         #
          # # # # #
      """
    stdout = """
          _ _ _ _ _
         _ _ _ _ _ _
        _ _ _ _ _ _ _
       _ _ _     _ _ _
      S _ _       _ _ _
       _ _ _     _ _ _
        _ _ _ _ _ _ _
         _ _ _ _ _ _
          _ _ _ _ _

      Unfinished: the robots ran out in round 0.
      Spots filled: 1 of 54
      Robots left over: 0
      Unfilled spots, by their places in the drawing:
        line 1, columns 5, 7, 9, 11, 13
        line 2, columns 4, 6, 8, 10, 12, 14
        line 3, columns 3, 5, 7, 9, 11, 13, 15
        line 4, columns 2, 4, 6, 12, 14, 16
        line 5, columns 3, 5, 13, 15, 17
        line 6, columns 2, 4, 6, 12, 14, 16
        line 7, columns 3, 5, 7, 9, 11, 13, 15
        line 8, columns 4, 6, 8, 10, 12, 14
        line 9, columns 5, 7, 9, 11, 13

      """
    expect run_command("- --robots 1", input: input) == CommandResult { exit_code: 1, stdout }
  })
}

test "a pane with no x is still a part of the shape" with scenarios {
  with_tool(() => {
    input = """
      ##############
      #     #      #
      #  x  #      #
      #     #      #
      ##############
      """
    stdout = """
        _ _ _ _ _ _ _
       S     _ _ _ _ _
        _     _ _ _ _
       _     _ _ _ _ _
        _ _ _ _ _ _ _

      Unfinished: the robots ran out in round 0.
      Spots filled: 1 of 31
      Robots left over: 0
      Unfilled spots, by their places in the drawing:
        line 1, columns 1, 3, 5, 7, 9, 11, 13
        line 2, columns 6, 8, 10, 12, 14
        line 3, columns 1, 7, 9, 11, 13
        line 4, columns 1, 6, 8, 10, 12, 14
        line 5, columns 1, 3, 5, 7, 9, 11, 13

      """
    expect run_command("- --robots 1", input: input) == CommandResult { exit_code: 1, stdout }
  })
}

test "an inner circle with no x is filled, and so is all that it encloses" with scenarios {
  with_tool(() => {
    input = """
          # # # # #
         #         #
        #   # # #   #
       #   #     #   #
      #   #       #   #
       #   #     #   #
        #   # # #   #
         #         #
          # # # # #
      """
    stdout = """
          @ @ @ @ @
         @ @ @ @ @ @
        @ @ @ @ @ @ @
       @ @ @ @ @ @ @ @
      S @ @ @ @ @ @ @ @
       @ @ @ @ @ @ @ @
        @ @ @ @ @ @ @
         @ @ @ @ @ @
          @ @ @ @ @

      Finished in round 2,735.
      Spots filled: 61 of 61
      Robots left over: 0

      """
    expect run_command("-", input: input) == CommandResult { stdout }
  })
}

test "no robot is poured for a hole, and its edge adds to the patience" with scenarios {
  with_tool(() => {
    stdout = """
          o     _ _ _
         o o   _     _
        o o o S       _
       o o o   _     _
        o o     _ _ _

      Unfinished: jammed. No robot settled from round 1 to 7,000.
      Spots filled: 1 of 12
      Robots left over: 11
      Unfilled spots, by their places in the drawing:
        line 1, columns 3, 5, 7
        line 2, columns 2, 8
        line 3, column 9
        line 4, columns 2, 8
        line 5, columns 3, 5, 7

      """
    expect run_command("- --chatter 0", input: holed_hexagon)
      == CommandResult { exit_code: 1, stdout }
  })
}

test "spare robots end up outside a shape with a hole" with scenarios {
  with_tool(() => {
    stdout = """
          o   o
           @ @ @
        o @     @
       o S       @
          @     @
           @ @ @

      Finished in round 549.
      Spots filled: 12 of 12
      Robots left over: 4

      """
    expect run_command("- --robots 16 --chatter 40 --random-seed 7", input: holed_hexagon)
      == CommandResult { stdout }
  })
}

test "a part that hangs into a hole from a drawn seed alone jams the swarm" with scenarios {
  with_tool(() => {
    stdout = """
      o
       @ @ @
      @     @ o
       S _   @
      @     @
       @ @ @

      Unfinished: jammed. No robot settled from round 501 to 8,500.
      Spots filled: 12 of 13
      Robots left over: 2
      Unfilled spots, by their places in the drawing:
        line 3, column 21

      """
    expect run_command("-", input: hanging_from_seed) == CommandResult { exit_code: 1, stdout }
  })
}

test "a mistake with a hole exits with 2, and says how to mend it" with scenarios {
  with_tool(() => {
    expect run_command("-", input: "  # # #\n #     #\n#   x\n #     #\n  # # #\n") == refusal(
      "line 3, column 5: an x marks a hole, so close the outline around it, or remove it"
    )
    expect run_command("-", input: "  # # #\n #     #\n#x      #\n #     #\n  # # #\n") == refusal(
      "line 3, column 2: a cell is two characters wide, so put a space between x and the outline"
    )
    expect run_command("-", input: "  # # #\n #     #\nS o   x #\n #     #\n  # # #\n") == refusal(
      "line 3, column 3: a robot can't start in a hole, so move this o outside the shape"
    )
    expect run_command("-", input: "  # # #\n # x   #\n#   #   #\n #     #\n  # # #\n")
      == refusal("the outline and the seed have to be all in one piece")
  })
}

test "the help explains how an x marks a hole" with scenarios {
  with_tool(() => { expect run_command("--help").stdout.contains("An x marks") })
}

// Shapes with no inside

test "an outline that leaks at a corner is built as it's read, with a warning" with scenarios {
  with_tool(() => {
    box = "# # # # #\n#         #\n#         #\n#         #\n# # # # # #\n"
    closed = run_command("-", input: box)
    expect closed.stdout.contains("Spots filled: 29 of 29") and closed.stderr == ""

    stdout = """
      S @ @ @ @
       @         @
      @         @
       @         @
      @ @ @ @ @ @

      Finished in round 577.
      Spots filled: 17 of 17
      Robots left over: 0

      """
    expect run_command("-", input: "\n{box}") == CommandResult { stdout, stderr: no_inside }
  })
}

// A line that wanders from cell to cell, and may cross itself.
fn wandering_line(random_seed: Int) -> Text {
  var rng = random.new(random_seed), pen = Point { x: 4, y: 2 }
  var sheet = Sheet.blank(10, 5)
  for _ in 0..=rng.below(60) {
    sheet.put(pen, '#')
    next = pen.neighbor(hex.sides[rng.below(6)])
    if sheet.get(next) is not none { pen = next }
  }

  sheet.drawing()
}

// With only a seed, the report's map shows each spot and nothing else.
fn has_surrounded_spot(input: Str) -> Bool {
  spots = read_map(run_command("- --robots 1", input: input).stdout)
  around = [(-1, -1), (1, -1), (-2, 0), (2, 0), (-1, 1), (1, 1)]
  spots.keys().any(spot => {
    around.all(((right, down)) => spots.has(Point { x: spot.x + right, y: spot.y + down }))
  })
}

test "just the shapes with no hole and no surrounded spot get a warning, whatever the verdict" (
  random_seed: Int,
) with scenarios {
  set_time_limit(120s)
  with_tool(() => {
    input = each(wandering_line(random_seed), holed.ragged(random_seed, 4))
    stderr = if input.has('x') or has_surrounded_spot(input) { "" } else { no_inside }
    for options in ["", "--robots 1 -o /dev/null", "--stop-at 50", "--patience 1"] {
      result = run_command("- {options}", input: input)
      expect result.stderr == stderr
      expect result.exit_code == if result.stdout.contains("\nFinished") { 0 } else { 1 }
    }
  })
}

// --stop-at

test "a stopped run shows its clump and its walkers, and the share that it reached" with scenarios {
  with_tool(() => {
    stdout = """
        o o   @ o _
       o o o @ @ _ _
        o o S @ @ _ _
         o   @ @ _ _
              @ @ _

      Unfinished: stopped at 53% in round 475.
      Spots filled: 10 of 19
      Robots left over: 9
      Unfilled spots, by their places in the drawing:
        line 1, columns 5, 7
        line 2, columns 6, 8
        line 3, columns 7, 9
        line 4, columns 6, 8
        line 5, column 7

      """
    expect run_command("- --stop-at 50", input: hexagon) == CommandResult { exit_code: 1, stdout }
  })
}

test "a share's half is rounded up" with scenarios {
  with_tool(() => {
    stdout = """
        o o o
       o o S @ _ _
            @ _ _ _

      Unfinished: stopped at 38% in round 80.
      Spots filled: 3 of 8
      Robots left over: 5
      Unfilled spots, by their places in the drawing:
        line 1, columns 5, 7
        line 2, columns 4, 6, 8

      """
    expect run_command("- --stop-at 38", input: block_of_8)
      == CommandResult { exit_code: 1, stdout, stderr: no_inside }
  })
}

test "a run stops in round 0 if the seed alone reaches --stop-at" with scenarios {
  with_tool(() => {
    stdout = """
          o o     _ _ _
       o o o o   _ _ _ _
      o o o o o S _ _ _ _
       o o o o   _ _ _ _
        o o o     _ _ _

      Unfinished: stopped at 5% in round 0.
      Spots filled: 1 of 19
      Robots left over: 18
      Unfilled spots, by their places in the drawing:
        line 1, columns 3, 5, 7
        line 2, columns 2, 4, 6, 8
        line 3, columns 3, 5, 7, 9
        line 4, columns 2, 4, 6, 8
        line 5, columns 3, 5, 7

      """
    expect run_command("- --stop-at 5", input: hexagon) == CommandResult { exit_code: 1, stdout }
  })
}

test "a run whose last spot brings it to --stop-at is finished" with scenarios {
  with_tool(() => {
    stdout = """
        @ @ @
       @     @
      S       @
       @     @
        @ @ @

      Finished in round 342.
      Spots filled: 12 of 12
      Robots left over: 0

      """
    expect run_command("- --stop-at 93", input: holed_hexagon) == CommandResult { stdout }
  })
}

test "a run that reaches --stop-at as the robots run out is stopped" with scenarios {
  with_tool(() => {
    stdout = """
        @ @ @
       @     @
      S       _
       _     _
        _ _ _

      Unfinished: stopped at 50% in round 197.
      Spots filled: 6 of 12
      Robots left over: 0
      Unfilled spots, by their places in the drawing:
        line 3, column 9
        line 4, columns 2, 8
        line 5, columns 3, 5, 7

      """
    expect run_command("- --stop-at 50 --robots 6", input: holed_hexagon)
      == CommandResult { exit_code: 1, stdout }
  })
}

test "robots can run out before a run reaches --stop-at" with scenarios {
  with_tool(() => {
    stdout = """
        @ @ @
       @     _
      S       _
       _     _
        _ _ _

      Unfinished: the robots ran out in round 89.
      Spots filled: 5 of 12
      Robots left over: 0
      Unfilled spots, by their places in the drawing:
        line 2, column 8
        line 3, column 9
        line 4, columns 2, 8
        line 5, columns 3, 5, 7

      """
    expect run_command("- --stop-at 50 --robots 5", input: holed_hexagon)
      == CommandResult { exit_code: 1, stdout }
  })
}

test "a swarm can jam before it reaches --stop-at" with scenarios {
  with_tool(() => {
    stdout = """
          o o     _ _ _
       o o o o   _ _ _ _
      o o o o o S _ _ _ _
       o o o o   _ _ _ _
        o o o     _ _ _

      Unfinished: jammed. No robot settled from round 1 to 40.
      Spots filled: 1 of 19
      Robots left over: 18
      Unfilled spots, by their places in the drawing:
        line 1, columns 3, 5, 7
        line 2, columns 2, 4, 6, 8
        line 3, columns 3, 5, 7, 9
        line 4, columns 2, 4, 6, 8
        line 5, columns 3, 5, 7

      """
    expect run_command("- --stop-at 6 --chatter 0 --patience 40", input: hexagon)
      == CommandResult { exit_code: 1, stdout }
  })
}

test "--stop-at 100 runs on until the last spot is filled, or the robots run out" with scenarios {
  set_time_limit(120s)
  with_tool(() => {
    input = block_of_200
    all_but_one = "S" + input[1..input.size - 2].replace("#", "@")
    finished = """
      {all_but_one}@

      Finished in round 8,123.
      Spots filled: 200 of 200
      Robots left over: 0

      """
    expect run_command("- --stop-at 100", input: input) == CommandResult { stdout: finished }

    ran_out = """
      {all_but_one}_

      Unfinished: the robots ran out in round 8,282.
      Spots filled: 199 of 200
      Robots left over: 0
      Unfilled spots, by their places in the drawing:
        line 10, column 40

      """
    expect run_command("- --stop-at 100 --robots 199", input: input)
      == CommandResult { exit_code: 1, stdout: ran_out }
  })
}

test "a stopped film is the start of the whole one, and then a last frame" with scenarios {
  set_time_limit(120s)
  with_tool(() => {
    _ = run_command("ring -o whole.gif --every 50")
    expect run_command("ring -o part.gif --every 50 --stop-at 50")
      == run_command("ring --stop-at 50")
    whole = saved_film("whole.gif")
    stopped = saved_film("part.gif")

    // It stops in round 139.
    expect stopped.frames.map(frame => frame.delay) == [100, 5, 5, 400]
    expect stopped.frames[..3] == whole.frames[..3]
  })
}

test "--stop-at takes only a whole number from 1 to 100" with scenarios {
  with_tool(() => {
    for bad in ["0", "101", "-5", "50.5", "50%", "1e1", "half", "99999999999999999999", ""] {
      result = run_command("ring --stop-at {bad}")
      expect result.exit_code == 2 and result.stdout == "" and result.stderr.contains("--stop-at")
    }

    expect run_command("--stop-at 1 ring").stdout.contains("stopped at 14% in round 0.")
    expect run_command("--stop-at 100 ring") == run_command("ring")
  })
}

test "the help explains --stop-at" with scenarios {
  with_tool(() => {
    help = run_command("--help").stdout
    expect help.contains("--stop-at P") and help.contains("The shape's share is")
  })
}

// The film

test "filming doesn't change the run, and the film has every Nth round and the last"
    with scenarios {
  set_time_limit(120s)
  with_tool(() => {
    expect run_command("ring -o ring.gif --every 100") == run_command("ring")
    movie = saved_film("ring.gif")
    expect movie.frames.map(frame => frame.delay) == [100, 5, 5, 400]
    for i in 1..4 { expect movie.frames[i].pixels != movie.frames[i - 1].pixels }
  })
}

test "a run whose film goes to /dev/null is reported as usual" with scenarios {
  with_tool(() => {
    stdout = """
            o
           @ @ _
      o o @ @ @ _
       o S @ @ @ _
          @ @ @ _
           @ @ @

      Unfinished: stopped at 79% in round 667.
      Spots filled: 15 of 19
      Robots left over: 4
      Unfilled spots, by their places in the drawing:
        line 1, column 7
        line 2, column 8
        line 3, column 9
        line 4, column 8

      """
    expect run_command("- -o /dev/null --every 50 --stop-at 75", input: hexagon)
      == CommandResult { exit_code: 1, stdout }
  })
}

// The file that --out names

test "a refusal of --out names the drawing itself, or the folder that's missing" with scenarios {
  with_tool(() => {
    write_file("a.txt", hexagon)
    expect run_command("a.txt -o ./a.txt") == refusal("--out is the drawing itself")

    result = run_command("- -o missing/film.gif", input: hexagon)
    expect result.exit_code == 3 and result.stdout == "" and result.stderr.contains("missing")
  })
}

test "the refusals of --out and of the drawing come in a fixed order" with scenarios {
  with_tool(() => {
    write_file("bad", "?")
    expect run_command("bad -o {"too_long".repeat(40)}").exit_code == 3
    expect run_command("bad -o bad") == refusal("--out is the drawing itself")

    mistake = refusal("line 1, column 1: expected #, x, o, S, a period or a space")
    for out in ["missing/film.gif", "ring/film.gif", "ring"] {
      expect run_command("bad -o {out}") == mistake
    }
  })
}

test "a film that can't be saved is reported, and the drawing is never overwritten" with scenarios {
  with_tool(() => {
    expect run_command("ring -o missing/ring.gif").exit_code == 3
    expect run_command("ring -o ./ring").exit_code == 2 and read_file("ring") == ring
    expect run_command("ring --every 5").exit_code == 2
  })
}

test "a full disk is reported, and leaves the old film" with scenarios {
  with_tool(() => {
    write_file("ring.gif", "GIF89a, the old film")
    room = each(0, 1000, 30_000)
    main_host().edit_disk(disk => { disk.free_bytes = room })
    result = run_command("ring -o ring.gif")
    expect result.exit_code == 3 and result.stdout == ""
    expect read_file("ring.gif") == "GIF89a, the old film"
  })
}

test "a film is saved whole or not at all, despite kills, power cuts and a failing disk"
    with scenarios {
  set_time_limit(120s)
  with_tool(() => {
    write_file("ring.gif", "GIF89a, the old film")
    scenarios.check_all_or_nothing("ring -o ring.gif --every 100")
  })
}

test "the film replaces neither a drawing that's piped in, nor another drawing" with scenarios {
  with_tool(() => {
    write_file("a.txt", hexagon)
    result = run_command("{each("-", "ring")} -o a.txt", input: hexagon)
    expect read_file_bytes("a.txt") == hexagon.bytes
    expect result == refusal(not_a_gif)
  })
}

test "the file at --out is judged by how it begins, and not by its name" with scenarios {
  set_time_limit(120s)
  with_tool(() => {
    write_file("a.txt", hexagon)
    write_file("notes.gif", "GIF ideas for the lesson\n")
    expect run_command("a.txt -o notes.gif") == refusal(not_a_gif)

    stdout = """
        @ @ @
       @ @ @ @
      S @ @ @ @
       @ @ @ @
        @ @ @

      Finished in round 803.
      Spots filled: 19 of 19
      Robots left over: 0

      """
    write_file("film", "GIF89a and the rest of an old film")
    write_file("empty.gif", "")
    for command in ["a.txt", "- -o film", "- -o empty.gif"] {
      expect run_command(command, input: hexagon) == CommandResult { stdout }
    }
  })
}

// Any file that isn't empty or a GIF has to be kept, whatever it holds.
fn expect_only_films_replaced(contents: [u8]) {
  with_tool(() => {
    write_file("out", contents)
    result = run_command("{each("-", "ring")} -o out --robots 1", input: ring)
    saved = read_file_bytes("out") else panic("the file is gone")
    if contents.is_empty() or contents.starts_with("GIF87a") or contents.starts_with("GIF89a") {
      expect result == run_command("ring -o new --robots 1") and saved == read_file_bytes("new")
    } else {
      expect result == refusal(not_a_gif) and saved == contents
    }
  })
}

test "the film replaces a file just if it's empty or a GIF" (rest: List<u8>) with scenarios {
  set_time_limit(120s)
  expect_only_films_replaced(concat([each("", "GIF87a", "GIF89a"), rest]))
}

test "the film doesn't replace a file that only nearly begins as a GIF" with scenarios {
  set_time_limit(120s)
  (start, at) = (each("GIF87a", "GIF89a").bytes, each(0..6))
  expect_only_films_replaced(
    each(
      copy start[..at],
      concat([start[..at], " ", start[at..]]),
      concat([start[..at], [start[at] ^ 0x20], start[at + 1..]]),
    )
  )
}

test "the film doesn't replace a file that can't be read" with scenarios {
  with_tool(() => {
    contents = each(ring, "GIF89a")
    write_file("out", contents)
    main_host().run_function(() => file_details.chmod("out", 0o200) catch e { panic("{e}") })
    result = run_command("ring -o out")
    expect result.exit_code == 3 and result.stdout == "" and read_file("out") == contents
  })
}

test "a drawing that's saved as --out during the run is kept" with scenarios {
  set_time_limit(120s)
  with_tool(() => {
    if each(true, false) { write_file("out", "GIF89a") }
    operation = each(1..=60)
    (result, was_filmed) = sim.pause_at_file_operation(
      operation,
      1m,
      () => run_command("ring -o out --every 100"),
      _ => {
        files = main_host().edit_disk(disk => disk.files.values())
        write_file("out", ring)
        files.any(bytes => bytes.ends_with([0, ';']))
      },
    )

    if operation == 60 { expect was_filmed is none }  // So no operation was left out.

    // Once the film is complete, there's a moment before it takes the file's place.
    if was_filmed == false {
      expect read_file_bytes("out") == ring.bytes and result == refusal(not_a_gif)
    }
  })
}
