// These tests run the real main on a simulated machine.
import server/scenarios {
  CommandResult, main_host, read_file, read_file_bytes, run_command, write_file,
}
import ./gif_reader { read_gif }

const ring = "  # #\n #   #\n  # #\n"

fn with_tool(scene: fn()) {
  scenarios.run(main, autostart: false, files: [("ring", ring)], scene)
}

fn refusal(message: Str) -> CommandResult {
  CommandResult { exit_code: 2, stderr: "swarm: {message}\n" }
}

test "a finished swarm exits with 0" with scenarios {
  with_tool(() => {
    stdout = """
        @ @
       S @ @
        @ @

      Finished in round 238.
      Spots filled: 7 of 7
      Robots left over: 0

      """
    expect run_command("ring") == CommandResult { stdout }
    expect run_command("-", input: ring) == CommandResult { stdout }
    expect run_command("ring --random-seed 2").stdout != stdout
  })
}

test "too few robots leave spots unfilled" with scenarios {
  with_tool(() => {
    stdout = """
        @ _
       S @ _
        @ _

      Unfinished: the robots ran out in round 93.
      Spots filled: 4 of 7
      Robots left over: 0
      Unfilled spots, by their places in the drawing:
        line 1, column 5
        line 2, column 6
        line 3, column 5

      """
    expect run_command("ring --robots 4") == CommandResult { exit_code: 1, stdout }
  })
}

test "a jammed swarm is unfinished" with scenarios {
  with_tool(() => {
    stdout = """
          o   _ _
       o o o S _ _
        o o   _ _

      Unfinished: jammed. No robot settled from round 1 to 500.
      Spots filled: 1 of 7
      Robots left over: 6
      Unfilled spots, by their places in the drawing:
        line 1, columns 3, 5
        line 2, columns 4, 6
        line 3, columns 3, 5

      """
    expect run_command("ring --chatter 0 --patience 500") == CommandResult { exit_code: 1, stdout }
  })
}

test "a seed alone fills a shape of one spot" with scenarios {
  with_tool(() => {
    expect run_command("-", input: "#").stdout.starts_with("S\n\nFinished in round 0.\n")
  })
}

test "bad input exits with 2" with scenarios {
  with_tool(() => {
    expect run_command("missing") == refusal("\"missing\": no such file or folder")
    expect run_command("-", input: "# x")
      == refusal("line 1, column 3: expected #, o, S, a period or a space")
    expect run_command("ring --chatter 101").exit_code == 2
    expect run_command("- --robots 5", input: "o S #")
      == refusal("--robots is only for a drawing that has no seed or clump of its own")
  })
}

test "filming doesn't change the run, and the film has every Nth round and the last"
    with scenarios {
  set_time_limit(120s)
  with_tool(() => {
    expect run_command("ring -o ring.gif --every 100") == run_command("ring")
    movie = read_gif(read_file_bytes("ring.gif") else panic("no film was saved"))
    expect movie.frames.map(frame => frame.delay) == [100, 5, 5, 400]
    for i in 1..4 { expect movie.frames[i].pixels != movie.frames[i - 1].pixels }
  })
}

test "a film that can't be saved is reported, and the drawing is never overwritten" with scenarios {
  with_tool(() => {
    expect run_command("ring -o missing/ring.gif").exit_code == 3
    expect run_command("ring -o ./ring").exit_code == 2 and read_file("ring") == ring
    expect run_command("ring --every 5").exit_code == 2
  })
}

test "a full disk is reported, and leaves the old film" with scenarios {
  with_tool(() => {
    write_file("ring.gif", "the old film")
    room = each(0, 1000, 30_000)
    main_host().edit_disk(disk => { disk.free_bytes = room })
    result = run_command("ring -o ring.gif")
    expect result.exit_code == 3 and result.stdout == ""
    expect read_file("ring.gif") == "the old film"
  })
}

test "a film is saved whole or not at all, despite kills, power cuts and a failing disk"
    with scenarios {
  set_time_limit(120s)
  with_tool(() => {
    write_file("ring.gif", "the old film")
    scenarios.check_all_or_nothing("ring -o ring.gif --every 100")
  })
}
