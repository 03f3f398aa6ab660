// These tests run the real main on a simulated machine.
import server/scenarios { CommandResult, run_command }

const ring = "  # #\n #   #\n  # #\n"

fn with_tool(scene: fn()) {
  scenarios.run(main, autostart: false, files: [("ring", ring)], scene)
}

fn refusal(message: Str) -> CommandResult {
  CommandResult { exit_code: 2, stderr: "swarm: {message}\n" }
}

test "a drawing comes from a file or from standard input" with scenarios {
  with_tool(() => {
    expect run_command("ring") == CommandResult { stdout: "7 spots, 7 robots\n" }
    expect run_command("-", input: ring) == run_command("ring")
  })
}

test "bad input exits with 2" with scenarios {
  with_tool(() => {
    expect run_command("missing") == refusal("\"missing\": no such file or folder")
    expect run_command("-", input: "# x")
      == refusal("line 1, column 3: expected #, o, S, a period or a space")
    expect run_command("- --robots 5", input: "o S #")
      == refusal("--robots is only for a drawing that has no seed or clump of its own")
  })
}
