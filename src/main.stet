// swarm DRAWING [OPTIONS]
//
// Reads a drawing, runs a swarm on it, films it, and reports how it ended.
part saving

import cli
import cores
import file_changes
import io
import ./animation { Camera }
import ./dice { Percent }
import ./drawing
import ./gif
import ./layout { Layout, RobotCount }
import ./referee { Outcome, Referee, Rounds, Target }
import ./report
import ./swarm { Swarm }

const exit_unfinished: u8 = 1
const exit_bad_input: u8 = 2
const exit_output_lost: u8 = 3

// Simulates a swarm of robots that forms a drawn shape.
//
// All that the outline encloses is filled, unless it's marked as a hole. An x marks one, which
// reaches as far as the outline around it. So a thick O is two circles, with an x in the inner one.
//
// The shape's share is its filled spots as a percentage of all its spots, to the nearest whole
// number, but at most 99 until the last spot is filled. With --stop-at, the run ends after the
// first round that brings the share to P or more. It's then unfinished, unless every spot is
// filled.
//
// --out replaces a file only if it's empty or a GIF.
data Options {
  drawing: cli.FileOrDash,  // a text file with an outline drawn in #, or - for standard input
  out: cli.File?,           // save the animation here, as a GIF
  interval: Rounds?,        // show every Nth round (default: start slowly, and speed up)
  robots: RobotCount?,      // how many robots to pour (default: one for each spot)
  chatter: Percent = 25,    // the percentage of rounds in which a robot sends
  random_seed: Int = 1,     // another number gives another run
  patience: Rounds?,        // call it a jam if no robot settles for N rounds (default: a few laps)
  stop_at: Target?,         // stop once P percent of the shape is filled
} where interval is none or out is not none, "--every needs --out"

Options is cli.Cli {
  drawing as "DRAWING", out as "-o --out", interval as "--every", stop_at as "--stop-at P"
}

fn read_layout(options: Options) -> Layout {
  text = io.reader_or_stdin(options.drawing.path()).read_all()
  Layout.new(drawing.parse(text), options.robots)
}

fn set_up_swarm(options: Options, start: Layout) -> Swarm {
  Swarm.new(start, options.chatter, options.random_seed)
}

fn set_up_referee(options: Options, start: Layout) -> Referee uses nothing {
  Referee.new(start, options.patience else referee.default_patience(start), options.stop_at)
}

fn set_up_camera(options: Options, start: Layout, rules: Referee) -> Camera uses nothing {
  Camera.new(set_up_swarm(options, start), rules, options.interval)
}

fn run_unfilmed(options: Options, start: Layout, rules: Referee) -> Swarm uses nothing {
  var swarm = set_up_swarm(options, start)
  rules.run_to_end(edit swarm)
  swarm
}

fn run(options: Options, start: Layout) -> Outcome {
  claim if succeeds {
    any Referee.judge(judge, _) returned judged {
      judge.target == (options.stop_at else 100) and judged == result
    }
  }

  claim if succeeds { (result.verdict == :finished) == result.unfilled.is_empty() }
  claim if succeeds { io.write_stdout returned _ }

  rules = set_up_referee(options, start)
  swarm = if options.out is some(out) {
    save_film(out.path(), () => set_up_camera(options, start, rules))
  } else {
    run_unfilmed(options, start, rules)
  }

  outcome = rules.judge(swarm)
  io.write_stdout(report.describe(swarm, outcome))
  outcome
}

fn main() -> u8 {
  claim every run(_, _) returned outcome {
    result == if outcome.unfilled.is_empty() { 0 } else { 1 }
  }

  claim run never failed or result == if run failed OutRefusal(_) { 2 } else { 3 }

  options = cli.read<Options>("swarm") catch e { return cli.report(e) }

  // saving.stet lists the refusals of --out. These two come before the drawing is read.
  replaced = find_replaced(options) catch e { return io.report(exit_output_lost, "swarm: {e}") }
  check_is_not_drawing(replaced, options.drawing) catch e {
    return io.report(exit_bad_input, "swarm: {e}")
  }

  start = read_layout(options) catch e { return io.report(exit_bad_input, "swarm: {e}") }
  outcome = run(options, start) catch e {
    return match e {
      OutRefusal(refusal) => io.report(exit_bad_input, "swarm: {refusal}")
      io.Error(lost) => io.report(exit_output_lost, "swarm: {lost}")
    }
  }

  if not start.has_inside() {
    Log.line(
      "swarm: the shape has no inside. If it should have one, look for a gap in the outline."
    )
  }

  if outcome.verdict == :finished { 0 } else { exit_unfinished }
}
