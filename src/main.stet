// swarm DRAWING [OPTIONS]
//
// Reads a drawing, runs a swarm on it, and reports how that ended.
import cli
import io
import ./drawing
import ./layout { Layout, RobotCount }
import ./referee { Rounds }
import ./report
import ./robot { Percent }
import ./swarm { Swarm }

const exit_unfinished: u8 = 1
const exit_bad_input: u8 = 2
const exit_output_lost: u8 = 3

// Simulates a swarm of robots that forms a drawn shape.
data Options {
  drawing: cli.FileOrDash,  // a text file with an outline drawn in #, or - for standard input
  robots: RobotCount?,      // how many robots to pour (default: one for each spot)
  chatter: Percent = 25,    // the percentage of rounds in which a robot sends
  random_seed: Int = 1,     // another number gives another run
  patience: Rounds?,        // call it a jam if no robot settles for N rounds (default: a few laps)
}

Options is cli.Cli { drawing as "DRAWING" }

fn read_layout(options: Options) -> Layout {
  text = io.reader_or_stdin(options.drawing.path()).read_all()
  Layout.new(drawing.parse(text), options.robots)
}

fn main() -> u8 {
  options = cli.read<Options>("swarm") catch e { return cli.report(e) }
  start = read_layout(options) catch e { return io.report(exit_bad_input, "swarm: {e}") }

  var swarm = Swarm.new(start, options.chatter, options.random_seed)
  outcome = referee.run(edit swarm, options.patience else referee.default_patience(start), _ => {})
  io.write_stdout(report.describe(swarm, outcome)) catch e {
    return io.report(exit_output_lost, "swarm: {e}")
  }

  if outcome.verdict == :finished { 0 } else { exit_unfinished }
}
