// swarm DRAWING [OPTIONS]
//
// Reads a drawing, runs a swarm on it, films it, and reports how it ended.
import cli
import cores
import file_changes
import io
import ./animation { Camera }
import ./dice { Percent }
import ./drawing
import ./gif
import ./layout { Layout, RobotCount }
import ./referee { Outcome, Referee, Rounds, Target }
import ./report
import ./swarm { Swarm }

const exit_unfinished: u8 = 1
const exit_bad_input: u8 = 2
const exit_output_lost: u8 = 3

// A film usually keeps three cores busy, and each one that starts takes time and memory.
const most_cores = 8

// Simulates a swarm of robots that forms a drawn shape.
//
// All that the outline encloses is filled, unless it's marked as a hole. An x marks one, which
// reaches as far as the outline around it. So a thick O is two circles, with an x in the inner one.
//
// The shape's share is its filled spots as a percentage of all its spots, to the nearest whole
// number, but at most 99 until the last spot is filled. With --stop-at, the run ends after the
// first round that brings the share to P or more. It's then unfinished, unless every spot is
// filled.
//
// --out replaces a file only if it's empty or a GIF.
data Options {
  drawing: cli.FileOrDash,  // a text file with an outline drawn in #, or - for standard input
  out: cli.File?,           // save the animation here, as a GIF
  interval: Rounds?,        // show every Nth round (default: start slowly, and speed up)
  robots: RobotCount?,      // how many robots to pour (default: one for each spot)
  chatter: Percent = 25,    // the percentage of rounds in which a robot sends
  random_seed: Int = 1,     // another number gives another run
  patience: Rounds?,        // call it a jam if no robot settles for N rounds (default: a few laps)
  stop_at: Target?,         // stop once P percent of the shape is filled
} where interval is none or out is not none, "--every needs --out"

Options is cli.Cli {
  drawing as "DRAWING", out as "-o --out", interval as "--every", stop_at as "--stop-at P"
}

// `replaced` is the file that the film would be saved over.
fn read_layout(options: Options, replaced: io.Stat?) -> Layout {
  if replaced is some(out) and stat_drawing(options) is some(source) and source.is_same_file(out) {
    fail cli.invalid("swarm", "--out is the drawing itself")
  }

  text = io.reader_or_stdin(options.drawing.path()).read_all()
  Layout.new(drawing.parse(text), options.robots)
}

// Standard input may be redirected from a file.
fn stat_drawing(options: Options) -> io.Stat? {
  if options.drawing.path() is some(path) { return io.stat(path) }
  if Stdin.stat_file() is :ok(stat) { stat } else { none }
}

fn stat_out(options: Options) -> io.Stat? { io.stat((try options.out).path()) }

type NotAGif {}

// A save calls this once it has begun, so that a path that can't be saved to is reported as that.
// It calls it again as it ends, since a run can take minutes, and the file may have changed.
fn check_replaceable(path: Path) {
  if io.stat(path)?.kind != :file { return }

  var buffer = [u8(0); gif.signature_size]
  size = io.open(path).read_at(0, edit buffer)
  if size > 0 and not gif.has_signature(buffer[..size]) { fail NotAGif {} }
}

fn set_up_swarm(options: Options, start: Layout) -> Swarm {
  Swarm.new(start, options.chatter, options.random_seed)
}

fn set_up_referee(options: Options, start: Layout) -> Referee uses nothing {
  Referee.new(start, options.patience else referee.default_patience(start), options.stop_at)
}

fn set_up_camera(options: Options, start: Layout, rules: Referee) -> Camera uses nothing {
  Camera.new(set_up_swarm(options, start), rules, options.interval)
}

// Returns the swarm as it ended. One core at a time runs it, while the others paint.
fn film(options: Options, start: Layout, rules: Referee, path: Path) -> Swarm {
  cores.at_most(most_cores)
  var ended: Swarm? = none
  file_changes.save_by_writer(path, (edit file) => {
    check_replaceable(path)
    (written, camera) = cores.fold_stream(
      set_up_camera(options, start, rules),
      Camera.next_reel,
      :in_order,
      file.take(),
      reel => reel.paint(),
      (edit writer, take bytes) => writer.add(bytes),
    )

    file = written
    ended = camera.swarm
    file.sync()  // This is slow, so it mustn't come between the check and the replacing.
    check_replaceable(path)
  }) catch io.Error { reason: :invalid, .. } {
    return film_on_one_core(options, start, rules, path)
  }

  ended else panic("a saved film has an ending")
}

// This can also save to /dev/null, which a Writer can't.
fn film_on_one_core(options: Options, start: Layout, rules: Referee, path: Path) -> Swarm {
  var camera = set_up_camera(options, start, rules)
  io.save_with(path, add => {
    check_replaceable(path)
    while camera.next_reel() is some(reel) { add(reel.paint()) }
    check_replaceable(path)
  })

  camera.swarm
}

fn run_unfilmed(options: Options, start: Layout, rules: Referee) -> Swarm uses nothing {
  var swarm = set_up_swarm(options, start)
  rules.run_to_end(edit swarm)
  swarm
}

fn run(options: Options, start: Layout) -> Outcome {
  claim if succeeds {
    any Referee.judge(judge, _) returned judged {
      judge.target == (options.stop_at else 100) and judged == result
    }
  }

  claim if succeeds { (result.verdict == :finished) == result.unfilled.is_empty() }
  claim if succeeds { io.write_stdout returned _ }

  rules = set_up_referee(options, start)
  swarm = if options.out is some(out) {
    film(options, start, rules, out.path())
  } else {
    run_unfilmed(options, start, rules)
  }

  outcome = rules.judge(swarm)
  io.write_stdout(report.describe(swarm, outcome))
  outcome
}

fn main() -> u8 {
  claim every run(_, _) returned outcome {
    result == if outcome.unfilled.is_empty() { 0 } else { 1 }
  }

  claim run never failed or result == if run failed NotAGif(_) { 2 } else { 3 }

  options = cli.read<Options>("swarm") catch e { return cli.report(e) }
  replaced = stat_out(options) catch e { return io.report(exit_output_lost, "swarm: {e}") }
  start = read_layout(options, replaced) catch e { return io.report(exit_bad_input, "swarm: {e}") }
  outcome = run(options, start) catch e {
    return match e {
      NotAGif(_) => io.report(exit_bad_input, "swarm: --out would replace a file that isn't a GIF")
      io.Error(lost) => io.report(exit_output_lost, "swarm: {lost}")
    }
  }

  if not start.has_inside() {
    Log.line(
      "swarm: the shape has no inside. If it should have one, look for a gap in the outline."
    )
  }

  if outcome.verdict == :finished { 0 } else { exit_unfinished }
}
