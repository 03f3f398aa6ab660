// swarm DRAWING
//
// Reads a drawing, and sets the table.
import cli
import io
import ./drawing
import ./layout { Layout, RobotCount }

// Simulates a swarm of robots that forms a drawn shape.
data Options {
  drawing: cli.FileOrDash,  // a text file with an outline drawn in #, or - for standard input
  robots: RobotCount?,  // how many robots to pour, if the drawing has none (default: one a spot)
}

Options is cli.Cli { drawing as "DRAWING" }

fn read_layout(options: Options) -> Layout {
  text = io.reader_or_stdin(options.drawing.path()).read_all()
  Layout.new(drawing.parse(text), options.robots)
}

fn main() -> u8 {
  options = cli.read<Options>("swarm") catch e { return cli.report(e) }
  start = read_layout(options) catch e { return io.report(2, "swarm: {e}") }
  Console.print("{start.spot_count()} spots, {start.clump.size + 1} robots")
  0
}
