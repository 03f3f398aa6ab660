// swarm DRAWING
//
// Reads a drawing, and says how large its shape is.
import cli
import io
import ./drawing

// Simulates a swarm of robots that forms a drawn shape.
data Options {
  drawing: cli.FileOrDash,  // a text file with an outline drawn in #, or - for standard input
}

Options is cli.Cli { drawing as "DRAWING" }

fn main() -> u8 {
  options = cli.read<Options>("swarm") catch e { return cli.report(e) }
  drawn = drawing.parse(io.reader_or_stdin(options.drawing.path()).read_all()) catch e {
    return io.report(2, "swarm: {e}")
  }

  Console.print("The shape has {drawn.spots.size} spots.")
  0
}
