// Describes the end of a run in text.
import ./drawing
import ./grid { Cell, Grid }
import ./hex { Bounds }
import ./referee { Outcome }
import ./swarm { Swarm }

pub fn describe(swarm: Swarm, outcome: Outcome) -> Text uses nothing {
  unfilled = list_spots(outcome.unfilled, swarm.program.grid)
  "{map(swarm, outcome)}\n{summary(swarm, outcome)}{unfilled}"
}

// Draws the table as a drawing would, with @ for a settled robot and _ for an unfilled spot.
fn map(swarm: Swarm, outcome: Outcome) -> Text {
  grid = swarm.program.grid
  bounds = Bounds.around((swarm.cells + outcome.unfilled).map(cell => grid.point(cell)), 0)
  var lines = List.filled(bounds.bottom - bounds.top + 1, List<u8>())
  for cell in outcome.unfilled { mark(edit lines, bounds, grid.point(cell), '_') }
  for i, robot in swarm.robots {
    symbol: u8 = if robot.phase != :settled { 'o' } else if robot.hops == 0 { 'S' } else { '@' }
    mark(edit lines, bounds, grid.point(swarm.cells[i]), symbol)
  }

  lines.map(line => "{line.utf8_lossy()}\n").join("")
}

fn mark(edit lines: [List<u8>], bounds: Bounds, point: hex.Point, symbol: u8) {
  edit line = lines[point.y - bounds.top]
  line.grow_to(point.x - bounds.left + 1, ' ')
  line[point.x - bounds.left] = symbol
}

fn summary(swarm: Swarm, outcome: Outcome) -> Text {
  round = swarm.round.with_commas()
  stalled = (swarm.last_settling + 1).with_commas()
  headline = match outcome.verdict {
    :finished => "Finished in round {round}."
    :stopped(share) => "Unfinished: stopped at {share}% in round {round}."
    :out_of_robots => "Unfinished: the robots ran out in round {round}."
    :jammed => "Unfinished: jammed. No robot settled from round {stalled} to {round}."
  }

  spot_count = swarm.settled_count + outcome.unfilled.size
  """
    {headline}
    Spots filled: {swarm.settled_count.with_commas()} of {spot_count.with_commas()}
    Robots left over: {(swarm.robots.size - swarm.settled_count).with_commas()}

    """
}

// Lists spots by where they are in the drawing, with a line for each of its lines.
fn list_spots(spots: [Cell], grid: Grid) -> Text {
  if spots.is_empty() { return "" }

  var text = "Unfilled spots, by their places in the drawing:\n"
  for row in spots.map(cell => drawing.position(grid.point(cell))).chunks_by(spot => spot.line) {
    label = if row.size == 1 { "column" } else { "columns" }
    text.add("  line {row[0].line}, {label} {row.map(spot => "{spot.column}").join(", ")}\n")
  }

  text
}
