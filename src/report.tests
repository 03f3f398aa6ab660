import ./fixtures { read_map }
import ./hex { Point }
import ./layout { Layout }
import ./referee { Referee }

// Returns the cell of the drawing that each listed line and column falls in.
fn read_unfilled(report: Str) -> List<Point> {
  report.lines().filter(line => line.starts_with("  line")).flat_map(line => {
    numbers = line.words().filter_map(word => word.trim_suffix(",").to_int())
    expect numbers.all(number => number >= 1)
    y = numbers[0] - 1
    numbers[1..].map(column => Point { x: column - 1 - (column - 1 + y) % 2, y })
  })
}

fn expect_true_report(swarm: Swarm, rules: Referee, spots: [Point]) {
  var symbols = Map.of(spots, spot => (spot, u8('_'))), settled = Set<Point>()
  for i, robot in swarm.robots {
    point = swarm.program.grid.point(swarm.cells[i])
    if robot.phase == :settled { settled.add(point) }
    symbols[point] = if i == 0 { 'S' } else if settled.has(point) { '@' } else { 'o' }
  }

  report = describe(swarm, rules.judge(swarm))
  expect read_unfilled(report) == spots.filter(spot => not settled.has(spot))
  expect report.contains("\nFinished") == (settled.size == spots.size)
  expect report.contains("Spots filled: {settled.size} of {spots.size}\n")
  expect report.contains("Robots left over: {swarm.robots.size - settled.size}\n")

  bounds = Bounds.around(symbols.keys(), 0)
  expect read_map(report) == Map.of_pairs(symbols.map((point, symbol) => {
    (Point { x: point.x - bounds.left, y: point.y - bounds.top }, symbol)
  }))
}

test "a report reads back as the table, in whichever round it's made" (random_seed: Int) {
  // The second line's first cell has only one character.
  drawn = drawing.parse("# # # . o o o\n## # S o o o o\n# # # . o o o")
  layout = Layout.new(drawn, none)
  rules = Referee.new(layout, referee.default_patience(layout))
  var swarm = Swarm.new(layout, 25, random_seed)
  for _ in 0..600 {
    expect_true_report(swarm, rules, drawn.spots)
    swarm.run_rounds(1)
  }
}
