import random
import ./fixtures { ring }
import ./sheet { Sheet }

fn points(pairs: [(Int, Int)]) -> List<Point> { pairs.map(((x, y)) => Point { x, y }) }

test "a closed outline is filled" {
  expect parse(ring).spots == points([(2, 0), (4, 0), (1, 1), (3, 1), (5, 1), (2, 2), (4, 2)])
}

test "an outline with a gap isn't filled" {
  expect parse("  # #\n #\n  # #").spots == points([(2, 0), (4, 0), (1, 1), (2, 2), (4, 2)])
}

test "a cell is two characters wide" {
  expect parse("####\n###").spots == points([(0, 0), (2, 0), (-1, 1), (1, 1)])
}

test "a freehand outline doesn't leak at its corners, wherever it's drawn" {
  indent = " ".repeat(each(0..2))
  lines = ["   #", "  # #", " #   #", "#     #", " #   #", "  # #", "   #"]
  blank_lines = each(0..2)
  spots = parse("\n".repeat(blank_lines) + lines.map(line => indent + line).join("\n")).spots
  expect spots.count(spot => spot.y == blank_lines + 3) == 4
}

test "no loop of characters that touch leaks, whatever is above it or beside it" (
  random_seed: Int,
) {
  // Each side moves by at most one column from line to line.
  var rng = random.new(random_seed), left = 8 + rng.below(2), right = 26 + rng.below(2)
  top = each(0..2)
  var text = "\n".repeat(top), cells = Set<Point>()
  for y in top..top + 8 {
    between = if y - top is 0 | 7 { "#" } else { " " }
    text.add("{" ".repeat(left)}#{between.repeat(right - left - 1)}#\n")
    for x in left..=right { cells.add(Point { x: x - (x + y) % 2, y }) }
    (left, right) = (left + rng.below(3) - 1, right + rng.below(3) - 1)
  }

  expect parse(text).spots == cells.keys()
}

test "a clump is read with its seed" {
  drawing = parse("o o S #\n o . #")
  expect drawing.seed == Point { x: 4, y: 0 }
  expect drawing.spots == points([(4, 0), (6, 0), (5, 1)])
  expect drawing.robots == points([(0, 0), (2, 0), (1, 1)])
}

test "an x makes a hole of just its own pane, and a second there changes nothing" {
  drawing = parse("  # # # # #\n # x {each(" ", "x")} #   #\n  # # # # #")
  expect drawing.holes == [points([(3, 1), (5, 1)])]
  expect drawing.spots.filter(spot => spot.y == 1) == points([(1, 1), (7, 1), (9, 1), (11, 1)])
}

test "a mistake with a hole is refused at the mark's own place" {
  expect parse("  # #\n #  x\n  # #") fails :open_hole(Position { line: 2, column: 5 })
  expect parse("#\n\n\n\n         x") fails :open_hole(Position { line: 5, column: 10 })
  expect parse("x\n\n\n\n         #") fails :open_hole(Position { line: 1, column: 1 })
  expect parse("  # #\n #x  #\n  # #") fails :hole_on_outline(Position { line: 2, column: 3 })
  expect parse("  # #\n xS  #\n  # #") fails :hole_on_outline(Position { line: 2, column: 2 })
  expect parse("  # #\n {each("#", "S")} xo#\n  # #") fails :robot_in_hole(Position {
    line: 2,
    column: 5,
  })
}

test "a file from Windows reads the same" {
  expect parse(concat([[0xef, 0xbb, 0xbf], "# #\r\n #\r\n"])) == parse("# #\n #")
}

test "each mistake is refused" {
  expect parse("#\n #\tx") fails :unknown_symbol(Position { line: 2, column: 3 })
  expect parse("S # S") fails :second_seed(Position { line: 1, column: 5 })
  expect parse("  S #\n # o #\n  # #") fails :robot_in_shape(Position { line: 2, column: 4 })
  expect parse("o S # o") fails :stray_robot(Position { line: 1, column: 7 })
  expect parse(" . \n") fails :no_outline
  expect parse("o # #") fails :no_seed
  expect parse("# . #") fails :shape_in_pieces
  expect parse("#" + "\n".repeat(400) + " ".repeat(400) + "#") fails :too_large
}

fn complaint(text: Str) -> Text? {
  _ = parse(text) catch e { return "{e}" }
  none
}

test "a robot that's drawn right against the outline isn't said to be inside it" {
  expect complaint(" oS###") is none
  expect complaint("oS###")
    == "line 1, column 1: a cell is two characters wide, so put a space between o and the outline"
}

// A drawing that pays no heed to where the cells are.
fn freehand(random_seed: Int, x_count: Int) -> Text {
  var rng = random.new(random_seed)
  ink = "#".repeat(1 + rng.below(30)) + "o".repeat(rng.below(4)) + " .".repeat(rng.below(12))
  (width, height) = (1 + rng.below(10), 1 + rng.below(6))
  var sheet = Sheet.filled_by(width, height, _ => ink[rng.below(ink.size)])
  for _ in 0..x_count {
    sheet.put(Point { y: rng.below(height), x: rng.below(width) }, 'x')
  }

  if rng.below(4) > 0 {
    sheet.put(Point { y: rng.below(height), x: rng.below(width) }, 'S')
  }

  sheet.drawing()
}

// A closed frame with marks strewn inside it, so that an x is likely to make a hole.
fn framed(random_seed: Int) -> Text {
  var rng = random.new(random_seed)
  ink = "#".repeat(rng.below(4)) + "      "
  var sheet = Sheet.filled_by(10, 6, at => {
    if at.y is 0 | 5 or at.x is 0 | 9 { '#' } else { ink[rng.below(ink.size)] }
  })

  for mark in "xxSo".bytes[..1 + rng.below(4)] {
    sheet.put(Point { y: 1 + rng.below(4), x: 1 + rng.below(8) }, mark)
  }

  sheet.drawing()
}

// A slow reading of README.md's rules, which goes by cells and not by characters. The canvas is
// larger than any freehand drawing.
const canvas = Bounds { left: -4, top: -2, right: 14, bottom: 8 }

fn marks_in(lines: [Str], cell: Point, symbols: Str) -> List<Position> {
  [cell.x, cell.x + 1]
    .filter(x => lines.get(cell.y) is some(line) and line.get(x) is some(c) and symbols.has(c))
    .map(x => Position { line: cell.y + 1, column: x + 1 })
}

fn cells_where(is_wanted: fn(Point) -> Bool) -> List<Point> {
  var cells = List<Point>()
  canvas.each_point(cell => if is_wanted(cell) { cells.push(cell) })
  cells
}

// `faults` has every true reason to refuse the drawing.
data Reading {
  spots: List<Point>,
  holes: List<Set<Point>>,
  seed: Point?,
  robots: List<Point>,
  faults: List<Text>,
}

fn read_slowly(text: Str) -> Reading {
  lines = text.lines()
  outline = cells_where(cell => not marks_in(lines, cell, "#S").is_empty())
  robots = cells_where(cell => not marks_in(lines, cell, "o").is_empty())
  seed = cells_where(cell => not marks_in(lines, cell, "S").is_empty()).first()
  corner = Point { x: canvas.left, y: canvas.top }
  outside = hex.flood(corner, cell => canvas.has(cell) and not outline.has(cell))

  var faults = List<Text>(), holes = List<Set<Point>>()
  for marked in cells_where(cell => not marks_in(lines, cell, "x").is_empty()) {
    for at in marks_in(lines, marked, "x") {
      if outline.has(marked) {
        faults.push("{Problem.hole_on_outline(at)}")
      } else if outside.has(marked) {
        faults.push("{Problem.open_hole(at)}")
      } else {
        holes.push_unique(hex.flood(marked, cell => not outline.has(cell)))
      }
    }
  }

  spots = cells_where(cell => not outside.has(cell) and not holes.any(hole => hole.has(cell)))
  if spots.is_empty() {
    faults.push("{Problem.no_outline}")
  } else if hex.flood(spots[0], cell => spots.has(cell)).size < spots.size {
    faults.push("{Problem.shape_in_pieces}")
  }

  for robot in robots {
    for at in marks_in(lines, robot, "o") {
      if outline.has(robot) {
        faults.push("{at}: a cell is two characters wide, so put a space between o and the outline")
      } else if spots.has(robot) {
        faults.push("{Problem.robot_in_shape(at)}")
      } else if holes.any(hole => hole.has(robot)) {
        faults.push("{Problem.robot_in_hole(at)}")
      }

      if seed is none { faults.push("{Problem.no_seed}") }
      if seed is some(start) and not hex.flood(start, cell => robots.has(cell)).has(robot) {
        faults.push("{Problem.stray_robot(at)}")
      }
    }
  }

  Reading { spots, holes, seed, robots, faults }
}

test "a freehand drawing is read as README.md says, or refused for a true reason" (
  random_seed: Int,
) {
  text = each(freehand(random_seed, 0), freehand(random_seed, 1), framed(random_seed))
  expected = read_slowly(text)
  drawn = parse(text) catch e {
    expect expected.faults.has("{e}")
    return
  }

  expect expected.faults.is_empty() and drawn.spots == expected.spots
  expect drawn.holes.map(hole => Set.of(hole)) == expected.holes
  expect drawn.seed == expected.seed and Set.of(drawn.robots) == Set.of(expected.robots)
}
