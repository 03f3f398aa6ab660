fn points(pairs: [(Int, Int)]) -> List<Point> { pairs.map(((x, y)) => Point { x, y }) }

test "a closed outline is filled" {
  expect parse("  # #\n #   #\n  # #").spots
    == points([(2, 0), (4, 0), (1, 1), (3, 1), (5, 1), (2, 2), (4, 2)])
}

test "an outline with a gap isn't filled" {
  expect parse("  # #\n #\n  # #").spots == points([(2, 0), (4, 0), (1, 1), (2, 2), (4, 2)])
}

test "a cell is two characters wide" {
  expect parse("####\n###").spots == points([(0, 0), (2, 0), (-1, 1), (1, 1)])
}

test "a freehand outline doesn't leak at its corners, wherever it's drawn" {
  indent = " ".repeat(each(0..2))
  lines = ["   #", "  # #", " #   #", "#     #", " #   #", "  # #", "   #"]
  blank_lines = each(0..2)
  spots = parse("\n".repeat(blank_lines) + lines.map(line => indent + line).join("\n")).spots
  expect spots.count(spot => spot.y == blank_lines + 3) == 4
}

test "a clump is read with its seed" {
  drawing = parse("o o S #\n o . #")
  expect drawing.seed == Point { x: 4, y: 0 }
  expect drawing.spots == points([(4, 0), (6, 0), (5, 1)])
  expect drawing.robots == points([(0, 0), (2, 0), (1, 1)])
}

test "a file from Windows reads the same" {
  expect parse(concat([[0xef, 0xbb, 0xbf], "# #\r\n #\r\n"])) == parse("# #\n #")
}

test "each mistake is refused" {
  expect parse("#\n #\tx") fails :unknown_symbol(Position { line: 2, column: 3 })
  expect parse("S # S") fails :second_seed(Position { line: 1, column: 5 })
  expect parse("  S #\n # o #\n  # #") fails :robot_in_shape(Position { line: 2, column: 4 })
  expect parse("o S # o") fails :stray_robot(Position { line: 1, column: 7 })
  expect parse(" . \n") fails :no_outline
  expect parse("o # #") fails :no_seed
  expect parse("# . #") fails :shape_in_pieces
  expect parse("#" + "\n".repeat(400) + " ".repeat(400) + "#") fails :too_large
}

fn complaint(text: Str) -> Text? {
  _ = parse(text) catch e { return "{e}" }
  none
}

test "a robot that's drawn right against the outline isn't said to be inside it" {
  expect complaint(" oS###") is none
  expect complaint("oS###")
    == "line 1, column 1: a cell is two characters wide, so put a space between o and the outline"
}
