// The drawings and helpers that several modules' tests share.
import ./dice { Percent }
import ./drawing
import ./hex { Point }
import ./layout { Layout, RobotCount }
import ./swarm { Swarm }

// A closed outline of 7 spots.
pub const ring = "  # #\n #   #\n  # #\n"

// A closed outline of 19 spots, and the same with a hole that leaves 12.
pub const hexagon = "  # # #\n #     #\n#       #\n #     #\n  # # #\n"
pub const holed_hexagon = "  # # #\n #     #\n#   x   #\n #     #\n  # # #\n"

// Of 8 spots, 3 are a share of just 37.5.
pub const block_of_8 = "# # # #\n # # # #\n"

// Of 200 spots, 199 are a share that would round to 100.
const row_of_20 = "#" + " #".repeat(19)
pub const block_of_200 = "{row_of_20}\n {row_of_20}\n".repeat(5)

// This has 18 spots, and one robot to spare.
pub const clump_along_outline = """
  o o o o # # #
   o o o #     #
  o o o o S     #
   o o o #     #
  o o o o # # #
  """

// The spot to the east of the seed hangs into the hole, where no walker can reach it.
pub const hanging_from_seed = """
  . . . . . . . . . # # #
   . o o o o o o . #   x #
  . . o o o o o o o S #   #
   . . . . . . . . #     #
  . . . . . . . . . # # #
  """

pub fn layout_of(text: Str, robots: RobotCount? = none) -> Layout {
  Layout.new(drawing.parse(text), robots)
}

pub fn swarm_of(
  text: Str,
  robots: RobotCount? = none,
  chatter: Percent = 25,
  random_seed: Int = 1,
) -> Swarm {
  Swarm.new(layout_of(text, robots), chatter, random_seed)
}

// Returns each symbol of a report's map, by its place in the text.
pub fn read_map(report: Str) -> Map<Point, u8> {
  var symbols = Map<Point, u8>()
  for y, line in report.cut_text("\n\n").0.lines() {
    for x, symbol in line.bytes {
      if symbol != ' ' { symbols[Point { x, y }] = symbol }
    }
  }

  symbols
}
