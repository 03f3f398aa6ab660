import ./drawing
import ./hex
import ./layout { Layout }

fn swarm_of(text: Str) -> Swarm { Swarm.new(Layout.new(drawing.parse(text), none), 25, 1) }

fn Picture.color_at(self, grid: Grid, x: Int, y: Int) -> u8 {
  middle = @disk.size / 2
  @pixels[@corners[grid.cell(hex.Point { x, y })] + middle * @width + middle]
}

test "each cell shows what's on it" {
  swarm = swarm_of("o S # #")
  grid = swarm.program.grid
  var picture = Picture.new(grid)
  picture.paint(swarm, [grid.cell(hex.Point { x: 6, y: 0 })], "")
  expected: [Color; 5] = [:asleep, :seed, :open_spot, :unfilled, :bare_cell]
  for i, color in expected { expect picture.color_at(grid, 2 * i, 0) == color.pixel() }
}

test "the widest and the tallest tables fit in a GIF" {
  swarm = swarm_of(each("S" + " #".repeat(13_000), "S\n" + " #\n#\n".repeat(5_900)))
  var picture = Picture.new(swarm.program.grid)
  picture.paint(swarm, [], "UNFINISHED")
  expect max(picture.width, picture.height) > 35_000
}
