import ./drawing
import ./gif_reader { read_gif }
import ./hex { Point }
import ./layout { Layout }
import ./plain_film

test "each cell shows what's on it" {
  swarm = Swarm.new(Layout.new(drawing.parse("o S # #"), none), 25, 1)
  grid = swarm.program.grid
  var camera = Camera.new(swarm, none)
  outcome = Outcome { verdict: :jammed, unfilled: [grid.cell(Point { x: 6, y: 0 })] }
  movie = read_gif(concat([camera.header(), camera.ending(swarm, outcome)]))
  plain = plain_film.Picture.new(grid)
  expected: [Color; 5] = [:asleep, :seed, :open_spot, :unfilled, :bare_cell]
  for i, color in expected {
    middle = plain.middle_of(grid.cell(Point { x: 2 * i, y: 0 }))
    expect movie.frames[0].pixels[middle] == color.pixel()
  }
}
