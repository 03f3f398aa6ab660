import ./drawing
import ./gif_reader { read_gif }
import ./hex { Point }
import ./layout { Layout }
import ./plain_film

test "each cell shows what's on it" {
  set_time_limit(120s)
  swarm = Swarm.new(Layout.new(drawing.parse("o S # #"), none), 0, 1)
  grid = swarm.program.grid
  var camera = Camera.new(swarm, Referee.new(swarm, 1), none)
  movie = read_gif((camera.next_reel() else panic("there's always one")).paint())
  expect camera.next_reel() is none and movie.frames.size == 2

  plain = plain_film.Picture.new(grid)
  for frame, spot in [Color.open_spot, Color.unfilled] {
    expected: [Color; 5] = [:asleep, :seed, spot, spot, :bare_cell]
    for i, color in expected {
      middle = plain.middle_of(grid.cell(Point { x: 2 * i, y: 0 }))
      expect movie.frames[frame].pixels[middle] == color.pixel()
    }
  }
}
