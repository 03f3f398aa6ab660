// Sets the table for a run: where the shape is, and where the robots start.
import ./drawing { Drawing, Problem }
import ./grid { Cell, Grid }
import ./hex { Bounds, Point }
import ./patch { Patch }

// A walker stays in touch with the shape or the clump, and senses one cell further.
const margin = 2

pub type RobotCount = Int where 1 <= it <= hex.max_cells

pub data Layout {
  grid: Grid,
  shape: List<Bool>,  // for each cell, whether it's one of the shape's spots
  seed: Cell,
  clump: List<Cell>,  // the other robots
}

// If the drawing has no robots, this pours `robot_count` of them, or one for each spot.
pub fn Layout.new(drawn: Drawing, robot_count: RobotCount?) -> Layout {
  if drawn.seed is some(seed) {
    if robot_count is not none { fail Problem.clump_given_twice }
    return lay_out(drawn.spots, seed, drawn.robots)
  }

  spots = drawn.spots
  seed = spots.min_by(spot => spot.x) else panic("a drawing has an outline")
  lay_out(spots, seed, pour(seed, (robot_count else spots.size) - 1))
}

fn lay_out(spots: [Point], seed: Point, clump: [Point]) -> Layout {
  grid = Grid.around(spots + clump, margin) else fail Problem.too_large
  var shape = List.filled(grid.size, false)
  for spot in spots { shape[grid.cell(spot)] = true }
  Layout { grid, shape, seed: grid.cell(seed), clump: clump.map(point => grid.cell(point)) }
}

// Returns a hexagon of robots whose east corner touches the seed. The seed is the shape's westmost
// spot, so they touch no other. If the count leaves the hexagon short, the gap is at its far end.
fn pour(seed: Point, count: Size) -> List<Point> {
  var radius = 0
  while 3 * radius * (radius + 1) + 1 < count { radius += 1 }

  corner = Point { x: seed.x - 2, y: seed.y }
  middle = Point { x: corner.x - 2 * radius, y: corner.y }
  var hexagon = Patch.new(Bounds.around([middle], radius), point => {
    (point.x - middle.x).abs() + (point.y - middle.y).abs() <= 2 * radius
  })

  var clump = List<Point>()
  hexagon.drain(corner, point => if clump.size < count { clump.push(point) })
  clump
}
