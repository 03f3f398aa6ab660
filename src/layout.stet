// Sets the table for a run: where the shape is, and where the robots start.
import ./drawing { Drawing, Problem }
import ./grid { Cell, Grid, are_apart, cells_differ }
import ./hex { Bounds, Point }
import ./patch { Patch }
import ./plan { Guide }

// A walker stays in touch with the shape or the clump, and senses one cell further.
const margin = 2

pub type RobotCount = Int where 1 <= it <= hex.max_cells

pub type Layout {
  pub readonly grid: Grid,
  pub readonly shape: List<Bool>,   // for each cell, whether it's one of the shape's spots
  pub readonly plan: List<Guide>?,  // for each cell, if the shape has holes
  pub readonly seed: Cell,
  pub readonly clump: List<Cell>,  // the other robots
}
  // The robots start in different cells.
  claim are_apart([@seed] + @clump)

// The shape on the table is these spots, and no others.
spec fn Layout.has_shape(self, spots: [Point]) -> Bool {
  (every spot in spots {
    @grid.bounds.has(spot) and @shape.get(@grid.number(spot)) == true
  })
    and every cell, is_spot in @shape {
      if is_spot {
        any spot in spots { @grid.number(spot) == cell }
      }
    }
}

// If the drawing has no robots, this pours `robot_count` of them, or one for each spot.
pub fn Layout.new(drawn: Drawing, robot_count: RobotCount?) -> Layout uses nothing {
  claim if succeeds { result.has_shape(drawn.spots) }
  claim if succeeds {
    1 + result.clump.size
      == if drawn.seed is none { robot_count else drawn.spots.size } else { 1 + drawn.robots.size }
  }

  if drawn.seed is some(seed) {
    if robot_count is not none { fail Problem.clump_given_twice }
    return lay_out(drawn.spots, drawn.holes, seed, drawn.robots)
  }

  spots = drawn.spots
  seed = spots.min_by(spot => spot.x) else panic("a drawing has an outline")
  lay_out(spots, drawn.holes, seed, pour(seed, (robot_count else spots.size) - 1))
}

// Returns whether the shape has a hole, or a spot with six spots around it.
pub fn Layout.has_inside(self) -> Bool {
  if @plan is not none { return true }

  for cell, is_spot in @shape {
    if is_spot and @grid.sides_where(Cell(cell), next => @shape[next]) == hex.all_sides {
      return true
    }
  }

  false
}

fn lay_out(spots: [Point], holes: [List<Point>], seed: Point, clump: [Point]) -> Layout {
  proved require hex.are_different_cells(clump), seed.is_cell(), not clump.has(seed)
  claim if succeeds { result.has_shape(spots) and result.clump.size == clump.size }

  grid = Grid.around(spots + clump, margin) else fail Problem.too_large
  var shape = List.filled(grid.size, false)
  for spot in spots { shape[grid.cell(spot)] = true }
  (seed_cell, cells) = (grid.cell(seed), clump.map(point => grid.cell(point)))
  prove every point in clump { grid.number(point) != grid.number(seed) } by {
    cells_differ(grid, point, seed)
  }

  prove every j in 0..clump.size {
    every i in 0..j { grid.number(clump[i]) != grid.number(clump[j]) }
  } by {
    cells_differ(grid, clump[i], clump[j])
  }

  hole_cells = holes.map(hole => hole.map(point => grid.cell(point)))
  guides = if holes.is_empty() { none } else { plan.make(grid, shape, hole_cells, seed_cell) }
  Layout { grid, shape, plan: guides, seed: seed_cell, clump: cells }
}

// Returns a hexagon of robots whose east corner touches the seed. The seed is the shape's westmost
// spot, so they touch no other. If the count leaves the hexagon short, the gap is at its far end.
fn pour(seed: Point, count: Size) -> List<Point> {
  claim result.size == count
  claim if seed.is_cell() { hex.are_different_cells(result) and not result.has(seed) }

  var radius = 0
  while 3 * radius * (radius + 1) + 1 < count { radius += 1 }

  middle = Point { x: seed.x - 2 * (radius + 1), y: seed.y }
  bounds = Bounds { ..Bounds.around([middle], radius), right: seed.x }
  var hexagon = Patch.new(bounds, point => {
    (point.x - middle.x).abs() + (point.y - middle.y).abs() <= 2 * radius
  })

  copy hexagon.drain(seed)[1..=count]
}
