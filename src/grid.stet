// Numbers the cells of a rectangle row by row, so that whatever is known of them fits in flat
// arrays.
//
// Every row is an odd number of half cells wide. The rows then shift by themselves, and a cell's
// neighbor on a given side is always the same distance away in the array.
import ./hex { Bounds, Point, Side, Sides }

pub type Cell = u16

pub spec fn are_apart(cells: [Cell]) -> Bool {
  every i in 0..cells.size {
    every j in 0..cells.size { i == j or cells[i] != cells[j] }
  }
}

pub type Grid {
  pub readonly bounds: Bounds,
  pub readonly width: Int,  // in half cells
  pub readonly height: Int,
  pub readonly size: Size,
  pub readonly offsets: [i32; 6],  // what to add to a cell, for its neighbor on each side
}
  claim @width == @bounds.right - @bounds.left + 1 and @width == 2 * @offsets[1] - 1
  claim (@bounds.left + @bounds.top) % 2 == 0 and @size <= hex.max_cells
  claim every side in 0..6 { @offsets[side] == offset(side, @offsets[1]) }

// How far a cell's neighbor is from it in the arrays, if the one to its southeast is `row` away.
pub spec fn offset(side: Int, row: Int) -> Int {
  match side {
    0 => 1
    1 => row
    2 => row - 1
    3 => -1
    4 => -row
    else => 1 - row
  }
}

// Returns those distances for all six sides.
pub fn offsets_for(row: i32) -> [i32; 6] { [1, row, row - 1, -1, -row, 1 - row] }

// Returns a grid that covers the points and a margin, or none if that takes too many cells.
pub fn Grid.around(points: [Point], margin: Int) -> Grid? {
  var bounds = Bounds.around(points, margin)
  bounds.right += (bounds.right - bounds.left) % 2
  if bounds.cell_count() > hex.max_cells { return none }

  width = bounds.right - bounds.left + 1
  southeast = i32((width + 1) / 2)
  Grid {
    bounds,
    width,
    height: bounds.bottom - bounds.top + 1,
    size: bounds.cell_count(),
    offsets: offsets_for(southeast),
  }
}

pub spec fn Grid.number(self, point: Point) -> Int {
  ((point.y - @bounds.top) * @width + point.x - @bounds.left) / 2
}

pub fn Grid.cell(self, point: Point) -> Cell {
  require @bounds.has(point)
  claim result == @number(point)

  Cell(((point.y - @bounds.top) * @width + point.x - @bounds.left) / 2)
}

pub fn Grid.point(self, cell: Cell) -> Point {
  half_cells = 2 * Int(cell)
  Point { x: @bounds.left + half_cells % @width, y: @bounds.top + half_cells / @width }
}

// The cell mustn't be at the grid's edge.
pub fn Grid.neighbor(self, cell: Cell, side: Side) -> Cell { Cell(Int(cell) + @offsets[side]) }

pub fn Grid.neighbors(self, cell: Cell) -> List<Cell> {
  hex.sides.map(side => @neighbor(cell, side))
}

// Returns the sides of a cell whose neighbors pass a test.
pub fn Grid.sides_where(self, cell: Cell, passes: fn(Cell) -> Bool) -> Sides {
  var sides: Sides = 0
  for side in hex.sides {
    if passes(@neighbor(cell, side)) { sides |= hex.only(side) }
  }

  sides
}

// The next cell in the arrays is the next on the table, as long as the table goes that far.
pub proof fn neighbors_touch(grid: Grid, point: Point, side: Side) {
  require grid.bounds.has(point), grid.bounds.has(point.neighbor(side))
  claim grid.number(point.neighbor(side)) == grid.number(point) + grid.offsets[side]
}

pub proof fn cells_differ(grid: Grid, a: Point, b: Point) {
  require grid.bounds.has(a), grid.bounds.has(b), a.is_cell(), b.is_cell()
  claim a == b or grid.number(a) != grid.number(b)
}

test "cells and points agree about who is next to whom" {
  corner = Point { x: each(-1, 1, 3), y: 1 }
  grid =
    Grid.around([corner, Point { x: each(4, 6), y: each(0, 2, 4) }], 1) else panic("it's small")
  expect grid.bounds.has(grid.point(Cell(grid.size - 1)))
  expect not grid.bounds.has(grid.point(Cell(grid.size)))
  for index in 0..grid.size {
    point = grid.point(Cell(index))
    expect (point.x + point.y) % 2 == 0 and grid.cell(point) == index
    for side in hex.sides {
      if grid.bounds.has(point.neighbor(side)) {
        expect grid.point(grid.neighbor(Cell(index), side)) == point.neighbor(side)
      }
    }
  }
}
