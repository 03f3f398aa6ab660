// A set of points within a rectangle, kept flat so that it's quick to flood.
import ./hex { Bounds, Point }

// The rectangle has an empty border, so that a flood needn't look out for its edges.
pub type Patch { left: Int, top: Int, width: Int, is_in: List<Bool> }

pub fn Patch.new(bounds: Bounds, is_in: fn(Point) -> Bool) -> Patch {
  width = bounds.right - bounds.left + 5
  var patch = Patch {
    left: bounds.left - 2,
    top: bounds.top - 1,
    width,
    is_in: List.filled(width * (bounds.bottom - bounds.top + 3), false),
  }

  bounds.each_point(point => patch.set(point, is_in(point)))
  patch
}

// The points that these three are given have to be within the rectangle.
pub fn Patch.has(self, point: Point) -> Bool { @is_in[@index(point)] }
pub fn Patch.set(edit self, point: Point, is_in: Bool) { @is_in[@index(point)] = is_in }

// Removes all the points that are joined to `start`, and returns them in the order that `hex.flood`
// finds them.
pub fn Patch.drain(edit self, start: Point) -> ignorable List<Point> {
  claim result.first() == start
  claim if start.is_cell() { hex.are_different_cells(result) }

  var found: List<Point> = [start], next = 0
  @set(start, false)
  while next < found.size {
    invariant @has_drained(found, start)

    point = found[next]
    for side in hex.sides {
      neighbor = point.neighbor(side)
      if @has(neighbor) {
        @set(neighbor, false)
        found.push(neighbor)
      }
    }

    next += 1
  }

  found
}

spec fn Patch.has_drained(self, found: [Point], start: Point) -> Bool {
  (every point in found {
    @is_in.get((point.y - @top) * @width + point.x - @left) == false
  }) and if start.is_cell() { hex.are_different_cells(found) }
}

fn Patch.index(self, point: Point) -> Int { (point.y - @top) * @width + point.x - @left }
