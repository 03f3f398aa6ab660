// A set of points within a rectangle, kept flat so that it's quick to flood.
import ./hex { Bounds, Point }

// The rectangle has an empty border, so that a flood needn't look out for its edges.
pub type Patch { left: Int, top: Int, width: Int, is_in: List<Bool> }

pub fn Patch.new(bounds: Bounds, is_in: fn(Point) -> Bool) -> Patch {
  width = bounds.right - bounds.left + 5
  var patch = Patch {
    left: bounds.left - 2,
    top: bounds.top - 1,
    width,
    is_in: List.filled(width * (bounds.bottom - bounds.top + 3), false),
  }

  bounds.each_point(point => patch.set(point, is_in(point)))
  patch
}

// The points that these three are given have to be within the rectangle.
pub fn Patch.has(self, point: Point) -> Bool { @is_in[@index(point)] }
pub fn Patch.set(edit self, point: Point, is_in: Bool) { @is_in[@index(point)] = is_in }

// Removes all the points that are joined to `start`, and passes them to `visit` in the order that
// `hex.flood` finds them.
pub inline fn Patch.drain(edit self, start: Point, visit: fn(Point)) {
  var queue = Deque<Point>()
  queue.push_back(start)
  @set(start, false)
  while queue.pop_front() is some(point) {
    visit(point)
    for side in hex.sides {
      if @has(point.neighbor(side)) {
        @set(point.neighbor(side), false)
        queue.push_back(point.neighbor(side))
      }
    }
  }
}

fn Patch.index(self, point: Point) -> Int { (point.y - @top) * @width + point.x - @left }
