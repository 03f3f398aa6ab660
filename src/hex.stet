// The geometry of a table of hexagons, which lie in rows like the cells of a honeycomb.

// The largest table. A robot's messages name its cell in 16 bits.
pub const max_cells = 1 << 16

// One of a cell's six sides, counted clockwise: east, southeast, southwest, west, northwest and
// northeast.
pub type Side = u8 where it < 6

pub const sides: [Side; 6] = [0, 1, 2, 3, 4, 5]

// A set of sides, with a bit for each.
pub type Sides = u8 where it < 64

pub const all_sides: Sides = 63

pub fn only(side: Side) -> Sides { u8(1) << side }
pub fn has(set: Sides, side: Side) -> Bool { (set & only(side)) != 0 }

pub fn clockwise(side: Side) -> Side {
  if side == 5 { 0 } else { side + 1 }
}

pub fn counterclockwise(side: Side) -> Side {
  if side == 0 { 5 } else { side - 1 }
}

// How many turns counterclockwise it takes to get from `start` to one of the set, or 6 if it's
// empty.
pub spec fn turns_to(set: Sides, start: Side) -> Int {
  var side = start
  for turns in 0..6 {
    if has(set, side) { return turns }
    side = counterclockwise(side)
  }

  6
}

// The side that those turns end at.
pub spec fn first_in(set: Sides, start: Side) -> Side {
  claim if set == 0 or has(set, start) { result == start } else { has(set, result) }

  var side = start
  for _ in 0..6 {
    if has(set, side) { return side }
    side = counterclockwise(side)
  }

  start
}

pub proof fn turning_gets_nearer(set: Sides, start: Side) {
  require set != 0, not has(set, start)
  claim 0 <= turns_to(set, counterclockwise(start)) == turns_to(set, start) - 1 by bits
  claim first_in(set, counterclockwise(start)) == first_in(set, start) by bits
}

pub fn opposite(side: Side) -> Side {
  if side < 3 { side + 3 } else { side - 3 }
}

// Returns whether the sides are all in a row, as east and southeast are, and east and west aren't.
pub fn is_one_arc(set: Sides) -> Bool {
  turned = ((set << 1) | (set >> 5)) & all_sides
  set == all_sides or (set & ~turned).is_power_of_two()
}

test is_one_arc {
  0b000000 => false
  0b000100 => true
  0b100011 => true
  0b001001 => false
  0b011011 => false
  0b111111 => true
}

// Returns the first and the last, going clockwise, of the set's sides that are in a row with
// `side`.
pub fn ends_of_arc(set: Sides, side: Side) -> (Side, Side) {
  var first = side, last = side
  for _ in 0..5 {
    if has(set, counterclockwise(first)) { first = counterclockwise(first) }
    if has(set, clockwise(last)) { last = clockwise(last) }
  }

  (first, last)
}

expect ends_of_arc(0b101011, 0) == (5, 1) and ends_of_arc(0b101011, 3) == (3, 3)
expect ends_of_arc(0b011111, 4) == (0, 4)

// A cell's place. y is its row, from the top. x counts half cells, because each row is shifted by
// half a cell from the last, so x + y is always even.
pub data Point { x: Int, y: Int }

pub spec fn Point.is_cell(self) -> Bool { (@x + @y) % 2 == 0 }

pub spec fn are_different_cells(points: [Point]) -> Bool {
  every j in 0..points.size {
    points[j].is_cell() and every i in 0..j { points[i] != points[j] }
  }
}

const steps: [(Int, Int); 6] = [(2, 0), (1, 1), (-1, 1), (-2, 0), (-1, -1), (1, -1)]

pub fn Point.neighbor(self, side: Side) -> Point {
  claim result.is_cell() == @is_cell()

  (right, down) = steps[side]
  Point { x: @x + right, y: @y + down }
}

// Returns all the points that can be reached from `start` through open ones, nearest first.
pub fn flood(start: Point, is_open: fn(Point) -> Bool) -> Set<Point> {
  var reached = Set.of([start]), next = 0
  while next < reached.size {
    point = reached.key_at(next)
    for side in sides {
      if is_open(point.neighbor(side)) { reached.add(point.neighbor(side)) }
    }

    next += 1
  }

  reached
}

// A rectangle, which includes its edges.
pub data Bounds { left: Int, top: Int, right: Int, bottom: Int }

// Returns the smallest rectangle that holds the points and `margin` more cells on every side. Its
// top left corner is a cell.
pub fn Bounds.around(points: [Point], margin: Int) -> Bounds {
  require points.size > 0

  var left = points[0].x, right = left, top = points[0].y, bottom = top
  for point in points {
    (left, right) = (min(left, point.x), max(right, point.x))
    (top, bottom) = (min(top, point.y), max(bottom, point.y))
  }

  Bounds {
    left: left - 2 * margin - (left + top - margin).floor_mod(2),
    top: top - margin,
    right: right + 2 * margin,
    bottom: bottom + margin,
  }
}

pub fn Bounds.has(self, point: Point) -> Bool {
  @left <= point.x <= @right and @top <= point.y <= @bottom
}

// Visits the cells row by row.
pub inline fn Bounds.each_point(self, visit: fn(Point)) {
  for y in @top..=@bottom {
    for x in @left + (@left + y).floor_mod(2)..=@right by 2 { visit(Point { x, y }) }
  }
}

pub fn Bounds.cell_count(self) -> Int { ((@right - @left + 1) * (@bottom - @top + 1)).ceil_div(2) }
