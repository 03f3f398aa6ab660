// Reads the text in which a user draws an outline, and perhaps holes and a clump of robots.
//
// A cell is two characters wide, and every second line's cells begin one character further left.
// A drawing then has the same proportions on the table as it has in an editor, and a line of
// characters that touch, even at their corners, is a line of cells that touch.
import ./hex { Bounds, Point, max_cells }
import ./patch { Patch }

const byte_order_mark: [u8; 3] = [0xef, 0xbb, 0xbf]

pub type Drawing {
  // The shape, row by row: the outline, the seed's cell and what they enclose, but for the holes.
  pub readonly spots: List<Point>,
  pub readonly holes: List<List<Point>>,  // the cells of each
  pub readonly seed: Point?,

  // These are the others. They're outside the shape, and joined to the seed.
  pub readonly robots: List<Point>,
}
  claim every spot in @spots { spot.is_cell() }
  claim hex.are_different_cells(@robots)
  claim if @seed is some(seed) { seed.is_cell() and not @robots.has(seed) }

// A place in the text. Both numbers start at 1.
pub data Position { line: Int, column: Int }

Position is Shown {
  fn text(self) -> LogLine { "line {@line}, column {@column}" }
}

// Returns where a cell's first character is. On every second line, the first cell has only one.
pub fn position(point: Point) -> Position {
  Position { line: point.y + 1, column: max(point.x, 0) + 1 }
}

pub type Problem =
  | unknown_symbol(Position)
  | second_seed(Position)
  | robot_on_outline(Position)
  | robot_in_shape(Position)
  | robot_in_hole(Position)
  | stray_robot(Position)
  | hole_on_outline(Position)
  | open_hole(Position)
  | no_outline
  | no_seed
  | shape_in_pieces
  | too_large
  | clump_given_twice

Problem is Shown {
  fn text(self) -> LogLine {
    match self {
      :unknown_symbol(at) => "{at}: expected #, x, o, S, a period or a space"
      :second_seed(at) => "{at}: there can only be one seed"
      :robot_on_outline(at) =>
        "{at}: a cell is two characters wide, so put a space between o and the outline"
      :robot_in_shape(at) => "{at}: only the seed may start inside the shape"
      :robot_in_hole(at) => "{at}: a robot can't start in a hole, so move this o outside the shape"
      :stray_robot(at) => "{at}: no chain of touching robots joins this one to the seed"
      :hole_on_outline(at) =>
        "{at}: a cell is two characters wide, so put a space between x and the outline"
      :open_hole(at) => "{at}: an x marks a hole, so close the outline around it, or remove it"
      :no_outline => "there's no outline, which is drawn with #"
      :no_seed => "a clump needs a seed, which is drawn as S where the clump meets the outline"
      :shape_in_pieces => "the outline and the seed have to be all in one piece"
      :too_large => "the shape and the clump need a table of more than {max_cells} cells"
      :clump_given_twice => "--robots is only for a drawing that has no seed or clump of its own"
    }
  }
}

pub fn parse(text: [u8]) -> Drawing uses nothing {
  marks = read_marks(text)
  if marks.outline.is_empty() { fail Problem.no_outline }

  (spots, holes) = fill(marks)
  hollow = Set.of(holes.join([]))
  for point, at in marks.robots {
    if hollow.has(point) { fail Problem.robot_in_hole(at) }
  }

  if not marks.robots.is_empty() {
    seed = marks.seed else fail Problem.no_seed
    clump = hex.flood(seed, point => marks.robots.has(point))
    shape = Set.of(spots)
    for point, at in marks.robots {
      if point == seed or marks.outline.has(point) { fail Problem.robot_on_outline(at) }
      if shape.has(point) { fail Problem.robot_in_shape(at) }
      if not clump.has(point) { fail Problem.stray_robot(at) }
    }
  }

  Drawing { spots, holes, seed: marks.seed, robots: marks.robots.keys() }
}

// The seed counts as a part of the outline.
type Marks {
  outline: Set<Point> = Set(),
  seed: Point? = none,
  robots: Map<Point, Position> = Map(),
  holes: Map<Point, Position> = Map(),
}
  claim if @seed is some(seed) { seed.is_cell() }
  claim every point, _ in @robots { point.is_cell() }

fn read_marks(text: [u8]) -> Marks {
  var marks = Marks {}, y = 0
  for line in (text.strip_prefix(byte_order_mark) else text).split('\n') {
    for at, symbol in line.strip_suffix("\r") else line {
      point = Point { x: at - (at + y) % 2, y }
      here = Position { line: y + 1, column: at + 1 }
      match symbol {
        ' ' | '.' => {}
        '#' => marks.outline.add(point)
        'x' => marks.holes[point] = here
        'o' => marks.robots[point] = here
        'S' => {
          if marks.seed is not none { fail Problem.second_seed(here) }
          marks.seed = point
          marks.outline.add(point)
        }
        else => fail Problem.unknown_symbol(here)
      }

      mark_count = marks.outline.size + marks.robots.size + marks.holes.size
      if mark_count > max_cells { fail Problem.too_large }
    }

    y += 1
  }

  marks
}

// Returns the shape's spots, row by row, and the cells of each hole.
fn fill(marks: Marks) -> (List<Point>, List<List<Point>>) {
  claim if succeeds {
    every spot in result.0 { spot.is_cell() }
  }

  outline = marks.outline.keys()
  bounds = Bounds.around(outline, 1)
  if bounds.cell_count() > max_cells { fail Problem.too_large }

  var shape = Patch.new(bounds, _ => true), spots = List<Point>()
  for point in outline { shape.set(point, false) }
  shape.drain(Point { x: bounds.left, y: bounds.top })
  holes = cut_holes(marks, bounds, edit shape)
  for point in outline { shape.set(point, true) }
  bounds.each_point(point => {
    invariant every spot in spots { spot.is_cell() }

    if shape.has(point) { spots.push(point) }
  })

  if shape.drain(spots[0]).size < spots.size { fail Problem.shape_in_pieces }
  (spots, holes)
}

// Takes each hole out of the cells that the outline encloses, and returns its cells.
fn cut_holes(marks: Marks, bounds: Bounds, edit enclosed: Patch) -> List<List<Point>> {
  for point, at in marks.holes {
    if marks.outline.has(point) { fail Problem.hole_on_outline(at) }
    if not (bounds.has(point) and enclosed.has(point)) { fail Problem.open_hole(at) }
  }

  var holes = List<List<Point>>()
  for point, _ in marks.holes {
    if enclosed.has(point) { holes.push(enclosed.drain(point)) }
  }

  holes
}
