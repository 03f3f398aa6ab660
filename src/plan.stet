// Works out, before a run, the order in which a shape with holes is built.
//
// A robot can't tell whether the gap that it would close has a walker or an empty spot behind it.
// So the finished shape is peeled from the outside, a spot at a time, and the robots do that in
// reverse. Each spot then has a way in until it's filled, and that way never leads through a hole.
import ./grid { Cell, Grid }
import ./hex { Sides }

// What the plan says of a spot. It's the same for whichever robot comes there.
pub data Guide {
  earlier: Sides = 0,  // the spots beside it that have to be filled first
  holes: Sides = 0,
}

// Returns a guide for each cell. A part that hangs into a hole from the seed alone has no way in,
// so its guides are blank. Only a drawn seed can be in such a place.
pub fn make(grid: Grid, shape: [Bool], holes: [List<Cell>], seed: Cell) -> List<Guide> {
  claim leads_only_to_spots(result, grid, shape)

  var solid = Solid.new(grid, shape, holes)
  urgency = solid.urgencies(seed)
  var guides = List.filled(grid.size, Guide {}), queue = Heap<Cell>()
  for cell, is_spot in shape {
    if is_spot { queue.push(Cell(cell), (a, b) => urgency[a] > urgency[b]) }
  }

  while queue.pop((a, b) => urgency[a] > urgency[b]) is some(spot) {
    invariant leads_only_to_spots(guides, grid, shape)

    if spot == seed or not solid.can_peel(spot) { continue }

    guides[spot] = Guide {
      earlier: grid.sides_where(spot, cell => shape[cell] and solid.has[cell]),
      holes: grid.sides_where(spot, cell => solid.hole_at[cell] is not none),
    }

    for cell in solid.peel(spot) { queue.push(cell, (a, b) => urgency[a] > urgency[b]) }
  }

  guides
}

spec fn leads_only_to_spots(guides: [Guide], grid: Grid, shape: [Bool]) -> Bool {
  every cell, guide in guides {
    every side: hex.Side {
      if hex.has(guide.earlier, side) { shape.get(cell + grid.offsets[side]) == true }
    }
  }
}

// What's left to peel. No walker enters a hole, so a hole counts as solid while it has more than
// one spot left beside it.
type Solid { grid: Grid, has: List<Bool>, holes: List<Hole>, hole_at: List<Int?> }

type Hole { cells: List<Cell>, rim: Set<Cell> }

fn Solid.new(grid: Grid, shape: [Bool], holes: [List<Cell>]) -> Solid {
  var solid = Solid { grid, has: shape, holes: [], hole_at: List.filled(grid.size, none) }
  for number, cells in holes {
    for cell in cells { (solid.has[cell], solid.hole_at[cell]) = (true, number) }
    rim = Set.of(cells.flat_map(cell => grid.neighbors(cell)).filter(cell => shape[cell]))
    solid.holes.push(Hole { cells, rim })
  }

  solid
}

fn Solid.has_spot(self, cell: Cell) -> Bool { @has[cell] and @hole_at[cell] is none }

// The spots furthest from the seed are peeled first, so that the shape grows in layers. But a neck
// goes as soon as it can. If it came to be all that held its hole to the seed, it never could.
fn Solid.urgencies(self, seed: Cell) -> List<Int> {
  var urgency = List.filled(@grid.size, 0)
  for rank, point in hex.flood(@grid.point(seed), point => @has_spot(@grid.cell(point))).keys() {
    spot = @grid.cell(point)
    urgency[spot] = if @is_neck(spot) { @grid.size + rank } else { rank }
  }

  urgency
}

// A neck has the same hole on two sides, so it's the only way to a part that juts into that hole.
fn Solid.is_neck(self, spot: Cell) -> Bool {
  hex.sides.any(side => {
    @hole_at[@grid.neighbor(spot, side)] is some(number)
      and not hex.is_one_arc(@grid.sides_where(spot, cell => @hole_at[cell] == number))
  })
}

// A spot can go if it's on the outside, and the rest would stay in one piece.
fn Solid.can_peel(self, spot: Cell) -> Bool {
  if not @has_spot(spot) { return false }

  sides = @grid.sides_where(spot, cell => @has[cell])
  sides != hex.all_sides and hex.is_one_arc(sides)
}

// Removes a spot, and returns the cells that this may have freed.
fn Solid.peel(edit self, spot: Cell) -> List<Cell> {
  @has[spot] = false
  var freed = @grid.neighbors(spot)
  for number in freed.filter_map(cell => @hole_at[cell]) {
    edit hole = @holes[number]
    if hole.rim.swap_remove(spot) and hole.rim.size == 1 {
      for cell in hole.cells { @has[cell] = false }
      freed.push(hole.rim.key_at(0))
    }
  }

  freed
}
