// The helpers come first. Then the tests' subjects are, in order: messages, walking, filling a
// shape, holes, and the comparison with a plain table.
import ./drawing
import ./fixtures { clump_along_outline, hexagon, swarm_of }
import ./hex { Point }
import ./holed
import ./robot { Message, Phase }
import ./sheet { Sheet }

fn Swarm.run_round(edit self) { @run_rounds(1) }

fn Swarm.run_exactly(edit self, count: Int) {
  for _ in 0..count { @run_round() }
}

fn Swarm.points(self) -> List<Point> { @cells.map(cell => @program.grid.point(cell)) }

fn neighbors(point: Point) -> List<Point> { hex.sides.map(side => point.neighbor(side)) }

// Drawings, and the swarms for them

// The track of a pen that makes these strokes, each two cells long.
type Strokes = List<Side> where it.size <= 16

fn scribble(strokes: Strokes) -> Text {
  var pen = Point { x: 64, y: 32 }
  var sheet = Sheet.blank(129, 65)
  sheet.put(pen, '#')
  for side in strokes {
    for _ in 0..2 {
      pen = pen.neighbor(side)
      sheet.put(pen, '#')
    }
  }

  sheet.drawing()
}

type SpareCount = Int where 0 <= it <= 20

// Pours a robot for each spot, and `spare` more.
fn swarm_with_spares(text: Str, spare: Int, random_seed: Int) -> Swarm {
  swarm_of(text, drawing.parse(text).spots.size + spare, random_seed: random_seed)
}

fn holes_of(text: Str) -> Set<Point> { Set.of(drawing.parse(text).holes.join([])) }

// Each item adds a cell beside an earlier one, to the clump or to the outline. So the clump may
// have holes, and may wrap around the shape.
type Growth = List<(u8, Side, Bool)>

fn tangle(growth: Growth) -> Text {
  var sheet = Sheet.blank(81, 41)
  var outline: List<Point> = [Point { x: 40, y: 20 }], clump = copy outline
  sheet.put(outline[0], 'S')
  for (parent, side, is_robot) in growth.first_items(60) {
    edit group = if is_robot { clump } else { outline }
    point = group[group.size - 1 - parent % min(group.size, 4)].neighbor(side)
    if sheet.get(point) == ' ' {
      sheet.put(point, if is_robot { 'o' } else { '#' })
      group.push(point)
    }
  }

  sheet.drawing()
}

// Returns none if the outline has grown around a robot, since that drawing is refused.
fn tangled_swarm(growth: Growth, chatter: Percent, random_seed: Int) -> Swarm? {
  swarm_of(tangle(growth), chatter: chatter, random_seed: random_seed) catch :robot_in_shape(_) {
    return none
  }
}

// A clump with holes all through it, around a small shape. Robots leave it at every hole, so many
// more of them listen at once than in a poured one.
fn sponge(radius: Int) -> Text {
  var rng = random.new(1)
  seed = Point { x: 2 * radius + radius % 2, y: radius }
  bounds = hex.Bounds { left: 0, top: 0, right: 4 * radius, bottom: 2 * radius }
  var sheet = Sheet.blank(bounds.right + 1, bounds.bottom + 1)
  var solid = Set<Point>()
  bounds.each_point(point => {
    if (point.y - seed.y).abs() <= point.x - seed.x <= 5 {
      sheet.put(point, '#')
    } else if rng.below(4) > 0 {
      solid.add(point)
    }
  })

  for point in hex.flood(seed, point => solid.has(point)) { sheet.put(point, 'o') }
  sheet.put(seed, 'S')
  sheet.drawing()
}

// Checking the table's rules in each round

// Runs a round, and checks the table from above, in points and not in the flat arrays.
fn Swarm.run_checked_round(edit self, holes: Set<Point> = Set()) {
  before = @points()
  phases = @robots.map(robot => robot.phase)
  @run_round()
  after = @points()
  expect Set.of(after).size == after.size

  var standing = Set<Point>()
  for i, robot in @robots {
    expect robot.phase == :asleep or robot.place == @cells[i]
    expect not holes.has(after[i])
    if robot.phase is :asleep | :waiting | :settled { standing.add(after[i]) }
    if robot.phase == :settled { expect @program.shape[@cells[i]] }
    if phases[i] == :settled { expect robot.phase == :settled }
    if after[i] != before[i] {
      expect robot.phase == :walking
      expect neighbors(before[i]).has(after[i]) and not before.has(after[i])
    }
  }

  var colors = @program.shape.map(palette.floor_pixel)
  for i, robot in @robots { colors[@cells[i]] = palette.robot_pixel(robot) }
  expect @colors == colors
  expect @settled_count == @robots.count(robot => robot.phase == :settled)

  @expect_true_cues()

  // Those that stand are in one piece, and the others keep to its edge. A hole that they touch is a
  // part of that piece.
  piece = hex.flood(after[0], point => standing.has(point) or holes.has(point))
  expect piece.has_all(standing)
  for point in after[1..] { expect neighbors(point).any(neighbor => piece.has(neighbor)) }

  if @last_settling == @round and not holes.is_empty() { @expect_nobody_walled_in(holes) }
}

// Each robot that hasn't settled has a way off the table, past no settled robot and no hole.
fn Swarm.expect_nobody_walled_in(self, holes: Set<Point>) {
  (grid, points) = (@program.grid, @points())
  var walls = copy holes
  for i, robot in @robots {
    if robot.phase == :settled { walls.add(points[i]) }
  }

  open = hex.flood(grid.point(0), point => grid.bounds.has(point) and not walls.has(point))
  for i, robot in @robots { expect robot.phase == :settled or open.has(points[i]) }
}

// The proof that the routine does what a walker's program would takes these for granted.
fn Swarm.expect_true_cues(self) {
  for i, robot in @robots {
    if not robot.phase.is_moving() { continue }

    cell = @cells[i]
    cues = @cues[cell]
    expect (cues.ground != routine.bare) == @program.shape[cell]
    expect robot.phase == :walking or cues.ground == routine.possible_spot
    pivot = hex.clockwise(Side(@radio.track(cell).ahead.trailing_zeros()))
    expect hex.has(cues.standing, pivot) or robot.handhold is not none
    expect if @program.plan is none {
      robot.handhold is none
    } else {
      cues.ground != routine.poor_spot
    }

    for side in hex.sides {
      phase = @robots.get(@robot_at[@program.grid.neighbor(cell, side)])?.phase
      expect hex.has(cues.standing, side) == (phase == Phase.waiting or phase == Phase.settled)
      expect hex.has(cues.alerts, side) == (phase == Phase.parking)
    }
  }
}

// Runs until every spot is filled, checking each round.
fn Swarm.expect_to_fill(edit self, holes: Set<Point> = Set()) {
  spot_count = @program.spot_count()
  while @settled_count < spot_count and @round < 20_000 { @run_checked_round(holes) }
  expect @settled_count == spot_count
}

// Messages

test "hop counts spread from the seed, around a gap in the clump" (random_seed: Int) {
  var swarm = swarm_of("o o o S\n o . o\n  o o", random_seed: random_seed)
  swarm.run_exactly(500)

  // A robot may leave before it has heard of the shortest way, but its count is never too low.
  for i, shortest in [0, 3, 2, 1, 3, 1, 3, 2] { expect swarm.robots[i].hops >= shortest }
  expect swarm.robots[3].hops == 1 or swarm.robots[5].hops == 1
}

test "news travels at most one cell in a round" {
  var swarm = swarm_of("o o o o S", chatter: 100)
  for awake in [1, 2, 3, 4, 5] {
    swarm.run_round()
    expect swarm.robots.count(robot => robot.phase != :asleep) == awake
  }
}

test "a robot whose two neighbors always send at once hears neither" {
  var swarm = swarm_of("o o\n o S\n", chatter: 100)
  swarm.run_exactly(100)
  expect swarm.robots.map(robot => robot.phase) == [:settled, :asleep, :waiting, :waiting]
}

// Leaving the clump, and walking

test "a lone walker circles the seed clockwise" {
  var swarm = swarm_of("o S")
  var path: List<Point> = [swarm.points()[1]]
  while path.size < 7 {
    swarm.run_checked_round()
    if swarm.points()[1] != path[path.size - 1] { path.push(swarm.points()[1]) }
  }

  expect path.map(point => (point.x, point.y))
    == [(0, 0), (1, -1), (3, -1), (4, 0), (3, 1), (1, 1), (0, 0)]
}

test "the clump stays in one piece as robots leave it" (random_seed: Int) {
  var swarm = swarm_of(" o o o\no o o o S\n o . . o\n  o o o", random_seed: random_seed)
  for _ in 0..400 { swarm.run_checked_round() }
  expect swarm.robots.any(robot => robot.phase == :walking)
}

test "the table's rules hold for any drawn clump, even one that jams" (
  growth: Growth,
  random_seed: Int,
) {
  set_time_limit(120s)
  var swarm = tangled_swarm(growth, 25, random_seed) else return
  for _ in 0..600 { swarm.run_checked_round() }
}

// Filling a shape

test "a poor spot is judged afresh when a neighbor leaves or settles" {
  (before, after) = each((Phase.waiting, Phase.walking), (Phase.walking, Phase.settled))
  var swarm = swarm_of("S #\n o")
  cell = swarm.cells[1]
  spot = swarm.cells[0] + 1
  swarm.announce(cell, Message { phase: before, place: cell, hops: 1 })
  swarm.cues[spot].ground = routine.poor_spot
  swarm.announce(cell, Message { phase: after, place: cell, hops: 1 })
  expect swarm.cues[spot].ground == routine.possible_spot
}

test "a shape grows in layers, so each hop count is the distance from the seed" (random_seed: Int) {
  var swarm = swarm_of(hexagon, random_seed: random_seed)
  swarm.expect_to_fill()
  seed = swarm.points()[0]
  for i, point in swarm.points() {
    down = (point.y - seed.y).abs()
    expect swarm.robots[i].hops == max(down, (down + point.x - seed.x) / 2)
  }
}

test "a stencil's gap is left open, and traps nobody" (random_seed: Int) {
  var swarm = swarm_of("  # # #\n #     #\n#\n #     #\n  # # #", random_seed: random_seed)
  swarm.expect_to_fill()
}

test "a clump that lies along the outline doesn't hem the seed in" (random_seed: Int) {
  set_time_limit(120s)
  var swarm = swarm_of(clump_along_outline, random_seed: random_seed)
  swarm.expect_to_fill()
}

test "any scribble is filled, with or without spare robots" (
  strokes: Strokes,
  spare: SpareCount,
  random_seed: Int,
) {
  set_time_limit(120s)
  var swarm = swarm_with_spares(scribble(strokes), spare, random_seed)
  swarm.expect_to_fill()
}

// Filling a shape with holes

fn expect_to_close_holes(text: Str, spare: Int, random_seed: Int) {
  var swarm = swarm_with_spares(text, spare, random_seed)
  swarm.expect_to_fill(holes_of(text))
}

test "each awkward kind of hole is closed with nobody in it, with or without spare robots" {
  set_time_limit(120s)
  expect_to_close_holes(each(holed.awkward), each(0, 1, 30), each(1..=3))
}

test "any ragged shape is closed around its holes" (spare: SpareCount, random_seed: Int) {
  set_time_limit(120s)
  expect_to_close_holes(holed.ragged(random_seed, 8), spare, random_seed)
}

test "a drawn clump that lies along a thin wall keeps out of the holes" (random_seed: Int) {
  set_time_limit(120s)
  text = """
    o o o o # # # #
     o o o # x     #
    o o o o # # # #
     o o o # x     #
    o o o o S # # #
    """
  holes = holes_of(text)
  var swarm = swarm_of(text, random_seed: random_seed)
  for _ in 0..1500 { swarm.run_checked_round(holes) }
  expect swarm.settled_count > 1
}

// Comparing with a plain table

// A plain version of the table, which has points and maps in place of flat arrays. Only the robots'
// own program is shared.
type Model { robots: List<Robot>, points: List<Point>, sent: Map<Point, Message> = Map() }

fn Model.senses(self, point: Point, occupied: Set<Point>) -> Senses {
  var touching = 0, arriving = List<Heard>()
  for side, neighbor in neighbors(point) {
    if occupied.has(neighbor) { touching += 1 << side }
    if @sent.get(neighbor) is some(message) { arriving.push(Heard { side: Side(side), message }) }
  }

  is_clear = arriving.size == 1 and not @sent.has(point)
  Senses { touching: Sides(touching), heard: if is_clear { arriving[0] } else { none } }
}

fn Model.run_round(edit self, program: Program) {
  before = copy self
  occupied = Set.of(before.points)
  @sent.clear()
  for i, point in before.points {
    action = @robots[i].act(before.senses(point, occupied), program)
    if action.sends {
      @sent[point] = @robots[i].message()
    } else if action.step is some(side) {
      to = point.neighbor(side)
      if not before.points.has(to) and not @points.has(to) {
        @points[i] = to
        @robots[i].stepped(side, program.grid)
      }
    }
  }
}

// Off the shape, a walker has no use for which of its walls are settled, and the swarm doesn't say.
// `settled_walls_only_matter_on_a_spot` proves that, so it's left out here.
fn Model.memories(self, program: Program) -> List<Robot> {
  var robots = @robots
  for edit robot in robots {
    if robot.phase.is_moving() and not program.shape[robot.place] { robot.resume(robot.track()) }
  }

  robots
}

fn Swarm.memories(self) -> List<Robot> { List.filled_by(@robots.size, id => @memory(id)) }

// A swarm, and a plain table that started as it did.
type Twins { swarm: Swarm, model: Model }

fn Twins.new(take swarm: Swarm) -> Twins {
  Twins { model: Model { robots: swarm.robots, points: swarm.points() }, swarm }
}

// Runs both, and compares each robot's memory and cell after every round.
fn Twins.expect_same_for(edit self, rounds: Int) {
  for _ in 0..rounds {
    @swarm.run_round()
    @model.run_round(@swarm.program)
    expect @swarm.memories() == @model.memories(@swarm.program) and @swarm.points() == @model.points
  }
}

fn expect_same_as_plain(swarm: Swarm, rounds: Int) {
  var twins = Twins(swarm)
  twins.expect_same_for(rounds)
}

fn expect_same_as_plain_until_full(swarm: Swarm) {
  var twins = Twins(swarm)
  spot_count = swarm.program.spot_count()
  while twins.swarm.settled_count < spot_count and twins.swarm.round < 20_000 {
    twins.expect_same_for(1)
  }

  expect twins.swarm.settled_count == spot_count
}

test "a poured clump does the same as on a plain table, at any chatter" (
  strokes: Strokes,
  chatter: Percent,
  random_seed: Int,
) {
  set_time_limit(120s)
  expect_same_as_plain(swarm_of(scribble(strokes), chatter: chatter, random_seed: random_seed), 600)
}

test "a poured clump does the same as on a plain table, until the last spot is filled" (
  strokes: Strokes,
  spare: SpareCount,
  random_seed: Int,
) {
  set_time_limit(120s)
  expect_same_as_plain_until_full(swarm_with_spares(scribble(strokes), spare, random_seed))
}

test "a drawn clump does the same as on a plain table" (growth: Growth, random_seed: Int) {
  set_time_limit(120s)
  expect_same_as_plain(tangled_swarm(growth, 25, random_seed) else return, 600)
}

test "a drawn clump does the same as on a plain table, at any chatter" (
  growth: Growth,
  chatter: Percent,
  random_seed: Int,
) {
  set_time_limit(120s)
  expect_same_as_plain(tangled_swarm(growth, chatter, random_seed) else return, 600)
}

test "a ragged shape with holes is built just as on a plain table" (
  spare: SpareCount,
  random_seed: Int,
) {
  set_time_limit(120s)
  text = holed.ragged(random_seed, 8)
  expect_same_as_plain_until_full(swarm_with_spares(text, spare, random_seed))
}

test "each awkward kind of hole is built just as on a plain table, at several chatters" {
  set_time_limit(120s)
  expect_same_as_plain(swarm_of(each(holed.awkward), chatter: each(5, 25, 60)), 3000)
}

test "a swarm does the same as on a plain table, with more listeners than one vector holds" {
  set_time_limit(120s)
  var twins = Twins(swarm_of("# # # #\n # # # #\n# # # #", 250, chatter: 40)), most_listeners = 0
  for _ in 0..100 {
    twins.expect_same_for(10)
    most_listeners = max(most_listeners, twins.swarm.radio.listeners_end)
  }

  expect most_listeners > routine.lane_count and twins.swarm.settled_count > 1
}

test "a swarm does the same as on a plain table, as its seats outgrow the links and fit again" {
  set_time_limit(120s)
  var twins = Twins(swarm_of(sponge(32)))
  for should_be_linked in [false, true] {
    while twins.swarm.radio.are_seats_linked() != should_be_linked and twins.swarm.round < 500 {
      twins.expect_same_for(1)
    }

    expect twins.swarm.radio.are_seats_linked() == should_be_linked
    twins.expect_same_for(150)
  }

  expect twins.swarm.settled_count > 1
}
