// These tests play the table's part, for one robot.
import ./hex { Point }

const east: Side = 0
const southeast: Side = 1
const southwest: Side = 2
const west: Side = 3
const northwest: Side = 4
const northeast: Side = 5

const listen = Action { sends: false, step: none }

fn step(side: Side) -> Action { Action { sends: false, step: side } }

const center = Point { x: 0, y: 0 }

// A robot at the center, which never sends, so that it always does what it has decided.
type Bench { robot: Robot, program: Program, touching: Sides = 0 }

fn Bench.new(touching: [Side]) -> Bench {
  grid = Grid.around([center], 3) else panic("it's small")
  program = Program { grid, shape: List.filled(grid.size, false), plan: none, chatter: 0 }
  var bench = Bench { robot: Robot.new(1), program }
  for side in touching { bench.touching |= only(side) }
  bench
}

fn Bench.hear(edit self, side: Side, phase: Phase, hops: u16) -> ignorable Action {
  message = Message { phase, place: @program.grid.cell(center.neighbor(side)), hops }
  @robot.act(Senses { touching: @touching, heard: Heard { side, message } }, @program)
}

fn Bench.idle(edit self) -> ignorable Action {
  @robot.act(Senses { touching: @touching, heard: none }, @program)
}

test "a robot learns its place, and is one hop beyond its nearest standing neighbor" {
  var bench = Bench(hex.sides)
  bench.hear(west, :walking, 1)
  expect bench.robot.phase == :asleep

  side = each(hex.sides)
  for (heard, hops) in [(7, 8), (9, 8), (7, 8), (6, 7), (2, 3)] {
    bench.hear(side, :waiting, u16(heard))
    expect bench.robot.hops == hops and bench.robot.place == bench.program.grid.cell(center)
  }
}

test "a robot stays in the clump until the neighbor that's further out has gone" {
  var bench = Bench([east, west])
  bench.hear(east, :waiting, 4)
  bench.hear(west, each(Phase.waiting, :walking), 6)
  expect bench.robot.phase == :waiting

  bench.touching = only(east)
  bench.idle()
  expect bench.idle() == step(northeast)
}

test "in a tie, the robot to the north or west leaves first" {
  side = each(hex.sides)
  var bench = Bench([side, clockwise(side)])
  bench.hear(clockwise(side), :waiting, 4)
  bench.hear(side, :waiting, 5)
  expect (bench.robot.phase == :walking) == [east, southeast, southwest].has(side)
}

test "a walker that's met head on in a passage turns back" {
  var bench = Bench([southeast, southwest, northwest, northeast])
  for side in [southeast, southwest, northwest, northeast] { bench.hear(side, :settled, 4) }
  expect bench.idle() == step(east)

  // It only turns for a robot that it has heard walking.
  bench.touching |= only(east)
  for _ in 0..50 { expect bench.idle() == listen }
  bench.hear(east, :walking, 9)
  for _ in 0..50 { bench.idle() }
  expect bench.idle() == step(west)
}

test "a walker that has been walled in stays still" {
  var bench = Bench([east, southeast, southwest, west, northwest])
  for side in [east, southeast, southwest, west, northwest] { bench.hear(side, :settled, 4) }
  bench.touching = hex.all_sides
  expect bench.hear(northeast, :settled, 4) == listen
}

// A walker on the shape's only spot, with a settled robot to its west and a walker to its east.
fn bench_on_a_spot() -> Bench {
  var bench = Bench([west, east])
  grid = bench.program.grid
  bench.program.shape[grid.cell(center)] = true
  bench.robot = Robot { phase: :walking, place: grid.cell(center), pivot: west, dice: 1 }
  bench
}

test "a robot settles only once it has heard afresh that its neighbor is walking" {
  var bench = bench_on_a_spot()
  expect bench.hear(west, :settled, 4) == listen and bench.robot.phase == :walking
  expect bench.hear(east, :walking, 9) == listen and bench.robot.phase == :parking
  expect bench.idle() == listen and bench.robot.phase == :parking
  expect bench.hear(east, :walking, 9) == listen and bench.robot.phase == :settled
  expect bench.robot.hops == 5
}

test "a robot gives way to a neighbor that's parking, and then won't close the passage" {
  var bench = bench_on_a_spot()
  bench.hear(west, :settled, 4)
  bench.hear(east, :walking, 9)
  expect bench.hear(east, :parking, 9) == listen and bench.robot.phase == :walking
  expect bench.hear(east, :settled, 4) == step(southwest) and bench.robot.phase == :walking
}

// A walker on a spot that has this guide, with a robot to its west.
fn bench_with_plan(earlier: Sides, holes: Sides) -> Bench {
  var bench = bench_on_a_spot()
  bench.touching = only(west)
  bench.program.plan = List.filled(bench.program.grid.size, Guide { earlier, holes })
  bench
}

test "with a plan, a robot settles only once it has heard that the earlier spots are filled" {
  var bench = bench_with_plan(only(west) | only(southwest), 0)
  bench.touching |= only(southwest)
  expect bench.hear(west, :settled, 4) == listen and bench.robot.phase == :walking
  expect bench.hear(southwest, :walking, 9) == listen and bench.robot.phase == :walking
  expect bench.hear(southwest, :settled, 5) == listen and bench.robot.phase == :settled
  expect bench.robot.hops == 5
}

test "a walker follows a hole's edge to an earlier spot, whichever way round that is" {
  (hole, way) = each((northwest, northeast), (southwest, southeast))
  var bench = bench_with_plan(only(west) | only(way), only(hole))
  expect bench.hear(west, :settled, 4) == step(way)
  bench.robot.stepped(way, bench.program.grid)
  expect bench.robot.handhold == west
}

test "a walker keeps to the clump until it meets a settled robot" {
  var bench = bench_with_plan(only(southeast), only(east))
  expect bench.hear(west, :waiting, 4) == step(southwest)
}
