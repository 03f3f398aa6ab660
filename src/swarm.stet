// The table's physics. It runs the robots in lockstep, and decides what each one senses.
//
// Most robots have nothing to do in a round but roll their dice, which the radio sees to. So only
// its listeners are run: the walkers, and those in the clump that could learn something or leave.
// What they do is only applied once they've all acted, so no robot learns of anything in the round
// in which it happens.
import random
import ./dice { Percent }
import ./grid { Cell }
import ./hex { Side, Sides }
import ./layout { Layout }
import ./radio { Radio, Seat }
import ./robot { Heard, Program, Robot, Senses }

type RobotId = u16

const nobody: RobotId = 0xffff  // A table's margin keeps real ids well below this.

data Update { id: RobotId, robot: Robot }
data Step { from: Cell, side: Side }

pub type Swarm {
  pub readonly program: Program,
  pub readonly robots: List<Robot>,  // Their dice are out of date, so see `memory`.
  pub readonly cells: List<Cell>,    // where each robot really is
  pub readonly round: Int = 0,       // how many rounds have been run
  pub readonly settled_count: Int = 1,
  pub readonly last_settling: Int = 0,  // the last round in which a robot settled
  robot_at: List<RobotId>,
  radio: Radio,

  // What the robots have done in this round, and the steps that they're trying.
  updates: List<Update> = [],
  steps: List<Step> = [],
}
  claim @robots.size == @cells.size

  // Two robots never share a cell.
  tested claim are_apart(@cells)

  // A robot that's awake knows where it really is, so none settles outside the shape.
  tested claim every i in 0..@cells.size { is_well_placed(@robots[i], @cells[i], @program.shape) }

spec fn are_apart(cells: [Cell]) -> Bool {
  every i in 0..cells.size {
    every j in 0..cells.size { i == j or cells[i] != cells[j] }
  }
}

fn is_well_placed(robot: Robot, cell: Cell, shape: [Bool]) -> Bool {
  (robot.phase == :asleep or robot.place == cell)
    and (robot.phase != :settled or (cell < shape.size and shape[cell]))
}

pub fn Swarm.new(layout: Layout, chatter: Percent, random_seed: Int) -> Swarm {
  require layout.shape[layout.seed]
  claim result.program.shape == layout.shape

  var rng = random.new(random_seed)
  var robots: List<Robot> = [Robot.seed(layout.seed, u32.wrap(rng.next()))]
  for _ in layout.clump { robots.push(Robot.new(u32.wrap(rng.next()))) }

  cells = [layout.seed] + layout.clump
  var robot_at = List.filled(layout.grid.size, nobody)
  for id, cell in cells {
    if robot_at[cell] != nobody { panic("a layout gives each robot its own cell") }
    robot_at[cell] = RobotId(id)
  }

  var swarm = Swarm {
    program: Program { grid: layout.grid, shape: layout.shape, chatter },
    robots,
    cells,
    robot_at,
    radio: Radio.new(layout.grid, cells, chatter),
  }

  swarm.radio.wake_seed(layout.seed, swarm.robots[0].dice)
  swarm.review_neighbors(layout.seed)
  swarm
}

// Returns all that a robot has in its memory.
pub fn Swarm.memory(self, id: Int) -> Robot {
  var robot = @robots[id]
  if robot.phase != :asleep { robot.dice = @radio.dice(@cells[id]) }
  robot
}

pub fn Swarm.run_round(edit self) {
  claim @program == old @program

  // A robot that has settled stays settled, in the same cell.
  claim @robots.size == (old @robots).size
  tested claim every i in 0..@robots.size {
    if (old @robots)[i].phase == :settled {
      @robots[i].phase == :settled and @cells[i] == (old @cells)[i]
    }
  }

  @round += 1
  @radio.begin_round()
  for seat in 1..@radio.listeners_end { @run_robot(Seat(seat)) }
  while @updates.pop() is some(update) { @apply(update) }
  @make_steps()
  @radio.end_round()
}

fn Swarm.run_robot(edit self, seat: Seat) {
  cell = @radio.cell(seat)
  (touching, heard_side) = @radio.sense(seat)
  heard = heard_side.map(side => @message_from(cell, side))

  // The radio has already rolled its dice for this round.
  id = @robot_at[cell]
  var robot = @memory(id)
  if robot.phase != :asleep { robot.dice = dice.unroll(robot.dice) }

  action = robot.act(Senses { touching, heard }, @program)
  if robot.phase != :asleep { @radio.set_dice(seat, robot.dice) }
  if action.step is some(side) and not action.sends { @steps.push(Step { from: cell, side }) }

  robot.dice = @robots[id].dice
  if robot != @robots[id] { @updates.push(Update { id, robot }) }
}

// Returns what the robot on this side of a cell says when it sends.
fn Swarm.message_from(self, cell: Cell, side: Side) -> Heard {
  Heard { side, message: @robots[@robot_at[@program.grid.neighbor(cell, side)]].message() }
}

fn Swarm.apply(edit self, update: Update) {
  require is_well_placed(update.robot, @cells[update.id], @program.shape)

  before = replace(edit @robots[update.id], update.robot)
  cell = @cells[update.id]
  if update.robot.phase == :settled {
    @settled_count += 1
    @last_settling = @round
  }

  @review(cell)
  if update.robot.message() != before.message() { @review_neighbors(cell) }
}

fn Swarm.review_neighbors(edit self, cell: Cell) {
  for side in hex.sides {
    neighbor = @program.grid.neighbor(cell, side)
    if @robot_at[neighbor] != nobody { @review(neighbor) }
  }
}

// Decides whether a robot has to be run, from now until it or a neighbor changes.
fn Swarm.review(edit self, cell: Cell) {
  robot = @robots[@robot_at[cell]]
  if robot.phase.is_moving() or (robot.phase != :settled and @could_change(robot, cell)) {
    @radio.start_listening(cell)
  } else {
    @radio.stop_listening(cell)
  }
}

// Returns whether a robot in the clump could learn from a neighbor, or leave once no walker
// touches it.
fn Swarm.could_change(self, robot: Robot, cell: Cell) -> Bool {
  var standing: Sides = 0
  for side in hex.sides {
    if @robot_at[@program.grid.neighbor(cell, side)] == nobody { continue }

    heard = @message_from(cell, side)
    if robot.would_learn(heard) { return true }
    if not heard.message.phase.is_moving() { standing |= hex.only(side) }
  }

  robot.would_leave(standing)
}

// A robot only steps toward a cell that was empty when the round began, so it always feels a gap
// between one neighbor and the next. If several step toward one cell, the first robot gets it.
fn Swarm.make_steps(edit self) {
  for step in @steps {
    to = @program.grid.neighbor(step.from, step.side)
    @robot_at[to] = min(@robot_at[to], @robot_at[step.from])
  }

  while @steps.pop() is some(step) {
    id = @robot_at[step.from]
    to = @program.grid.neighbor(step.from, step.side)
    if @robot_at[to] == id {
      @robot_at[step.from] = nobody
      @cells[id] = to
      @robots[id].stepped(step.side, @program.grid)
      @radio.move(step.from, to)
    }
  }
}
