// The table's physics. It runs the robots in lockstep, and decides what each one senses.
//
// Most robots have nothing to do in a round but roll their dice, which the radio sees to. It also
// takes each walker through its routine. So a robot's whole program is only run when it could do
// something more. What it does is applied once they've all acted, so no robot learns of anything in
// the round in which it happens.
import random
import ./dice { Percent }
import ./grid { Cell }
import ./hex { Side, Sides }
import ./layout { Layout }
import ./palette { Color }
import ./radio { Radio, Seat }
import ./robot { Heard, Message, Program, Robot, Senses, Track }
import ./routine { Cues, Lane }

type RobotId = u16

const nobody: RobotId = 0xffff  // A table's margin keeps real ids well below this.

// `is_news` is true if the robot has something else to say now.
data Update { id: RobotId, robot: Robot, is_news: Bool }

data Step { id: RobotId, from: Cell, to: Cell, side: Side }

pub type Swarm {
  pub readonly program: Program,

  // The radio has their dice, and what the walkers have heard, so see `memory` for those.
  pub readonly robots: List<Robot>,
  pub readonly cells: List<Cell>,  // where each robot really is
  pub readonly round: Int = 0,     // how many rounds have been run
  pub readonly settled_count: Int = 1,
  pub readonly last_settling: Int = 0,  // the last round in which a robot settled
  pub readonly colors: List<u8>,        // how each cell looks from above
  robot_at: List<RobotId>,
  radio: Radio,

  // For each cell, the cues for a walker in it, and the sides that a robot in the clump there could
  // learn from.
  cues: List<Cues>,
  lessons: List<Sides>,

  // What the robots have done in this round, and the steps that they're trying.
  updates: List<Update> = [],
  steps: List<Step> = [],
}
  claim @robots.size == @cells.size

  // Two robots never share a cell.
  tested claim are_apart(@cells)

  // A robot that's awake knows where it really is, so none settles outside the shape.
  tested claim every i in 0..@cells.size { is_well_placed(@robots[i], @cells[i], @program.shape) }

spec fn are_apart(cells: [Cell]) -> Bool {
  every i in 0..cells.size {
    every j in 0..cells.size { i == j or cells[i] != cells[j] }
  }
}

fn is_well_placed(robot: Robot, cell: Cell, shape: [Bool]) -> Bool {
  (robot.phase == :asleep or robot.place == cell)
    and (robot.phase != :settled or (cell < shape.size and shape[cell]))
}

pub fn Swarm.new(layout: Layout, chatter: Percent, random_seed: Int) -> Swarm {
  require layout.shape[layout.seed]
  claim result.program.shape == layout.shape

  var rng = random.new(random_seed)
  var robots: List<Robot> = [Robot.seed(layout.seed, u32.wrap(rng.next()))]
  for _ in layout.clump { robots.push(Robot.new(u32.wrap(rng.next()))) }

  cells = [layout.seed] + layout.clump
  var robot_at = List.filled(layout.grid.size, nobody)
  var colors = layout.shape.map(palette.floor_pixel)
  for id, cell in cells {
    if robot_at[cell] != nobody { panic("a layout gives each robot its own cell") }
    robot_at[cell] = RobotId(id)
    colors[cell] = palette.robot_pixel(robots[id])
  }

  var swarm = Swarm {
    program: Program { grid: layout.grid, shape: layout.shape, chatter },
    robots,
    cells,
    colors,
    robot_at,
    radio: Radio.new(layout.grid, cells, chatter),
    cues: layout.shape.map(is_spot => {
      Cues { ground: if is_spot { routine.possible_spot } else { routine.bare } }
    }),
    lessons: List.filled(layout.grid.size, Sides(0)),
  }

  swarm.radio.wake_seed(layout.seed, swarm.robots[0].dice)
  swarm.announce(layout.seed, swarm.robots[0].message())
  swarm
}

// Returns all that a robot has in its memory.
pub fn Swarm.memory(self, id: Int) -> Robot {
  var robot = @robots[id]
  cell = @cells[id]
  if robot.phase != :asleep { robot.dice = @radio.dice(cell) }
  if robot.phase.is_moving() {
    robot.resume(@radio.track(cell))

    // Settled neighbors only matter on a spot.
    for side in hex.sides {
      if @program.shape[cell] and hex.has(robot.walls, side) {
        robot.remind(@message_from(cell, side))
      }
    }
  }

  robot
}

// Runs this many rounds, but stops after any in which a robot settles.
pub simd fn Swarm.run_rounds(edit self, count: Int) {
  claim @program == old @program

  // A robot that has settled stays settled, in the same cell.
  claim @robots.size == (old @robots).size
  tested claim every i in 0..@robots.size {
    if (old @robots)[i].phase == :settled {
      @robots[i].phase == :settled and @cells[i] == (old @cells)[i]
    }
  }

  for _ in 0..count {
    @round += 1
    if @radio.begin_round() { @run_unusual_robots() }
    @make_steps()
    @radio.end_round()
    if @last_settling == @round { return }
  }
}

fn Swarm.run_unusual_robots(edit self) {
  var block: Size = 0
  while @radio.next_unusual(edit block) is some(seat) { @run_robot(seat) }
  for update in @updates {
    if not is_well_placed(update.robot, @cells[update.id], @program.shape) {
      panic("a robot knows where it is")
    }

    @robots[update.id] = update.robot
  }

  while @updates.pop() is some(update) { @follow_up(update) }
}

// Runs a robot's whole program. What it changes is kept in `updates`, where no other can hear it
// yet.
fn Swarm.run_robot(edit self, seat: Seat) {
  cell = @radio.cell(seat)
  (touching, heard_side) = @radio.senses(seat)
  heard = heard_side.map(side => @message_from(cell, side))

  // The radio has already rolled its dice for this round.
  id = @robot_at[cell]
  var robot = @memory(id)
  if robot.phase != :asleep { robot.dice = dice.unroll(robot.dice) }

  action = robot.act(Senses { touching, heard }, @program)
  if robot.phase != :asleep { @radio.set_dice(seat, robot.dice) }
  if action.step is not none and not action.sends { @radio.set_stepping(seat) }

  if robot.phase.is_moving() {
    // Until a neighbor settles or leaves, the next walker here would decide the same.
    if @cues[cell].ground == routine.possible_spot
        and robot.walls == @cues[cell].standing
        and robot.finds_spot_poor(@program) {
      @cues[cell].ground = routine.poor_spot
    }

    @radio.set_lane(cell, Lane { track: robot.track(), cues: @cues[cell] })
  }

  is_news = robot.message() != @robots[id].message()
  if is_news or not robot.phase.is_moving() { @updates.push(Update { id, robot, is_news }) }
}

// Returns what the robot on this side of a cell says when it sends.
fn Swarm.message_from(self, cell: Cell, side: Side) -> Heard {
  Heard { side, message: @robots[@robot_at[@program.grid.neighbor(cell, side)]].message() }
}

// Decides whether a robot whose memory has changed goes on listening, and tells its neighbors.
fn Swarm.follow_up(edit self, update: Update) {
  robot = update.robot
  cell = @cells[update.id]
  if robot.phase == :settled {
    @settled_count += 1
    @last_settling = @round
    @radio.stop_listening(cell)
  } else if not robot.phase.is_moving() {
    var lessons: Sides = 0
    for side in hex.sides {
      if hex.has(@cues[cell].standing, side) and robot.would_learn(@message_from(cell, side)) {
        lessons |= hex.only(side)
      }
    }

    @review(cell, robot, lessons)
  }

  if update.is_news {
    @colors[cell] = palette.robot_pixel(robot)
    @announce(cell, robot.message())
  }
}

// Brings the cells around a robot up to date with what it says now.
fn Swarm.announce(edit self, cell: Cell, message: Message) {
  for away in hex.sides {
    neighbor = @program.grid.neighbor(cell, away)
    side = hex.opposite(away)
    edit cues = @cues[neighbor]
    standing = with_side(cues.standing, side, message.phase.is_standing())
    if standing != cues.standing and cues.ground == routine.poor_spot {
      cues.ground = routine.possible_spot
    }

    cues.standing = standing
    cues.alerts = with_side(cues.alerts, side, message.phase == :parking)
    if @robot_at[neighbor] == nobody { continue }

    robot = @robots[@robot_at[neighbor]]
    if robot.phase.is_moving() {
      @radio.set_cues(neighbor, @cues[neighbor])
    } else if robot.phase != :settled {
      is_lesson = robot.would_learn(Heard { side, message })
      @review(neighbor, robot, with_side(@lessons[neighbor], side, is_lesson))
    }
  }
}

fn with_side(set: u8, side: Side, is_in: Bool) -> u8 {
  (set & ~hex.only(side)) | (u8(Int(is_in)) << side)
}

// A robot in the clump listens while it could learn from a neighbor, or leave once no walker
// touches it.
fn Swarm.review(edit self, cell: Cell, robot: Robot, lessons: Sides) {
  @lessons[cell] = lessons
  could_leave = robot.would_leave(@cues[cell].standing)
  if lessons == 0 and not could_leave { return @radio.stop_listening(cell) }

  @radio.start_listening(cell)
  awaited = if could_leave { robot.walls } else { routine.never_touched }
  @radio.set_lane(cell, Lane { cues: Cues { alerts: lessons }, awaited })
}

// A robot only steps toward a cell that was empty when the round began, so it always feels a gap
// between one neighbor and the next. If several step toward one cell, the first robot gets it.
inline fn Swarm.make_steps(edit self) {
  @radio.each_step((from, side) => {
    (id, to) = (@robot_at[from], @program.grid.neighbor(from, side))
    @robot_at[to] = min(@robot_at[to], id)
    @steps.push(Step { id, from, to, side })
  })

  while @steps.pop() is some(step) {
    Step { id, from, to, side } = step
    if @robot_at[to] == id {
      @robot_at[from] = nobody
      @cells[id] = to
      @colors[from] = palette.floor_pixel(@program.shape[from])
      @colors[to] = Color.walker.pixel()
      @robots[id].stepped(side, @program.grid)
      track = Track { walls: 0, walkers: 0, ahead: hex.only(hex.clockwise(side)) }
      @radio.move(from, to, track, @cues[to])
    }
  }
}
