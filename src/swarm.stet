// The table's physics. It runs the robots in lockstep, and decides what each one senses.
//
// Most robots have nothing to do in a round but roll their dice, which the radio sees to. It also
// takes each walker through its routine. So a robot's whole program is only run when it could do
// something more. What it does is applied once they've all acted, so no robot learns of anything in
// the round in which it happens.
part proofs/swarm

import random
import ./dice { Percent }
import ./grid { Cell, are_apart }
import ./hex { Side, Sides }
import ./layout { Layout }
import ./palette { Color }
import ./radio { Radio, Step }
import ./robot { Heard, Message, Program, Robot, Senses, Track }
import ./routine { Cues, Lane }

type RobotId = u16

const nobody: RobotId = 0xffff  // A table's margin keeps real ids well below this.

// `is_news` is true if the robot has something else to say now.
data Update { id: RobotId, robot: Robot, is_news: Bool }

pub type Swarm {
  pub readonly program: Program,

  // The radio has their dice, and what the walkers have heard, so see `memory` for those.
  pub readonly robots: List<Robot>,
  pub readonly cells: List<Cell>,  // where each robot really is
  pub readonly round: Int = 0,     // how many rounds have been run
  pub readonly settled_count: Int = 1,
  pub readonly last_settling: Int = 0,  // the last round in which a robot settled
  pub readonly colors: List<u8>,        // how each cell looks from above
  radio: Radio,

  // Who is in each cell. Partway through `make_steps`, this also holds reservations.
  robot_at: List<RobotId>,

  // For each cell, the cues for a walker in it, and the sides that a robot in the clump there could
  // learn from.
  cues: List<Cues>,
  lessons: List<Sides>,

  // What the robots have done in this round, and the steps that they're trying.
  updates: List<Update> = [],
  steps: List<Step> = [],
}
  claim @robots.size == @cells.size <= nobody and @radio.row == @program.grid.offsets[1]

  // Two robots never share a cell.
  claim are_apart(@cells)

  // A robot that's awake knows where it really is, so none settles outside the shape.
  claim every i in 0..@cells.size { is_well_placed(@robots[i], @cells[i], @program.shape) }

  // The count that ends a run, and that's reported, is the real one.
  claim @settled_count == @robots.count(robot => robot.phase == :settled)

  claim 0 <= @last_settling <= @round

  // The table and the radio have robots in just the cells where they really are.
  claim are_marked(@cells, @robot_at)
  claim every cell, id in @robot_at { id == nobody or (id < @cells.size and @cells[id] == cell) }
  claim every cell: Cell {
    @radio.has_robot(cell) == ((@robot_at.get(cell) else nobody) != nobody)
  }

  // The radio's links lead to each listener's real neighbors.
  claim @radio.is_wired()

  // Only listeners are run or moved, and a robot that has settled isn't one.
  claim every i in 0..@cells.size {
    if @robots[i].phase == :settled { not @radio.is_listening(@cells[i]) }
  }

  // A robot that has settled stays settled, in the same cell.
  claim every method {
    @program == old @program and @robots.size == old @robots.size
  }
  claim every method { keeps_settled(old @robots, old @cells, @robots, @cells) }

spec fn are_marked(cells: [Cell], robot_at: [RobotId]) -> Bool {
  every id, cell in cells { cell < robot_at.size and robot_at[cell] == id }
}

spec fn keeps_settled(
  robots: [Robot],
  cells: [Cell],
  later_robots: [Robot],
  later_cells: [Cell],
) -> Bool {
  robots.size == cells.size == later_robots.size == later_cells.size and every i in 0..robots.size {
    if robots[i].phase == :settled {
      later_robots[i].phase == :settled and later_cells[i] == cells[i]
    }
  }
}

spec fn is_well_placed(robot: Robot, cell: Cell, shape: [Bool]) -> Bool {
  (robot.phase == :asleep or robot.place == cell)
    and (robot.phase != :settled or (cell < shape.size and shape[cell]))
}

pub fn Swarm.new(layout: Layout, chatter: Percent, random_seed: Int) -> Swarm {
  require layout.shape[layout.seed], layout.clump.size < nobody
  claim result.program.shape == layout.shape and result.round == 0
  claim result.robots.size == 1 + layout.clump.size

  var rng = random.new(random_seed)
  var robots: List<Robot> = [Robot.seed(layout.seed, u32.wrap(rng.next()))]
  for _ in layout.clump {
    invariant every i in 1..robots.size { robots[i].phase == :asleep }
    invariant robots.count(robot => robot.phase == :settled) == 1

    robots.push(Robot.new(u32.wrap(rng.next())))
  }

  cells = [layout.seed] + layout.clump
  var robot_at = List.filled(layout.grid.size, nobody)
  var colors = layout.shape.map(palette.floor_pixel)
  for id, cell in cells {
    invariant are_marked(cells[..id], robot_at)
    invariant every at, other in robot_at { other == nobody or (other < id and cells[other] == at) }

    robot_at[cell] = RobotId(id)
    colors[cell] = palette.robot_pixel(robots[id])
  }

  var swarm = Swarm {
    program: Program { grid: layout.grid, shape: layout.shape, plan: layout.plan, chatter },
    robots,
    cells,
    colors,
    robot_at,
    radio: Radio.new(layout.grid, cells, chatter),
    cues: layout.shape.map(is_spot => {
      Cues { ground: if is_spot { routine.possible_spot } else { routine.bare } }
    }),
    lessons: List.filled(layout.grid.size, Sides(0)),
  }

  swarm.radio.wake_seed(layout.seed, swarm.robots[0].dice)
  swarm.announce(layout.seed, swarm.robots[0].message())
  swarm
}

// Returns all that a robot has in its memory.
pub fn Swarm.memory(self, id: Int) -> Robot {
  var robot = @robots[id]
  cell = @cells[id]
  if robot.phase != :asleep { robot.dice = @radio.dice(cell) }
  if robot.phase.is_moving() {
    robot.resume(@radio.track(cell))

    // Settled neighbors only matter on a spot.
    for side in hex.sides {
      if @program.shape[cell] and hex.has(robot.walls, side) {
        robot.remind(@message_from(cell, side))
      }
    }
  }

  robot
}

// Runs this many rounds, but stops after any in which a robot settles.
pub simd fn Swarm.run_rounds(edit self, count: Int) {
  claim terminates
  claim min(count, 1) <= @round - old @round <= max(count, 0)
  claim @has_timed_settling(old @settled_count, old @last_settling)
  claim if @round == old @round + 1 {
    every i in 0..@cells.size { (old self).can_reach(i, @cells[i]) }
  }

  for done in 0..count {
    invariant @round == old @round + done
    invariant @settled_count == old @settled_count and @last_settling == old @last_settling

    @play_round()
    if @last_settling == @round { return }
  }
}

// The time of the last settling has moved on just if more robots have settled.
spec fn Swarm.has_timed_settling(self, count_before: Int, time_before: Int) -> Bool {
  @settled_count >= count_before
    and @last_settling == if @settled_count > count_before { @round } else { time_before }
}

inline fn Swarm.play_round(edit self) {
  claim @round == old @round + 1 and @has_timed_settling(old @settled_count, old @last_settling)
  claim every i in 0..@cells.size { (old self).can_reach(i, @cells[i]) }

  @round += 1
  if @radio.begin_round() { @run_unusual_robots() }
  @make_steps()
  @radio.end_round()
}

fn Swarm.run_unusual_robots(edit self) {
  claim @cells == old @cells and @has_timed_settling(old @settled_count, old @last_settling)

  @updates.clear()
  var seat: Size = 0
  while @radio.next_unusual(edit seat) is some(cell) {
    // No robot's message changes until all of them have acted.
    invariant @cells == old @cells and @robots == old @robots
    invariant are_for_different_robots(@updates)
    invariant every update in @updates {
      @can_apply(update) and @radio.seat_of(@cells[update.id]) < seat
    }

    update = @run_robot(cell)
    if @needs_applying(update) { @updates.push(update) }
  }

  for done, update in @updates {
    invariant every i in done..@updates.size { @can_apply(@updates[i]) }

    @robots[update.id] = update.robot
    if update.robot.phase == :settled {
      @settled_count += 1
      @last_settling = @round
      @radio.stop_listening(@cells[update.id])
    }
  }

  while @updates.pop() is some(update) {
    @reconsider_listening(update.id)
    if update.is_news { @show_and_announce(update.id) }
  }
}

// Most of what changes in a walker is already in the radio, from which `memory` rebuilds it. So its
// update can be dropped, unless it has a new message or handhold, which only `robots` holds. For
// any other robot, the radio has only the dice.
fn Swarm.needs_applying(self, update: Update) -> Bool {
  has_new_handhold = update.robot.handhold != @robots[update.id].handhold
  update.is_news or has_new_handhold or not update.robot.phase.is_moving()
}

// Runs a robot's whole program. No other can hear what it changes until the update is applied.
fn Swarm.run_robot(edit self, cell: Cell) -> Update {
  proved require @radio.is_listening(cell)
  claim @cells == old @cells and @robots == old @robots and @updates == old @updates
  claim every other: Cell { @radio.seat_of(other) == (old @radio).seat_of(other) }
  claim @can_apply(result) and @cells[result.id] == cell

  seat = @radio.seat(cell)
  (touching, heard_side) = @radio.senses(seat)
  heard = heard_side.map(side => @message_from(cell, side))

  // The radio has already rolled its dice for this round.
  id = @robot_at[cell]
  var robot = @memory(id)
  if robot.phase != :asleep { robot.dice = dice.unroll(robot.dice) }

  action = robot.act(Senses { touching, heard }, @program)
  if robot.phase != :asleep { @radio.set_dice(seat, robot.dice) }
  if action.step is not none and not action.sends { @radio.set_stepping(seat) }

  if robot.phase.is_moving() {
    // Until a neighbor settles or leaves, the next walker here would decide the same.
    if @cues[cell].ground == routine.possible_spot
        and robot.walls == @cues[cell].standing
        and robot.finds_spot_poor(@program) {
      @cues[cell].ground = routine.poor_spot
    }

    @radio.set_lane(cell, Lane { track: robot.track(), cues: @cues[cell] })
  }

  Update { id, robot, is_news: robot.message() != @robots[id].message() }
}

// Returns what the robot on this side of a cell says when it sends.
fn Swarm.message_from(self, cell: Cell, side: Side) -> Heard {
  // Messages are truthful.
  claim result.message.phase == :asleep
    or result.message.place == cell + @program.grid.offsets[side]

  Heard { side, message: @robots[@robot_at[@program.grid.neighbor(cell, side)]].message() }
}

// If a robot is in the clump, this works out afresh what it could learn from each neighbor, and so
// whether it should listen.
fn Swarm.reconsider_listening(edit self, id: RobotId) {
  robot = @robots[id]
  if robot.phase is not :asleep | :waiting { return }

  cell = @cells[id]
  var lessons: Sides = 0
  for side in hex.sides {
    if hex.has(@cues[cell].standing, side) and robot.would_learn(@message_from(cell, side)) {
      lessons |= hex.only(side)
    }
  }

  @start_or_stop_listening(cell, robot, lessons)
}

// When a robot has something else to say, both its color and its neighbors' cues change.
fn Swarm.show_and_announce(edit self, id: RobotId) {
  (robot, cell) = (@robots[id], @cells[id])
  @colors[cell] = palette.robot_pixel(robot)
  @announce(cell, robot.message())
}

// Brings the cells around a robot up to date with what it says now.
fn Swarm.announce(edit self, cell: Cell, message: Message) {
  for away in hex.sides {
    neighbor = @program.grid.neighbor(cell, away)
    side = hex.opposite(away)
    edit cues = @cues[neighbor]
    standing = with_side(cues.standing, side, message.phase.is_standing())
    if standing != cues.standing and cues.ground == routine.poor_spot {
      cues.ground = routine.possible_spot
    }

    cues.standing = standing
    cues.alerts = with_side(cues.alerts, side, message.phase == :parking)
    if @robot_at[neighbor] == nobody { continue }

    robot = @robots[@robot_at[neighbor]]
    if robot.phase.is_moving() {
      @radio.set_cues(neighbor, @cues[neighbor])
    } else if robot.phase != :settled {
      is_lesson = robot.would_learn(Heard { side, message })
      @start_or_stop_listening(neighbor, robot, with_side(@lessons[neighbor], side, is_lesson))
    }
  }
}

fn with_side(set: u8, side: Side, is_in: Bool) -> u8 {
  (set & ~hex.only(side)) | (u8(Int(is_in)) << side)
}

// A robot in the clump listens while it could learn from a neighbor, or leave once no walker
// touches it.
fn Swarm.start_or_stop_listening(edit self, cell: Cell, robot: Robot, lessons: Sides) {
  proved require @robot_at.get(cell) is some(id) and id != nobody and @robots[id].phase != :settled

  @lessons[cell] = lessons
  could_leave = robot.would_leave(@cues[cell].standing)
  if lessons == 0 and not could_leave { return @radio.stop_listening(cell) }

  @radio.start_listening(cell)
  awaited = if could_leave { robot.walls } else { routine.never_touched }
  @radio.set_lane(cell, Lane { cues: Cues { alerts: lessons }, awaited })
}

// A robot only steps toward a cell that was empty when the round began, so it always feels a gap
// between one neighbor and the next. If several step toward one cell, the first robot gets it.
inline fn Swarm.make_steps(edit self) {
  claim every i in 0..@cells.size { (old self).can_reach(i, @cells[i]) }

  @radio.list_steps(edit @steps)

  // First, each empty cell that's stepped toward is reserved, by writing the winner's id in
  // `robot_at`. An id there is only a reservation if `cells` says that the robot is elsewhere.
  for done, step in @steps {
    invariant are_marked(@cells, @robot_at) and @robot_at.size == old @robot_at.size
    invariant every cell, id in @robot_at {
      id == (old @robot_at)[cell] or (old self).may_reserve(id, cell, @steps[..done])
    }

    to = @program.grid.neighbor(step.from, step.side)
    rival = @robot_at[to]
    is_empty = rival == nobody or @cells[rival] != to
    if is_empty { @robot_at[to] = min(rival, @robot_at[step.from]) }
  }

  // Then each winner moves in, which leaves no reservations.
  while @steps.pop() is some(step) {
    invariant @cells.size == @robots.size == old @cells.size
      and @robot_at.size == old @robot_at.size
    invariant are_marked(@cells, @robot_at) and radio.are_by_different_robots(@steps)
    invariant every other in @steps {
      (old @radio).is_listening(other.from) and @cells[(old @robot_at)[other.from]] == other.from
    }

    invariant every cell, id in @robot_at {
      id == nobody or @cells.get(id) == cell or (old self).may_reserve(id, cell, @steps)
    }

    invariant every cell: Cell {
      @radio.has_robot(cell) == (cell < @robot_at.size and @cells.get(@robot_at[cell]) == cell)
    }

    invariant every i in 0..@cells.size {
      @robots[i].phase == (old @robots)[i].phase
        and is_well_placed(@robots[i], @cells[i], @program.shape)
    }

    invariant every i in 0..@cells.size {
      @radio.is_listening(@cells[i]) == (old @radio).is_listening((old @cells)[i])
    }

    invariant every i in 0..@cells.size { (old self).can_reach(i, @cells[i]) }

    Step { from, side } = step
    (id, to) = (@robot_at[from], @program.grid.neighbor(from, side))
    if @robot_at[to] == id {
      @robot_at[from] = nobody
      @cells[id] = to
      @colors[from] = palette.floor_pixel(@program.shape[from])
      @colors[to] = Color.walker.pixel()
      @robots[id].stepped(side, @program.grid)

      // Only the radio knew which way the walker faced, so `robots` can't supply its new track.
      @radio.move(from, to, Track.after_step(side), @cues[to])
    }
  }
}

// In one round, a robot stays where it is, or steps to a cell beside it that no robot is in.
spec fn Swarm.can_reach(self, id: Int, to: Cell) -> Bool {
  require 0 <= id < @cells.size

  to == @cells[id]
    or (@robots[id].phase != :settled
      and not @cells.has(to)
      and any side in 0..6 { to == @cells[id] + @program.grid.offsets[side] })
}
