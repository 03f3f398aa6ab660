// The table's physics. It runs the robots in lockstep, and decides what each one senses.
//
// In a round, the robots all read one layer of flat arrays and write the other, and then the two
// are swapped. So no robot learns of anything in the round in which it happens.
import random
import ./grid { Cell, Grid }
import ./hex { Side, Sides }
import ./layout { Layout }
import ./robot { Heard, Message, Percent, Program, Robot, Senses }

// A cell's flags are a byte apart, so that six cells' flags can be shifted into two sets of sides.
const empty: u16 = 0
const occupied: u16 = 1
const sending: u16 = 1 << 8

const southeast: Side = 1
const no_senses = Senses { touching: 0, heard: none }

// Both lists are indexed by cell. A message was only sent if its cell's flags have `sending`.
type Layer { flags: List<u16>, messages: List<Message> }

data Step { robot: Size, side: Side }

pub type Swarm {
  pub readonly program: Program,
  pub readonly robots: List<Robot>,
  pub readonly cells: List<Cell>,  // where each robot really is
  pub readonly round: Int = 0,     // how many rounds have been run
  pub readonly settled_count: Int = 1,
  pub readonly last_settling: Int = 0,  // the last round in which a robot settled
  now: Layer,
  next: Layer,
  readings: List<u16>,     // for each cell, what its sensors make of `now`
  steps: List<Step> = [],  // the steps that robots are trying in this round
}
  claim @robots.size == @cells.size and @steps.is_empty()

  // Two robots never share a cell.
  claim are_apart(@cells) and are_marked(@cells, @now.flags)

  // A robot that's awake knows where it really is, so none settles outside the shape.
  claim every i in 0..@cells.size { is_well_placed(@robots[i], @cells[i], @program.shape) }
  claim are_truthful(@now.messages) and are_truthful(@next.messages)

spec fn are_apart(cells: [Cell]) -> Bool {
  every i in 0..cells.size {
    every j in 0..cells.size { i == j or cells[i] != cells[j] }
  }
}

spec fn are_marked(cells: [Cell], flags: [u16]) -> Bool {
  every i in 0..cells.size { cells[i] < flags.size and flags[cells[i]] != empty }
}

spec fn is_well_placed(robot: Robot, cell: Cell, shape: [Bool]) -> Bool {
  (robot.phase == :asleep or robot.place == cell)
    and (robot.phase != :settled or (cell < shape.size and shape[cell]))
}

spec fn are_truthful(messages: [Message]) -> Bool {
  every cell in 0..messages.size {
    messages[cell].phase == :asleep or messages[cell].place == cell
  }
}

pub fn Swarm.new(layout: Layout, chatter: Percent, random_seed: Int) -> Swarm {
  require layout.shape[layout.seed]
  claim result.program.shape == layout.shape

  var rng = random.new(random_seed)
  var robots: List<Robot> = [Robot.seed(layout.seed, u32.wrap(rng.next()))]
  for _ in layout.clump {
    invariant every i in 1..robots.size { robots[i].phase == :asleep }

    robots.push(Robot.new(u32.wrap(rng.next())))
  }

  cells = [layout.seed] + layout.clump
  var now = Layer.new(layout.grid.size)
  for done, cell in cells {
    invariant are_apart(cells[..done]) and are_marked(cells[..done], now.flags)

    if now.flags[cell] != empty { panic("a layout gives each robot its own cell") }
    now.flags[cell] = occupied
  }

  Swarm {
    program: Program { grid: layout.grid, shape: layout.shape, chatter },
    robots,
    cells,
    now,
    next: Layer.new(layout.grid.size),
    readings: List.filled(layout.grid.size, u16(0)),
  }
}

pub fn Swarm.run_round(edit self) {
  claim @program == old @program

  // A robot that has settled stays settled, in the same cell.
  claim @robots.size == (old @robots).size
  claim every i in 0..@robots.size {
    if (old @robots)[i].phase == :settled {
      @robots[i].phase == :settled and @cells[i] == (old @cells)[i]
    }
  }

  take_readings(@now.flags, @program.grid.offsets[southeast], edit @readings)
  @next.flags.fill(empty)
  var settled_count = 0
  for i, cell in @cells {
    invariant are_marked(@cells[..i], @next.flags) and are_truthful(@next.messages)
    invariant every step in @steps { step.robot < i and @robots[step.robot].phase == :walking }

    edit robot = @robots[i]
    senses = if robot.is_sensing() {
      sense(cell, @readings[cell], @now.messages, @program.grid)
    } else {
      no_senses
    }

    action = robot.act(senses, @program)

    // Whether it sends is random, so it's quicker to always store the message than to branch.
    @next.flags[cell] = occupied + sending * u16(Int(action.sends))
    @next.messages[cell] = robot.message()
    if action.step is some(side) and not action.sends { @steps.push(Step { robot: i, side }) }
    settled_count += Int(robot.phase == :settled)
  }

  // A step needs a cell that was empty when the round began, and that nobody has just taken. So a
  // robot always feels a gap between one neighbor and the next.
  for step in @steps {
    // Every robot's cell is marked, so an unmarked one is free.
    invariant are_apart(@cells) and are_marked(@cells, @next.flags)

    from = @cells[step.robot]
    to = @program.grid.neighbor(from, step.side)
    if @now.flags[to] == empty and @next.flags[to] == empty {
      @next.flags[from] = empty
      @next.flags[to] = occupied
      @cells[step.robot] = to
      @robots[step.robot].stepped(step.side, @program.grid)
    }
  }

  @steps.clear()
  swap(edit @now, edit @next)
  @round += 1
  if settled_count > @settled_count { @last_settling = @round }
  @settled_count = settled_count
}

fn Layer.new(size: Size) -> Layer {
  Layer {
    flags: List.filled(size, empty),
    messages: List.filled_by(size, cell => Message { phase: :asleep, place: Cell(cell), hops: 0 }),
  }
}

// Works out what the sensors in every cell would read, many cells at a time. A reading's low byte
// is the sides that are touched, and its high byte is the side that's heard. A robot hears a
// message only if exactly one of its neighbors sent one, and it didn't itself.
simd fn take_readings(flags: [u16], row: Int, edit readings: [u16]) {
  require flags.size == readings.size, 1 <= row, 2 * row <= flags.size

  for cell in row..flags.size - row {
    // These are the grid's offsets, written out so that the loop can be vectorized.
    around = flags[cell + 1]
      | (flags[cell + row] <<% 1)
      | (flags[cell + row - 1] <<% 2)
      | (flags[cell - 1] <<% 3)
      | (flags[cell - row] <<% 4)
      | (flags[cell - row + 1] <<% 5)
    senders = around >> 8
    all_but_one = senders & (senders -% 1)
    is_lost = (all_but_one | (flags[cell] & sending)) != 0
    readings[cell] = if is_lost { around & 0xff } else { around }
  }
}

inline fn sense(cell: Cell, reading: u16, messages: [Message], grid: Grid) -> Senses {
  touching = Sides(reading & 0xff)
  if reading >> 8 == 0 { return Senses { touching, heard: none } }

  side = Side((reading >> 8).trailing_zeros())
  Senses { touching, heard: Heard { side, message: messages[grid.neighbor(cell, side)] } }
}
