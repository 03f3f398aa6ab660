// The table's physics. It runs the robots in lockstep, and decides what each one senses.
//
// In a round, the robots all read one layer of flat arrays and write the other, and then the two
// are swapped. So no robot learns of anything in the round in which it happens.
import random
import ./grid { Cell, Grid }
import ./hex { Side, Sides }
import ./layout { Layout }
import ./robot { Heard, Message, Percent, Program, Robot, Senses }

// A cell's flags are a byte apart, so that six cells' flags can be shifted into two sets of sides.
const empty: u16 = 0
const occupied: u16 = 1
const sending: u16 = 1 << 8

// Both lists are indexed by cell. A message is left over from an earlier round, unless its cell's
// flags have `sending`.
type Layer { flags: List<u16>, messages: List<Message> }

data Step { robot: Size, side: Side }

pub type Swarm {
  pub readonly program: Program,
  pub readonly robots: List<Robot>,
  pub readonly cells: List<Cell>,  // where each robot really is
  pub readonly round: Int = 0,     // how many rounds have been run
  pub readonly settled_count: Int = 1,
  pub readonly last_settling: Int = 0,  // the last round in which a robot settled
  now: Layer,
  next: Layer,
  steps: List<Step> = [],  // the steps that robots are trying in this round
}

pub fn Swarm.new(layout: Layout, chatter: Percent, random_seed: Int) -> Swarm {
  var rng = random.new(random_seed)
  var robots: List<Robot> = [Robot.seed(layout.seed, u32.wrap(rng.next()))]
  for _ in layout.clump { robots.push(Robot.new(u32.wrap(rng.next()))) }

  cells = [layout.seed] + layout.clump
  var now = Layer.new(layout.grid.size)
  for cell in cells { now.flags[cell] = occupied }
  Swarm {
    program: Program { grid: layout.grid, shape: layout.shape, chatter },
    robots,
    cells,
    now,
    next: Layer.new(layout.grid.size),
  }
}

pub fn Swarm.run_round(edit self) {
  @next.flags.fill(empty)
  var settled_count = 0
  for i, cell in @cells {
    @next.flags[cell] = occupied
    match @robots[i].act(@now.sense(cell, @program.grid), @program) {
      :listen => {}
      :send(message) => {
        @next.flags[cell] = occupied | sending
        @next.messages[cell] = message
      }
      :step(side) => @steps.push(Step { robot: i, side })
    }

    settled_count += Int(@robots[i].phase == :settled)
  }

  // A step needs a cell that was empty when the round began, and that nobody has just taken. So a
  // robot always feels a gap between one neighbor and the next.
  for step in @steps {
    from = @cells[step.robot]
    to = @program.grid.neighbor(from, step.side)
    if @now.flags[to] == empty and @next.flags[to] == empty {
      @next.flags[from] = empty
      @next.flags[to] = occupied
      @cells[step.robot] = to
      @robots[step.robot].stepped(step.side, @program.grid)
    }
  }

  @steps.clear()
  swap(edit @now, edit @next)
  @round += 1
  if settled_count > @settled_count { @last_settling = @round }
  @settled_count = settled_count
}

fn Layer.new(size: Size) -> Layer {
  Layer {
    flags: List.filled(size, empty),
    messages: List.filled_by(size, cell => Message { phase: :asleep, place: Cell(cell), hops: 0 }),
  }
}

// A robot hears a message only if exactly one of its neighbors sent one, and it didn't itself.
inline fn Layer.sense(self, cell: Cell, grid: Grid) -> Senses {
  var around = u16(0)
  for side in 0..6 { around |= @flags[Int(cell) + grid.offsets[side]] << side }

  touching = Sides(around & 63)
  senders = around >> 8
  if not senders.is_power_of_two() or (@flags[cell] & sending) != 0 {
    return Senses { touching, heard: none }
  }

  side = Side(senders.trailing_zeros())
  Senses { touching, heard: Heard { side, message: @messages[Int(cell) + grid.offsets[side]] } }
}
