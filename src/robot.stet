// The program that every robot runs. It's given the robot's memory, what the robot senses and the
// read-only `Program`, and has no way to see the table or another robot.
import ./grid { Cell, Grid }
import ./hex { Side, Sides }

pub type Percent = Int where 0 <= it <= 100

// What's loaded into all the robots before a run.
pub data Program {
  grid: Grid,
  shape: List<Bool>,  // for each cell, whether it's one of the shape's spots
  chatter: Percent,   // how often a robot sends a message
}

pub type Phase =
  | asleep   // It hasn't heard anything yet, so it doesn't know where it is.
  | waiting  // It's in the clump.
  | settled  // It's a part of the shape, for good.

pub data Message { phase: Phase, place: Cell, hops: u16 }
pub data Heard { side: Side, message: Message }
pub data Senses { touching: Sides, heard: Heard? }
pub type Action = listen | send(Message)

// All of a robot's memory.
pub type Robot {
  pub readonly phase: Phase = :asleep,
  pub readonly place: Cell = 0,  // where it believes that it is
  pub readonly hops: u16 = 0,    // how far it is from the seed, through other robots
  dice: u32,
}

// `dice` starts the robot's random numbers, and is all that tells one robot from another.
pub fn Robot.new(dice: u32) -> Robot { Robot { dice } }

// The seed is the one robot that's told where it is.
pub fn Robot.seed(place: Cell, dice: u32) -> Robot { Robot { phase: :settled, place, dice } }

// Decides what to do in one round.
pub fn Robot.act(edit self, senses: Senses, program: Program) -> Action uses nothing {
  if @phase != :settled and senses.heard is some(heard) { @count_hops(heard, program.grid) }

  // Robots that all sent at once would never hear each other, so each picks its rounds at random.
  if @phase != :asleep and @chance(program.chatter) {
    return :send(Message { phase: @phase, place: @place, hops: @hops })
  }

  :listen
}

// A robot is one hop further from the seed than its nearest neighbor is. The first message that it
// hears also tells it where it is.
fn Robot.count_hops(edit self, heard: Heard, grid: Grid) {
  if @phase == :asleep or heard.message.hops + 1 < @hops {
    @phase = :waiting
    @place = Cell(Int(heard.message.place) - grid.offsets[heard.side])
    @hops = heard.message.hops + 1
  }
}

// Rolls the dice, which are a linear congruential generator. Only its top bits are used.
fn Robot.chance(edit self, percent: Percent) -> Bool {
  @dice = @dice *% 747_796_405 +% 2_891_336_453
  Int(@dice) * 100 < percent << 32
}
