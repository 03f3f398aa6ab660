// The program that every robot runs. It's given the robot's memory, what the robot senses and the
// read-only `Program`, and has no way to see the table or another robot.
part proofs/robot

import ./dice { Percent }
import ./grid { Cell, Grid }
import ./hex { Side, Sides, clockwise, counterclockwise, has, only }
import ./plan { Guide }

// How often a walker that's held up by another looks for a different way.
pub const impatience = 25

// What's loaded into all the robots before a run.
pub data Program {
  grid: Grid,
  shape: List<Bool>,   // for each cell, whether it's one of the shape's spots
  plan: List<Guide>?,  // for each cell, if the shape has holes
  chatter: Percent,    // how often a robot sends a message
}

pub fn Program.spot_count(self) -> Int { @shape.count(is_spot => is_spot) }

pub type Phase =
  | asleep   // It hasn't heard anything yet, so it doesn't know where it is.
  | waiting  // It's in the clump.
  | walking  // It's going clockwise around the others.
  | parking  // It has found a place, and is making sure that no neighbor is settling too.
  | settled  // It's a part of the shape, for good.

pub fn Phase.is_standing(self) -> Bool { (self == :waiting) | (self == :settled) }
pub fn Phase.is_moving(self) -> Bool { self is :walking | :parking }

pub data Message { phase: Phase, place: Cell, hops: u16 }
pub data Heard { side: Side, message: Message }
pub data Senses { touching: Sides, heard: Heard? }

// A robot can't do both at once, so one that sends loses its step.
pub data Action { sends: Bool, step: Side? }

// All of a robot's memory.
pub type Robot {
  pub readonly phase: Phase = :asleep,
  pub readonly place: Cell = 0,  // where it believes that it is
  pub readonly hops: u16 = 0,    // how far it is from the seed, through other robots
  pub dice: u32,

  // What it has heard from the robots that touch it. Touch alone can't tell them apart.
  pub readonly walls: Sides = 0,  // These will stay where they are for as long as it touches them.
  settled: Sides = 0,             // the walls that are a part of the shape
  walkers: Sides = 0,
  lowest_hops: u16 = 0,  // the range of the settled neighbors' counts
  highest_hops: u16 = 0,
  pivot: Side = 0,  // A walker rolls around the robot on this side, which is always a wall.

  // One that follows a plan may roll either way, around the settled robot or the hole on this side.
  // Its pivot then only says which way it faces.
  pub readonly handhold: Side? = none,
}

// `dice` starts the robot's random numbers, and is all that tells one robot from another.
pub fn Robot.new(dice: u32) -> Robot { Robot { dice } }

// The seed is the one robot that's told where it is.
pub fn Robot.seed(place: Cell, dice: u32) -> Robot { Robot { phase: :settled, place, dice } }

// Decides what to do in one round.
pub fn Robot.act(edit self, senses: Senses, program: Program) -> Action uses nothing {
  // It settles only where it believes the shape is, and for good. Only a walker steps.
  claim if old @phase == :settled { @phase == :settled }
  claim if old @phase != :settled and @phase == :settled { program.shape.get(@place) == true }
  claim if result.step is not none { @phase == :walking }

  // Its place is the one that it had, or else the one beside a sender that knew its own.
  claim @phase == :asleep
    or (old @phase != :asleep and @place == old @place)
    or (senses.heard is some(heard)
      and heard.message.phase != :asleep
      and Int(@place) + program.grid.offsets[heard.side] == heard.message.place)

  var step: Side? = none
  if @phase is :walking | :parking {
    step = @walk(senses, program)
  } else if @phase != :settled {
    @wait(senses, program.grid)
  }

  // Robots that all sent at once would never hear each other, so each picks its rounds at random.
  Action { sends: @phase != :asleep and @chance(program.chatter), step }
}

// Returns whether a robot in the clump would change its memory if it heard this.
pub fn Robot.would_learn(self, heard: Heard) -> Bool {
  is_new_wall = @will_be_outlasted(heard) & (not has(@walls, heard.side))
  heard.message.phase.is_standing() & (@is_shorter_way(heard) | is_new_wall)
}

// Returns whether a robot in the clump would leave it if it touched just these sides.
pub fn Robot.would_leave(self, touching: Sides) -> Bool {
  @phase == :waiting and @walls == touching and touching != hex.all_sides
}

// What the robot says when it sends.
pub fn Robot.message(self) -> Message { Message { phase: @phase, place: @place, hops: @hops } }

// Tells the robot that its step was made. If another robot got there first, it isn't called.
pub fn Robot.stepped(edit self, side: Side, grid: Grid) {
  claim @phase == old @phase and @place == Int(old @place) + grid.offsets[side]
  claim @settled == 0 and @lowest_hops == 0 and @highest_hops == 0
  claim if side == (old self).ahead() { @track() == Track.after_step(side) }

  @place = grid.neighbor(@place, side)
  @pivot = clockwise(@pivot)
  if @handhold is some(held) {
    @handhold = if held == clockwise(side) { clockwise(held) } else { counterclockwise(held) }
  }

  @forget_neighbors()
}

fn Robot.forget_neighbors(edit self) {
  (@walls, @settled, @walkers, @lowest_hops, @highest_hops) = (0, 0, 0, 0, 0)
}

// The part of a walker's memory that routine.stet works on. Each is a set of sides, and `ahead` has
// just one.
pub data Track { walls: u8, walkers: u8, ahead: u8 }

pub fn Robot.track(self) -> Track {
  Track { walls: @walls, walkers: @walkers, ahead: only(@ahead()) }
}

// What `stepped` makes of the track of a walker that has stepped ahead, to this side.
pub fn Track.after_step(side: Side) -> Track {
  Track { walls: 0, walkers: 0, ahead: only(clockwise(side)) }
}

// Takes a walker's track back. What it knew of its settled neighbors is lost until it's reminded.
pub fn Robot.resume(edit self, track: Track) {
  @forget_neighbors()
  (@walls, @walkers) = (Sides(track.walls), Sides(track.walkers))
  @pivot = clockwise(Side(track.ahead.trailing_zeros()))
}

// Reminds a walker of what a wall told it. That can't have changed in any way that it would note.
pub fn Robot.remind(edit self, heard: Heard) { @note_neighbor(heard) }

// Returns whether this walker would pass its spot, as would any other that had heard from just the
// same walls. Walls that are all in a row leave only one way to face.
pub fn Robot.finds_spot_poor(self, program: Program) -> Bool {
  program.plan is none
    and hex.is_one_arc(@walls)
    and @walls != hex.all_sides
    and not has(@walls, @ahead())
    and not @is_good_spot(program)
}

// A robot leaves the clump when it has room, and all that it touches are walls. Each robot's way
// to the seed leads through walls, and a walker isn't one, so this never cuts the clump in two or
// takes a walker's pivot away.
fn Robot.wait(edit self, senses: Senses, grid: Grid) {
  if senses.heard is some(heard) and heard.message.phase.is_standing() {
    @count_hops(heard, grid)
    if @will_be_outlasted(heard) { @walls |= only(heard.side) }
  }

  if @would_leave(senses.touching) {
    @phase = :walking
    @pivot = Side(@walls.trailing_zeros())
  }
}

// A robot is one hop further from the seed than its nearest neighbor is. The first message that it
// hears also tells it where it is.
fn Robot.count_hops(edit self, heard: Heard, grid: Grid) {
  if @is_shorter_way(heard) {
    @phase = :waiting
    @place = Cell(Int(heard.message.place) - grid.offsets[heard.side])
    @hops = heard.message.hops + 1
    @walls = 0  // Some of them may now be due to leave before this robot.
  }
}

fn Robot.is_shorter_way(self, heard: Heard) -> Bool {
  (@phase == :asleep) | (Int(heard.message.hops) + 1 < @hops)
}

// Of two neighbors in the clump, the one that's further from the seed leaves first. In a tie it's
// the one to the north or west, so that the two always agree.
fn Robot.will_be_outlasted(self, heard: Heard) -> Bool {
  sender = heard.message
  (sender.phase == :settled) | (sender.hops < @hops) | ((sender.hops == @hops) & (heard.side < 3))
}

// Returns the step to take, if there's one. routine.stet has a faster copy of most of this.
fn Robot.walk(edit self, senses: Senses, program: Program) -> Side? {
  @take_in(senses)
  if program.shape[@place] {
    // It can't judge a spot until it has heard from every robot that touches it.
    if (@walls | @walkers) != senses.touching { return none }
    if program.plan is some(guides) {
      if @plan_handhold() is some(held) { return @follow(guides[@place], held) }
    } else if @is_good_spot(program) {
      @park()
      return none
    }
  }

  @phase = :walking
  if not has(senses.touching, @ahead()) { return @ahead() }
  if has(@walkers, @ahead()) and @chance(impatience) { @cross_over() }
  none
}

fn Robot.take_in(edit self, senses: Senses) {
  claim self == after_taking_in(old self, senses)

  @walkers &= senses.touching
  if senses.heard is some(heard) { @note_neighbor(heard) }
  @turn_from_walls()
}

// A wall that's straight ahead becomes the pivot, unless the robot has been walled in.
fn Robot.turn_from_walls(edit self) {
  spec open = old @walls ^ hex.all_sides
  claim self == Robot { ..old self, pivot: clockwise(hex.first_in(open, (old self).ahead())) }

  while @walls != hex.all_sides and has(@walls, @ahead()) {
    decreases hex.turns_to(open, @ahead())

    proof hex.turning_gets_nearer(open, @ahead())
    @pivot = @ahead()
  }
}

// The next cell around the pivot, which a walker keeps on its right.
fn Robot.ahead(self) -> Side { counterclockwise(@pivot) }

fn Robot.note_neighbor(edit self, heard: Heard) {
  side = only(heard.side)
  @walkers &= ~side
  match heard.message.phase {
    :asleep => {}
    :waiting => @walls |= side
    :walking => @walkers |= side
    :parking => @phase = :walking  // It gives way, and has to hear from that side again.
    :settled => {
      hops = heard.message.hops
      @lowest_hops = if @settled == 0 { hops } else { min(@lowest_hops, hops) }
      @highest_hops = if @settled == 0 { hops } else { max(@highest_hops, hops) }
      @walls |= side
      @settled |= side
    }
  }
}

fn Robot.is_good_spot(self, program: Program) -> Bool {
  @is_at_end_of_layer(program) and not @would_block_passage()
}

// The shape grows in layers of equal hop count, and a walker goes as far along one as it can.
fn Robot.is_at_end_of_layer(self, program: Program) -> Bool {
  is_leaving_shape = not program.shape[program.grid.neighbor(@place, @ahead())]
  meets_own_layer = @highest_hops > @lowest_hops
  meets_clump = not has(@settled, @pivot)
  @settled != 0 and (is_leaving_shape or meets_own_layer or meets_clump)
}

// A robot that joined two parts of the shape would close off what's behind it for good. The clump
// will go away, so it may join the shape to that, unless a walker is using the passage.
fn Robot.would_block_passage(self) -> Bool {
  not hex.is_one_arc(@settled) or (not hex.is_one_arc(@walls) and @walkers != 0)
}

// Two neighbors that settled at once could close a passage between them. So a robot first says that
// it's parking, and settles once it has heard afresh that each walker beside it is still walking.
fn Robot.park(edit self) {
  if @phase == :parking or @walkers == 0 {
    @settle()
  } else {
    @phase = :parking
    @walkers = 0
  }
}

fn Robot.settle(edit self) {
  @phase = :settled
  @hops = @lowest_hops + 1
}

// A walker on the shape starts to follow the plan when it meets a settled robot, and never stops.
fn Robot.plan_handhold(self) -> Side? {
  if @handhold is none and @settled != 0 { Side(@settled.trailing_zeros()) } else { @handhold }
}

// It settles once the earlier spots beside it are filled. Until then it steps to one of those,
// along the edge of the settled robots and the holes. So it never leaves the shape or meets a
// walker head on that does the same, and no two neighbors settle at once.
fn Robot.follow(edit self, guide: Guide, held: Side) -> Side? {
  claim (@phase == :settled) == (guide.earlier & ~old @settled == 0)
  claim if result is some(side) { @phase == :walking and has(guide.earlier, side) }

  unfilled = guide.earlier & ~@settled
  if unfilled == 0 {
    @settle()
    return none
  }

  @phase = :walking
  free = unfilled & ~@walkers
  (first, last) = hex.ends_of_arc(@settled | guide.holes, held)
  for (end, way) in [(first, counterclockwise(first)), (last, clockwise(last))] {
    if has(free, way) {
      (@handhold, @pivot) = (end, clockwise(way))
      return way
    }
  }

  none
}

// Two walkers can't pass in a passage that's one cell wide. So one of them takes hold of the
// opposite wall, which leads back out. Where there's no other wall, this changes nothing.
fn Robot.cross_over(edit self) {
  spec walls = old @walls | only(old @pivot)
  claim self == Robot { ..old self, walls, pivot: hex.first_in(walls, (old self).ahead()) }

  @walls |= only(@pivot)
  @pivot = @ahead()
  while not has(@walls, @pivot) {
    decreases hex.turns_to(@walls, @pivot)

    proof hex.turning_gets_nearer(@walls, @pivot)
    @pivot = @ahead()
  }
}

fn Robot.chance(edit self, percent: Percent) -> Bool {
  @dice = dice.roll(@dice)
  dice.came_up(@dice, percent)
}
