// Works out who sends in each round, and what each listener feels and hears.
//
// Few robots matter in any one round, so only those have seats here. The first seats are for the
// listeners, whose memories a round might change. The others are for the robots that touch them. A
// robot with no seat goes on rolling its dice in effect, and catches up when it gets one.
//
// The robots read one flat array of who has sent, and write the other, and then the two are
// swapped. So no robot hears a message in the round in which it's sent.
//
// This file has the radio's data, and what all its parts use. Start with radio/round.stet.
part radio/blocks, radio/round, radio/wiring, radio/flags, radio/steps, radio/seats, proofs/radio

import masks
import ./dice { Percent, Rolls }
import ./grid { Cell, Grid }
import ./hex { Side, Sides }
import ./links { Links, Page }
import ./robot { Track }
import ./routine { Cues, Lane, Lanes, Row }

pub type Seat = u16

// An empty cell has this seat, which never sends. It can be written to like any other.
const vacant: Seat = 0

// A robot with no seat has one of these. A table's margin keeps real seats well below them.
const unseated_asleep: Seat = 0xfffe
const unseated_awake: Seat = 0xffff

const southeast: Side = 1

type RowLength = Int where 2 <= it <= hex.max_cells

pub type Radio {
  pub readonly row: RowLength,
  sending_limit: u32,  // A robot that's awake sends if its dice are no higher than this,
  is_silent: Bool,     // unless no robot ever sends.
  seat_at: List<Seat>,

  // For each cell whose robot is awake with no seat, the dice that would have led to its present
  // ones if it had rolled once in every round.
  first_dice: List<u32>,
  rolls: Rolls,

  blocks: List<Block> = [Block {}],
  pub readonly listeners_end: Size = 1,
  seats_end: Size = 1,
  stopped_count: Size = 0,  // how many have stopped listening since the seats were last thinned

  links: Box<Links> = Links.new(),  // These are only kept up while all the seats fit in them.
  now: List<Page> = [silent_page],
  next: List<Page> = [silent_page],
}
  claim 1 <= @listeners_end <= @seats_end <= unseated_asleep
  claim @seats_end <= @blocks.size * block_size and @seat_at.size <= hex.max_cells

  // A seat and its cell lead to each other, so no two seats have the same cell.
  claim every seat in 1..@seats_end {
    @cell_of(seat) < @seat_at.size and @seat_at[@cell_of(seat)] == seat
  }
  claim every cell, seat in @seat_at {
    if vacant < seat < unseated_asleep { seat < @seats_end and @cell_of(seat) == cell }
  }

  // However the seats are shuffled, the robots and the listeners stay in their cells.
  claim every method { @row == old @row and @seat_at.size == old @seat_at.size }
  claim every method except [move] {
    every cell: Cell { @has_robot(cell) == (old self).has_robot(cell) }
  }
  claim every method except [move, start_listening, stop_listening, swap_seats] {
    every cell: Cell { @is_listening(cell) == (old self).is_listening(cell) }
  }

  // Between calls, the links agree with the cells.
  claim every pub method {
    if (old self).is_wired() { @is_wired() }
  }

pub spec fn Radio.is_wired(self) -> Bool {
  every cell: Cell {
    every side: Side {
      if @is_listening(cell) { @can_sense(cell, side) }
    }
  }
}

// The robot in this cell has a seat, and so does any on this side, which is where its link leads.
spec fn Radio.can_sense(self, cell: Cell, side: Side) -> Bool {
  neighbor = @seat_of(@beside(cell, side))
  vacant < @seat_of(cell) < unseated_asleep
    and neighbor < unseated_asleep
    and (@seats_end > links.capacity or @links.neighbor(@seat_of(cell), side) == neighbor)
}

spec fn Radio.beside(self, cell: Cell, side: Side) -> Int { cell + grid.offset(side, @row) }

spec fn Radio.cell_of(self, seat: Int) -> Cell {
  require 0 <= seat < @blocks.size * block_size

  @blocks[seat / block_size].cells[seat % block_size]
}

pub spec fn Radio.seat_of(self, cell: Int) -> Seat { @seat_at.get(cell) else vacant }

pub spec fn Radio.has_robot(self, cell: Int) -> Bool { @seat_of(cell) != vacant }

pub spec fn Radio.is_listening(self, cell: Int) -> Bool { vacant < @seat_of(cell) < @listeners_end }

// The robots in `cells` all start asleep.
pub fn Radio.new(grid: Grid, cells: [Cell], chatter: Percent) -> Radio {
  claim result.row == grid.offsets[southeast] and result.is_wired()
  claim every cell: Cell { result.has_robot(cell) == cells.has(cell) }
  claim every cell: Cell { not result.is_listening(cell) }

  var seat_at = List.filled(grid.size, vacant)
  for done, cell in cells {
    invariant every other: Cell {
      (seat_at.get(other) else vacant)
        == if cells[..done].has(other) { unseated_asleep } else { vacant }
    }

    seat_at[cell] = unseated_asleep
  }

  Radio {
    row: grid.offsets[southeast],
    sending_limit: dice.highest_to_come_up(chatter) else 0,
    is_silent: chatter == 0,
    seat_at,
    first_dice: List.filled(grid.size, u32(0)),
    rolls: Rolls.new(),
  }
}

// Wakes the seed, which hasn't sent anything yet.
pub fn Radio.wake_seed(edit self, cell: Cell, seed_dice: u32) {
  @add_seat(cell)
  @set_dice(@seat_at[cell], seed_dice)
}

pub fn Radio.seat(self, cell: Cell) -> Seat { @seat_at[cell] }

fn Radio.cell(self, seat: Seat) -> Cell { @blocks[block_of(seat)].cells[lane_of(seat)] }

// Returns the dice of a robot that's awake.
pub fn Radio.dice(self, cell: Cell) -> u32 {
  seat = @seat_at[cell]
  if seat == unseated_awake { return @rolls.make(@first_dice[cell]) }
  @blocks[block_of(seat)].dice[lane_of(seat)]
}

// Says that a robot is awake, and has ended this round with these dice.
pub fn Radio.set_dice(edit self, seat: Seat, rolled: u32) {
  edit block = @blocks[block_of(seat)]
  block.dice[lane_of(seat)] = rolled
  set_bit(edit block.awake, seat, true)
  set_sending(edit @next, seat, (rolled <= @sending_limit) & (not @is_silent))
}

pub fn Radio.track(self, cell: Cell) -> Track {
  seat = @seat_at[cell]
  @blocks[block_of(seat)].lanes.get(lane_of(seat)).track
}

// These two are for listeners.
pub fn Radio.set_lane(edit self, cell: Cell, lane: Lane) {
  seat = @seat_at[cell]
  @blocks[block_of(seat)].lanes.set(lane_of(seat), lane)
}

pub fn Radio.set_cues(edit self, cell: Cell, cues: Cues) {
  seat = @seat_at[cell]
  @blocks[block_of(seat)].lanes.set_cues(lane_of(seat), cues)
}

inline fn Radio.seats_around(self, cell: Cell) -> [Seat; 6] { around(@seat_at, cell, @row) }

// These are the grid's offsets, written out so that one check covers them all.
inline fn around(by_cell: [u16], cell: Cell, row: RowLength) -> [u16; 6] {
  claim every side: Side { by_cell.get(cell + grid.offset(side, row)) == result[side] }

  near = by_cell[cell - row..cell + row + 1]
  [near[row + 1], near[2 * row], near[2 * row - 1], near[row - 1], near[0], near[1]]
}

fn Radio.is_listener(self, seat: Seat) -> Bool { (vacant < seat) & (seat < @listeners_end) }
