// Works out who sends in each round, and what each listener feels and hears.
//
// Few robots matter in any one round, so only those have seats here. The first seats are for the
// listeners, whose memories a round might change. The others are for the robots that touch them. A
// robot with no seat goes on rolling its dice in effect, and catches up when it gets one.
//
// The robots read one flat array of who has sent, and write the other, and then the two are
// swapped. So no robot hears a message in the round in which it's sent.
import masks
import ./dice { Percent, Rolls }
import ./grid { Cell, Grid }
import ./hex { Side, Sides }

pub type Seat = u16

// An empty cell has this seat, which never sends. It can be written to like any other.
const vacant: Seat = 0

// A robot with no seat has one of these. A table's margin keeps real seats well below them.
const unseated_asleep: Seat = 0xfffe
const unseated_awake: Seat = 0xffff

const block_size = 64

// The seats that are worked on at once, with one in each lane of a vector.
type Block {
  dice: [u32; block_size] = [0; block_size],
  cells: [Cell; block_size] = [0; block_size],
  awake: u64 = 0,  // a bit for each seat
}

pub type Radio {
  offsets: [i32; 6],
  highest_sending: u32?,  // the highest dice that make a robot send
  seat_at: List<Seat>,

  // For each cell whose robot is awake with no seat, the dice that would have led to its present
  // ones if it had rolled once in every round.
  first_dice: List<u32>,
  rolls: Rolls,

  blocks: List<Block> = [Block {}],
  pub readonly listeners_end: Size = 1,
  seats_end: Size = 1,
  stopped_count: Size = 0,  // how many have stopped listening since the seats were last thinned

  // These have a bit for each seat, which is set if it sends.
  now: List<u64> = [0],
  next: List<u64> = [0],
}

// The robots in `cells` all start asleep.
pub fn Radio.new(grid: Grid, cells: [Cell], chatter: Percent) -> Radio {
  var seat_at = List.filled(grid.size, vacant)
  for cell in cells { seat_at[cell] = unseated_asleep }
  Radio {
    offsets: grid.offsets,
    highest_sending: dice.highest_to_come_up(chatter),
    seat_at,
    first_dice: List.filled(grid.size, u32(0)),
    rolls: Rolls.new(),
  }
}

// Wakes the seed, which hasn't sent anything yet.
pub fn Radio.wake_seed(edit self, cell: Cell, seed_dice: u32) {
  @add_seat(cell)
  @set_dice(@seat_at[cell], seed_dice)
}

pub fn Radio.cell(self, seat: Seat) -> Cell { @blocks[seat / block_size].cells[seat % block_size] }

// Returns the dice of a robot that's awake.
pub fn Radio.dice(self, cell: Cell) -> u32 {
  seat = @seat_at[cell]
  if seat == unseated_awake { return @rolls.make(@first_dice[cell]) }
  @blocks[seat / block_size].dice[seat % block_size]
}

// Says that a robot is awake, and has ended this round with these dice.
pub fn Radio.set_dice(edit self, seat: Seat, rolled: u32) {
  edit block = @blocks[seat / block_size]
  block.dice[seat % block_size] = rolled
  set_bit(edit block.awake, seat, true)
  set_bit(edit @next[seat / block_size], seat, @makes_send(rolled))
}

fn Radio.makes_send(self, rolled: u32) -> Bool {
  @highest_sending is some(highest) and rolled <= highest
}

// Rolls all the dice once, as a robot does that has nothing to decide but whether to send.
pub simd fn Radio.begin_round(edit self) {
  highest = @highest_sending else 0
  can_send = if @highest_sending is none { 0 } else { u64.max_value() }
  for i in 0..@seats_end.ceil_div(block_size) {
    edit block = @blocks[i]
    for k in 0..block_size { block.dice[k] = dice.roll(block.dice[k]) }
    @next[i] = masks.bitmask_x64(k => block.dice[k] <= highest) & block.awake & can_send
  }

  @rolls.add_one()
}

pub fn Radio.end_round(edit self) { swap(edit @now, edit @next) }

// Returns the sides that a listener touches, and the one that it hears. It hears a message only if
// exactly one of its neighbors sent one, and it didn't itself.
pub fn Radio.sense(self, seat: Seat) -> (Sides, Side?) {
  var touching: Sides = 0, senders: Sides = 0
  for side in hex.sides {
    neighbor = @seat_at[@cell(seat) + @offsets[side]]
    touching |= u8(Int(neighbor != vacant)) << side
    senders |= u8(Int(has_bit(@now[neighbor / block_size], neighbor))) << side
  }

  is_clear = senders.is_power_of_two() and not has_bit(@now[seat / block_size], seat)
  (touching, if is_clear { Side(senders.trailing_zeros()) } else { none })
}

// Moves a listener to an empty cell.
pub fn Radio.move(edit self, from: Cell, to: Cell) {
  seat = replace(edit @seat_at[from], vacant)
  @seat_at[to] = seat
  @blocks[seat / block_size].cells[seat % block_size] = to
  @seat_neighbors(to)
}

pub fn Radio.is_listening(self, cell: Cell) -> Bool { vacant < @seat_at[cell] < @listeners_end }

pub fn Radio.start_listening(edit self, cell: Cell) {
  if @is_listening(cell) { return }

  if @seat_at[cell] >= unseated_asleep { @add_seat(cell) }
  @swap_seats(@seat_at[cell], Seat(@listeners_end))
  @listeners_end += 1
  @seat_neighbors(cell)
}

pub fn Radio.stop_listening(edit self, cell: Cell) {
  if not @is_listening(cell) { return }

  @listeners_end -= 1
  @swap_seats(@seat_at[cell], Seat(@listeners_end))

  // Thinning takes a look at every seat, so it waits until it's likely to free several.
  @stopped_count += 1
  if @stopped_count > 16 + @seats_end / 8 { @thin() }
}

fn Radio.seat_neighbors(edit self, cell: Cell) {
  for side in hex.sides {
    neighbor = Cell(cell + @offsets[side])
    if @seat_at[neighbor] >= unseated_asleep { @add_seat(neighbor) }
  }
}

fn Radio.add_seat(edit self, cell: Cell) {
  seat = Seat(@seats_end)
  @seats_end += 1
  if @seats_end > @blocks.size * block_size {
    @blocks.push(Block {})
    @now.push(0)
    @next.push(0)
  }

  @blocks[seat / block_size].cells[seat % block_size] = cell
  if replace(edit @seat_at[cell], seat) == unseated_awake {
    @set_dice(seat, @rolls.make(@first_dice[cell]))
  } else {
    set_bit(edit @blocks[seat / block_size].awake, seat, false)
    set_bit(edit @next[seat / block_size], seat, false)
  }
}

// Takes the seats away from the robots that no listener touches.
fn Radio.thin(edit self) {
  @stopped_count = 0
  for seat in reverse @listeners_end..@seats_end {
    cell = @cell(Seat(seat))
    if @offsets.any(offset => @is_listening(Cell(cell + offset))) { continue }

    @seats_end -= 1
    last = Seat(@seats_end)
    @swap_seats(Seat(seat), last)
    @first_dice[cell] = @rolls.undo(@dice(cell))
    is_awake = has_bit(@blocks[last / block_size].awake, last)
    @seat_at[cell] = if is_awake { unseated_awake } else { unseated_asleep }
  }
}

// All that goes with a robot from one seat to another.
data Occupant { cell: Cell, dice: u32, is_awake: Bool, sends: Bool }

fn Radio.swap_seats(edit self, a: Seat, b: Seat) {
  if a == b { return }

  (first, second) = (@occupant(a), @occupant(b))
  @place(first, b)
  @place(second, a)
}

fn Radio.occupant(self, seat: Seat) -> Occupant {
  block = @blocks[seat / block_size]
  Occupant {
    cell: block.cells[seat % block_size],
    dice: block.dice[seat % block_size],
    is_awake: has_bit(block.awake, seat),
    sends: has_bit(@next[seat / block_size], seat),
  }
}

fn Radio.place(edit self, occupant: Occupant, seat: Seat) {
  edit block = @blocks[seat / block_size]
  block.cells[seat % block_size] = occupant.cell
  block.dice[seat % block_size] = occupant.dice
  set_bit(edit block.awake, seat, occupant.is_awake)
  set_bit(edit @next[seat / block_size], seat, occupant.sends)
  @seat_at[occupant.cell] = seat
}

fn has_bit(word: u64, seat: Seat) -> Bool { (word >> (seat % block_size)) & 1 == 1 }

fn set_bit(edit word: u64, seat: Seat, is_set: Bool) {
  lane = Int(seat % block_size)
  word = (word & ~(u64(1) << lane)) | (u64(Int(is_set)) << lane)
}
