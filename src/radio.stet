// Works out who sends in each round, and what each listener feels and hears.
//
// Few robots matter in any one round, so only those have seats here. The first seats are for the
// listeners, whose memories a round might change. The others are for the robots that touch them. A
// robot with no seat goes on rolling its dice in effect, and catches up when it gets one.
//
// The robots read one flat array of who has sent, and write the other, and then the two are
// swapped. So no robot hears a message in the round in which it's sent.
import hint
import masks
import ./dice { Percent, Rolls }
import ./grid { Cell, Grid }
import ./hex { Side, Sides }
import ./robot { Track }
import ./routine { Cues, Lane, Lanes, Row }

pub type Seat = u16

// An empty cell has this seat, which never sends. It can be written to like any other.
const vacant: Seat = 0

// A robot with no seat has one of these. A table's margin keeps real seats well below them.
const unseated_asleep: Seat = 0xfffe
const unseated_awake: Seat = 0xffff

const block_size = routine.lane_count

// A page of the air has a bit for each of 512 seats, which is set if it sends. One shuffle looks up
// a side of a whole block in it. With many pages, it's quicker to look at one listener at a time.
type Page = [u8; 64]

const blocks_per_page = 8
const max_shuffled_pages = 4

// The seats that are worked on at once, with one in each lane of a vector.
type Block {
  dice: [u32; block_size] = [0; block_size],
  cells: [Cell; block_size] = [0; block_size],
  lanes: Lanes = Lanes.new(),

  // For each side of a listener, where in the first pages its neighbor's bit is. If there's no
  // neighbor, the mask is 0.
  neighbor_bytes: [Row; 6] = [[0; block_size]; 6],
  neighbor_masks: [Row; 6] = [[0; block_size]; 6],

  // These have a bit for each seat.
  awake: u64 = 0,
  steps: u64 = 0,
  unusual: u64 = 0,
}

pub type Radio {
  offsets: [i32; 6],
  highest_sending: u32?,  // the highest dice that make a robot send
  seat_at: List<Seat>,

  // For each cell whose robot is awake with no seat, the dice that would have led to its present
  // ones if it had rolled once in every round.
  first_dice: List<u32>,
  rolls: Rolls,

  blocks: List<Block> = [Block {}],
  pub readonly listeners_end: Size = 1,
  seats_end: Size = 1,
  stopped_count: Size = 0,  // how many have stopped listening since the seats were last thinned

  now: List<Page> = [[0; 64]],
  next: List<Page> = [[0; 64]],
}

// The robots in `cells` all start asleep.
pub fn Radio.new(grid: Grid, cells: [Cell], chatter: Percent) -> Radio {
  var seat_at = List.filled(grid.size, vacant)
  for cell in cells { seat_at[cell] = unseated_asleep }
  Radio {
    offsets: grid.offsets,
    highest_sending: dice.highest_to_come_up(chatter),
    seat_at,
    first_dice: List.filled(grid.size, u32(0)),
    rolls: Rolls.new(),
  }
}

// Wakes the seed, which hasn't sent anything yet.
pub fn Radio.wake_seed(edit self, cell: Cell, seed_dice: u32) {
  @add_seat(cell)
  @set_dice(@seat_at[cell], seed_dice)
}

pub fn Radio.cell(self, seat: Seat) -> Cell { @blocks[seat / block_size].cells[seat % block_size] }

// Returns the dice of a robot that's awake.
pub fn Radio.dice(self, cell: Cell) -> u32 {
  seat = @seat_at[cell]
  if seat == unseated_awake { return @rolls.make(@first_dice[cell]) }
  @blocks[seat / block_size].dice[seat % block_size]
}

// Says that a robot is awake, and has ended this round with these dice.
pub fn Radio.set_dice(edit self, seat: Seat, rolled: u32) {
  edit block = @blocks[seat / block_size]
  block.dice[seat % block_size] = rolled
  set_bit(edit block.awake, seat, true)
  set_sending(edit @next, seat, @makes_send(rolled))
}

fn Radio.makes_send(self, rolled: u32) -> Bool {
  @highest_sending is some(highest) and rolled <= highest
}

// Runs the routine for each listener, and rolls the dice of all the others. Lists the cells of the
// walkers that step, and the seats of the robots that need their whole program.
pub inline fn Radio.begin_round(edit self, edit steps: List<Cell>, edit unusual: List<Seat>) {
  highest = @highest_sending else 0
  can_send = if @highest_sending is none { 0 } else { u64.max_value() }
  listening_blocks = @listeners_end.ceil_div(block_size)
  used_blocks = @seats_end.ceil_div(block_size)
  used_pages = used_blocks.ceil_div(blocks_per_page)
  for i in 0..listening_blocks {
    var touching: Row = [0; block_size], heard: Row = [0; block_size]
    if used_pages <= max_shuffled_pages {
      @blocks[i].sense(@now[..used_pages], i, edit touching, edit heard)
    } else {
      (touching, heard) = @sense_singly(i)
    }

    edit block = @blocks[i]
    decisions = block.lanes.run(touching, heard, edit block.dice, highest)
    sends = decisions.sends & block.awake & can_send
    @next[i / blocks_per_page].store_le64(i % blocks_per_page * 8, sends)
    block.steps = decisions.steps & ~sends
    block.unusual = decisions.unusual
  }

  for i in listening_blocks..used_blocks {
    edit block = @blocks[i]
    for k in 0..block_size { block.dice[k] = dice.roll(block.dice[k]) }
    sends = masks.bitmask_x64(k => block.dice[k] <= highest) & block.awake & can_send
    @next[i / blocks_per_page].store_le64(i % blocks_per_page * 8, sends)
  }

  @rolls.add_one()
  for i, block in @blocks[..listening_blocks] {
    var bits = block.steps
    while bits != 0 {
      steps.push(block.cells[masks.first_set_bit(bits)])
      bits = masks.clear_first_set_bit(bits)
    }

    bits = block.unusual
    while bits != 0 {
      unusual.push(Seat(i * block_size + masks.first_set_bit(bits)))
      bits = masks.clear_first_set_bit(bits)
    }
  }
}

// Does what `Radio.sense` does, for a whole block.
inline fn Block.sense(self, air: [Page], index: Size, edit touching: Row, edit heard: Row) {
  var bytes: [Row; 6] = [[0; block_size]; 6]
  first_page = air[0]
  for side in 0..6 {
    for k in 0..block_size { bytes[side][k] = first_page[@neighbor_bytes[side][k] & 63] }
  }

  for number in 1..air.size {
    page = air[number]
    start = u8(number * 64)
    for side in 0..6 {
      for k in 0..block_size {
        at = @neighbor_bytes[side][k]
        bytes[side][k] = if at >= start { page[at & 63] } else { bytes[side][k] }
      }
    }
  }

  var senders: Row = [0; block_size]
  for side in 0..6 {
    for k in 0..block_size {
      touching[k] |= if @neighbor_masks[side][k] != 0 { u8(1) << side } else { 0 }
      senders[k] |= if bytes[side][k] & @neighbor_masks[side][k] != 0 { u8(1) << side } else { 0 }
    }
  }

  deaf = air[index / blocks_per_page].load_le64(index % blocks_per_page * 8)
  for k in 0..block_size {
    is_lost = (senders[k] & (senders[k] -% 1) != 0) | ((deaf >> k) & 1 != 0)
    heard[k] = if is_lost { 0 } else { senders[k] }
  }
}

fn Radio.sense_singly(self, index: Size) -> (Row, Row) {
  hint.no_inline()
  var touching: Row = [0; block_size], heard: Row = [0; block_size]
  for seat in max(index * block_size, 1)..min((index + 1) * block_size, @listeners_end) {
    (touched, side) = @sense(Seat(seat))
    touching[seat % block_size] = touched
    heard[seat % block_size] = side.map(hex.only) else 0
  }

  (touching, heard)
}

pub fn Radio.end_round(edit self) { swap(edit @now, edit @next) }

// Returns the sides that a listener touches, and the one that it hears. It hears a message only if
// exactly one of its neighbors sent one, and it didn't itself.
pub fn Radio.sense(self, seat: Seat) -> (Sides, Side?) {
  var touching: Sides = 0, senders: Sides = 0
  for side in hex.sides {
    neighbor = @seat_at[@cell(seat) + @offsets[side]]
    touching |= u8(Int(neighbor != vacant)) << side
    senders |= u8(Int(is_sending(@now, neighbor))) << side
  }

  is_clear = senders.is_power_of_two() and not is_sending(@now, seat)
  (touching, if is_clear { Side(senders.trailing_zeros()) } else { none })
}

pub inline fn Radio.track(self, cell: Cell) -> Track {
  seat = @seat_at[cell]
  @blocks[seat / block_size].lanes.get(seat % block_size).track
}

// These three are for listeners.
pub fn Radio.set_lane(edit self, cell: Cell, lane: Lane) {
  seat = @seat_at[cell]
  @blocks[seat / block_size].lanes.set(seat % block_size, lane)
}

pub fn Radio.set_track(edit self, cell: Cell, track: Track) {
  seat = @seat_at[cell]
  @blocks[seat / block_size].lanes.set_track(seat % block_size, track)
}

pub fn Radio.set_cues(edit self, cell: Cell, cues: Cues) {
  seat = @seat_at[cell]
  @blocks[seat / block_size].lanes.set_cues(seat % block_size, cues)
}

// Moves a walker to an empty cell.
pub inline fn Radio.move(edit self, from: Cell, to: Cell, track: Track, cues: Cues) {
  seat = replace(edit @seat_at[from], vacant)
  @seat_at[to] = seat
  edit block = @blocks[seat / block_size]
  block.cells[seat % block_size] = to
  block.lanes.set_track(seat % block_size, track)
  block.lanes.set_cues(seat % block_size, cues)
  for side in 0..6 {
    neighbor = @seat_at[from + @offsets[side]]
    @blocks[neighbor / block_size].neighbor_masks[(side + 3) % 6][neighbor % block_size] = 0
  }

  @seat_neighbors(to)
  @link(to)
}

// Tells a robot and its neighbors where each other's seats are.
inline fn Radio.link(edit self, cell: Cell) {
  seat = @seat_at[cell]
  for side in 0..6 {
    neighbor = @seat_at[cell + @offsets[side]]
    if neighbor < unseated_asleep {
      @blocks[seat / block_size].set_neighbor(seat, side, neighbor)
      @blocks[neighbor / block_size].set_neighbor(neighbor, (side + 3) % 6, seat)
    }
  }
}

inline fn Block.set_neighbor(edit self, seat: Seat, side: Int, neighbor: Seat) {
  @neighbor_bytes[side][seat % block_size] = u8(neighbor / 8 % (max_shuffled_pages * 64))
  @neighbor_masks[side][seat % block_size] = u8(Int(neighbor != vacant)) << (neighbor % 8)
}

pub fn Radio.is_listening(self, cell: Cell) -> Bool { vacant < @seat_at[cell] < @listeners_end }

pub fn Radio.start_listening(edit self, cell: Cell) {
  if @is_listening(cell) { return }

  if @seat_at[cell] >= unseated_asleep { @add_seat(cell) }
  @swap_seats(@seat_at[cell], Seat(@listeners_end))
  @listeners_end += 1
  @seat_neighbors(cell)
  @link(cell)
}

pub fn Radio.stop_listening(edit self, cell: Cell) {
  if not @is_listening(cell) { return }

  @set_lane(cell, Lane {})
  @listeners_end -= 1
  @swap_seats(@seat_at[cell], Seat(@listeners_end))

  // Thinning takes a look at every seat, so it waits until it's likely to free several.
  @stopped_count += 1
  if @stopped_count > 16 + @seats_end / 8 { @thin() }
}

fn Radio.seat_neighbors(edit self, cell: Cell) {
  for side in hex.sides {
    neighbor = Cell(cell + @offsets[side])
    if @seat_at[neighbor] >= unseated_asleep { @add_seat(neighbor) }
  }
}

fn Radio.add_seat(edit self, cell: Cell) {
  seat = Seat(@seats_end)
  @seats_end += 1
  if @seats_end > @blocks.size * block_size { @blocks.push(Block {}) }
  if @blocks.size > @now.size * blocks_per_page {
    @now.push([0; 64])
    @next.push([0; 64])
  }

  @blocks[seat / block_size].cells[seat % block_size] = cell
  if replace(edit @seat_at[cell], seat) == unseated_awake {
    @set_dice(seat, @rolls.make(@first_dice[cell]))
  } else {
    set_bit(edit @blocks[seat / block_size].awake, seat, false)
    set_sending(edit @next, seat, false)
  }
}

// Takes the seats away from the robots that no listener touches.
fn Radio.thin(edit self) {
  @stopped_count = 0
  for seat in reverse @listeners_end..@seats_end {
    cell = @cell(Seat(seat))
    if @offsets.any(offset => @is_listening(Cell(cell + offset))) { continue }

    @seats_end -= 1
    last = Seat(@seats_end)
    @swap_seats(Seat(seat), last)
    @first_dice[cell] = @rolls.undo(@dice(cell))
    is_awake = has_bit(@blocks[last / block_size].awake, last)
    @seat_at[cell] = if is_awake { unseated_awake } else { unseated_asleep }
  }
}

// All that goes with a robot from one seat to another.
data Occupant { cell: Cell, dice: u32, is_awake: Bool, sends: Bool, lane: Lane }

fn Radio.swap_seats(edit self, a: Seat, b: Seat) {
  if a == b { return }

  (first, second) = (@occupant(a), @occupant(b))
  @place(first, b)
  @place(second, a)
  @link(first.cell)
  @link(second.cell)
}

fn Radio.occupant(self, seat: Seat) -> Occupant {
  block = @blocks[seat / block_size]
  Occupant {
    cell: block.cells[seat % block_size],
    dice: block.dice[seat % block_size],
    is_awake: has_bit(block.awake, seat),
    sends: is_sending(@next, seat),
    lane: block.lanes.get(seat % block_size),
  }
}

fn Radio.place(edit self, occupant: Occupant, seat: Seat) {
  edit block = @blocks[seat / block_size]
  block.cells[seat % block_size] = occupant.cell
  block.dice[seat % block_size] = occupant.dice
  set_bit(edit block.awake, seat, occupant.is_awake)
  set_sending(edit @next, seat, occupant.sends)
  block.lanes.set(seat % block_size, occupant.lane)
  @seat_at[occupant.cell] = seat
}

fn is_sending(air: [Page], seat: Seat) -> Bool {
  (air[seat / 512][seat / 8 % 64] >> (seat % 8)) & 1 == 1
}

fn set_sending(edit air: [Page], seat: Seat, sends: Bool) {
  edit byte = air[seat / 512][seat / 8 % 64]
  byte = (byte & ~(u8(1) << (seat % 8))) | (u8(Int(sends)) << (seat % 8))
}

fn has_bit(word: u64, seat: Seat) -> Bool { (word >> (seat % block_size)) & 1 == 1 }

fn set_bit(edit word: u64, seat: Seat, is_set: Bool) {
  lane = Int(seat % block_size)
  word = (word & ~(u64(1) << lane)) | (u64(Int(is_set)) << lane)
}
