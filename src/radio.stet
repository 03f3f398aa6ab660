// Works out who sends in each round, and what each listener feels and hears.
//
// Few robots matter in any one round, so only those have seats here. The first seats are for the
// listeners, whose memories a round might change. The others are for the robots that touch them. A
// robot with no seat goes on rolling its dice in effect, and catches up when it gets one.
//
// The robots read one flat array of who has sent, and write the other, and then the two are
// swapped. So no robot hears a message in the round in which it's sent.
part proofs/radio

import masks
import ./dice { Percent, Rolls }
import ./grid { Cell, Grid }
import ./hex { Side, Sides }
import ./links { Links, Page }
import ./robot { Track }
import ./routine { Cues, Lane, Lanes, Row }

pub type Seat = u16

// An empty cell has this seat, which never sends. It can be written to like any other.
const vacant: Seat = 0

// A robot with no seat has one of these. A table's margin keeps real seats well below them.
const unseated_asleep: Seat = 0xfffe
const unseated_awake: Seat = 0xffff

const southeast: Side = 1
const block_size = routine.lane_count
const blocks_per_page = 8

// The seats that are worked on at once, with one in each lane of a vector.
type Block {
  dice: [u32; block_size] = [0; block_size],
  cells: [Cell; block_size] = [0; block_size],
  lanes: Lanes = Lanes.new(),

  // What the listeners sensed in this round. `heard` has one side or none.
  touching: Row = [0; block_size],
  heard: Row = [0; block_size],

  // These have a bit for each seat.
  awake: u64 = 0,
  steps: u64 = 0,
  unusual: u64 = 0,
}

type RowLength = Int where 2 <= it <= hex.max_cells

pub type Radio {
  pub readonly row: RowLength,
  sending_limit: u32,  // A robot that's awake sends if its dice are no higher than this,
  is_silent: Bool,     // unless no robot ever sends.
  seat_at: List<Seat>,

  // For each cell whose robot is awake with no seat, the dice that would have led to its present
  // ones if it had rolled once in every round.
  first_dice: List<u32>,
  rolls: Rolls,

  blocks: List<Block> = [Block {}],
  pub readonly listeners_end: Size = 1,
  seats_end: Size = 1,
  stopped_count: Size = 0,  // how many have stopped listening since the seats were last thinned

  links: Box<Links> = Links.new(),  // These are only kept up while all the seats fit in them.
  now: List<Page> = [[0; 64]],
  next: List<Page> = [[0; 64]],
}
  claim 1 <= @listeners_end <= @seats_end <= unseated_asleep
  claim @seats_end <= @blocks.size * block_size and @seat_at.size <= hex.max_cells

  // A seat and its cell lead to each other, so no two seats have the same cell.
  claim every seat in 1..@seats_end {
    @cell_of(seat) < @seat_at.size and @seat_at[@cell_of(seat)] == seat
  }
  claim every cell, seat in @seat_at {
    if vacant < seat < unseated_asleep { seat < @seats_end and @cell_of(seat) == cell }
  }

  // However the seats are shuffled, the robots and the listeners stay in their cells.
  claim every method { @row == old @row and @seat_at.size == old @seat_at.size }
  claim every method except [move] {
    every cell: Cell { @has_robot(cell) == (old self).has_robot(cell) }
  }
  claim every method except [move, start_listening, stop_listening, swap_seats] {
    every cell: Cell { @is_listening(cell) == (old self).is_listening(cell) }
  }

  // Between calls, the links agree with the cells.
  claim every pub method {
    if (old self).is_wired() { @is_wired() }
  }

pub spec fn Radio.is_wired(self) -> Bool {
  every cell: Cell {
    every side: Side {
      if @is_listening(cell) { @can_sense(cell, side) }
    }
  }
}

// The robot in this cell has a seat, and so does any on this side, which is where its link leads.
spec fn Radio.can_sense(self, cell: Cell, side: Side) -> Bool {
  neighbor = @seat_of(@beside(cell, side))
  vacant < @seat_of(cell) < unseated_asleep
    and neighbor < unseated_asleep
    and (@seats_end > links.capacity or @links.neighbor(@seat_of(cell), side) == neighbor)
}

spec fn Radio.beside(self, cell: Cell, side: Side) -> Int { cell + grid.offset(side, @row) }

spec fn Radio.cell_of(self, seat: Int) -> Cell {
  require 0 <= seat < @blocks.size * block_size

  @blocks[seat / block_size].cells[seat % block_size]
}

pub spec fn Radio.seat_of(self, cell: Int) -> Seat { @seat_at.get(cell) else vacant }

pub spec fn Radio.has_robot(self, cell: Int) -> Bool { @seat_of(cell) != vacant }

pub spec fn Radio.is_listening(self, cell: Int) -> Bool { vacant < @seat_of(cell) < @listeners_end }

// The robots in `cells` all start asleep.
pub fn Radio.new(grid: Grid, cells: [Cell], chatter: Percent) -> Radio {
  claim result.row == grid.offsets[southeast] and result.is_wired()
  claim every cell: Cell { result.has_robot(cell) == cells.has(cell) }
  claim every cell: Cell { not result.is_listening(cell) }

  var seat_at = List.filled(grid.size, vacant)
  for done, cell in cells {
    invariant every other: Cell {
      (seat_at.get(other) else vacant)
        == if cells[..done].has(other) { unseated_asleep } else { vacant }
    }

    seat_at[cell] = unseated_asleep
  }

  Radio {
    row: grid.offsets[southeast],
    sending_limit: dice.highest_to_come_up(chatter) else 0,
    is_silent: chatter == 0,
    seat_at,
    first_dice: List.filled(grid.size, u32(0)),
    rolls: Rolls.new(),
  }
}

// Wakes the seed, which hasn't sent anything yet.
pub fn Radio.wake_seed(edit self, cell: Cell, seed_dice: u32) {
  @add_seat(cell)
  @set_dice(@seat_at[cell], seed_dice)
}

pub fn Radio.seat(self, cell: Cell) -> Seat { @seat_at[cell] }

fn Radio.cell(self, seat: Seat) -> Cell { @blocks[seat / block_size].cells[seat % block_size] }

// Returns the dice of a robot that's awake.
pub fn Radio.dice(self, cell: Cell) -> u32 {
  seat = @seat_at[cell]
  if seat == unseated_awake { return @rolls.make(@first_dice[cell]) }
  @blocks[seat / block_size].dice[seat % block_size]
}

// Says that a robot is awake, and has ended this round with these dice.
pub fn Radio.set_dice(edit self, seat: Seat, rolled: u32) {
  edit block = @blocks[seat / block_size]
  block.dice[seat % block_size] = rolled
  set_bit(edit block.awake, seat, true)
  set_sending(edit @next, seat, (rolled <= @sending_limit) & (not @is_silent))
}

// Runs the routine for each listener, and rolls the dice of all the others. Returns whether any
// robot needs its whole program.
pub inline fn Radio.begin_round(edit self) -> Bool {
  proved require @is_wired()

  // Each listener feels just the robots beside it. It hears one if that one sent in the last round,
  // and neither it nor any other neighbor did.
  claim every seat in 1..@listeners_end {
    (old self).are_true_senses(seat, @touching_of(seat), @heard_of(seat))
  }

  is_linked = @are_seats_linked()
  if not is_linked { @sense_singly() }

  can_send = if @is_silent { 0 } else { u64.max_value() }
  listening_blocks = (@listeners_end + block_size - 1) / block_size
  used_blocks = (@seats_end + block_size - 1) / block_size
  used_pages = (used_blocks + blocks_per_page - 1) / blocks_per_page
  var unusual: u64 = 0
  for i in 0..listening_blocks {
    invariant every seat in 1..min(@listeners_end, i * block_size) {
      (old self).are_true_senses(seat, @touching_of(seat), @heard_of(seat))
    }

    edit block = @blocks[i]
    var touching: Row = [0; block_size], senders: Row = [0; block_size]
    if is_linked {
      @links.sense(@now[..used_pages], i, edit touching, edit senders)
    } else {
      (touching, senders) = (copy block.touching, copy block.heard)
    }

    prove every k in 0..block_size {
      if 0 < i * block_size + k < @listeners_end {
        (old self).are_true_sides(i * block_size + k, touching[k], senders[k])
      }
    }

    heard = hear(senders, sends_of_block(@now, i))
    prove every k in 0..block_size {
      if 0 < i * block_size + k < @listeners_end {
        (old self).are_true_senses(i * block_size + k, touching[k], heard[k])
      }
    }

    (block.touching, block.heard) = (touching, heard)
    decisions = block.lanes.run(touching, heard, edit block.dice, @sending_limit)
    sends = decisions.sends & block.awake & can_send
    @next[i / blocks_per_page].store_le64(i % blocks_per_page * 8, sends)
    block.steps = decisions.steps
    block.unusual = decisions.unusual
    unusual |= decisions.unusual
  }

  for i in listening_blocks..used_blocks {
    edit block = @blocks[i]
    var rolled = [u32(0); block_size]
    for k in 0..block_size { rolled[k] = dice.roll(block.dice[k]) }
    block.dice = rolled
    sends = routine.at_most(rolled, @sending_limit) & block.awake & can_send
    @next[i / blocks_per_page].store_le64(i % blocks_per_page * 8, sends)
  }

  @rolls.add_one()
  unusual != 0
}

spec fn Radio.touching_of(self, seat: Int) -> u8 {
  require 0 <= seat < @blocks.size * block_size

  @blocks[seat / block_size].touching[seat % block_size]
}

spec fn Radio.heard_of(self, seat: Int) -> u8 {
  require 0 <= seat < @blocks.size * block_size

  @blocks[seat / block_size].heard[seat % block_size]
}

spec fn Radio.has_sent(self, cell: Int) -> Bool { links.has_sent(@now, @seat_of(cell)) }

spec fn Radio.are_true_senses(self, seat: Int, touching: u8, heard: u8) -> Bool {
  require 0 <= seat < @blocks.size * block_size

  cell = @cell_of(seat)
  touching <= hex.all_sides and heard <= hex.all_sides and every side: Side {
    is_clear = not @has_sent(cell)
      and every other: Side { other == side or not @has_sent(@beside(cell, other)) }
    has_bit(touching, side) == @has_robot(@beside(cell, side))
      and has_bit(heard, side) == (is_clear and @has_sent(@beside(cell, side)))
  }
}

inline fn sends_of_block(air: [Page], block: Size) -> u64 {
  claim every k in 0..block_size {
    block * block_size + k == vacant
      or has_bit(result, k) == links.has_sent(air, block * block_size + k)
  } by {
    bit_of_word(air[block / 8], block % 8 * 8, k)
  }

  air[block / blocks_per_page].load_le64(block % blocks_per_page * 8)
}

inline fn without_collision(senders: u8, own_sends: Bool) -> u8 {
  claim is_only_sender(senders, own_sends, result)

  is_lost = (senders & (senders -% 1) != 0) | own_sends
  if is_lost { 0 } else { senders }
}

// A robot hears a message only if exactly one of its neighbors sent one, and it didn't itself.
inline fn hear(senders: Row, own_sends: u64) -> Row {
  claim every k in 0..block_size { is_only_sender(senders[k], has_bit(own_sends, k), result[k]) }

  var heard: Row = [0; block_size]
  for k in 0..block_size {
    heard[k] = without_collision(senders[k], (own_sends >> k) & 1 != 0)
  }

  heard
}

// Does what the links would, when there are too many seats for them. It leaves all the sides that
// sent in `heard`.
fn Radio.sense_singly(edit self) {
  proved require @is_wired()
  claim @seat_at == old @seat_at and @blocks.size == old @blocks.size
  claim every seat in 1..@listeners_end {
    (old self).are_true_sides(seat, @touching_of(seat), @heard_of(seat))
  }

  flags = @flags()
  row = @row
  for i in 0..@listeners_end.ceil_div(block_size) {
    invariant every seat in 1..min(@listeners_end, i * block_size) {
      (old self).are_true_sides(seat, @touching_of(seat), @heard_of(seat))
    }

    edit block = @blocks[i]
    for k in Int(i == 0)..min(block_size, @listeners_end - i * block_size) {
      invariant every j in Int(i == 0)..k {
        (old self).are_true_sides(i * block_size + j, block.touching[j], block.heard[j])
      }

      (block.touching[k], block.heard[k]) = read_flags(around(flags, block.cells[k], row))
    }
  }
}

// Returns the flags for each cell, but leaves out the robots that have no seat.
fn Radio.flags(self) -> List<u16> {
  claim every cell, flag in result {
    flag == if vacant < @seat_of(cell) < @seats_end { flags_for(true, @has_sent(cell)) } else { 0 }
  }

  var flags = List.filled(@seat_at.size, u16(0))
  for i, block in @blocks[..@seats_end.ceil_div(block_size)] {
    invariant every cell, flag in flags {
      flag
        == if vacant < @seat_of(cell) < min(@seats_end, i * block_size) {
          flags_for(true, @has_sent(cell))
        } else {
          0
        }
    }

    sent = sends_of_block(@now, i)
    for k in Int(i == 0)..min(block_size, @seats_end - i * block_size) {
      invariant every cell, flag in flags {
        flag
          == if vacant < @seat_of(cell) < i * block_size + k {
            flags_for(true, @has_sent(cell))
          } else {
            0
          }
      }

      prove block.cells[k] == @cell_of(i * block_size + k)
      flags[block.cells[k]] = 1 | u16(((sent >> k) & 1) << 8)
    }
  }

  flags
}

// Returns the sides that have a robot, and those that sent.
inline fn read_flags(neighbors: [u16; 6]) -> (u8, u8) {
  proved require every side: Side { neighbors[side] is 0 | 1 | 257 }
  claim result.0 <= hex.all_sides and result.1 <= hex.all_sides
  claim every side in 0..6 {
    has_bit(result.0, side) == (neighbors[side] != 0)
      and has_bit(result.1, side) == (neighbors[side] == 257)
  }

  var sides = 0
  for side in 0..6 { sides |= Int(neighbors[side]) << side }
  (u8(sides & 0xff), u8(sides >> 8))
}

pub inline fn Radio.end_round(edit self) { swap(edit @now, edit @next) }

// Returns the cell of the first listener that needs its whole program, and moves `seat` past it.
pub fn Radio.next_unusual(self, edit seat: Size) -> Cell? {
  claim if result is some(cell) { @is_listening(cell) and old seat <= @seat_of(cell) < seat }

  while seat < @listeners_end {
    bits = @blocks[seat / block_size].unusual >> (seat % block_size)
    if bits == 0 {
      seat += block_size - seat % block_size
    } else {
      found = Seat(seat + masks.first_set_bit(bits))
      seat = Int(found) + 1
      if @is_listener(found) { return @cell(found) }
    }
  }

  none
}

// Returns the sides that a listener touched in this round, and the one that it heard.
pub fn Radio.senses(self, seat: Seat) -> (Sides, Side?) {
  claim result.0 == @touching_of(seat)
  claim if result.1 is some(side) { has_bit(@heard_of(seat), side) } else { @heard_of(seat) == 0 }

  block = @blocks[seat / block_size]
  heard = block.heard[seat % block_size]
  (block.touching[seat % block_size], if heard == 0 { none } else { Side(heard.trailing_zeros()) })
}

// Says that a walker tries to step in this round.
pub fn Radio.set_stepping(edit self, seat: Seat) {
  set_bit(edit @blocks[seat / block_size].steps, seat, true)
}

pub data Step { from: Cell, side: Side }

pub spec fn are_by_different_robots(steps: [Step]) -> Bool {
  every j in 0..steps.size {
    every i in 0..j { steps[i].from != steps[j].from }
  }
}

// Lists the steps that the listeners try in this round.
pub inline fn Radio.list_steps(self, edit steps: List<Step>) {
  claim are_by_different_robots(steps) and every step in steps { @is_listening(step.from) }

  steps.clear()
  for i, block in @blocks[..(@listeners_end + block_size - 1) / block_size] {
    var bits = block.steps
    while bits != 0 {
      invariant every step in steps {
        @is_listening(step.from)
          and @seat_of(step.from) < i * block_size + masks.first_set_bit(bits)
      }

      k = masks.first_set_bit(bits)
      if vacant < i * block_size + k < @listeners_end {
        prove @seat_of(block.cells[k]) == i * block_size + k by {
          prove block.cells[k] == @cell_of(i * block_size + k)
        }

        side = Side(block.lanes.get(k).track.ahead.trailing_zeros())
        steps.push(Step { from: block.cells[k], side })
      }

      bits = masks.clear_first_set_bit(bits)
    }
  }
}

pub fn Radio.track(self, cell: Cell) -> Track {
  seat = @seat_at[cell]
  @blocks[seat / block_size].lanes.get(seat % block_size).track
}

// These two are for listeners.
pub fn Radio.set_lane(edit self, cell: Cell, lane: Lane) {
  seat = @seat_at[cell]
  @blocks[seat / block_size].lanes.set(seat % block_size, lane)
}

pub fn Radio.set_cues(edit self, cell: Cell, cues: Cues) {
  seat = @seat_at[cell]
  @blocks[seat / block_size].lanes.set_cues(seat % block_size, cues)
}

// Moves a walker to an empty cell.
pub inline fn Radio.move(edit self, from: Cell, to: Cell, track: Track, cues: Cues) {
  proved require @is_listening(from), not @has_robot(to)
  claim every cell: Cell {
    @has_robot(cell) == (cell == to or (cell != from and (old self).has_robot(cell)))
  }

  claim every cell: Cell {
    @is_listening(cell) == (cell == to or (cell != from and (old self).is_listening(cell)))
  }

  seat = replace(edit @seat_at[from], vacant)
  @seat_at[to] = seat
  edit block = @blocks[seat / block_size]
  block.cells[seat % block_size] = to
  block.lanes.set_track(seat % block_size, track)
  block.lanes.set_cues(seat % block_size, cues)

  (before, after) = (@seats_around(from), @seats_around(to))
  var all_bits = seat
  for side in 0..6 { all_bits |= before[side] | after[side] }
  if all_bits >= links.capacity { return @arrive_slowly(from, to) }

  prove every side in 0..6 { after[side] < links.capacity }
  @unlink(from, before)
  @join(to, after)
}

// Finishes a move that ends beside a robot with no seat, or that the links can't hold.
fn Radio.arrive_slowly(edit self, from: Cell, to: Cell) {
  proved require not @has_robot(from), @is_listening(to)
  claim @keeps_links(old self) and @is_sensed(from) and @is_sensed(to)
  claim every side: Side { @can_sense(to, side) }

  @seat_neighbors(to)
  if @are_seats_linked() {
    @unlink(from, @seats_around(from))
    @link(to)
  }
}

pub fn Radio.are_seats_linked(self) -> Bool { @seats_end <= links.capacity }

fn Radio.link(edit self, cell: Cell) {
  proved require vacant < @seat_of(cell) < unseated_asleep
  claim @keeps_links(old self) and @is_joined(cell)

  if not @are_seats_linked() { return }

  // Only a listener's links are read, and all its neighbors have seats.
  var neighbors = @seats_around(cell)
  for side in 0..6 {
    if neighbors[side] >= unseated_asleep { neighbors[side] = vacant }
  }

  @join(cell, neighbors)
}

inline fn Radio.join(edit self, cell: Cell, neighbors: [Seat; 6]) {
  proved require vacant < @seat_of(cell) < unseated_asleep
  proved require every side: Side {
    seat = @seat_of(@beside(cell, side))
    neighbors[side] == if seat >= unseated_asleep { vacant } else { seat }
  }

  claim @keeps_links(old self) and @is_joined(cell)

  @links.join(@seat_at[cell], neighbors)
}

inline fn Radio.unlink(edit self, cell: Cell, neighbors: [Seat; 6]) {
  proved require not @has_robot(cell)
  proved require every side: Side { neighbors[side] == @seat_of(@beside(cell, side)) }
  claim @keeps_links(old self) and @is_sensed(cell)

  @links.part(neighbors)
}

inline fn Radio.seats_around(self, cell: Cell) -> [Seat; 6] { around(@seat_at, cell, @row) }

// These are the grid's offsets, written out so that one check covers them all.
inline fn around(by_cell: [u16], cell: Cell, row: RowLength) -> [u16; 6] {
  claim every side: Side { by_cell.get(cell + grid.offset(side, row)) == result[side] }

  near = by_cell[cell - row..cell + row + 1]
  [near[row + 1], near[2 * row], near[2 * row - 1], near[row - 1], near[0], near[1]]
}

fn Radio.is_listener(self, seat: Seat) -> Bool { (vacant < seat) & (seat < @listeners_end) }

pub fn Radio.start_listening(edit self, cell: Cell) {
  proved require @has_robot(cell)
  claim every other: Cell {
    @is_listening(other) == (other == cell or (old self).is_listening(other))
  }

  if @is_listener(@seat_at[cell]) { return }

  if @seat_at[cell] >= unseated_asleep { @add_seat(cell) }
  @swap_seats(@seat_at[cell], Seat(@listeners_end))
  @listeners_end += 1
  @seat_neighbors(cell)
  @link(cell)
}

pub fn Radio.stop_listening(edit self, cell: Cell) {
  claim every other: Cell {
    @is_listening(other) == (other != cell and (old self).is_listening(other))
  }

  if not @is_listener(@seat_at[cell]) { return }

  @set_lane(cell, Lane {})
  @listeners_end -= 1
  @swap_seats(@seat_at[cell], Seat(@listeners_end))

  // Thinning takes a look at every seat, so it waits until it's likely to free several.
  @stopped_count += 1
  if @stopped_count > 16 + @seats_end / 8 { @thin() }
}

fn Radio.seat_neighbors(edit self, cell: Cell) {
  claim @keeps_links(old self)
    and every side: Side { @seat_of(@beside(cell, side)) < unseated_asleep }

  for offset in [1, @row, @row - 1, -1, -@row, 1 - @row] {
    if @seat_at[cell + offset] >= unseated_asleep { @add_seat(Cell(cell + offset)) }
  }
}

fn Radio.add_seat(edit self, cell: Cell) {
  require @seat_at[cell] >= unseated_asleep, @seats_end < unseated_asleep
  claim @seat_at == (old @seat_at).with_item_at(cell, Seat(old @seats_end))
  claim @keeps_links(old self)
  claim @seats_end == old @seats_end + 1 and @listeners_end == old @listeners_end

  seat = Seat(@seats_end)
  @seats_end += 1
  if @seats_end > @blocks.size * block_size { @blocks.push(Block {}) }
  if @blocks.size > @now.size * blocks_per_page {
    @now.push([0; 64])
    @next.push([0; 64])
  }

  @blocks[seat / block_size].cells[seat % block_size] = cell
  if replace(edit @seat_at[cell], seat) == unseated_awake {
    @set_dice(seat, @rolls.make(@first_dice[cell]))
  } else {
    set_bit(edit @blocks[seat / block_size].awake, seat, false)
    set_sending(edit @next, seat, false)
  }
}

// Takes the seats away from the robots that no listener touches.
fn Radio.thin(edit self) {
  claim if (old self).is_wired() { @is_wired() }

  @stopped_count = 0
  were_linked = @are_seats_linked()
  for seat in reverse @listeners_end..@seats_end {
    invariant seat <= @seats_end <= old @seats_end and @listeners_end == old @listeners_end
    invariant if (old self).is_wired() {
      @are_neighbors_seated() and (@is_wired() or not were_linked)
    }

    cell = @cell(Seat(seat))
    if @seats_around(cell).any(neighbor => @is_listener(neighbor)) { continue }

    last = Seat(@seats_end - 1)
    @swap_seats(Seat(seat), last)
    @first_dice[cell] = @rolls.undo(@dice(cell))
    @seats_end -= 1
    is_awake = get_bit(@blocks[last / block_size].awake, last)
    @seat_at[cell] = if is_awake { unseated_awake } else { unseated_asleep }
  }

  if not were_linked {
    for seat in 1..@listeners_end {
      invariant if (old self).is_wired() {
        every cell: Cell {
          every side: Side {
            if vacant < @seat_of(cell) < seat { @can_sense(cell, side) }
          }
        }
      }

      @link(@cell(Seat(seat)))
    }
  }
}

// All that goes with a robot from one seat to another.
data Occupant { cell: Cell, dice: u32, is_awake: Bool, sends: Bool, steps: Bool, lane: Lane }

fn Radio.swap_seats(edit self, a: Seat, b: Seat) {
  proved require vacant < a < @seats_end, vacant < b < @seats_end
  claim @seat_at
    == (old @seat_at).with_item_at((old self).cell_of(a), b).with_item_at((old self).cell_of(b), a)
  claim @keeps_links(old self)
  claim @seats_end == old @seats_end and @listeners_end == old @listeners_end

  if a == b { return }

  (first, second) = (@occupant(a), @occupant(b))
  place(first, b, edit @blocks, edit @next)
  place(second, a, edit @blocks, edit @next)
  @seat_at[first.cell] = b
  @seat_at[second.cell] = a
  @link(first.cell)
  @link(second.cell)
}

fn Radio.occupant(self, seat: Seat) -> Occupant {
  block = @blocks[seat / block_size]
  Occupant {
    cell: block.cells[seat % block_size],
    dice: block.dice[seat % block_size],
    is_awake: get_bit(block.awake, seat),
    sends: is_sending(@next, seat),
    steps: get_bit(block.steps, seat),
    lane: block.lanes.get(seat % block_size),
  }
}

fn place(occupant: Occupant, seat: Seat, edit blocks: [Block], edit air: [Page]) {
  edit block = blocks[seat / block_size]
  block.cells[seat % block_size] = occupant.cell
  block.dice[seat % block_size] = occupant.dice
  set_bit(edit block.awake, seat, occupant.is_awake)
  set_bit(edit block.steps, seat, occupant.steps)
  set_sending(edit air, seat, occupant.sends)
  block.lanes.set(seat % block_size, occupant.lane)
}

fn is_sending(air: [Page], seat: Seat) -> Bool {
  (air[seat / 512][seat / 8 % 64] >> (seat % 8)) & 1 == 1
}

fn set_sending(edit air: [Page], seat: Seat, sends: Bool) {
  edit byte = air[seat / 512][seat / 8 % 64]
  byte = (byte & ~(u8(1) << (seat % 8))) | (u8(Int(sends)) << (seat % 8))
}

fn get_bit(word: u64, seat: Seat) -> Bool { (word >> (seat % block_size)) & 1 == 1 }

fn set_bit(edit word: u64, seat: Seat, is_set: Bool) {
  lane = Int(seat % block_size)
  word = (word & ~(u64(1) << lane)) | (u64(Int(is_set)) << lane)
}
