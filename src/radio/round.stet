// A round: the listeners sense, hear and go through their routine, and everyone rolls to send.
part of radio

// Runs the routine for each listener, and rolls the dice of all the others. Returns whether any
// robot needs its whole program.
pub inline fn Radio.begin_round(edit self) -> Bool {
  proved require @is_wired()

  // Each listener feels just the robots beside it. It hears one if that one sent in the last round,
  // and neither it nor any other neighbor did.
  claim every seat in 1..@listeners_end {
    (old self).are_true_senses(seat, @touching_of(seat), @heard_of(seat))
  }

  is_linked = @are_seats_linked()
  flags: List<u16> = if is_linked { [] } else { @flags() }

  can_send = if @is_silent { 0 } else { u64.max_value() }
  listening_blocks = blocks_for(@listeners_end)
  used_blocks = blocks_for(@seats_end)
  used_pages = (used_blocks + blocks_per_page - 1) / blocks_per_page
  var unusual: u64 = 0
  for i in 0..listening_blocks {
    invariant every seat in 1..min(@listeners_end, i * block_size) {
      (old self).are_true_senses(seat, @touching_of(seat), @heard_of(seat))
    }

    var touching: Row = [0; block_size], senders: Row = [0; block_size]
    if is_linked {
      @links.sense(@now[..used_pages], i, edit touching, edit senders)
    } else {
      (touching, senders) = @sense_singly(flags, i)
    }

    prove every k in 0..block_size {
      if 0 < i * block_size + k < @listeners_end {
        (old self).are_true_sides(i * block_size + k, touching[k], senders[k])
      }
    }

    heard = hear(senders, sends_of_block(@now, i))
    prove every k in 0..block_size {
      if 0 < i * block_size + k < @listeners_end {
        (old self).are_true_senses(i * block_size + k, touching[k], heard[k])
      }
    }

    edit block = @blocks[i]
    (block.touching, block.heard) = (touching, heard)
    decisions = block.lanes.run(touching, heard, edit block.dice, @sending_limit)
    sends = decisions.sends & block.awake & can_send
    set_sends_of_block(edit @next, i, sends)
    block.steps = decisions.steps
    block.unusual = decisions.unusual
    unusual |= decisions.unusual
  }

  for i in listening_blocks..used_blocks {
    edit block = @blocks[i]
    var rolled = [u32(0); block_size]
    for k in 0..block_size { rolled[k] = dice.roll(block.dice[k]) }
    block.dice = rolled
    sends = routine.at_most(rolled, @sending_limit) & block.awake & can_send
    set_sends_of_block(edit @next, i, sends)
  }

  @rolls.add_one()
  unusual != 0
}

pub inline fn Radio.end_round(edit self) { swap(edit @now, edit @next) }

// Returns the cell of the first listener that needs its whole program, and moves `seat` past it.
pub fn Radio.next_unusual(self, edit seat: Size) -> Cell? {
  claim if result is some(cell) { @is_listening(cell) and old seat <= @seat_of(cell) < seat }

  while seat < @listeners_end {
    bits = @blocks[block_of(seat)].unusual >> lane_of(seat)
    if bits == 0 {
      seat += block_size - lane_of(seat)
    } else {
      found = Seat(seat + masks.first_set_bit(bits))
      seat = Int(found) + 1
      if @is_listener(found) { return @cell(found) }
    }
  }

  none
}

// Returns the sides that a listener touched in this round, and the one that it heard.
pub fn Radio.senses(self, seat: Seat) -> (Sides, Side?) {
  claim result.0 == @touching_of(seat)
  claim if result.1 is some(side) { has_bit(@heard_of(seat), side) } else { @heard_of(seat) == 0 }

  block = @blocks[block_of(seat)]
  heard = block.heard[lane_of(seat)]
  (block.touching[lane_of(seat)], if heard == 0 { none } else { Side(heard.trailing_zeros()) })
}

spec fn Radio.touching_of(self, seat: Int) -> u8 {
  require 0 <= seat < @blocks.size * block_size

  @blocks[seat / block_size].touching[seat % block_size]
}

spec fn Radio.heard_of(self, seat: Int) -> u8 {
  require 0 <= seat < @blocks.size * block_size

  @blocks[seat / block_size].heard[seat % block_size]
}

spec fn Radio.has_sent(self, cell: Int) -> Bool { links.has_sent(@now, @seat_of(cell)) }

spec fn Radio.are_true_senses(self, seat: Int, touching: u8, heard: u8) -> Bool {
  require 0 <= seat < @blocks.size * block_size

  cell = @cell_of(seat)
  touching <= hex.all_sides and heard <= hex.all_sides and every side: Side {
    is_clear = not @has_sent(cell)
      and every other: Side { other == side or not @has_sent(@beside(cell, other)) }
    has_bit(touching, side) == @has_robot(@beside(cell, side))
      and has_bit(heard, side) == (is_clear and @has_sent(@beside(cell, side)))
  }
}

inline fn without_collision(senders: u8, own_sends: Bool) -> u8 {
  claim is_only_sender(senders, own_sends, result)

  is_lost = (senders & (senders -% 1) != 0) | own_sends
  if is_lost { 0 } else { senders }
}

// A robot hears a message only if exactly one of its neighbors sent one, and it didn't itself.
inline fn hear(senders: Row, own_sends: u64) -> Row {
  claim every k in 0..block_size { is_only_sender(senders[k], has_bit(own_sends, k), result[k]) }

  var heard: Row = [0; block_size]
  for k in 0..block_size {
    heard[k] = without_collision(senders[k], (own_sends >> k) & 1 != 0)
  }

  heard
}
