// The terms and lemmas that the radio's helpers are proved with.
part of radio

spec fn Radio.keeps_links(self, before: Radio) -> Bool {
  every cell: Cell {
    every side: Side {
      if before.can_sense(cell, side) { @can_sense(cell, side) }
    }
  }
}

// These are the sides that have a robot and those that sent, before any collision.
spec fn Radio.are_true_sides(self, seat: Int, touching: u8, senders: u8) -> Bool {
  require 0 <= seat < @blocks.size * block_size

  touching <= hex.all_sides and senders <= hex.all_sides and every side: Side {
    neighbor = @beside(@cell_of(seat), side)
    has_bit(touching, side) == @has_robot(neighbor)
      and has_bit(senders, side) == @has_sent(neighbor)
  }
}

proof fn bit_of_word(page: Page, at: Int, k: Int) {
  require 0 <= at <= 56, 0 <= k < 64
  claim has_bit(page.load_le64(at), k) == has_bit(page[at + k / 8], k % 8)

  prove (page.load_le64(at) >> (k / 8 * 8)) & 0xff == page[at + k / 8]
}

spec fn is_only_sender(senders: u8, own_sends: Bool, heard: u8) -> Bool {
  if senders <= hex.all_sides {
    heard <= hex.all_sides and every side: Side {
      is_clear = not own_sends
        and every other: Side { other == side or not has_bit(senders, other) }
      has_bit(heard, side) == (is_clear and has_bit(senders, side))
    }
  }
}

spec fn flags_for(has_robot: Bool, has_sent: Bool) -> Int { Int(has_robot) + 256 * Int(has_sent) }

spec fn Radio.are_true_flags(self, flags: [u16]) -> Bool {
  every cell, flag in flags {
    flag == if vacant < @seat_of(cell) < @seats_end { flags_for(true, @has_sent(cell)) } else { 0 }
  }
}

// Each robot that has a seat beside this cell can sense it.
spec fn Radio.is_sensed(self, cell: Cell) -> Bool {
  every other: Cell {
    every side: Side {
      if vacant < @seat_of(other) < unseated_asleep and @beside(other, side) == cell {
        @can_sense(other, side)
      }
    }
  }
}

// The robot in it can sense them too.
spec fn Radio.is_joined(self, cell: Cell) -> Bool {
  @is_sensed(cell) and every side: Side {
    if @seat_of(@beside(cell, side)) < unseated_asleep { @can_sense(cell, side) }
  }
}

spec fn Radio.are_neighbors_seated(self) -> Bool {
  every cell: Cell {
    every side: Side {
      if @is_listening(cell) { @seat_of(@beside(cell, side)) < unseated_asleep }
    }
  }
}
