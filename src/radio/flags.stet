// The slower way of sensing, for when there are too many seats for the links. It marks each seated
// robot's cell with flags, and then reads the six cells around each listener.
part of radio

// Does what the links would, when there are too many seats for them. It leaves all the sides that
// sent in `heard`.
fn Radio.sense_singly(edit self) {
  proved require @is_wired()
  claim @seat_at == old @seat_at and @blocks.size == old @blocks.size
  claim every seat in 1..@listeners_end {
    (old self).are_true_sides(seat, @touching_of(seat), @heard_of(seat))
  }

  flags = @flags()
  row = @row
  for i in 0..blocks_for(@listeners_end) {
    invariant every seat in 1..min(@listeners_end, i * block_size) {
      (old self).are_true_sides(seat, @touching_of(seat), @heard_of(seat))
    }

    edit block = @blocks[i]
    for k in Int(i == 0)..min(block_size, @listeners_end - i * block_size) {
      invariant every j in Int(i == 0)..k {
        (old self).are_true_sides(i * block_size + j, block.touching[j], block.heard[j])
      }

      (block.touching[k], block.heard[k]) = read_flags(around(flags, block.cells[k], row))
    }
  }
}

// Returns the flags for each cell, but leaves out the robots that have no seat.
fn Radio.flags(self) -> List<u16> {
  claim every cell, flag in result {
    flag == if vacant < @seat_of(cell) < @seats_end { flags_for(true, @has_sent(cell)) } else { 0 }
  }

  var flags = List.filled(@seat_at.size, u16(0))
  for i, block in @blocks[..blocks_for(@seats_end)] {
    invariant every cell, flag in flags {
      flag
        == if vacant < @seat_of(cell) < min(@seats_end, i * block_size) {
          flags_for(true, @has_sent(cell))
        } else {
          0
        }
    }

    sent = sends_of_block(@now, i)
    for k in Int(i == 0)..min(block_size, @seats_end - i * block_size) {
      invariant every cell, flag in flags {
        flag
          == if vacant < @seat_of(cell) < i * block_size + k {
            flags_for(true, @has_sent(cell))
          } else {
            0
          }
      }

      prove block.cells[k] == @cell_of(i * block_size + k)
      flags[block.cells[k]] = 1 | u16(((sent >> k) & 1) << 8)
    }
  }

  flags
}

// Returns the sides that have a robot, and those that sent.
inline fn read_flags(neighbors: [u16; 6]) -> (u8, u8) {
  proved require every side: Side { neighbors[side] is 0 | 1 | 257 }
  claim result.0 <= hex.all_sides and result.1 <= hex.all_sides
  claim every side in 0..6 {
    has_bit(result.0, side) == (neighbors[side] != 0)
      and has_bit(result.1, side) == (neighbors[side] == 257)
  }

  var sides = 0
  for side in 0..6 { sides |= Int(neighbors[side]) << side }
  (u8(sides & 0xff), u8(sides >> 8))
}
