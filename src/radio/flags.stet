// The slower way of sensing, for when there are too many seats for the links. It marks each seated
// robot's cell with flags, and then reads the six cells around each listener.
part of radio

// A cell's two flags are a byte apart. So when each neighbor's are shifted by its side, the low
// bytes add up to the sides that have a robot, and the high bytes to the sides that sent.
const sent_shift = 8
const robot_flag: u16 = 1
const sender_flags: u16 = robot_flag | (1 << sent_shift)

// Returns the flags for each cell, but leaves out the robots that have no seat.
fn Radio.flags(self) -> List<u16> {
  claim @are_true_flags(result)

  var flags = List.filled(@seat_at.size, u16(0))
  for i, block in @blocks[..blocks_for(@seats_end)] {
    invariant every cell, flag in flags {
      flag
        == if vacant < @seat_of(cell) < min(@seats_end, i * block_size) {
          flags_for(true, @has_sent(cell))
        } else {
          0
        }
    }

    sent = sends_of_block(@now, i)
    for k in Int(i == 0)..min(block_size, @seats_end - i * block_size) {
      invariant every cell, flag in flags {
        flag
          == if vacant < @seat_of(cell) < i * block_size + k {
            flags_for(true, @has_sent(cell))
          } else {
            0
          }
      }

      prove block.cells[k] == @cell_of(i * block_size + k)
      flags[block.cells[k]] = robot_flag | u16(((sent >> k) & 1) << sent_shift)
    }
  }

  flags
}

// Finds the sides that each listener of a block touches, and those that sent, as the links would.
fn Radio.sense_singly(self, flags: [u16], block: Size) -> (Row, Row) {
  proved require @is_wired(), @are_true_flags(flags)
  claim every k in 0..block_size {
    if 0 < block * block_size + k < @listeners_end {
      @are_true_sides(block * block_size + k, result.0[k], result.1[k])
    }
  }

  var touching: Row = [0; block_size], senders: Row = [0; block_size]
  (cells, row) = (@blocks[block].cells, @row)
  for k in Int(block == 0)..min(block_size, @listeners_end - block * block_size) {
    (touching[k], senders[k]) = read_flags(around(flags, cells[k], row))
  }

  (touching, senders)
}

// Returns the sides that have a robot, and those that sent.
inline fn read_flags(neighbors: [u16; 6]) -> (u8, u8) {
  proved require every side: Side { neighbors[side] is 0 | radio.robot_flag | radio.sender_flags }
  claim result.0 <= hex.all_sides and result.1 <= hex.all_sides
  claim every side in 0..6 {
    has_bit(result.0, side) == (neighbors[side] != 0)
      and has_bit(result.1, side) == (neighbors[side] == sender_flags)
  }

  var sides = 0
  for side in 0..6 { sides |= Int(neighbors[side]) << side }
  (u8(sides & 0xff), u8(sides >> sent_shift))
}
