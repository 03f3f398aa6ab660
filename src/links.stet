// Remembers which seats are on the six sides of each, in a form that lets a shuffle look up whether
// they sent, for 64 seats at once.
import ./hex { Side }
import ./routine { Row, lane_count }

// A page of the air has a bit for each of 512 seats, which is set if it sends.
pub type Page = [u8; 64]

// A byte can say where a seat's bit is in the first four pages.
pub const capacity = 2048

pub type Seat = u16 where it < capacity

// The extra row keeps the six sides from competing for the same lines of the cache.
type Column = [u8; capacity + lane_count]

pub type Links {
  bytes: [Column; 6] = [[0; capacity + lane_count]; 6],
  masks: [Column; 6] = [[0; capacity + lane_count]; 6],  // 0 if there's no neighbor
}

const mask_of = all_masks()

fn all_masks() -> [u8; capacity] {
  var masks = [u8(0); capacity]
  for seat in 1..capacity { masks[seat] = u8(1) << (seat % 8) }
  masks
}

pub fn Links.new() -> Box<Links> { Box.of(Links {}) }

// Tells a seat and its neighbors of each other. Seat 0 stands for an empty cell.
pub inline fn Links.join(edit self, seat: Seat, side: Side, neighbor: Seat) {
  @bytes[side][seat] = u8(neighbor / 8)
  @masks[side][seat] = mask_of[neighbor]
  @bytes[hex.opposite(side)][neighbor] = u8(seat / 8)
  @masks[hex.opposite(side)][neighbor] = mask_of[seat]
}

// Tells a neighbor that the cell whose `side` it's on is empty.
pub inline fn Links.part(edit self, side: Side, neighbor: Seat) {
  @masks[hex.opposite(side)][neighbor] = 0
}

// Finds the sides that each seat of a block touches, and those that sent.
pub inline fn Links.sense(self, air: [Page], block: Size, edit touching: Row, edit senders: Row) {
  require block < capacity / lane_count, 1 <= air.size <= 4

  first = block * lane_count
  var bytes: [Row; 6] = [[0; lane_count]; 6]
  first_page = air[0]
  for side in 0..6 {
    for k in 0..lane_count { bytes[side][k] = first_page[@bytes[side][first + k] & 63] }
  }

  for number in 1..air.size {
    page = air[number]
    start = u8(number * 64)
    for side in 0..6 {
      for k in 0..lane_count {
        at = @bytes[side][first + k]
        bytes[side][k] = if at >= start { page[at & 63] } else { bytes[side][k] }
      }
    }
  }

  for side in 0..6 {
    for k in 0..lane_count {
      mask = @masks[side][first + k]
      touching[k] |= if mask != 0 { u8(1) << side } else { 0 }
      senders[k] |= if bytes[side][k] & mask != 0 { u8(1) << side } else { 0 }
    }
  }
}
