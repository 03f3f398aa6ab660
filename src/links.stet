// Remembers which seats are on the six sides of each, in a form that lets a shuffle look up whether
// they sent, for 64 seats at once.
import ./hex { Side }
import ./routine { Row, lane_count }

// A page of the air has a bit for each of 512 seats, which is set if it sends.
pub type Page = [u8; 64]

// A byte can say where a seat's bit is in the first four pages.
pub const capacity = 2048

pub type Seat = u16 where it < capacity

// The extra row keeps the six sides from competing for the same lines of the cache.
type Column = [u8; capacity + lane_count]

pub type Links {
  bytes: [Column; 6] = [[0; capacity + lane_count]; 6],
  masks: [Column; 6] = [[0; capacity + lane_count]; 6],  // 0 if there's no neighbor
}

const mask_of = all_masks()

fn all_masks() -> [u8; capacity] {
  var masks = [u8(0); capacity]
  for seat in 1..capacity { masks[seat] = u8(1) << (seat % 8) }
  masks
}

pub fn Links.new() -> Box<Links> { Box.of(Links {}) }

// The seat that's on one side of another, or -1 if the link makes no sense.
pub spec fn Links.neighbor(self, seat: Int, side: Side) -> Int {
  claim result < capacity

  if 0 <= seat < capacity { linked_seat(@bytes[side][seat], @masks[side][seat]) } else { -1 }
}

spec fn linked_seat(byte: u8, mask: u8) -> Int {
  opaque

  claim result < capacity and (result == 0) == (mask == 0)
  claim if result > 0 { byte == result / 8 and mask == 1 << (result % 8) }

  seat = 8 * Int(byte) + mask.trailing_zeros() % 8
  if mask == 0 { 0 } else if seat > 0 and mask == 1 << (seat % 8) { seat } else { -1 }
}

const are_masks_right: Bool = every seat in 1..capacity { mask_of[seat] == u8(1) << (seat % 8) }

proof fn link_reads_back(seat: Seat) {
  claim linked_seat(u8(seat / 8), mask_of[seat]) == seat

  prove are_masks_right
  prove (u8(1) << (seat % 8)).trailing_zeros() == seat % 8
}

// Tells a seat and its neighbors of each other. Seat 0 stands for an empty cell.
pub inline fn Links.join(edit self, seat: Seat, neighbors: [u16; 6]) {
  proved require every side in 0..6 { neighbors[side] != seat }
  claim every side: Side { @neighbor(seat, side) == neighbors[side] }
  claim every other in 0..capacity {
    every side: Side {
      other == seat
        or @neighbor(other, side)
          == if other == neighbors[hex.opposite(side)] {
            seat
          } else {
            (old self).neighbor(other, side)
          }
    }
  }

  for done in 0..6 {
    invariant every side: Side { side >= done or @neighbor(seat, side) == neighbors[side] }
    invariant every other in 0..capacity {
      every side: Side {
        other == seat
          or @neighbor(other, side)
            == if hex.opposite(side) < done and other == neighbors[hex.opposite(side)] {
              seat
            } else {
              (old self).neighbor(other, side)
            }
      }
    }

    @point(seat, Side(done), neighbors[done])
    @point(neighbors[done], hex.opposite(Side(done)), seat)
  }
}

inline fn Links.point(edit self, from: Seat, toward: Side, to: Seat) {
  claim every seat in 0..capacity {
    every side: Side {
      @neighbor(seat, side)
        == if seat == from and side == toward { to } else { (old self).neighbor(seat, side) }
    }
  }

  proof link_reads_back(to)
  @bytes[toward][from] = u8(to / 8)
  @masks[toward][from] = mask_of[to]
}

// Tells the neighbors of a cell that it's empty.
pub inline fn Links.part(edit self, neighbors: [u16; 6]) {
  claim every seat in 0..capacity {
    every side: Side {
      @neighbor(seat, side)
        == if seat == neighbors[hex.opposite(side)] { 0 } else { (old self).neighbor(seat, side) }
    }
  }

  for done in 0..6 {
    invariant every seat in 0..capacity {
      every side: Side {
        @neighbor(seat, side)
          == if hex.opposite(side) < done and seat == neighbors[hex.opposite(side)] {
            0
          } else {
            (old self).neighbor(seat, side)
          }
      }
    }

    @masks[hex.opposite(Side(done))][Seat(neighbors[done])] = 0
  }
}

// Finds the sides that each seat of a block touches, and those that sent.
pub inline fn Links.sense(self, air: [Page], block: Size, edit touching: Row, edit senders: Row) {
  require block < capacity / lane_count, 1 <= air.size <= 4

  first = block * lane_count
  var bytes: [Row; 6] = [[0; lane_count]; 6]
  first_page = air[0]
  for side in 0..6 {
    for k in 0..lane_count { bytes[side][k] = first_page[@bytes[side][first + k] & 63] }
  }

  for number in 1..air.size {
    page = air[number]
    start = u8(number * 64)
    for side in 0..6 {
      for k in 0..lane_count {
        at = @bytes[side][first + k]
        bytes[side][k] = if at >= start { page[at & 63] } else { bytes[side][k] }
      }
    }
  }

  for side in 0..6 {
    for k in 0..lane_count {
      mask = @masks[side][first + k]
      touching[k] |= if mask != 0 { u8(1) << side } else { 0 }
      senders[k] |= if bytes[side][k] & mask != 0 { u8(1) << side } else { 0 }
    }
  }
}
