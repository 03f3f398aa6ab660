// Remembers which seats are on the six sides of each, in a form that lets a shuffle look up whether
// they sent, for 64 seats at once.
part proofs/links

import ./hex { Side }
import ./routine { Row, lane_count }

// A page of the air has a bit for each of 512 seats, which is set if it sends.
pub type Page = [u8; page_size]

pub const page_size = 64

// A byte can say where a seat's bit is in the first four pages.
pub const capacity = 2048

pub type Seat = u16 where it < capacity

// The extra row keeps the six sides from competing for the same lines of the cache.
type Column = [u8; capacity + lane_count]

pub type Links {
  bytes: [Column; 6] = [[0; capacity + lane_count]; 6],
  masks: [Column; 6] = [[0; capacity + lane_count]; 6],  // 0 if there's no neighbor
}

const mask_of = all_masks()

fn all_masks() -> [u8; capacity] {
  var masks = [u8(0); capacity]
  for seat in 1..capacity { masks[seat] = u8(1) << (seat % 8) }
  masks
}

pub fn Links.new() -> Box<Links> { Box.of(Links {}) }

// The seat that's on one side of another, or -1 if the link makes no sense.
pub spec fn Links.neighbor(self, seat: Int, side: Side) -> Int {
  claim result < capacity

  if 0 <= seat < capacity { linked_seat(@bytes[side][seat], @masks[side][seat]) } else { -1 }
}

// Tells a seat and its neighbors of each other. Seat 0 stands for an empty cell.
pub inline fn Links.join(edit self, seat: Seat, neighbors: [u16; 6]) {
  proved require every side in 0..6 { neighbors[side] != seat }
  claim every side: Side { @neighbor(seat, side) == neighbors[side] }
  claim every other in 0..capacity {
    every side: Side {
      other == seat
        or @neighbor(other, side)
          == if other == neighbors[hex.opposite(side)] {
            seat
          } else {
            (old self).neighbor(other, side)
          }
    }
  }

  for done in 0..6 {
    invariant every side: Side { side >= done or @neighbor(seat, side) == neighbors[side] }
    invariant every other in 0..capacity {
      every side: Side {
        other == seat
          or @neighbor(other, side)
            == if hex.opposite(side) < done and other == neighbors[hex.opposite(side)] {
              seat
            } else {
              (old self).neighbor(other, side)
            }
      }
    }

    @point(seat, Side(done), neighbors[done])
    @point(neighbors[done], hex.opposite(Side(done)), seat)
  }
}

inline fn Links.point(edit self, from: Seat, toward: Side, to: Seat) {
  claim every seat in 0..capacity {
    every side: Side {
      @neighbor(seat, side)
        == if seat == from and side == toward { to } else { (old self).neighbor(seat, side) }
    }
  }

  proof link_reads_back(to)
  @bytes[toward][from] = u8(to / 8)
  @masks[toward][from] = mask_of[to]
}

// Tells the neighbors of a cell that it's empty.
pub inline fn Links.part(edit self, neighbors: [u16; 6]) {
  claim every seat in 0..capacity {
    every side: Side {
      @neighbor(seat, side)
        == if seat == neighbors[hex.opposite(side)] { 0 } else { (old self).neighbor(seat, side) }
    }
  }

  for done in 0..6 {
    invariant every seat in 0..capacity {
      every side: Side {
        @neighbor(seat, side)
          == if hex.opposite(side) < done and seat == neighbors[hex.opposite(side)] {
            0
          } else {
            (old self).neighbor(seat, side)
          }
      }
    }

    @masks[hex.opposite(Side(done))][Seat(neighbors[done])] = 0
  }
}

pub spec fn has_sent(air: [Page], seat: Int) -> Bool {
  0 < seat < 512 * air.size and has_bit(air[seat / 512][seat / 8 % 64], seat % 8)
}

// The two sets are right about this side of the seat, if its link there leads into the air.
spec fn Links.is_read(self, air: [Page], seat: Int, side: Side, touching: u8, senders: u8) -> Bool {
  neighbor = @neighbor(seat, side)
  if 0 <= neighbor < 512 * air.size {
    has_bit(touching, side) == (neighbor != 0) and has_bit(senders, side) == has_sent(air, neighbor)
  }
}

// Finds the sides that each seat of a block touches, and those that sent.
pub inline fn Links.sense(self, air: [Page], block: Size, edit touching: Row, edit senders: Row) {
  require block < capacity / lane_count, 1 <= air.size <= 4
  proved require every k in 0..lane_count { touching[k] == 0 and senders[k] == 0 }
  claim every k in 0..lane_count { touching[k] <= hex.all_sides and senders[k] <= hex.all_sides }
  claim every k in 0..lane_count {
    every side: Side {
      @is_read(air, block * lane_count + k, side, touching[k], senders[k])
    }
  }

  first = block * lane_count
  var bytes: [Row; 6] = [[0; lane_count]; 6]
  @fetch(air, first, edit bytes)
  for side in 0..6 {
    invariant every k in 0..lane_count { touching[k] < 1 << side and senders[k] < 1 << side }
    invariant every k in 0..lane_count {
      every done in 0..side {
        mask = @masks[done][first + k]
        has_bit(touching[k], done) == (mask != 0)
          and has_bit(senders[k], done) == (bytes[done][k] & mask != 0)
      }
    }

    for k in 0..lane_count {
      mask = @masks[side][first + k]
      touching[k] = extend(touching[k], Side(side), mask != 0)
      senders[k] = extend(senders[k], Side(side), bytes[side][k] & mask != 0)
    }
  }

  prove every k in 0..lane_count {
    every side: Side { @is_read(air, first + k, side, touching[k], senders[k]) }
  } by {
    mask_picks_bit(bytes[side][k], @masks[side][first + k], @neighbor(first + k, side) % 8)
  }
}

// Adds the next side to a set of the earlier ones, or leaves it out.
inline fn extend(set: u8, side: Side, is_in: Bool) -> u8 {
  claim if set < 1 << side { is_extended(set, side, is_in, result) }

  set | if is_in { u8(1) << side } else { 0 }
}

// Finds the byte of the air that each of a block's links leads to.
inline fn Links.fetch(self, air: [Page], first: Size, edit bytes: [Row; 6]) {
  require first <= capacity - lane_count, 1 <= air.size <= 4
  claim every side in 0..6 {
    every k in 0..lane_count {
      is_fetched(bytes[side][k], @bytes[side][first + k], air, air.size)
    }
  }

  first_page = air[0]
  for side in 0..6 {
    for k in 0..lane_count { bytes[side][k] = first_page[@bytes[side][first + k] & 63] }
  }

  for number in 1..air.size {
    page = air[number]
    start = u8(number * 64)
    for side in 0..6 {
      for k in 0..lane_count {
        invariant every any_side in 0..6 {
          every j in 0..lane_count {
            is_done = any_side < side or (any_side == side and j < k)
            is_fetched(bytes[any_side][j], @bytes[any_side][first + j], air, number + Int(is_done))
          }
        }

        at = @bytes[side][first + k]
        bytes[side][k] = if at >= start { page[at & 63] } else { bytes[side][k] }
      }
    }
  }
}
