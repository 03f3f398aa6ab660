// Where a seat's data lies. Each seat is one lane of a block, and one bit of a page of the air,
// which says who sends. The links and the spec functions work those places out for themselves.
part of radio

const block_size = routine.lane_count

// In a page, each block has a word, whose lowest bit is for its first seat.
const bytes_per_word = block_size / 8
const blocks_per_page = links.page_size / bytes_per_word
const silent_page: Page = [0; links.page_size]

// The seats that are worked on at once, with one in each lane of a vector.
type Block {
  dice: [u32; block_size] = [0; block_size],
  cells: [Cell; block_size] = [0; block_size],
  lanes: Lanes = Lanes.new(),

  // What the listeners sensed in this round. `heard` has one side or none.
  touching: Row = [0; block_size],
  heard: Row = [0; block_size],

  // These have a bit for each seat.
  awake: u64 = 0,
  steps: u64 = 0,
  unusual: u64 = 0,
}

inline fn block_of(seat: Size) -> Size { seat / block_size }
inline fn lane_of(seat: Size) -> masks.Lane64 { seat % block_size }

// Returns how many blocks it takes to hold this many seats.
inline fn blocks_for(seat_count: Size) -> Size { (seat_count + block_size - 1) / block_size }

// These two are for a word that has a bit for each seat of a block.
fn get_bit(word: u64, seat: Seat) -> Bool { (word >> lane_of(seat)) & 1 == 1 }

fn set_bit(edit word: u64, seat: Seat, is_set: Bool) {
  lane = lane_of(seat)
  word = (word & ~(u64(1) << lane)) | (u64(Int(is_set)) << lane)
}

// Returns the page that has a block's word, and the byte at which it begins.
inline fn find_word(block: Size) -> (Size, Size) {
  (block / blocks_per_page, block % blocks_per_page * bytes_per_word)
}

inline fn sends_of_block(air: [Page], block: Size) -> u64 {
  claim every k in 0..block_size {
    block * block_size + k == vacant
      or has_bit(result, k) == links.has_sent(air, block * block_size + k)
  } by {
    bit_of_word(air[find_word(block).0], find_word(block).1, k)
  }

  (page, at) = find_word(block)
  air[page].load_le64(at)
}

inline fn set_sends_of_block(edit air: [Page], block: Size, sends: u64) {
  (page, at) = find_word(block)
  air[page].store_le64(at, sends)
}

fn is_sending(air: [Page], seat: Seat) -> Bool {
  get_bit(sends_of_block(air, block_of(seat)), seat)
}

fn set_sending(edit air: [Page], seat: Seat, sends: Bool) {
  var word = sends_of_block(air, block_of(seat))
  set_bit(edit word, seat, sends)
  set_sends_of_block(edit air, block_of(seat), word)
}
