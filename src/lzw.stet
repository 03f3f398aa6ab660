// GIF's compression. It writes the code for the longest string of pixels that has one, and gives
// the next free code to that string and the pixel after it. A code is as wide as the highest that
// has been given out.
//
// Pixels arrive in runs of one color, and a run costs the same however long it is. For that, the
// strings that differ only in the length of their last run are kept together, as a chain.
import cursor/low_bits

pub const color_bits = 5
pub const color_count = 1 << color_bits

pub type Pixel = u8 where it < color_count

// The first codes stand for the colors, and these follow them.
const clear_code = color_count
const end_code = color_count + 1
const max_width = 12
const code_count = 1 << max_width

type Code = u16 where it < code_count

// A chain goes by the code of its shortest string, so each color's own code names one.
data Chain {
  color: u8 = 0,
  size: u16 = 0,
  start: u16 = 0,            // where its codes are in `chained`, from the shortest string on
  sibling: Code = no_chain,  // another that follows the same string
}

// No string is followed by a color's own chain, so this can mean none.
const no_chain: Code = 0

// A chain has room for a power of two codes, and moves when they're used up. So it never takes more
// than four places for each.
const first_room = 4
const chained_size = 4 * code_count

pub type Compressor {
  chains: [Chain; code_count] = [Chain {}; code_count],
  // for each string, the first chain after it
  followers: [Code; code_count] = [no_chain; code_count],
  chained: [Code; chained_size] = [0; chained_size],
  chained_end: Size = 0,
  last_code: Code = end_code,

  // Each code that's written is kept at what `last_code` was then, until they're all packed.
  written: [Code; code_count + 1] = [0; code_count + 1],
  out: Bits = Bits {},

  // The pixels that haven't been written yet are this chain's string, with a last run this long.
  chain: Code = 0,
  length: Size = 0,
}

pub fn Compressor.new() -> Box<Compressor> {
  var compressor = Box.of(Compressor {})
  compressor.start()
  compressor
}

// Adds `count` pixels of one color.
pub fn Compressor.add(edit self, color: Pixel, count: Size) {
  if count == 0 { return }

  var chain = @chain, length = @length + count
  if color != @chains[chain].color {
    chain = if @length == 0 { Code(color) } else { @turn_to(color) }
    length = count
  }

  while length > @chains[chain].size {
    length -= @chains[chain].size
    if @write(@code_in(chain, @chains[chain].size)) {
      @lengthen(chain)
      if chain == color and length > @chains[chain].size { length = @write_streak(color, length) }
    }

    chain = Code(color)
  }

  (@chain, @length) = (chain, length)
}

// Passes all that has been added, compressed, to `use`, and is then ready to start again.
pub fn Compressor.finish(edit self, use: fn([u8])) {
  require @length > 0

  @written[@last_code] = @code_in(@chain, @length)
  @pack(end_code)
  use(@out.bytes[..@out.size + Int(@out.waiting > 0)])
  @start()
}

fn Compressor.start(edit self) {
  @out.restart_with(clear_code, color_bits + 1)
  (@chain, @length) = (0, 0)
  @forget_strings()
}

inline fn Compressor.code_in(self, chain: Code, length: Size) -> Code {
  @chained[@chains[chain].start + length - 1]
}

// Returns the chain in which the unwritten pixels go on in another color. If there's none, it
// writes them, and returns the color's own.
inline fn Compressor.turn_to(edit self, color: Pixel) -> Code {
  code = @code_in(@chain, @length)
  var chain = @followers[code]
  while chain != no_chain {
    if @chains[chain].color == color { return chain }
    chain = @chains[chain].sibling
  }

  if @write(code) {
    @start_chain(@last_code, color, @followers[code])
    @followers[code] = @last_code
  }

  Code(color)
}

// Writes a code, and gives out a new one. If none is left, it starts afresh and returns false.
inline fn Compressor.write(edit self, code: Code) -> Bool {
  @written[@last_code] = code
  if @last_code == code_count - 1 {
    @pack(clear_code)
    return false
  }

  @last_code += 1
  true
}

inline fn Compressor.start_chain(edit self, code: Code, color: Pixel, sibling: Code) {
  @chains[code] = Chain { color, size: 1, start: u16(@chained_end), sibling }
  @chained[@chained_end] = code
  @chained_end += first_room
}

// Adds the newest code to the end of a chain.
inline fn Compressor.lengthen(edit self, code: Code) {
  edit chain = @chains[code]
  if (chain.size >= first_room) & chain.size.is_power_of_two() {
    @chained.copy_items(chain.start, @chained_end, chain.size)
    chain.start = u16(@chained_end)
    @chained_end += 2 * chain.size
  }

  @chained[chain.start + chain.size] = @last_code
  chain.size += 1
}

// In a long run, each string is the one that was just given a code, so the codes simply count up.
// This writes as many as the color's own chain has room for, and returns how many pixels are left.
inline fn Compressor.write_streak(edit self, color: Pixel, length: Size) -> Size {
  edit chain = @chains[color]
  room = max(1 << (chain.size - 1).bit_width(), first_room) - chain.size
  most = min(room, code_count - 1 - @last_code)
  edit written = @written[@last_code..@last_code + most]
  edit chained = @chained[chain.start + chain.size..chain.start + chain.size + most]
  var count = 0, left = length, size = Int(chain.size), code = @last_code
  while count < most and left > size {
    written[count] = code
    code += 1
    chained[count] = code
    (count, left, size) = (count + 1, left - size, size + 1)
  }

  (chain.size, @last_code) = (u16(size), code)
  left
}

// Packs the written codes and one more, and forgets all the strings. A reader gives out a code
// after the last string too, before it sees that it was the last.
fn Compressor.pack(edit self, closing: Code) {
  end = @last_code + 2
  @written[end - 1] = closing
  var start = end_code
  for width in color_bits + 1..=max_width {
    wider = if width == max_width { end } else { min(1 << width, end) }
    @out.add(@written[start..wider], width)
    start = wider
  }

  @forget_strings()
}

fn Compressor.forget_strings(edit self) {
  @followers[..@last_code + 1].fill(no_chain)
  (@last_code, @chained_end) = (end_code, 0)
  for color in 0..color_count { @start_chain(Code(color), Pixel(color), no_chain) }
}

// `size` bytes are full, and the `waiting` bits in `word` are in the one after them too.
data Bits { bytes: List<u8> = [], size: Size = 0, word: u64 = 0, waiting: Int = 0 }

fn Bits.restart_with(edit self, code: Code, width: Int) {
  (@size, @word, @waiting) = (0, code, width)
}

fn Bits.add(edit self, codes: [Code], width: Int) {
  require 1 <= width <= max_width

  @bytes.grow_to(@size + 2 * codes.size + 8, 0)
  var size: Int = @size, word = @word, waiting = @waiting, at = 0
  while at + 4 <= codes.size {
    var four: u64 = 0
    for k in 0..4 { four |= u64(codes[at + k]) << (k * width) }
    low_bits.add_bits(edit word, edit waiting, four, 4 * width)
    low_bits.flush_bytes(edit @bytes, edit size, edit word, edit waiting)
    at += 4
  }

  for code in codes[at..] {
    low_bits.add_bits(edit word, edit waiting, code, width)
    low_bits.flush_bytes(edit @bytes, edit size, edit word, edit waiting)
  }

  (@size, @word, @waiting) = (size, word, waiting)
}
