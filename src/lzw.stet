// GIF's compression. It writes the code for the longest string of pixels that has one, and gives
// the next free code to that string and the pixel after it. A code is as wide as the highest that
// has been given out.
//
// Pixels arrive in runs of one color, and a run costs the same however long it is. For that, the
// strings that differ only in the length of their last run are kept together, as a chain.
import cursor/low_bits

pub const color_bits = 5
pub const color_count = 1 << color_bits

pub type Pixel = u8 where it < color_count

// The first codes stand for the colors, and these follow them.
const clear_code = color_count
const end_code = color_count + 1
const code_count = 1 << 12

type Code = u16 where it < code_count

// A chain goes by the code of its shortest string, so each color's own code names one.
data Chain {
  color: u8 = 0,
  size: u16 = 0,
  start: u16 = 0,            // where its codes are in `chained`, from the shortest string on
  sibling: Code = no_chain,  // another that follows the same string
}

const no_chain: Code = clear_code

// A chain has room for a power of two codes, and moves when they're used up. So it never takes more
// than four places for each.
const first_room = 4
const chained_size = 4 * code_count

pub type Compressor {
  chains: [Chain; code_count] = [Chain {}; code_count],
  followers: [Code; code_count] = [0; code_count],  // for each string, the first chain after it
  chained: [Code; chained_size] = [0; chained_size],
  chained_end: Size = 0,
  last_code: Code = end_code,
  out: low_bits.Writer = low_bits.Writer.new(),

  // The pixels that haven't been written yet are this chain's string, with a last run this long.
  chain: Code = 0,
  length: Size = 0,
}

pub fn Compressor.new() -> Box<Compressor> {
  var compressor = Box.of(Compressor {})
  compressor.clear()
  compressor
}

// Adds `count` pixels of one color.
pub inline fn Compressor.add(edit self, color: Pixel, count: Size) {
  if count == 0 { return }

  var chain = @chain, length = @length + count
  if color != @chains[chain].color {
    chain = if @length == 0 { Code(color) } else { @turn_to(color) }
    length = count
  }

  while length > @chains[chain].size {
    length -= @chains[chain].size
    if @write(@code_in(chain, @chains[chain].size)) { @lengthen(chain) }
    chain = Code(color)
  }

  (@chain, @length) = (chain, length)
}

// Returns all that has been added, compressed, and is then ready to start again.
pub fn Compressor.finish(edit self) -> List<u8> {
  require @length > 0

  // A reader gives out a code after this string too, before it sees that it was the last.
  @out.put(@code_in(@chain, @length), @last_code.bit_width())
  @out.put(end_code, min(@last_code + 1, code_count - 1).bit_width())
  compressed = replace(edit @out, low_bits.Writer.new()).finish()
  (@last_code, @length, @chain) = (end_code, 0, 0)
  @clear()
  compressed
}

inline fn Compressor.code_in(self, chain: Code, length: Size) -> Code {
  @chained[@chains[chain].start + length - 1]
}

// Returns the chain in which the unwritten pixels go on in another color. If there's none, it
// writes them, and returns the color's own.
inline fn Compressor.turn_to(edit self, color: Pixel) -> Code {
  code = @code_in(@chain, @length)
  var chain = @followers[code]
  while chain != no_chain {
    if @chains[chain].color == color { return chain }
    chain = @chains[chain].sibling
  }

  if @write(code) {
    @start_chain(@last_code, color, @followers[code])
    @followers[code] = @last_code
  }

  Code(color)
}

// Writes a code, and gives out a new one. If none is left, it starts afresh and returns false.
inline fn Compressor.write(edit self, code: Code) -> Bool {
  @out.put(code, @last_code.bit_width())
  if @last_code == code_count - 1 {
    @clear()
    return false
  }

  @last_code += 1
  @followers[@last_code] = no_chain
  true
}

inline fn Compressor.start_chain(edit self, code: Code, color: Pixel, sibling: Code) {
  @chains[code] = Chain { color, size: 1, start: u16(@chained_end), sibling }
  @chained[@chained_end] = code
  @chained_end += first_room
}

// Adds the newest code to the end of a chain.
inline fn Compressor.lengthen(edit self, code: Code) {
  edit chain = @chains[code]
  if (chain.size >= first_room) & chain.size.is_power_of_two() {
    @chained.copy_items(chain.start, @chained_end, chain.size)
    chain.start = u16(@chained_end)
    @chained_end += 2 * chain.size
  }

  @chained[chain.start + chain.size] = @last_code
  chain.size += 1
}

fn Compressor.clear(edit self) {
  @out.put(clear_code, @last_code.bit_width())
  (@last_code, @chained_end) = (end_code, 0)
  for color in 0..color_count {
    @start_chain(Code(color), Pixel(color), no_chain)
    @followers[color] = no_chain
  }
}
