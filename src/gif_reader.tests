// A slow, plain reader of GIF89a files, written from the format's specification.
import cursor/low_bits

pub data Frame { pixels: List<u8>, delay: Int }
pub data Movie { width: Int, height: Int, palette: List<u8>, frames: List<Frame> }

fn take_bytes(file: [u8], edit at: Int, count: Int) -> List<u8> {
  at += count
  copy file[at - count..at]
}

fn take_blocks(file: [u8], edit at: Int) -> List<u8> {
  var joined = List<u8>()
  loop {
    size = take_bytes(file, edit at, 1)[0]
    if size == 0 { return joined }
    joined.append(take_bytes(file, edit at, size))
  }
}

fn number(bytes: [u8], at: Int) -> Int { Int(bytes[at]) + 256 * Int(bytes[at + 1]) }

// Returns the whole picture as it looks after each frame.
pub fn read_gif(file: [u8]) -> Movie {
  var at = 0
  header = take_bytes(file, edit at, 13)
  expect header.starts_with("GIF89a") and header[10] >= 128
  (width, height) = (number(header, 6), number(header, 8))
  palette = take_bytes(file, edit at, 6 << (header[10] & 7))
  var frames = List<Frame>(), screen = List.filled(width * height, u8(0)), control = List<u8>()
  loop {
    match take_bytes(file, edit at, 1)[0] {
      '!' => {
        label = take_bytes(file, edit at, 1)[0]
        contents = take_blocks(file, edit at)
        if label == 0xf9 { control = contents }
      }
      ',' => {
        image = take_bytes(file, edit at, 10)
        (left, top, columns) = (number(image, 0), number(image, 2), number(image, 4))
        pixels = expand(take_blocks(file, edit at), image[9])
        expect pixels.size == columns * number(image, 6) and image[8] == 0 and control[0] == 5
        for i, pixel in pixels {
          if pixel != control[3] {
            screen[(top + i / columns) * width + left + i % columns] = pixel
          }
        }

        frames.push(Frame { pixels: screen, delay: number(control, 1) })
      }
      else => break
    }
  }

  expect file[at - 1..] == ";".bytes
  Movie { width, height, palette, frames }
}

fn expand(data: [u8], color_bits: Int) -> List<u8> {
  clear = 1 << color_bits
  var reader = low_bits.reader(data), width = color_bits + 1
  var runs = List<List<u8>>(), previous = List<u8>(), pixels = List<u8>()
  loop {
    code = reader.unsigned(width)
    if code == clear + 1 { break }
    if code == clear {
      runs = List.filled_by(clear + 2, color => [u8(color)])
      previous = []
      width = color_bits + 1
      continue
    }

    run = if code == runs.size { previous + [previous[0]] } else { copy runs[code] }
    if not previous.is_empty() and runs.size < 4096 { runs.push(previous + [run[0]]) }
    if runs.size == 1 << width and width < 12 { width += 1 }
    pixels.extend(run)
    previous = run
  }

  expect reader.remaining() < 8
  pixels
}
