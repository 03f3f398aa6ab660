// Paints the table from above, with a line of text below it. Only what has changed is painted, and
// it goes straight into the compressor, so the whole picture is never in memory.
import ./gif { Canvas }
import ./grid { Cell, Grid }
import ./lzw { Compressor, Pixel }
import ./palette { Color }

// The cells are scaled to fit about this many pixels.
const wanted_width = 1280
const wanted_height = 800

const min_width = 560  // This leaves room for the caption.
const dot_size = 3     // A letter is 3 dots wide and 5 high.
const caption_height = 9 * dot_size

// Where things go in the picture.
pub type Picture {
  pub readonly width: u16,
  pub readonly height: u16,
  grid_width: Int,
  left: Int,  // where the table begins
  half_cell: Int,
  row_height: Int,
  disk: List<(Int, Int)>,  // for each row of a robot's pixels, where it starts and ends
}

pub data Change { cell: Cell, color: Pixel }

// What's new in one frame. The first has every cell, and no old caption.
pub data Shot {
  changes: List<Change>,  // in the order of their cells
  caption: Text,
  old_caption: Text?,
  delay: u16,  // in hundredths of a second
}

pub fn Picture.new(grid: Grid) -> Picture {
  half_cell = min(wanted_width / grid.width, wanted_height * 4 / 7 / grid.height).clamp(2, 16)
  row_height = (half_cell * 7 + 1) / 4  // 7/4 is close to the square root of 3.
  table_width = (grid.width + 1) * half_cell
  width = max(table_width, min_width)
  Picture {
    width: u16(width),
    height: u16((grid.height + 1) * row_height + caption_height),
    grid_width: grid.width,
    left: (width - table_width) / 2,
    half_cell,
    row_height,
    disk: disk(2 * half_cell - 1),
  }
}

fn disk(diameter: Size) -> List<(Int, Int)> {
  List.filled_by(diameter, y => {
    from_middle = 2 * y + 1 - diameter
    inset = (diameter + 1 - (diameter * diameter - from_middle * from_middle).isqrt()) / 2
    (inset, diameter - inset)
  })
}

// A disk or a dot of the caption, by its top left pixel.
data Mark { x: u16, y: u16, color: Pixel }

// Adds a frame of a GIF to `out`.
pub fn Picture.paint(self, shot: Shot, edit compressor: Compressor, edit out: List<u8>) {
  disks = shot.changes.map(change => @place(change))
  dots = @changed_dots(shot.old_caption else "", shot.caption)
  (top, bottom) = if shot.old_caption is none { (0, Int(@height)) } else { @extent(disks, dots) }
  unpainted = if shot.old_caption is none { Color.background.pixel() } else { gif.transparent }
  var canvas = Canvas.new(@width, top, bottom, unpainted)
  @paint_disks(disks, edit canvas, edit compressor)
  for row in dots.chunks_by(dot => dot.y) {
    for down in 0..dot_size {
      for dot in row {
        canvas.paint(dot.x, dot.y + down, dot_size, dot.color, edit compressor)
      }
    }
  }

  canvas.finish(shot.delay, edit compressor, edit out)
}

fn Picture.place(self, change: Change) -> Mark {
  half_cells = 2 * Int(change.cell)
  Mark {
    x: u16(@left + half_cells % @grid_width * @half_cell),
    y: u16(half_cells / @grid_width * @row_height),
    color: change.color,
  }
}

// Returns the rows of pixels that have changed. A frame can't be empty, so there's at least one.
fn Picture.extent(self, disks: [Mark], dots: [Mark]) -> (Int, Int) {
  first = disks.first() else dots.first() else return (0, 1)
  bottom = if dots.last() is some(dot) {
    dot.y + dot_size
  } else {
    disks[disks.size - 1].y + @disk.size
  }

  (first.y, bottom)
}

// The disks never overlap, but the bottoms of one row may reach down between the tops of the next.
fn Picture.paint_disks(self, disks: [Mark], edit canvas: Canvas, edit compressor: Compressor) {
  var start = 0, painted = 0
  while start < disks.size {
    y = Int(disks[start].y)
    row = leading_row(disks[start..], y)
    start += row.size
    below = leading_row(disks[start..], y + @row_height)
    alone = if below.is_empty() { @disk.size } else { min(@row_height, @disk.size) }
    for down in painted..alone {
      (left, right) = @disk[down]
      for mark in row {
        canvas.paint(mark.x + left, y + down, right - left, mark.color, edit compressor)
      }
    }

    for down in alone..@disk.size {
      var upper = 0, lower = 0
      while upper + lower < row.size + below.size {
        is_upper = lower == below.size or (upper < row.size and row[upper].x < below[lower].x)
        mark = if is_upper { row[upper] } else { below[lower] }
        (upper, lower) = (upper + Int(is_upper), lower + Int(not is_upper))
        (left, right) = @disk[y + down - mark.y]
        canvas.paint(mark.x + left, y + down, right - left, mark.color, edit compressor)
      }
    }

    painted = @disk.size - alone
  }
}

fn leading_row(marks: [Mark], y: Int) -> [Mark] {
  marks[..marks.find_where(mark => mark.y != y) else marks.size]
}

// Returns the dots that differ between two captions, row by row.
fn Picture.changed_dots(self, before: Str, after: Str) -> List<Mark> {
  var letters = List<(Int, u16, u16)>()
  for i in 0..min(max(before.size, after.size), @width / (4 * dot_size) - 1) {
    lit = glyph(after.get(i) else ' ')
    changed = lit ^ glyph(before.get(i) else ' ')
    if changed != 0 { letters.push(((i + 1) * 4 * dot_size, lit, changed)) }
  }

  var dots = List<Mark>()
  for row in 0..5 {
    y = u16(@height - caption_height + (row + 1) * dot_size)
    for (left, lit, changed) in letters {
      for column in 0..3 {
        bit = u16(1) << (14 - 3 * row - column)
        color = if lit & bit != 0 { Color.text } else { Color.background }
        if changed & bit != 0 {
          dots.push(Mark { x: u16(left + column * dot_size), y, color: color.pixel() })
        }
      }
    }
  }

  dots
}

// The dots of the characters that captions use, row by row.
pub table glyph(letter: u8) -> u16 {
  '0' or 'O' => 0b111_101_101_101_111
  '1'        => 0b010_110_010_010_111
  '2'        => 0b111_001_111_100_111
  '3'        => 0b111_001_111_001_111
  '4'        => 0b101_101_111_001_001
  '5'        => 0b111_100_111_001_111
  '6'        => 0b111_100_111_101_111
  '7'        => 0b111_001_001_001_001
  '8'        => 0b111_101_111_101_111
  '9'        => 0b111_101_111_001_111
  '/'        => 0b001_001_010_100_100
  'D'        => 0b110_101_101_101_110
  'E'        => 0b111_100_110_100_111
  'F'        => 0b111_100_110_100_100
  'H'        => 0b101_101_111_101_101
  'I'        => 0b111_010_010_010_111
  'N'        => 0b110_101_101_101_101
  'R'        => 0b110_101_110_101_101
  'S'        => 0b011_100_010_001_110
  'U'        => 0b101_101_101_101_111
  else       => 0
}
