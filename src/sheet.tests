// Rows of characters, on which a test makes up a drawing.
import ./hex { Point }

pub type Sheet { lines: List<List<u8>> }

// `symbol_at` is asked for each character, row by row.
pub fn Sheet.filled_by(width: Int, height: Int, symbol_at: fn(Point) -> u8) -> Sheet {
  Sheet {
    lines: List.filled_by(height, y => List.filled_by(width, x => symbol_at(Point { x, y }))),
  }
}

pub fn Sheet.blank(width: Int, height: Int) -> Sheet { Sheet.filled_by(width, height, _ => ' ') }

// Returns none for a point that's off the sheet.
pub fn Sheet.get(self, point: Point) -> u8? { (try @lines.get(point.y)).get(point.x) }

pub fn Sheet.put(edit self, point: Point, symbol: u8) { @lines[point.y][point.x] = symbol }

pub fn Sheet.drawing(self) -> Text { @lines.map(line => line.utf8_lossy()).join("\n") }
