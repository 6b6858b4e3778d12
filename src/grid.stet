// A rectangle of stitches, which is what a chart and a tile both are.

pub const max_side = 256
pub const max_colors = 64

// The symbols for a tile that's nobody's in particular, such as a family's.
pub const standard_alphabet = ".XO+ABCDEFGHIJKLMNPQRSTUVWYZabcdefghijklmnopqrstuvwxyz0123456789"
pub const standard_symbols: List<Text> = standard_alphabet.char_list().map(symbol => "{symbol}")

pub type Side = Int where 1 <= it <= max_side

// A position in a list of symbols.
pub type Color = u8 where it < max_colors

// Rows go from top to bottom and stitches from left to right, as in the file.
pub data Grid { width: Side, height: Side, rows: List<List<Color>> }
  where rows.size == height and every row in rows { row.size == width }

// `color_at` is given x and then y.
pub inline fn Grid.filled_by(width: Side, height: Side, color_at: fn(Size, Size) -> Color) -> Grid {
  Grid {
    width,
    height,
    rows: List.filled_by(height, y => List.filled_by(width, x => color_at(x, y))),
  }
}

pub fn Grid.fits_in(self, other: Grid) -> Bool { @width <= other.width and @height <= other.height }

// The top left corner.
pub fn Grid.corner(self, width: Side, height: Side) -> Grid {
  require width <= @width, height <= @height
  claim result.width == width and result.height == height
  claim every y in 0..height {
    every x in 0..width { result.rows[y][x] == @rows[y][x] }
  }

  Grid.filled_by(width, height, (x, y) => @rows[y][x])
}

pub fn lines_of(rows: [List<Color>], symbols: [Text]) -> List<Text> {
  rows.map(row => row.map(color => symbols[color]).join(""))
}

pub fn Grid.lines(self, symbols: [Text]) -> List<Text> { lines_of(@rows, symbols) }

pub fn Grid.standard_lines(self) -> List<Text> { @lines(standard_symbols) }
