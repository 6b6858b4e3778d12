// A rectangle of stitches, which is what a chart and a tile both are.

pub const max_side = 256

// The symbols for a tile that's nobody's in particular, such as a family's.
pub const standard_symbols = ".XO+ABCDEFGHIJKLMNPQRSTUVWYZabcdefghijklmnopqrstuvwxyz0123456789"
pub const max_colors = 64

pub type Side = Int where 1 <= it <= max_side

// A position in a list of symbols.
pub type Color = u8 where it < max_colors

// Rows go from top to bottom and stitches from left to right, as in the file.
pub data Grid { width: Side, height: Side, rows: List<List<Color>> }
  where rows.size == height and every row in rows { row.size == width }

pub fn Grid.lines(self, symbols: [Text]) -> List<Text> {
  @rows.map(row => row.map(color => symbols[color]).join(""))
}

pub fn Grid.standard_lines(self) -> List<Text> {
  @lines(standard_symbols.char_list().map(symbol => "{symbol}"))
}
