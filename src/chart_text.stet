// Reads a chart's file, which has a line for each row and a character for each stitch.
import unicode
import ./grid { Color, Grid, Side, max_colors, max_side }

// Enough for any emoji, but not for a letter under a pile of accents.
const max_symbol_bytes = 64

// `symbols` has the character for each color, in order of first appearance.
pub data Drawing { symbols: List<Text>, grid: Grid }

// Lines and stitches are counted from 1, as an editor shows them.
pub type Problem =
  | not_utf8
  | empty
  | too_large
  | too_many_colors
  | unprintable(line: Int)
  | lookalike(line: Int, stitch: Int)
  | uneven(line: Int, stitches: Int, expected: Int)

pub fn parse(file: [u8]) -> Drawing {
  text = file.utf8() else fail Problem.not_utf8
  lines = text.trim_prefix("\u{feff}").lines()

  // A line of spaces is a row, since a space often stands for the background.
  first = lines.find_where(line => not line.is_empty()) else fail Problem.empty
  last = lines.find_last_where(line => not line.is_empty()) else fail Problem.empty
  height = Side.of(last - first + 1) else fail Problem.too_large
  width = Side.of(unicode.grapheme_count(lines[first])) else fail Problem.too_large

  var colors = Map<Text, Color>(), rows = List<List<Color>>()
  for at in first..=last {
    row = parse_row(lines[at], at + 1, edit colors)
    if row.size != width {
      fail Problem.uneven(line: at + 1, stitches: row.size, expected: width)
    }

    rows.push(row)
  }

  Drawing { symbols: colors.keys(), grid: Grid { width, height, rows } }
}

// A stitch is what a person sees as one character, so "ä" is one color however it's encoded.
fn parse_row(line: Str, number: Int, edit colors: Map<Text, Color>) -> List<Color> {
  var row = List<Color>()
  for stitch in unicode.graphemes(line) {
    if not is_printable(stitch) { fail Problem.unprintable(line: number) }
    symbol = unicode.nfc(stitch)
    if not colors.has(symbol) {
      // Whether they're meant as one color or two, a wrong guess would misfile the chart for good.
      if colors.any((known, _) => visible_part(known) == visible_part(symbol)) {
        fail Problem.lookalike(line: number, stitch: row.size + 1)
      }

      colors[symbol] = Color.of(colors.size) else fail Problem.too_many_colors
    }

    row.push(colors[symbol])
  }

  row
}

fn is_printable(stitch: Str) -> Bool {
  stitch.size <= max_symbol_bytes
    and not stitch.chars.any(c => c.is_unsafe_to_print())
    and not stitch.chars.all(c => unicode.is_default_ignorable(c))
}

// Any kind of space looks like a plain one. The tags after a black flag say whose flag it is.
fn visible_part(symbol: Str) -> Text {
  var visible = ""
  for c in symbol.chars {
    names_flag = symbol.starts_with("🏴") and c is '\u{e0020}'..='\u{e007f}'
    if c.is_space() {
      visible.push(' ')
    } else if names_flag or not unicode.is_default_ignorable(c) {
      visible.push_char(c)
    }
  }

  unicode.nfc(visible)
}
