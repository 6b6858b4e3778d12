import random
import ./grid
import ./samples { Sample }

fn rows_of(file: [u8]) -> List<List<Color>> { parse(file).grid.rows }

test "colors are numbered as they appear" {
  drawing = parse("#.\n.o\n")
  expect drawing.symbols == ["#", ".", "o"] and drawing.grid.rows == [[0, 1], [1, 2]]
  expect drawing.grid.lines(drawing.symbols) == ["#.", ".o"]
  expect drawing.grid.standard_lines() == [".X", "XO"]
}

test "an editor's habits don't change a chart" {
  file = each("X.\n..", "X.\r\n..\r\n", "\u{feff}X.\n..\n", "\n\nX.\n..\n\n\n", "X \n  \n")
  expect rows_of(file) == [[0, 1], [1, 1]]
}

expect rows_of("äa\u{308}a■") == [[0, 0, 1, 2]]
expect rows_of("⬜\u{fe0f}🟥⬜\u{fe0f}") == [[0, 1, 0]]

expect parse("") fails :empty
expect parse("\n\r\n") fails :empty
expect parse([0xe4, 'a']) fails :not_utf8
expect parse("\nXX\nX\n") fails :uneven(3, 1, 2)
expect parse("XX\n\nXX\n") fails :uneven(2, 0, 2)
expect parse("XXX\nX\tX\n") fails :unprintable(2)
expect parse("X\u{200b}X") fails :unprintable(1)
expect parse("a" + "\u{308}".repeat(40)) fails :unprintable(1)

test "a chart has at most 256 stitches, 256 rows and 64 colors" {
  expect parse("X".repeat(256)).grid.width == 256 and parse("X\n".repeat(256)).grid.height == 256
  expect parse("X".repeat(257)) fails :too_large
  expect parse("X\n".repeat(257)) fails :too_large
  expect parse(grid.standard_alphabet).grid.standard_lines() == [grid.standard_alphabet]
  expect parse(grid.standard_alphabet + "#") fails :too_many_colors
}

test "any file is either refused or drawn with the symbols that it has" (file: List<u8>) {
  drawing = parse(file) catch _ { return }
  expect drawing.grid.lines(drawing.symbols).size == drawing.grid.height
}

// Each symbol as a file may spell it, and then as it's shown.
const spellings: List<(Text, Text)> = [
  (" ", " "),
  ("X", "X"),
  ("x", "x"),
  ("ä", "ä"),
  ("o\u{308}", "ö"),
  ("■", "■"),
  ("⬜\u{fe0f}", "⬜\u{fe0f}"),
]

test "a grid that's written to a file is read back, stitch for stitch" (sample: Sample, seed: u64) {
  var rng = random.new(seed), symbols = copy spellings
  rng.shuffle(edit symbols)
  line_end = rng.choice(["\n", "\r\n"]) else panic("there's a choice")
  (written, shown) = (symbols.map(symbol => symbol.0), symbols.map(symbol => symbol.1))
  body = sample.grid().lines(written).join(line_end)
  drawing = parse(line_end.repeat(rng.below(3)) + body + line_end.repeat(rng.below(3)))
  expect drawing.grid.lines(drawing.symbols) == sample.grid().lines(shown)
  expect Set.of(drawing.symbols).size == drawing.symbols.size
}

// Returns how many colors a file is read with, or none if it's refused.
fn colors_in(file: Str) -> Int? {
  drawing = parse(file) catch _ { return none }
  drawing.symbols.size
}

test "a chart in two colors is never read with a third that nobody can see" {
  file = each("⬜⬛⬜\u{fe0f}⬛", "X.X\u{200d}.", "X X\u{a0}")
  expect (colors_in(file) else 2) == 2
}

fn chars_where(wanted: fn(Char) -> Bool) -> List<Char> {
  var found = List<Char>()
  for number in 0..0x110000 {
    if Char.of(u32(number)) is some(c) and wanted(c) { found.push(c) }
  }

  found
}

test "no invisible character, and no other kind of space, splits a color" {
  for invisible in chars_where(c => unicode.is_default_ignorable(c)) {
    for (before, after) in [("X", ""), ("", "X"), (" ", ""), ("⬜", ""), ("a", "\u{308}")] {
      (plain, marked) = ("{before}{after}", "{before}{invisible}{after}")
      for file in ["{plain}.\n.{marked}", "{marked}.\n.{plain}"] {
        expect (colors_in(file) else 2) == 2
      }
    }
  }

  for space in chars_where(c => c.is_space()) { expect (colors_in("X \nX{space}") else 2) == 2 }
}

const england = "🏴\u{e0067}\u{e0062}\u{e0065}\u{e006e}\u{e0067}\u{e007f}"
const scotland = "🏴\u{e0067}\u{e0062}\u{e0073}\u{e0063}\u{e0074}\u{e007f}"

test "a symbol that's always spelled the same way may have invisible parts" {
  expect colors_in("⬜\u{fe0f}⬛\u{fe0f}⬜\u{fe0f}") == 2 and colors_in("X\u{a0}\u{a0}") == 2
  expect colors_in("👩\u{200d}🎨👩🎨") == 3 and colors_in("{england}{scotland}🏴") == 3
}
