// Grids for the tests.
import random
import ./analysis { Analysis, analyze }
import ./chart_text
import ./grid { Color, Grid, Side }
import ./repeat_box { RepeatBox }
import ./transformation { Mirror, Placement }

pub const star = "...X..../..XXX.../.XX.XX../XX...XX./.XX.XX../..XXX.../...X..../........"
pub const flawed_star: Text = star.replace("XX...XX.", "XX.X.XX.")

// Rows are separated by "/".
pub fn grid_of(rows: Str) -> Grid {
  chart_text.parse(rows.replace("/", "\n")).grid catch _ { panic("the test's grid is valid") }
}

pub fn box_of(text: Str) -> RepeatBox {
  repeat_box.parse(text) else panic("the test's box is valid")
}

pub fn shown(grid: Grid) -> Text { grid.standard_lines().join("/") }

pub fn repeated(tile: Grid, width: Side, height: Side) -> Grid {
  Grid.filled_by(width, height, (x, y) => tile.rows[y % tile.height][x % tile.width])
}

// A generated grid. It's small and has few colors, so that it often has repeats and symmetries.
pub data Sample { width: SampleSide, height: SampleSide, colors: SampleColors, seed: u64 }
pub type SampleSide = Int where 1 <= it <= 6
pub type SampleColors = Int where 2 <= it <= 4

pub fn Sample.grid(self) -> Grid { random_grid(@width, @height, @colors, @seed) }

// A generated border, of up to three stitches on each side.
pub data Frame { left: Thickness, right: Thickness, top: Thickness, bottom: Thickness, seed: u64 }
pub type Thickness = Int where 0 <= it <= 3

// Returns the framed chart, and the box that holds `inside`. The frame has colors of its own too.
pub fn Frame.around(self, inside: Grid) -> (Grid, RepeatBox) {
  var chart = random_grid(@left + inside.width + @right, @top + inside.height + @bottom, 6, @seed)
  for y, row in inside.rows {
    for x, color in row { chart.rows[@top + y][@left + x] = color }
  }

  (chart, RepeatBox { left: @left, top: @top, width: inside.width, height: inside.height })
}

pub fn analysis_for(chart: Grid, box: RepeatBox? = none) -> Analysis {
  file = chart.standard_lines().join("\n")
  analyze(file, box).0 catch _ { panic("the test's chart is valid") }
}

pub fn random_grid(width: Side, height: Side, colors: Int, seed: u64) -> Grid {
  var rng = random.new(seed)
  Grid.filled_by(width, height, (_, _) => Color(rng.below(colors)))
}

// Exactly one repeat, or two and perhaps some more, which the edge may cut off.
fn draw_side(repeat: Side, edit rng: random.Rng) -> Side {
  if rng.below(2) == 0 { repeat } else { 2 * repeat + rng.below(2) * rng.below(2 * repeat) }
}

// A copy of `repeat` that's mirrored, shifted or not, and repeated or not in each direction.
pub fn draw_copy(repeat: Grid, edit rng: random.Rng) -> Analysis {
  placement = Placement {
    mirror: rng.choice(Mirror.all) else panic("there's a choice"),
    left: rng.below(2) * rng.below(repeat.width),
    up: rng.below(2) * rng.below(repeat.height),
  }

  chart =
    placement.lay(repeat, draw_side(repeat.width, edit rng), draw_side(repeat.height, edit rng))
  analysis_for(chart)
}
