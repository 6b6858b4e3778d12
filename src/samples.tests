// Grids for the tests.
import random
import ./chart_text
import ./grid { Color, Grid, Side }
import ./repeat_box { RepeatBox }

// Rows are separated by "/".
pub fn grid_of(rows: Str) -> Grid {
  chart_text.parse(rows.replace("/", "\n")).grid catch _ { panic("the test's grid is valid") }
}

pub fn box_of(text: Str) -> RepeatBox {
  repeat_box.parse(text) else panic("the test's box is valid")
}

pub fn shown(grid: Grid) -> Text { grid.standard_lines().join("/") }

pub fn repeated(tile: Grid, width: Side, height: Side) -> Grid {
  Grid.filled_by(width, height, (x, y) => tile.rows[y % tile.height][x % tile.width])
}

// A generated grid. It's small and has few colors, so that it often has repeats and symmetries.
pub data Sample { width: SampleSide, height: SampleSide, colors: SampleColors, seed: u64 }
pub type SampleSide = Int where 1 <= it <= 6
pub type SampleColors = Int where 2 <= it <= 4

pub fn Sample.grid(self) -> Grid { random_grid(@width, @height, @colors, @seed) }

pub fn random_grid(width: Side, height: Side, colors: Int, seed: u64) -> Grid {
  var rng = random.new(seed)
  Grid.filled_by(width, height, (_, _) => Color(rng.below(colors)))
}
