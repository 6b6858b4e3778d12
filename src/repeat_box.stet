// The box around a chart's repeat. The stitches outside it are knitted once.
import json { Json }
import ./grid { Grid, Side, max_side }
import ./tile { repeat_size }

pub type Offset = Int where 0 <= it < max_side

// It's counted from 0 at the chart's top left.
pub data RepeatBox is Json { left: Offset, top: Offset, width: Side, height: Side }

// Reads `left,top,width,height`.
pub fn parse(text: Str) -> RepeatBox? {
  [left, top, width, height] = text.split(',').list() else return none
  RepeatBox {
    left: try Offset.of(try left.to_u64()),
    top: try Offset.of(try top.to_u64()),
    width: try Side.of(try width.to_u64()),
    height: try Side.of(try height.to_u64()),
  }
}

pub fn RepeatBox.fits_in(self, chart: Grid) -> Bool {
  @left + @width <= chart.width and @top + @height <= chart.height
}

pub fn RepeatBox.stitches_in(self, chart: Grid) -> Grid {
  require @fits_in(chart)
  claim result.width == @width and result.height == @height
  claim every y in 0..@height {
    every x in 0..@width { result.rows[y][x] == chart.rows[@top + y][@left + x] }
  }

  Grid.filled_by(@width, @height, (x, y) => chart.rows[@top + y][@left + x])
}

// How many stitches or rows lie outside a box.
pub data Edges is Json { left: Size, right: Size, top: Size, bottom: Size }

pub fn RepeatBox.edges_in(self, chart: Grid) -> Edges {
  require @fits_in(chart)

  Edges {
    left: @left,
    right: chart.width - @left - @width,
    top: @top,
    bottom: chart.height - @top - @height,
  }
}

// How many columns or rows a layout adds at a time.
pub data Step is Json { across: Side, down: Side }

// Whether this many columns repeat a whole number of times to give the box's, at full height.
pub spec fn columns_repeat(chart: Grid, box: RepeatBox, across: Side) -> Bool {
  box.fits_in(chart) and box.width % across == 0 and every y in 0..chart.height {
    every x in 0..box.width {
      chart.rows[y][box.left + x] == chart.rows[y][box.left + x % across]
    }
  }
}

pub spec fn rows_repeat(chart: Grid, box: RepeatBox, down: Side) -> Bool {
  box.fits_in(chart) and box.height % down == 0 and every y in 0..box.height {
    every x in 0..chart.width {
      chart.rows[box.top + y][x] == chart.rows[box.top + y % down][x]
    }
  }
}

pub spec fn is_step_of(chart: Grid, box: RepeatBox, step: Step) -> Bool {
  columns_repeat(chart, box, step.across) and rows_repeat(chart, box, step.down)
}

// The borders beside the box are repeated along with it, so a step can be larger than the tile.
pub fn RepeatBox.step_in(self, chart: Grid) -> Step {
  require @fits_in(chart)
  claim is_step_of(chart, self, result)
  claim every fewer in 1..result.across { not columns_repeat(chart, self, fewer) }
  claim every fewer in 1..result.down { not rows_repeat(chart, self, fewer) }

  columns = RepeatBox { ..self, top: 0, height: chart.height }.stitches_in(chart)
  rows = RepeatBox { ..self, left: 0, width: chart.width }.stitches_in(chart)
  Step { across: repeat_size(columns, :across, :whole), down: repeat_size(rows, :down, :whole) }
}
