// Finds a chart's smallest repeating tile.
import ./grid { Grid, Side }

// A repeat that the edge cuts off counts only after two whole ones. Otherwise a chart that merely
// begins and ends with the same column would lose a column.
spec fn counts_as_repeat(size: Int, chart_size: Int) -> Bool {
  size == chart_size or (1 <= size and 2 * size <= chart_size)
}

// Whether the whole chart is its top left corner of this size, over and over.
pub spec fn repeats_corner(chart: Grid, width: Int, height: Int) -> Bool {
  every y in 0..chart.height {
    every x in 0..chart.width { chart.rows[y][x] == chart.rows[y % height][x % width] }
  }
}

// Repeating the tile gives back every stitch, and no other tile is narrower or shorter.
pub spec fn is_smallest_tile(chart: Grid, tile: Grid) -> Bool {
  counts_as_repeat(tile.width, chart.width)
    and counts_as_repeat(tile.height, chart.height)
    and (every y in 0..chart.height {
      every x in 0..chart.width {
        chart.rows[y][x] == tile.rows[y % tile.height][x % tile.width]
      }
    })
    and every width in 1..=chart.width {
      every height in 1..=chart.height {
        if repeats_corner(chart, width, height) {
          (tile.width <= width or not counts_as_repeat(width, chart.width))
            and (tile.height <= height or not counts_as_repeat(height, chart.height))
        }
      }
    }
}

// Whether `boxed` is `repeat`, a whole number of times both ways.
pub spec fn is_whole_repeats_of(boxed: Grid, repeat: Grid) -> Bool {
  boxed.width % repeat.width == 0
    and boxed.height % repeat.height == 0
    and every y in 0..boxed.height {
      every x in 0..boxed.width {
        boxed.rows[y][x] == repeat.rows[y % repeat.height][x % repeat.width]
      }
    }
}

// No other corner that repeats a whole number of times is narrower or shorter.
pub spec fn is_smallest_whole_tile(boxed: Grid, tile: Grid) -> Bool {
  is_whole_repeats_of(boxed, tile) and every width in 1..=boxed.width {
    every height in 1..=boxed.height {
      if boxed.width % width == 0
          and boxed.height % height == 0
          and repeats_corner(boxed, width, height) {
        tile.width <= width and tile.height <= height
      }
    }
  }
}

pub type Axis = across | down

// Whether the last repeat has to be whole, as in a box, or the chart's edge may cut it short.
pub type Ending = whole | may_be_cut

pub fn smallest_tile(chart: Grid) -> Grid {
  claim is_smallest_tile(chart, result)
  claim never panics
  claim terminates

  smallest_corner(chart, :may_be_cut)
}

// The tile of stitches that are known to be whole repeats, as a box's are.
pub fn smallest_whole_tile(boxed: Grid) -> Grid {
  claim is_smallest_whole_tile(boxed, result)
  claim never panics

  smallest_corner(boxed, :whole)
}

fn smallest_corner(chart: Grid, ending: Ending) -> Grid {
  claim if ending is :whole {
    is_smallest_whole_tile(chart, result)
  } else {
    is_smallest_tile(chart, result)
  }

  (tile_width, tile_height) =
    (repeat_size(chart, :across, ending), repeat_size(chart, :down, ending))
  prove every width in 1..=chart.width {
    every height in 1..=chart.height {
      if repeats_corner(chart, width, height) {
        repeats_across(chart, width) and repeats_down(chart, height)
      }
    }
  } by {
    repeats_each_way(chart, width, height)
  }

  chart.corner(tile_width, tile_height)
}

spec fn is_repeat_size(chart: Grid, axis: Axis, ending: Ending, size: Side) -> Bool {
  match (axis, ending) {
    (:across, :whole) => chart.width % size == 0 and repeats_across(chart, size)
    (:across, :may_be_cut) => counts_as_repeat(size, chart.width) and repeats_across(chart, size)
    (:down, :whole) => chart.height % size == 0 and repeats_down(chart, size)
    (:down, :may_be_cut) => counts_as_repeat(size, chart.height) and repeats_down(chart, size)
  }
}

// The fewest columns, or rows, that repeat to give all of the chart's.
pub fn repeat_size(chart: Grid, axis: Axis, ending: Ending) -> Side {
  claim is_repeat_size(chart, axis, ending, result)
  claim every size in 1..result { not is_repeat_size(chart, axis, ending, size) }

  length = if axis is :across { chart.width } else { chart.height }
  for size in 1..length / 2 + 1 {
    if ending is :whole and length % size != 0 { continue }
    repeats = if axis is :across { repeats_across(chart, size) } else { repeats_down(chart, size) }
    if repeats { return size }
  }

  length
}

fn repeats_across(chart: Grid, width: Side) -> Bool {
  every y in 0..chart.height {
    every x in 0..chart.width { chart.rows[y][x] == chart.rows[y][x % width] }
  }
}

fn repeats_down(chart: Grid, height: Side) -> Bool {
  every y in 0..chart.height {
    every x in 0..chart.width { chart.rows[y][x] == chart.rows[y % height][x] }
  }
}

// This is why the width and the height can be found separately.
proof fn repeats_each_way(chart: Grid, width: Side, height: Side) {
  claim if repeats_corner(chart, width, height) {
    repeats_across(chart, width) and repeats_down(chart, height)
  }
}
