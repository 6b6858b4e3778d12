// Finds a chart's smallest repeating tile.
import ./grid { Grid, Side }

// A repeat that the edge cuts off counts only after two whole ones. Otherwise a chart that merely
// begins and ends with the same column would lose a column.
spec fn counts_as_repeat(size: Int, chart_size: Int) -> Bool {
  size == chart_size or (1 <= size and 2 * size <= chart_size)
}

// Whether the whole chart is its top left corner of this size, over and over.
pub spec fn repeats_corner(chart: Grid, width: Int, height: Int) -> Bool {
  every y in 0..chart.height {
    every x in 0..chart.width { chart.rows[y][x] == chart.rows[y % height][x % width] }
  }
}

// Repeating the tile gives back every stitch, and no other tile is narrower or shorter.
pub spec fn is_smallest_tile(chart: Grid, tile: Grid) -> Bool {
  counts_as_repeat(tile.width, chart.width)
    and counts_as_repeat(tile.height, chart.height)
    and (every y in 0..chart.height {
      every x in 0..chart.width {
        chart.rows[y][x] == tile.rows[y % tile.height][x % tile.width]
      }
    })
    and every width in 1..=chart.width {
      every height in 1..=chart.height {
        if repeats_corner(chart, width, height) {
          (tile.width <= width or not counts_as_repeat(width, chart.width))
            and (tile.height <= height or not counts_as_repeat(height, chart.height))
        }
      }
    }
}

pub fn smallest_tile(chart: Grid) -> Grid {
  claim is_smallest_tile(chart, result)
  claim never panics
  claim terminates

  (tile_width, tile_height) = (repeat_width(chart), repeat_height(chart))
  prove every width in 1..=chart.width {
    every height in 1..=chart.height {
      if repeats_corner(chart, width, height) {
        repeats_across(chart, width) and repeats_down(chart, height)
      }
    }
  } by {
    repeats_each_way(chart, width, height)
  }

  chart.corner(tile_width, tile_height)
}

fn repeat_width(chart: Grid) -> Side {
  claim counts_as_repeat(result, chart.width) and repeats_across(chart, result)
  claim every width in 1..result {
    not (counts_as_repeat(width, chart.width) and repeats_across(chart, width))
  }

  for width in 1..chart.width / 2 + 1 {
    if repeats_across(chart, width) { return width }
  }

  chart.width
}

fn repeat_height(chart: Grid) -> Side {
  claim counts_as_repeat(result, chart.height) and repeats_down(chart, result)
  claim every height in 1..result {
    not (counts_as_repeat(height, chart.height) and repeats_down(chart, height))
  }

  for height in 1..chart.height / 2 + 1 {
    if repeats_down(chart, height) { return height }
  }

  chart.height
}

// Whether `boxed` is `repeat`, a whole number of times both ways.
pub spec fn is_whole_repeats_of(boxed: Grid, repeat: Grid) -> Bool {
  boxed.width % repeat.width == 0
    and boxed.height % repeat.height == 0
    and every y in 0..boxed.height {
      every x in 0..boxed.width {
        boxed.rows[y][x] == repeat.rows[y % repeat.height][x % repeat.width]
      }
    }
}

// No other corner that repeats a whole number of times is narrower or shorter.
pub spec fn is_smallest_whole_tile(boxed: Grid, tile: Grid) -> Bool {
  is_whole_repeats_of(boxed, tile) and every width in 1..=boxed.width {
    every height in 1..=boxed.height {
      if boxed.width % width == 0
          and boxed.height % height == 0
          and repeats_corner(boxed, width, height) {
        tile.width <= width and tile.height <= height
      }
    }
  }
}

// The tile of stitches that are known to be whole repeats, as a box's are.
pub fn smallest_whole_tile(boxed: Grid) -> Grid {
  claim is_smallest_whole_tile(boxed, result)
  claim never panics

  (tile_width, tile_height) = (whole_repeat_width(boxed), whole_repeat_height(boxed))
  prove every width in 1..=boxed.width {
    every height in 1..=boxed.height {
      if repeats_corner(boxed, width, height) {
        repeats_across(boxed, width) and repeats_down(boxed, height)
      }
    }
  } by {
    repeats_each_way(boxed, width, height)
  }

  boxed.corner(tile_width, tile_height)
}

// The narrowest corner that repeats a whole number of times to give every row.
pub fn whole_repeat_width(chart: Grid) -> Side {
  claim chart.width % result == 0 and repeats_across(chart, result)
  claim every width in 1..result {
    not (chart.width % width == 0 and repeats_across(chart, width))
  }

  for width in 1..chart.width {
    if chart.width % width == 0 and repeats_across(chart, width) { return width }
  }

  chart.width
}

pub fn whole_repeat_height(chart: Grid) -> Side {
  claim chart.height % result == 0 and repeats_down(chart, result)
  claim every height in 1..result {
    not (chart.height % height == 0 and repeats_down(chart, height))
  }

  for height in 1..chart.height {
    if chart.height % height == 0 and repeats_down(chart, height) { return height }
  }

  chart.height
}

fn repeats_across(chart: Grid, width: Side) -> Bool {
  every y in 0..chart.height {
    every x in 0..chart.width { chart.rows[y][x] == chart.rows[y][x % width] }
  }
}

fn repeats_down(chart: Grid, height: Side) -> Bool {
  every y in 0..chart.height {
    every x in 0..chart.width { chart.rows[y][x] == chart.rows[y % height][x] }
  }
}

// This is why the width and the height can be found separately.
proof fn repeats_each_way(chart: Grid, width: Side, height: Side) {
  claim if repeats_corner(chart, width, height) {
    repeats_across(chart, width) and repeats_down(chart, height)
  }
}
