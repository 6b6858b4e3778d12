// Proves that a chart's smallest tile doesn't depend on how many repeats the chart shows.
import ../grid { Grid, Side }
import ../tile { is_smallest_tile, is_smallest_whole_tile, is_whole_repeats_of, repeats_corner }
import ./pattern { Move, Point, same_pattern, stitch_at, wrap }

// A chart has to show two whole repeats in each direction, or else exactly one. One alone mustn't
// look like a shorter repeat that's cut off, as `X..X..X` does.
spec fn shows_enough(chart_size: Side, repeat_size: Side, tile_size: Side) -> Bool {
  chart_size >= 2 * repeat_size or (chart_size == repeat_size and chart_size % tile_size == 0)
}

// Whether the chart is `repeat`, over and over. `tile` is the chart's smallest tile.
pub spec fn is_drawn_from(chart: Grid, tile: Grid, repeat: Grid) -> Bool {
  shows_enough(chart.width, repeat.width, tile.width)
    and shows_enough(chart.height, repeat.height, tile.height)
    and every y in 0..chart.height {
      every x in 0..chart.width {
        chart.rows[y][x] == repeat.rows[y % repeat.height][x % repeat.width]
      }
    }
}

// Whether the pattern is the same when it's shifted by (x, y).
spec fn has_period(tile: Grid, x: Int, y: Int) -> Bool {
  opaque
  every at: Point {
    stitch_at(tile, Point { x: at.x + x, y: at.y + y }) == stitch_at(tile, at)
  }
}

proof fn size_is_a_period(tile: Grid) {
  claim has_period(tile, tile.width, 0) and has_period(tile, 0, tile.height)
}

proof fn steps_by_period(tile: Grid, x: Int, y: Int, at: Point, times: Int) {
  require has_period(tile, x, y)
  decreases if times < 0 { -times } else { times }
  claim stitch_at(tile, Point { x: at.x + times * x, y: at.y + times * y }) == stitch_at(tile, at)

  if times > 0 { steps_by_period(tile, x, y, at, times - 1) }

  if times < 0 { steps_by_period(tile, x, y, at, times + 1) }
}

proof fn periods_lead_to_corner(tile: Grid, width: Side, height: Side, at: Point) {
  require has_period(tile, width, 0), has_period(tile, 0, height)

  corner = Point { x: wrap(at.x, width), y: wrap(at.y, height) }
  claim stitch_at(tile, at) == stitch_at(tile, corner)

  (across, down) = ((at.x - corner.x) / width, (at.y - corner.y) / height)
  prove corner.x + across * width == at.x and corner.y + down * height == at.y
  steps_by_period(tile, width, 0, corner, across)
  steps_by_period(tile, 0, height, Point { x: at.x, y: corner.y }, down)
}

// It's enough to try a period on the tile's own stitches.
proof fn period_of_one_tile(tile: Grid, across: Int, down: Int) {
  require every y in 0..tile.height {
    every x in 0..tile.width {
      stitch_at(tile, Point { x: x + across, y: y + down }) == tile.rows[y][x]
    }
  }

  claim has_period(tile, across, down)

  prove every at: Point {
    stitch_at(tile, Point { x: at.x + across, y: at.y + down }) == stitch_at(tile, at)
  } by {
    (x, y) = (wrap(at.x, tile.width), wrap(at.y, tile.height))
    prove stitch_at(tile, Point { x: x + across, y: y + down }) == tile.rows[y][x]
    pattern.wrap_first(at.x, across, tile.width)
    pattern.wrap_first(at.y, down, tile.height)  // and downward
  }
}

// A stitch's place in the repeat, one tile further on, is in the chart and has the same place in
// the tile.
proof fn one_tile_further(chart_size: Side, repeat_size: Side, tile_size: Side, at: Int) {
  require shows_enough(chart_size, repeat_size, tile_size),
    tile_size <= repeat_size,
    0 <= at < repeat_size
  claim (at + tile_size) % chart_size % tile_size == at % tile_size
  claim (at + tile_size) % chart_size % repeat_size == wrap(at + tile_size, repeat_size)
}

proof fn tile_size_is_a_period(chart: Grid, tile: Grid, repeat: Grid) {
  require is_smallest_tile(chart, tile), is_drawn_from(chart, tile, repeat)
  claim tile.width <= repeat.width and tile.height <= repeat.height
  claim has_period(repeat, tile.width, 0) and has_period(repeat, 0, tile.height)

  prove repeats_corner(chart, repeat.width, repeat.height)
  prove every y in 0..repeat.height {
    every x in 0..repeat.width {
      stitch_at(repeat, Point { x: x + tile.width, y }) == repeat.rows[y][x]
    }
  } by {
    one_tile_further(chart.width, repeat.width, tile.width, x)
    prove chart.rows[y][(x + tile.width) % chart.width] == chart.rows[y][x]
  }

  prove every y in 0..repeat.height {
    every x in 0..repeat.width {
      stitch_at(repeat, Point { x, y: y + tile.height }) == repeat.rows[y][x]
    }
  } by {
    one_tile_further(chart.height, repeat.height, tile.height, y)
    prove chart.rows[(y + tile.height) % chart.height][x] == chart.rows[y][x]
  }

  period_of_one_tile(repeat, tile.width, 0)
  period_of_one_tile(repeat, 0, tile.height)  // and downward
}

// A chart's tile gives the same pattern as the repeat that the chart was drawn from.
pub proof fn tile_keeps_pattern(chart: Grid, tile: Grid, repeat: Grid) {
  require is_smallest_tile(chart, tile), is_drawn_from(chart, tile, repeat)
  claim same_pattern(repeat, pattern.unmoved(), tile)

  tile_size_is_a_period(chart, tile, repeat)
  prove every at: Point {
    stitch_at(repeat, pattern.unmoved().of(at)) == stitch_at(tile, at)
  } by {
    periods_lead_to_corner(repeat, tile.width, tile.height, at)
    (x, y) = (wrap(at.x, tile.width), wrap(at.y, tile.height))
    prove chart.rows[y][x] == tile.rows[y][x] and chart.rows[y][x] == repeat.rows[y][x]
  }
}

proof fn periods_repeat_corner(chart: Grid, tile: Grid, width: Side, height: Side) {
  require is_smallest_tile(chart, tile) or is_whole_repeats_of(chart, tile)
  require has_period(tile, width, 0), has_period(tile, 0, height)
  claim repeats_corner(chart, width, height)

  prove every y in 0..chart.height {
    every x in 0..chart.width { chart.rows[y][x] == chart.rows[y % height][x % width] }
  } by {
    periods_lead_to_corner(tile, width, height, Point { x, y })
    prove chart.rows[y][x] == stitch_at(tile, Point { x, y })
    prove chart.rows[y % height][x % width]
      == stitch_at(tile, Point { x: x % width, y: y % height })
  }
}

// A shorter period, or else what it leaves of the tile, would fit twice and give a smaller tile.
proof fn no_shorter_period(chart: Grid, tile: Grid, width: Side, height: Side) {
  require is_smallest_tile(chart, tile), has_period(tile, width, 0), has_period(tile, 0, height)
  claim tile.width <= width and tile.height <= height

  size_is_a_period(tile)
  if width < tile.width {
    periods_repeat_corner(chart, tile, min(width, tile.width - width), tile.height)
  }

  if height < tile.height {
    periods_repeat_corner(chart, tile, tile.width, min(height, tile.height - height))
  }
}

pub spec fn has_no_shorter_period(tile: Grid) -> Bool {
  every width in 1..tile.width { not has_period(tile, width, 0) }
    and every height in 1..tile.height { not has_period(tile, 0, height) }
}

pub proof fn tile_is_shortest(chart: Grid, tile: Grid) {
  require is_smallest_tile(chart, tile)
  claim has_no_shorter_period(tile)

  prove every width in 1..tile.width { not has_period(tile, width, 0) } by {
    if has_period(tile, width, 0) { no_shorter_period(chart, tile, width, tile.height) }
  }

  prove every height in 1..tile.height { not has_period(tile, 0, height) } by {
    if has_period(tile, 0, height) { no_shorter_period(chart, tile, tile.width, height) }
  }
}

proof fn wrap_to_divisor(at: Int, size: Side, divisor: Side) {
  require size % divisor == 0
  claim wrap(at, size) % divisor == wrap(at, divisor)
}

proof fn whole_repeats_keep_stitch(boxed: Grid, repeat: Grid, at: Point) {
  require is_whole_repeats_of(boxed, repeat)
  claim stitch_at(boxed, at) == stitch_at(repeat, at)

  wrap_to_divisor(at.x, boxed.width, repeat.width)
  wrap_to_divisor(at.y, boxed.height, repeat.height)  // and downward
}

// A box's tile and the repeat that it was drawn from both give the box's own pattern.
pub proof fn whole_tile_keeps_pattern(boxed: Grid, tile: Grid, repeat: Grid) {
  require is_whole_repeats_of(boxed, tile), is_whole_repeats_of(boxed, repeat)
  claim same_pattern(repeat, pattern.unmoved(), tile)

  prove every at: Point {
    stitch_at(repeat, pattern.unmoved().of(at)) == stitch_at(tile, at)
  } by {
    whole_repeats_keep_stitch(boxed, tile, at)
    whole_repeats_keep_stitch(boxed, repeat, at)  // and for the repeat
  }
}

// What's left of one period, once another has been taken from it some times, is a period too.
proof fn rest_is_a_period(tile: Grid, period: Point, taken: Point, times: Int) {
  require has_period(tile, period.x, period.y), has_period(tile, taken.x, taken.y)

  rest = Point { x: period.x - times * taken.x, y: period.y - times * taken.y }
  claim has_period(tile, rest.x, rest.y)

  prove every at: Point {
    stitch_at(tile, Point { x: at.x + rest.x, y: at.y + rest.y }) == stitch_at(tile, at)
  } by {
    steps_by_period(tile, taken.x, taken.y, Point { x: at.x + rest.x, y: at.y + rest.y }, times)
  }
}

// As in Euclid's algorithm, a shorter period would lead to one that divides the tile, and so the
// box.
proof fn no_shorter_whole_period(boxed: Grid, tile: Grid, width: Side, height: Side) {
  require is_smallest_whole_tile(boxed, tile), width <= tile.width, height <= tile.height
  require has_period(tile, width, 0), has_period(tile, 0, height)
  decreases width + height
  claim width == tile.width and height == tile.height

  size_is_a_period(tile)  // This is the one that the shorter period is taken from.
  if tile.width % width != 0 {
    rest_is_a_period(
      tile,
      Point { x: tile.width, y: 0 },
      Point { x: width, y: 0 },
      tile.width / width,
    )
    no_shorter_whole_period(boxed, tile, tile.width % width, height)
  } else if tile.height % height != 0 {
    rest_is_a_period(
      tile,
      Point { x: 0, y: tile.height },
      Point { x: 0, y: height },
      tile.height / height,
    )
    no_shorter_whole_period(boxed, tile, width, tile.height % height)
  } else {
    wrap_to_divisor(boxed.width, tile.width, width)
    wrap_to_divisor(boxed.height, tile.height, height)
    periods_repeat_corner(boxed, tile, width, height)
  }
}

pub proof fn whole_tile_is_shortest(boxed: Grid, tile: Grid) {
  require is_smallest_whole_tile(boxed, tile)
  claim has_no_shorter_period(tile)

  prove every width in 1..tile.width { not has_period(tile, width, 0) } by {
    if has_period(tile, width, 0) { no_shorter_whole_period(boxed, tile, width, tile.height) }
  }

  prove every height in 1..tile.height { not has_period(tile, 0, height) } by {
    if has_period(tile, 0, height) { no_shorter_whole_period(boxed, tile, tile.width, height) }
  }
}

// No tile with the same pattern is narrower or shorter than a chart's smallest.
pub proof fn tile_is_no_larger(other: Grid, move: Move, tile: Grid) {
  require same_pattern(other, move, tile), has_no_shorter_period(tile)
  claim tile.width <= other.width and tile.height <= other.height

  // The other tile's size is a period of its pattern, and so of this one's.
  size_is_a_period(other)
  prove has_period(tile, other.width, 0) and has_period(tile, 0, other.height)
}
