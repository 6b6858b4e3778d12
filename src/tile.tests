import ./samples { Sample, SampleSide, grid_of, repeated, shown }

fn tile_of(rows: Str) -> Text { shown(smallest_tile(grid_of(rows))) }

expect tile_of(".") == "."
expect tile_of(".../...") == "."
expect tile_of(".X.X/X.X./.X.X/X.X.") == ".X/X."
expect tile_of(".X./.X./.X.") == ".X."
expect tile_of("../XX/../XX") == "./X"

// Each row repeats sooner than the chart does.
expect tile_of(".X.X.X.X.X.X/..X..X..X..X") == ".X.X.X/..X..X"

// The edge may cut off a third repeat, but not a second.
expect tile_of(".XX.XX.") == ".XX"
expect tile_of(".XX.X") == ".XX.X"
expect tile_of("./X/./X/.") == "./X"

// One odd stitch, even the last, means that there's no repeat.
expect tile_of(".X.X/.X.X/.X..") == ".X.X/.X.X/.X.."

test "more repeats, whole or cut off, give the same tile" (sample: Sample, extra: SampleSide) {
  twice = repeated(sample.grid(), 2 * sample.width, 2 * sample.height)
  longer = repeated(sample.grid(), twice.width + extra, twice.height + extra)
  tile = smallest_tile(twice)
  expect sample.width % tile.width == 0 and sample.height % tile.height == 0
  expect smallest_tile(longer) == tile and repeated(tile, longer.width, longer.height) == longer
}

fn whole_tile_of(rows: Str) -> Text { shown(smallest_whole_tile(grid_of(rows))) }

expect whole_tile_of(".") == "."
expect whole_tile_of(".X.X/X.X./.X.X/X.X.") == ".X/X."
expect whole_tile_of(".X.X.X.X.X.X/..X..X..X..X") == ".X.X.X/..X..X"

// Whole repeats are never read as cut off.
expect whole_tile_of(".XX.XX.") == ".XX.XX."
expect whole_tile_of("./X/./X/.") == "./X/./X/."
expect whole_tile_of(".X.X./.X.X.") == ".X.X."

test "any number of whole repeats gives the tile that two of them give" (sample: Sample) {
  twice = repeated(sample.grid(), 2 * sample.width, 2 * sample.height)
  boxed = repeated(sample.grid(), each(1, 2, 3) * sample.width, each(1, 2, 3) * sample.height)
  expect smallest_whole_tile(boxed) == smallest_tile(twice)
}
