// Lays one tile over a grid, to see whether they differ in only a few stitches. What this finds is
// only ever a suggestion for the moderators.
import ./grid { Color, Grid, Side, max_colors }
import ./transformation { Mirror, Placement, Recoloring, Transformation }

const max_differences = 16

// This bounds the time for two large, almost regular grids, where every placement looks promising.
const max_placements_tried = 64

pub data Stitch { x: Int, y: Int }

// Transformed and repeated, the tile gives a grid of this size, except at `differences`.
pub data Overlay {
  transformation: Transformation,
  width: Side,
  height: Side,
  differences: List<Stitch>,
}

pub fn find(tile: Grid, target: Grid) -> Overlay? {
  require tile.fits_in(target)

  var best: Overlay? = none, allowed = allowed_differences(target)
  for placement in likely_placements(tile, target, allowed) {
    overlay = lay_over(tile, placement, target)
    if overlay.differences.size <= allowed {
      allowed = overlay.differences.size - 1
      best = overlay
    }
  }

  best
}

// The share of the pattern matters too, or every sparse motif would be near a plain background.
fn allowed_differences(target: Grid) -> Int {
  var counts = [0; max_colors]
  for row in target.rows {
    for color in row { counts[color] += 1 }
  }

  stitches = target.width * target.height
  background = counts.max() else panic("there's a count for each color")
  min(min(stitches / 16, (stitches - background) / 4), max_differences)
}

// Placements are screened by their outlines, which don't depend on how the colors are paired.
fn likely_placements(tile: Grid, target: Grid, allowed: Int) -> List<Placement> {
  // The target's last row and column are left out, since its edge may cut a repeat short.
  wanted = outline(target, max(target.width - 1, 1), max(target.height - 1, 1))

  // A wrong stitch changes the outline there, to its left and above it.
  limit = 3 * allowed
  var found = List<(Int, Placement)>()
  for mirror in Mirror.all {
    mirrored = Placement { mirror }.lay(tile, tile.width, tile.height)
    repeated = outline(mirrored, tile.width + target.width, tile.height)
    for up in 0..tile.height {
      for left in 0..tile.width {
        distance = outline_distance(repeated, left, up, wanted, limit) else continue
        found.push((distance, Placement { mirror, left, up }))
      }
    }
  }

  found.sort_by_int(((distance, _)) => distance)
  found.first_items(max_placements_tried).map(((_, placement)) => placement)
}

// For each stitch of the repeated grid, whether the color changes to its right and below it.
fn outline(source: Grid, width: Size, height: Size) -> List<List<u8>> {
  List.filled_by(height, y => {
    (row, below) = (source.rows[y], source.rows[(y + 1) % source.height])
    once = List.filled_by(source.width, x => {
      right = row[if x + 1 == source.width { 0 } else { x + 1 }]
      u8(Int(row[x] != right) + 2 * Int(row[x] != below[x]))
    })

    var marks = once.repeat(width.ceil_div(source.width))
    marks.truncate(width)
    marks
  })
}

// Returns none as soon as it's over the limit.
simd fn outline_distance(
  repeated: [List<u8>],
  left: Size,
  up: Size,
  wanted: [List<u8>],
  limit: Int,
) -> Int? {
  var distance = 0, y = up
  for row in wanted {
    distance += count_unequal(row, repeated[y][left..left + row.size])
    if distance > limit { return none }
    y = if y + 1 == repeated.size { 0 } else { y + 1 }
  }

  distance
}

// A count that fits in a byte lets a vector compare 32 stitches at once.
inline fn count_unequal(a: [u8], b: [u8]) -> u8 {
  require a.size == b.size, a.size <= 255

  var count: u8 = 0
  for at in 0..a.size {
    count += if a[at] == b[at] { 0 } else { 1 }
  }

  count
}

fn lay_over(tile: Grid, placement: Placement, target: Grid) -> Overlay {
  placed = placement.lay(tile, target.width, target.height)
  colors = pair_colors(placed, target)
  var becomes: [Color?; max_colors] = [none; max_colors]
  for color in colors { becomes[color.from] = color.to }

  var differences = List<Stitch>()
  for y, row in target.rows {
    for x, color in row {
      if becomes[placed.rows[y][x]] != color { differences.push(Stitch { x, y }) }
    }
  }

  transformation = Transformation { placement, colors }
  Overlay { transformation, width: target.width, height: target.height, differences }
}

// Pairs the colors that lie on each other most often first.
fn pair_colors(placed: Grid, target: Grid) -> List<Recoloring> {
  var counts = Map<Recoloring, Int>()
  for y, row in target.rows {
    for x, to in row { counts.increment(Recoloring { from: placed.rows[y][x], to }) }
  }

  var colors = List<Recoloring>()
  for pair in counts.keys().sorted_by(key => -counts[key]) {
    if not colors.any(known => known.from == pair.from or known.to == pair.to) { colors.push(pair) }
  }

  colors
}
