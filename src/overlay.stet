// Lays one tile over a grid, to see whether they differ in only a few stitches. What this finds is
// only ever a suggestion for the moderators.
import ./grid { Color, Grid, Side, max_colors }
import ./outline
import ./transformation { Mirror, Placement, Recoloring, Transformation }

const max_differences = 16

// This bounds the time for two large, almost regular grids, where every placement looks promising.
const max_placements_tried = 64

pub data Stitch { x: Int, y: Int }

// Transformed and repeated, the tile gives a grid of this size, except at `differences`.
pub data Overlay {
  transformation: Transformation,
  width: Side,
  height: Side,
  differences: List<Stitch>,
}

pub fn find(tile: Grid, target: Grid) -> Overlay? {
  require tile.fits_in(target)

  var best: Overlay? = none, allowed = allowed_differences(target)
  for placement in likely_placements(tile, target, allowed) {
    overlay = lay_over(tile, placement, target)
    if overlay.differences.size <= allowed {
      allowed = overlay.differences.size - 1
      best = overlay
    }
  }

  best
}

// The share of the pattern matters too, or every sparse motif would be near a plain background.
fn allowed_differences(target: Grid) -> Int {
  var counts = [0; max_colors]
  for row in target.rows {
    for color in row { counts[color] += 1 }
  }

  stitches = target.width * target.height
  background = counts.max() else panic("there's a count for each color")
  min(min(stitches / 16, (stitches - background) / 4), max_differences)
}

// Placements are screened by their outlines, which don't depend on how the colors are paired.
fn likely_placements(tile: Grid, target: Grid, allowed: Int) -> List<Placement> {
  // A wrong stitch changes the outline there, to its left and above it.
  limit = 3 * allowed
  var found = List<(Int, Placement)>()
  for mirror in Mirror.all {
    mirrored = Placement { mirror }.lay(tile, tile.width, tile.height)
    var comparison = outline.Comparison(mirrored, target)
    for left in 0..tile.width {
      for up in 0..tile.height {
        distance = comparison.distance(left, up, limit) else continue
        found.push((distance, Placement { mirror, left, up }))
      }
    }
  }

  found.sort_by_int(((distance, _)) => distance)
  found.first_items(max_placements_tried).map(((_, placement)) => placement)
}

fn lay_over(tile: Grid, placement: Placement, target: Grid) -> Overlay {
  placed = placement.lay(tile, target.width, target.height)
  colors = pair_colors(placed, target)
  var becomes: [Color?; max_colors] = [none; max_colors]
  for color in colors { becomes[color.from] = color.to }

  var differences = List<Stitch>()
  for y, row in target.rows {
    for x, color in row {
      if becomes[placed.rows[y][x]] != color { differences.push(Stitch { x, y }) }
    }
  }

  transformation = Transformation { placement, colors }
  Overlay { transformation, width: target.width, height: target.height, differences }
}

// Pairs the colors that lie on each other most often first.
fn pair_colors(placed: Grid, target: Grid) -> List<Recoloring> {
  var counts = Map<Recoloring, Int>()
  for y, row in target.rows {
    for x, to in row { counts.increment(Recoloring { from: placed.rows[y][x], to }) }
  }

  var colors = List<Recoloring>()
  for pair in counts.keys().sorted_by(key => -counts[key]) {
    if not colors.any(known => known.from == pair.from or known.to == pair.to) { colors.push(pair) }
  }

  colors
}
