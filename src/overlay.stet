// Lays one tile over a grid, to see whether they differ in only a few stitches. What this finds is
// only ever a suggestion for the moderators.
import ./clashes
import ./grid { Color, Grid, Side, max_colors }
import ./outline
import ./transformation { Mirror, Placement, Recoloring, Transformation, color_at, is_one_to_one }

const max_differences = 16

// Up to this many stitches and rows, no placement is skipped.
const max_side_searched_in_full = 80

// Past that size, these bound the time for almost regular grids, where every placement looks
// promising.
const max_placements_tried = 64
const max_stitches_screened = 32 << 20

pub data Stitch { x: Int, y: Int }

// Transformed and repeated, the tile gives a grid of this size, except at `differences`.
pub data Overlay {
  transformation: Transformation,
  width: Side,
  height: Side,
  differences: List<Stitch>,
}

spec fn is_wrong(tile: Grid, how: Transformation, target: Grid, x: Int, y: Int) -> Bool {
  0 <= x < target.width and 0 <= y < target.height and not how.colors.has(Recoloring {
    from: color_at(tile, how.placement, x, y),
    to: target.rows[y][x],
  })
}

spec fn is_before(stitch: Stitch, x: Int, y: Int) -> Bool {
  stitch.y < y or (stitch.y == y and stitch.x < x)
}

// Whether `listed` has just the wrong stitches before (end_x, end_y), each once, in reading order.
spec fn lists_wrong_stitches(
  listed: [Stitch],
  tile: Grid,
  how: Transformation,
  target: Grid,
  end_x: Int,
  end_y: Int,
) -> Bool {
  (every at, stitch in listed {
    is_wrong(tile, how, target, stitch.x, stitch.y)
      and is_before(stitch, end_x, end_y)
      and every earlier in 0..at { is_before(listed[earlier], stitch.x, stitch.y) }
  })
    and every y in 0..target.height {
      every x in 0..target.width {
        if is_wrong(tile, how, target, x, y) and is_before(Stitch { x, y }, end_x, end_y) {
          listed.has(Stitch { x, y })
        }
      }
    }
}

spec fn is_truthful(overlay: Overlay, tile: Grid, target: Grid) -> Bool {
  overlay.width == target.width
    and overlay.height == target.height
    and is_one_to_one(overlay.transformation.colors)
    and lists_wrong_stitches(
      overlay.differences,
      tile,
      overlay.transformation,
      target,
      0,
      target.height,
    )
}

spec fn stitches_in(rows: [List<Color>], color: Int) -> Int {
  rows.sum(row => row.count(stitch => stitch == color))
}

// The limits in README.md, with any color as the background.
spec fn are_few(differences: Int, target: Grid) -> Bool {
  stitches = target.width * target.height
  differences <= 16 and 16 * differences <= stitches and every background in 0..max_colors {
    4 * differences <= stitches - stitches_in(target.rows, background)
  }
}

pub spec fn is_near_match(overlay: Overlay, tile: Grid, target: Grid) -> Bool {
  is_truthful(overlay, tile, target) and are_few(overlay.differences.size, target)
}

pub fn find(tile: Grid, target: Grid) -> Overlay? {
  require tile.fits_in(target)
  claim if result is some(overlay) { is_near_match(overlay, tile, target) }

  is_large = max(target.width, target.height) > max_side_searched_in_full
  var best: Overlay? = none, allowed = allowed_differences(target)
  var tried = 0, screened = 0
  for placement in likely_placements(tile, target, allowed) {
    invariant are_few(allowed, target)

    if is_large and (tried == max_placements_tried or screened > max_stitches_screened) { break }

    // A check or stripes in several colors have the same outline at many wrong placements.
    if clashes.rule_out(tile, placement, target, allowed, edit screened) { continue }

    tried += 1
    overlay = lay_over(tile, placement, target)
    if overlay.differences.size <= allowed {
      allowed = overlay.differences.size - 1
      best = overlay
    }
  }

  best
}

// The share of the pattern matters too, or every sparse motif would be near a plain background.
fn allowed_differences(target: Grid) -> Int {
  claim are_few(result, target) and not are_few(result + 1, target)

  var counts = [0; max_colors]
  for y, row in target.rows {
    invariant every c in 0..max_colors { counts[c] == stitches_in(target.rows[..y], c) }
    invariant every c in 0..max_colors { counts[c] <= y * target.width }

    for x, color in row {
      invariant every c in 0..max_colors {
        counts[c] == stitches_in(target.rows[..y], c) + row[..x].count(stitch => stitch == c)
      }

      invariant every c in 0..max_colors { counts[c] <= y * target.width + x }

      counts[color] += 1
    }
  }

  stitches = target.width * target.height
  background = counts.max() else panic("there's a count for each color")
  min(min(stitches / 16, (stitches - background) / 4), max_differences)
}

// Returns the placements whose outlines are close enough, closest first. An outline doesn't depend
// on how the colors are paired.
fn likely_placements(tile: Grid, target: Grid, allowed: Int) -> List<Placement> {
  // A wrong stitch changes the outline there, to its left and above it.
  limit = 3 * allowed
  var found = List<(Int, Placement)>()
  for mirror in Mirror.all {
    mirrored = Placement { mirror }.lay(tile, tile.width, tile.height)
    var comparison = outline.Comparison(mirrored, target)
    for left in 0..tile.width {
      for up in 0..tile.height {
        distance = comparison.distance(left, up, limit) else continue
        found.push((distance, Placement { mirror, left, up }))
      }
    }
  }

  found.sort_by_int(((distance, _)) => distance)
  found.map(((_, placement)) => placement)
}

fn lay_over(tile: Grid, placement: Placement, target: Grid) -> Overlay {
  claim is_truthful(result, tile, target)

  placed = placement.lay(tile, target.width, target.height)
  colors = pair_colors(placed, target)
  var becomes: [Color?; max_colors] = [none; max_colors]
  for at, color in colors {
    invariant every from: Color {
      every to: Color {
        (becomes[from] == to) == colors[..at].has(Recoloring { from, to })
      }
    }

    becomes[color.from] = color.to
  }

  transformation = Transformation { placement, colors }
  var differences = List<Stitch>()
  for y, row in target.rows {
    for x, color in row {
      invariant lists_wrong_stitches(differences, tile, transformation, target, x, y)

      if becomes[placed.rows[y][x]] != color { differences.push(Stitch { x, y }) }
    }
  }

  Overlay { transformation, width: target.width, height: target.height, differences }
}

// Pairs the colors that lie on each other most often first.
fn pair_colors(placed: Grid, target: Grid) -> List<Recoloring> {
  claim is_one_to_one(result)

  var counts = [[0; max_colors]; max_colors], pairs = List<Recoloring>()
  for y, row in target.rows {
    for x, to in row {
      from = placed.rows[y][x]
      if counts[from][to] == 0 { pairs.push(Recoloring { from, to }) }
      counts[from][to] += 1
    }
  }

  var colors = List<Recoloring>()
  for pair in pairs.sorted_by(key => -counts[key.from][key.to]) {
    if not colors.any(known => known.from == pair.from or known.to == pair.to) { colors.push(pair) }
  }

  colors
}
