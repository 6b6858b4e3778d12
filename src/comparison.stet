// Compares two charts. It chooses which of their grids are laid over each other, and overlay.stet
// looks for the best way to lay them.
import ./analysis { Analysis }
import ./grid { Grid, Side }
import ./overlay { Overlay, is_near_match }
import ./state { NearMatch, family_pair }

// What a pair of charts is taken to be, for one comparison. Two copies of a motif have different
// tiles if either only looks cut off, so they may also be read as repeats of some other size.
pub type Reading = by_tiles | by_repeats(width: Side, height: Side)

// Returns the grid that's transformed and repeated, and the one that it has to cover. They're taken
// as they were drawn, and not from the families' tiles, since a standard shift would move the edge
// of a cut-off repeat into the middle.
//
// Saved near matches are shown by this too, so a reading has to go on giving the same grids.
pub fn Reading.grids(self, chart: Analysis, over: Analysis) -> (Grid, Grid) {
  match self {
    :by_tiles =>
      (chart.tile, if chart.tile.fits_in(over.tile) { over.tile } else { over.compared_grid() })
    :by_repeats(width, height) =>
      (chart.compared_corner(width, height), over.compared_corner(width, height))
  }
}

// The reading that found this near match.
pub fn reading_of(near: NearMatch) -> Reading {
  if near.is_by_repeats { :by_repeats(near.overlay.width, near.overlay.height) } else { :by_tiles }
}

// The width and height of the chart's repeat, read as whole repeats in neither direction, across,
// down or both, with each size once. `X..X..X` looks cut off, but may be meant as one whole repeat.
fn repeat_sizes(chart: Analysis) -> List<(Side, Side)> {
  (tile, drawn) = (chart.tile, chart.drawing.grid)
  var sizes: List<(Side, Side)> = [(tile.width, tile.height)]
  if chart.marked is not none { return sizes }

  width = if drawn.width % tile.width == 0 { tile.width } else { drawn.width }
  height = if drawn.height % tile.height == 0 { tile.height } else { drawn.height }
  sizes.push_unique((width, tile.height))
  sizes.push_unique((tile.width, height))
  sizes.push_unique((width, height))
  sizes
}

spec fn lies_over_repeat(chart: Analysis, found: Overlay, other: Analysis) -> Bool {
  opaque
  Overlay { width, height, .. } = found
  repeat_sizes(chart).has((width, height))
    and repeat_sizes(other).has((width, height))
    and is_near_match(
      found,
      chart.compared_corner(width, height),
      other.compared_corner(width, height),
    )
}

spec fn lies_over(chart: Analysis, near: NearMatch, other: Analysis) -> Bool {
  if near.is_by_repeats {
    lies_over_repeat(chart, near.overlay, other)
  } else {
    is_near_match(near.overlay, chart.tile, other.tile)
      or is_near_match(near.overlay, chart.tile, other.compared_grid())
  }
}

// Other readings are tried only if the tiles aren't near.
pub fn compare(a_id: Str, a: Analysis, b_id: Str, b: Analysis) -> NearMatch? {
  claim if result is some(near) {
    (near.tile_chart_id == a_id and near.target_chart_id == b_id and lies_over(a, near, b))
      or (near.tile_chart_id == b_id and near.target_chart_id == a_id and lies_over(b, near, a))
  }

  either_way(a_id, a, b_id, b, lay_tile) else either_way(a_id, a, b_id, b, lay_repeat)
}

// Whether two charts are near, and by how many stitches, doesn't depend on which came first.
pub proof fn order_is_ignored(a_id: Str, a: Analysis, b_id: Str, b: Analysis) {
  require a.family_id != b.family_id
  claim compare(a_id, a, b_id, b)?.overlay.differences.size
    == compare(a_id, b, b_id, a)?.overlay.differences.size
}

data Fit { reading: Reading, overlay: Overlay }

// The differences allowed depend on which chart is covered. In a tie, `b` lies over `a`.
fn either_way(
  a_id: Str,
  a: Analysis,
  b_id: Str,
  b: Analysis,
  lay: fn(Analysis, Analysis) -> Fit?,
) -> NearMatch? {
  (b_over_a, a_over_b) = (lay(b, a), lay(a, b))
  (tile_chart_id, target_chart_id, closer) = if is_closer(a_over_b, than: b_over_a) {
    (a_id, b_id, a_over_b)
  } else {
    (b_id, a_id, b_over_a)
  }

  Fit { reading, overlay } = try closer
  NearMatch {
    families: family_pair(a.family_id, b.family_id),
    tile_chart_id,
    target_chart_id,
    overlay,
    is_by_repeats: reading is :by_repeats(_, _),
  }
}

fn is_closer(fit: Fit?, than: Fit?) -> Bool {
  differences = fit?.overlay.differences.size else return false
  to_beat = than?.overlay.differences.size else return true
  differences < to_beat
}

fn lay_tile(chart: Analysis, over: Analysis) -> Fit? { Reading.by_tiles.fit(chart, over) }

// Returns the closest fit among the sizes that both charts' repeats may have.
fn lay_repeat(chart: Analysis, over: Analysis) -> Fit? {
  claim if result is some(fit) {
    fit.reading is :by_repeats(_, _) and lies_over_repeat(chart, fit.overlay, over)
  }

  var best: Fit? = none
  other_sizes = repeat_sizes(over)
  for size in repeat_sizes(chart) {
    is_both_tiles = size == tile_size(chart) and size == tile_size(over)  // `lay_tile` tried those.
    if is_both_tiles or not other_sizes.has(size) { continue }

    fit = Reading.by_repeats(size.0, size.1).fit(chart, over)
    if is_closer(fit, than: best) { best = fit }
  }

  best
}

fn tile_size(chart: Analysis) -> (Side, Side) { (chart.tile.width, chart.tile.height) }

fn Reading.fit(self, chart: Analysis, over: Analysis) -> Fit? {
  (tile, target) = @grids(chart, over)
  if not tile.fits_in(target) { return none }
  Fit { reading: self, overlay: try overlay.find(tile, target) }
}
