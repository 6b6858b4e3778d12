// Rules out a placement without pairing the colors. Two stitches clash if they have the same color
// in one grid and not in the other. One of them is then wrong, however the colors are paired.
import ./grid { Color, Grid, max_colors }
import ./transformation { Placement }

// The stitches so far that aren't part of a clash. No two of them clash, so those in one of the
// tile's colors all lie on one of the target's, which no others do.
type Unpaired {
  counts: [Int; max_colors] = [0; max_colors],  // by the tile's color
  target_colors: [Color; max_colors] = [0; max_colors],
  tile_colors: [Color; max_colors] = [0; max_colors],
}

// Returns whether the new stitch clashes with one of these. No stitch is part of two clashes.
inline fn Unpaired.add(edit self, from: Color, to: Color) -> Bool {
  if @counts[from] > 0 {
    is_split = @target_colors[from] != to
    @counts[from] += if is_split { -1 } else { 1 }
    return is_split
  }

  other = @tile_colors[to]
  if @counts[other] > 0 and @target_colors[other] == to {
    @counts[other] -= 1
    return true
  }

  @counts[from] = 1
  @target_colors[from] = to
  @tile_colors[to] = from
  false
}

// Returns true only if more than `limit` stitches are wrong. It usually knows within a few rows,
// and adds the stitches that it has read to `stitches_read`.
pub fn rule_out(
  tile: Grid,
  placement: Placement,
  target: Grid,
  limit: Int,
  edit stitches_read: Int,
) -> Bool {
  var unpaired = Unpaired {}, clashes = 0
  for y, row in target.rows {
    for x, to in row {
      stitches_read += 1
      if unpaired.add(placement.stitch(tile, x, y), to) { clashes += 1 }
      if clashes > limit { return true }
    }
  }

  false
}
