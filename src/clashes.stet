// Rules out a placement without pairing the colors. Two stitches clash if they have the same color
// in one grid and not in the other. One of them is then wrong, however the colors are paired.
import ./grid { Color, Grid, max_colors }
import ./transformation { Placement }

// Of the stitches so far in one color, those that aren't part of a clash. They all lie on `color`.
data Unpaired { color: Color = 0, count: Int = 0 }

// Returns whether the new stitch clashes with one of these. No stitch is part of two clashes.
inline fn Unpaired.add(edit self, color: Color) -> Bool {
  if @count > 0 and @color != color {
    @count -= 1
    return true
  }

  @color = color
  @count += 1
  false
}

// Returns true only if more than `limit` stitches are wrong. It usually knows within a few rows,
// and adds the stitches that it has read to `stitches_read`.
pub fn rule_out(
  tile: Grid,
  placement: Placement,
  target: Grid,
  limit: Int,
  edit stitches_read: Int,
) -> Bool {
  var in_tile = [Unpaired {}; max_colors], in_target = [Unpaired {}; max_colors]
  var splits = 0, merges = 0
  for y, row in target.rows {
    for x, to in row {
      stitches_read += 1
      from = placement.stitch(tile, x, y)
      if in_tile[from].add(to) { splits += 1 }
      if in_target[to].add(from) { merges += 1 }
      if splits > limit or merges > limit { return true }
    }
  }

  false
}
