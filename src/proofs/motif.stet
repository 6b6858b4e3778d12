// Why `identify` finds the standard form.
part of motif

proof fn flattened_rows(rows: [List<Color>], width: Side) {
  require every row in rows { row.size == width }
  claim rows.flat_map(row => row).size == width * rows.size
  claim every at in 0..width * rows.size {
    rows.flat_map(row => row)[at] == rows[at / width][at % width]
  }

  if rows.size > 0 { flattened_rows(rows[..rows.size - 1], width) }
}

// Whether the colors are numbered in the order that they appear in the first `count` stitches.
spec fn follows_appearance(colors: [Recoloring], stitches: [Color], count: Int) -> Bool {
  require count <= stitches.size

  every number, color in colors {
    color.to == number and every at in 0..count {
      if stitches[at] == color.from {
        every lower in 0..number {
          any earlier in 0..at { stitches[earlier] == colors[lower].from }
        }
      }
    }
  }
}

proof fn renumbered_in_order(stitches: [Color], colors: [Recoloring], renumbered: [Color]) {
  require is_one_to_one(colors), follows_appearance(colors, stitches, stitches.size)
  require renumbered.size == stitches.size
  require every at, from in stitches { colors.has(Recoloring { from, to: renumbered[at] }) }
  claim is_numbered_in_order(renumbered)
}

// Whether each of the first `rows` rows has moved left by one stitch.
spec fn is_shifted_left(before: [Color], after: [Color], width: Side, rows: Int) -> Bool {
  after.size == before.size and rows * width <= before.size and every at in 0..rows * width {
    after[at] == before[at / width * width + (at % width + 1) % width]
  }
}

proof fn shift_left_once(tile: Grid, mirror: Mirror, left: Int, after: [Color]) {
  require 0 <= left, left + 1 < tile.width
  require is_shifted_left(
    stitches_of(tile, Placement { mirror, left }),
    after,
    tile.width,
    tile.height,
  )
  claim after == stitches_of(tile, Placement { mirror, left: left + 1 })
}

proof fn shift_up_moves_stitch(tile: Grid, placement: Placement, at: Int) {
  require 0 <= at < tile.width * tile.height

  level = Placement { mirror: placement.mirror, left: placement.left % tile.width }
  by = placement.up % tile.height * tile.width
  claim stitches_of(tile, placement)[at] == rotated(stitches_of(tile, level), by)[at]

  (x, y) = (at % tile.width, at / tile.width)
  row = (y + placement.up) % tile.height
  from = row * tile.width + x
  prove 0 <= y < tile.height
  prove row == y + placement.up % tile.height or row == y + placement.up % tile.height - tile.height
  prove from
    == if at + by < tile.width * tile.height { at + by } else { at + by - tile.width * tile.height }
  prove from % tile.width == x and from / tile.width == row
  prove color_at(tile, placement, x, y) == color_at(tile, level, x, row)
}

proof fn shift_up_rotates(tile: Grid, placement: Placement) {
  level = Placement { mirror: placement.mirror, left: placement.left % tile.width }
  by = placement.up % tile.height * tile.width
  claim sort_key(tile, placement) == rotated(sort_key(tile, level), by)

  prove every at in 0..tile.width * tile.height {
    stitches_of(tile, placement)[at] == rotated(stitches_of(tile, level), by)[at]
  } by {
    shift_up_moves_stitch(tile, placement, at)
  }

  prove stitches_of(tile, placement) == rotated(stitches_of(tile, level), by)
  gaps_rotate_with_stitches(stitches_of(tile, level), by)
}

// The least rotation of a placement's gaps is the best of all its shifts up.
proof fn best_of_shifts_up(tile: Grid, best: Placement, level_gaps: [u32]) {
  require best.left < tile.width, best.up < tile.height
  require level_gaps == sort_key(tile, Placement { mirror: best.mirror, left: best.left })
  require every up in 0..tile.height {
    rotated(level_gaps, best.up * tile.width) <= rotated(level_gaps, up * tile.width)
  }

  claim rotated(level_gaps, best.up * tile.width) == sort_key(tile, best)
  claim every other: Placement {
    if other.mirror == best.mirror and other.left % tile.width == best.left {
      sort_key(tile, best) <= sort_key(tile, other)
    }
  } by {
    shift_up_rotates(tile, other)
    prove rotated(level_gaps, other.up % tile.height * tile.width) == sort_key(tile, other)
    prove rotated(level_gaps, best.up * tile.width)
      <= rotated(level_gaps, other.up % tile.height * tile.width)
  }

  shift_up_rotates(tile, best)
}
