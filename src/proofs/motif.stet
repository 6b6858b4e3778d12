// Why `identify` finds the standard form.
part of motif

proof fn flattened_rows(rows: [List<Color>], width: Side) {
  require every row in rows { row.size == width }
  claim rows.flat_map(row => row).size == width * rows.size
  claim every at in 0..width * rows.size {
    rows.flat_map(row => row)[at] == rows[at / width][at % width]
  }

  if rows.size > 0 { flattened_rows(rows[..rows.size - 1], width) }
}

// Whether the colors are numbered in the order that they appear in the first `count` stitches.
spec fn follows_appearance(colors: [Recoloring], stitches: [Color], count: Int) -> Bool {
  require count <= stitches.size

  every number, color in colors {
    color.to == number and every at in 0..count {
      if stitches[at] == color.from {
        every lower in 0..number {
          any earlier in 0..at { stitches[earlier] == colors[lower].from }
        }
      }
    }
  }
}

proof fn every_stitch_is_listed(tile: Grid) {
  claim every y in 0..tile.height {
    every x in 0..tile.width { stitches_of(tile, Placement {}).has(tile.rows[y][x]) }
  } by {
    prove stitches_of(tile, Placement {})[y * tile.width + x] == tile.rows[y][x]
  }
}

proof fn stitches_are_recolored(tile: Grid, how: Transformation, other: Grid) {
  require turns_into(tile, how, other)
  claim every at, from in stitches_of(tile, how.placement) {
    how.colors.has(Recoloring { from, to: stitches_of(other, Placement {})[at] })
  }
}

proof fn renumbered_in_order(tile: Grid, colors: [Recoloring], renumbered: Grid) {
  require follows_appearance(colors, stitches_of(tile, Placement {}), tile.width * tile.height)
  require is_one_to_one(colors), renumbered.width == tile.width, renumbered.height == tile.height
  require every y in 0..tile.height {
    every x in 0..tile.width {
      colors.has(Recoloring { from: tile.rows[y][x], to: renumbered.rows[y][x] })
    }
  }

  claim is_numbered_in_order(stitches_of(renumbered, Placement {}))

  stitches_are_recolored(tile, Transformation { placement: Placement {}, colors }, renumbered)
}

// Whether each of the first `rows` rows has moved left by one stitch.
spec fn is_shifted_left(before: [Color], after: [Color], width: Side, rows: Int) -> Bool {
  after.size == before.size and rows * width <= before.size and every at in 0..rows * width {
    after[at] == before[at / width * width + (at % width + 1) % width]
  }
}

proof fn shift_left_once(tile: Grid, mirror: Mirror, left: Int, after: [Color]) {
  require 0 <= left, left + 1 < tile.width
  require is_shifted_left(
    stitches_of(tile, Placement { mirror, left }),
    after,
    tile.width,
    tile.height,
  )
  claim after == stitches_of(tile, Placement { mirror, left: left + 1 })
}

proof fn shift_up_moves_stitch(tile: Grid, placement: Placement, at: Int) {
  require 0 <= at < tile.width * tile.height

  level = Placement { mirror: placement.mirror, left: placement.left % tile.width }
  by = placement.up % tile.height * tile.width
  claim stitches_of(tile, placement)[at] == rotated(stitches_of(tile, level), by)[at]

  (x, y) = (at % tile.width, at / tile.width)
  row = (y + placement.up) % tile.height
  from = row * tile.width + x
  prove row == y + placement.up % tile.height or row == y + placement.up % tile.height - tile.height
  prove from % tile.width == x and from / tile.width == row
  prove color_at(tile, placement, x, y) == color_at(tile, level, x, row)
}

proof fn shift_up_rotates(tile: Grid, placement: Placement) {
  level = Placement { mirror: placement.mirror, left: placement.left % tile.width }
  by = placement.up % tile.height * tile.width
  claim sort_key(tile, placement) == rotated(sort_key(tile, level), by)

  prove every at in 0..tile.width * tile.height {
    stitches_of(tile, placement)[at] == rotated(stitches_of(tile, level), by)[at]
  } by {
    shift_up_moves_stitch(tile, placement, at)
  }

  gaps_rotate_with_stitches(stitches_of(tile, level), by)
}

// The least rotation of a placement's gaps is the best of all its shifts up.
proof fn best_of_shifts_up(tile: Grid, best: Placement, level_gaps: [u32]) {
  require best.left < tile.width, best.up < tile.height
  require level_gaps == sort_key(tile, Placement { mirror: best.mirror, left: best.left })
  require every up in 0..tile.height {
    rotated(level_gaps, best.up * tile.width) <= rotated(level_gaps, up * tile.width)
  }

  claim rotated(level_gaps, best.up * tile.width) == sort_key(tile, best)
  claim every other: Placement {
    if other.mirror == best.mirror and other.left % tile.width == best.left {
      sort_key(tile, best) <= sort_key(tile, other)
    }
  } by {
    shift_up_rotates(tile, other)
    prove rotated(level_gaps, best.up * tile.width)
      <= rotated(level_gaps, other.up % tile.height * tile.width)
  }
}

// Whatever key one tile has in some placement, the other has in one of its own.
proof fn no_key_is_missed(a: Grid, first: Placement, move: Move, b: Grid, placement: Placement) {
  require a.width == b.width, a.height == b.height, same_pattern(a, move, b), sorts_first(a, first)
  claim sort_key(a, first) <= sort_key(b, placement)

  both = move.after(move_for(placement))
  (ours, theirs) = (stitches_of(a, placement_for(a, both)), stitches_of(b, placement))
  prove every at in 0..ours.size {
    ours[at] == pattern.stitch_at(a, move.of(moved_point(b, placement, at)))
      and theirs[at] == pattern.stitch_at(b, moved_point(b, placement, at))
  } by {
    pattern.move_is_a_placement(a, both, at % a.width, at / a.width)
    pattern.placement_is_a_move(b, placement, at % a.width, at / a.width)
  }

  prove every i in 0..ours.size {
    every j in 0..ours.size { (ours[i] == ours[j]) == (theirs[i] == theirs[j]) }
  } by {
    pattern.same_at(a, move, b, moved_point(b, placement, i), moved_point(b, placement, j))
  }

  gaps_ignore_just_colors(ours, theirs)
}

spec fn moved_point(tile: Grid, placement: Placement, at: Int) -> Point {
  move_for(placement).of(Point { x: at % tile.width, y: at / tile.width })
}

proof fn standard_is_alike(tile: Grid, how: Transformation, standard: Grid) {
  require turns_into(tile, how, standard)
  claim are_alike(stitches_of(tile, how.placement), stitches_of(standard, Placement {}))

  stitches_are_recolored(tile, how, standard)
}

// At their first difference, the lower color would have appeared earlier in both.
proof fn one_numbering(a: [Color], b: [Color], count: Int) {
  require are_alike(a, b), is_numbered_in_order(a), is_numbered_in_order(b), 0 <= count <= a.size
  claim every at in 0..count { a[at] == b[at] }

  if count > 0 { one_numbering(a, b, count - 1) }
}

proof fn stitches_decide_the_tile(a: Grid, b: Grid) {
  require a.width == b.width, a.height == b.height
  require stitches_of(a, Placement {}) == stitches_of(b, Placement {})
  claim a == b

  prove every y in 0..a.height {
    every x in 0..a.width { a.rows[y][x] == b.rows[y][x] }
  } by {
    prove stitches_of(a, Placement {})[y * a.width + x] == a.rows[y][x]
  }
}

pub proof fn one_standard_tile(a: Grid, of_a: Motif, move: Move, b: Grid, of_b: Motif) {
  require a.width == b.width, a.height == b.height, same_pattern(a, move, b)
  require is_standard_form(a, of_a), is_standard_form(b, of_b)
  claim of_a.standard_tile == of_b.standard_tile

  (first_a, first_b) = (of_a.transformation.placement, of_b.transformation.placement)
  pattern.same_pattern_both_ways(a, move, b)
  no_key_is_missed(a, first_a, move, b, first_b)
  no_key_is_missed(b, first_b, move.undone(), a, first_a)
  gaps_ignore_just_colors(stitches_of(a, first_a), stitches_of(b, first_b))
  standard_is_alike(a, of_a.transformation, of_a.standard_tile)
  standard_is_alike(b, of_b.transformation, of_b.standard_tile)

  (ours, theirs) =
    (stitches_of(of_a.standard_tile, Placement {}), stitches_of(of_b.standard_tile, Placement {}))
  one_numbering(ours, theirs, ours.size)
  stitches_decide_the_tile(of_a.standard_tile, of_b.standard_tile)
}
