// Gives each motif one standard tile, which every recoloring, mirror image and shift of it leads
// to. A family is named after that tile, so it can't depend on what else has been uploaded.
//
// Family ids are saved and linked to. A change to which tile is the standard one, or to how it's
// hashed, would split every family in two.
part proofs/motif

import codec
import sha256
import ./gaps { are_alike, gaps, gaps_ignore_just_colors, gaps_of, gaps_rotate_with_stitches }
import ./grid { Color, Grid, Side }
import ./proofs/pattern { Move, Point, move_for, placement_for, same_pattern }
import ./rotation { least_rotation, rotated }
import ./transformation {
  Mirror, Placement, Recoloring, Transformation, color_at, is_one_to_one, turns_into,
}

pub data Motif { standard_tile: Grid, transformation: Transformation }

// The placed tile's stitches, in reading order.
spec fn stitches_of(tile: Grid, placement: Placement) -> [Color] {
  opaque

  claim result.size == tile.width * tile.height
  claim every at in 0..result.size {
    result[at] == color_at(tile, placement, at % tile.width, at / tile.width)
  }

  range_list(0, tile.width * tile.height)
    .map(at => color_at(tile, placement, at % tile.width, at / tile.width))
}

spec fn sort_key(tile: Grid, placement: Placement) -> [Int] {
  gaps_of(stitches_of(tile, placement))
}

spec fn sorts_first(tile: Grid, placement: Placement) -> Bool {
  every other: Placement { sort_key(tile, placement) <= sort_key(tile, other) }
}

// Whether each color first appears after all the lower ones.
spec fn is_numbered_in_order(stitches: [Color]) -> Bool {
  every at, color in stitches {
    every lower in 0..color {
      any earlier in 0..at { stitches[earlier] == lower }
    }
  }
}

// Saved family ids depend on this definition, so it must never change.
pub spec fn is_standard_form(tile: Grid, motif: Motif) -> Bool {
  turns_into(tile, motif.transformation, motif.standard_tile)
    and sorts_first(tile, motif.transformation.placement)
    and is_numbered_in_order(stitches_of(motif.standard_tile, Placement {}))
}

pub fn identify(tile: Grid) -> Motif uses nothing {
  claim turns_into(tile, result.transformation, result.standard_tile)
  claim is_standard_form(tile, result)
  claim never panics
  claim terminates

  placement = standard_placement(tile)
  (standard_tile, colors) = renumber_colors(placement.lay(tile, tile.width, tile.height))
  Motif { standard_tile, transformation: Transformation { placement, colors } }
}

pub fn family_id(standard_tile: Grid) -> Text uses nothing {
  digest = sha256.sha256(standard_tile.standard_lines().join("\n"))
  codec.hex(digest[..16])
}

// Numbers the colors in the order that they appear.
fn renumber_colors(tile: Grid) -> (Grid, List<Recoloring>) {
  claim result.0.width == tile.width and result.0.height == tile.height and is_one_to_one(result.1)
  claim every y in 0..tile.height {
    every x in 0..tile.width {
      result.1.has(Recoloring { from: tile.rows[y][x], to: result.0.rows[y][x] })
    }
  }

  claim is_numbered_in_order(stitches_of(result.0, Placement {}))

  colors = numbering(flattened(tile))
  proof every_stitch_is_listed(tile)
  renumbered = Grid.filled_by(tile.width, tile.height, (x, y) => new_color(colors, tile.rows[y][x]))
  proof renumbered_in_order(tile, colors, renumbered)
  (renumbered, colors)
}

fn flattened(tile: Grid) -> List<Color> {
  claim result == stitches_of(tile, Placement {})

  proof flattened_rows(tile.rows, tile.width)
  tile.rows.flatten()
}

fn numbering(stitches: [Color]) -> List<Recoloring> {
  claim is_one_to_one(result) and follows_appearance(result, stitches, stitches.size)
  claim every from in stitches {
    any known in result { known.from == from }
  }

  var colors = List<Recoloring>()
  for at, from in stitches {
    invariant is_one_to_one(colors) and follows_appearance(colors, stitches, at)
    invariant every known in colors {
      any earlier in 0..at { stitches[earlier] == known.from }
    }

    invariant every earlier in 0..at {
      any known in colors { known.from == stitches[earlier] }
    }

    if not colors.any(known => known.from == from) {
      proof pigeonhole_in_range(
        colors.map(known => known.from) + [from],
        color => color,
        0,
        grid.max_colors,
      )
      colors.push(Recoloring { from, to: Color(colors.size) })
    }
  }

  colors
}

fn new_color(colors: [Recoloring], from: Color) -> Color {
  claim colors.has(Recoloring { from, to: result })

  colors.first_where(known => known.from == from)?.to else panic("every color has a number")
}

// Returns the placement whose `gaps` sort first. Shifting a tile up only rotates its gaps, so the
// best such shift is found in one pass, and the largest tile takes 1,024 passes and not 262,144.
fn standard_placement(tile: Grid) -> Placement {
  claim sorts_first(tile, result)

  var best = Placement {}, best_gaps = gaps(flattened(tile))
  for done, mirror in Mirror.all {
    invariant best_gaps == sort_key(tile, best)
    invariant every tried: Placement {
      if Int(tried.mirror) < done { best_gaps <= sort_key(tile, tried) }
    }

    mirrored = Placement { mirror }.lay(tile, tile.width, tile.height)
    var stitches = flattened(mirrored)
    prove stitches == stitches_of(tile, Placement { mirror })
    for left in 0..tile.width {
      invariant left == tile.width or stitches == stitches_of(tile, Placement { mirror, left })
      invariant best_gaps == sort_key(tile, best)
      invariant every tried: Placement {
        if Int(tried.mirror) < done or (tried.mirror == mirror and tried.left % tile.width < left) {
          best_gaps <= sort_key(tile, tried)
        }
      }

      var shifted_gaps = gaps(stitches)
      up = least_rotation(shifted_gaps, tile.width, tile.height)
      proof best_of_shifts_up(tile, Placement { mirror, left, up }, shifted_gaps)
      shifted_gaps.rotate_left(up * tile.width)
      if shifted_gaps < best_gaps {
        best = Placement { mirror, left, up }
        best_gaps = shifted_gaps
      }

      shift_left(edit stitches, tile.width, tile.height)
      proof if left + 1 < tile.width { shift_left_once(tile, mirror, left, stitches) }
    }
  }

  best
}

fn shift_left(edit stitches: List<Color>, width: Side, height: Side) {
  require stitches.size == width * height
  claim is_shifted_left(old stitches, stitches, width, height)

  for y in 0..height {
    invariant stitches.size == width * height
      and stitches[y * width..] == (old stitches)[y * width..]

    stitches.chunk(y, width).rotate_left(1)
  }
}
