// Gives each motif one standard tile, which every recoloring, mirror image and shift of it leads
// to. A family is named after that tile, so it can't depend on what else has been uploaded.
//
// Family ids are saved and linked to. A change to which tile is the standard one, or to how it's
// hashed, would split every family in two.
import codec
import sha256
import ./gaps { gaps }
import ./grid { Color, Grid }
import ./rotation { least_rotation }
import ./transformation { Mirror, Placement, Recoloring, Transformation, is_one_to_one, turns_into }

pub data Motif { standard_tile: Grid, transformation: Transformation }

pub fn identify(tile: Grid) -> Motif uses nothing {
  claim turns_into(tile, result.transformation, result.standard_tile)

  placement = standard_placement(tile)
  (standard_tile, colors) = renumber_colors(placement.lay(tile, tile.width, tile.height))
  Motif { standard_tile, transformation: Transformation { placement, colors } }
}

pub fn family_id(standard_tile: Grid) -> Text uses nothing {
  digest = sha256.sha256(standard_tile.standard_lines().join("\n"))
  codec.hex(digest[..16])
}

// Numbers the colors in the order that they appear.
fn renumber_colors(tile: Grid) -> (Grid, List<Recoloring>) {
  claim result.0.width == tile.width and result.0.height == tile.height and is_one_to_one(result.1)
  claim every y in 0..tile.height {
    every x in 0..tile.width {
      result.1.has(Recoloring { from: tile.rows[y][x], to: result.0.rows[y][x] })
    }
  }

  colors = numbering(tile)
  renumbered = Grid.filled_by(tile.width, tile.height, (x, y) => new_color(colors, tile.rows[y][x]))
  (renumbered, colors)
}

fn numbering(tile: Grid) -> List<Recoloring> {
  claim is_one_to_one(result)

  var colors = List<Recoloring>()
  for from in tile.rows.flatten() {
    invariant is_one_to_one(colors) and every known in colors { known.to < colors.size }

    if not colors.any(known => known.from == from) {
      colors.push(Recoloring { from, to: Color(colors.size) })
    }
  }

  colors
}

fn new_color(colors: [Recoloring], from: Color) -> Color {
  claim colors.has(Recoloring { from, to: result })

  colors.first_where(known => known.from == from)?.to else panic("every color has a number")
}

// Returns the placement whose `gaps` sort first. Shifting a tile up only rotates its gaps, so the
// best such shift is found in one pass, and the largest tile takes 1,024 passes and not 262,144.
fn standard_placement(tile: Grid) -> Placement {
  var best = Placement {}, best_gaps = gaps(tile.rows.flatten())
  for mirror in Mirror.all {
    mirrored = Placement { mirror }.lay(tile, tile.width, tile.height)
    var stitches = mirrored.rows.flatten()
    for left in 0..tile.width {
      var shifted_gaps = gaps(stitches)
      up = least_rotation(shifted_gaps, tile.width, tile.height)
      shifted_gaps.rotate_left(up * tile.width)
      if shifted_gaps < best_gaps {
        best = Placement { mirror, left, up }
        best_gaps = shifted_gaps
      }

      for y in 0..tile.height { stitches.chunk(y, tile.width).rotate_left(1) }
    }
  }

  best
}
