// The ways in which two tiles can differ and still be the same motif.
import ./grid { Color, Grid, Side }

pub table Mirror | flips_x: Bool | flips_y: Bool {
  unmirrored     | false         | false
  left_right     | true          | false
  top_bottom     | false         | true
  both           | true          | true
}

pub type Shift = Int where 0 <= it < grid.max_side

// First the mirror, and then the shift. Stitches that leave by one edge come in at the other.
pub data Placement { mirror: Mirror = :unmirrored, left: Shift = 0, up: Shift = 0 }

pub data Recoloring { from: Color, to: Color }

pub data Transformation { placement: Placement, colors: List<Recoloring> }

// The color at (x, y) once the tile is placed and repeated, as claims state it.
pub spec fn color_at(tile: Grid, placement: Placement, x: Int, y: Int) -> Color {
  require 0 <= x, 0 <= y

  column = (x + placement.left) % tile.width
  row = (y + placement.up) % tile.height
  match placement.mirror {
    :unmirrored => tile.rows[row][column]
    :left_right => tile.rows[row][tile.width - 1 - column]
    :top_bottom => tile.rows[tile.height - 1 - row][column]
    :both => tile.rows[tile.height - 1 - row][tile.width - 1 - column]
  }
}

// No color is split in two, and no two are merged.
pub spec fn is_one_to_one(colors: [Recoloring]) -> Bool {
  every a in colors {
    every b in colors { (a.from == b.from) == (a.to == b.to) }
  }
}

// The condition for joining a family.
pub spec fn turns_into(tile: Grid, how: Transformation, other: Grid) -> Bool {
  tile.width == other.width
    and tile.height == other.height
    and is_one_to_one(how.colors)
    and every y in 0..other.height {
      every x in 0..other.width {
        how.colors.has(Recoloring {
          from: color_at(tile, how.placement, x, y),
          to: other.rows[y][x],
        })
      }
    }
}

// Returns the color at (x, y) once the tile is placed and repeated.
pub inline fn Placement.stitch(self, tile: Grid, x: Size, y: Size) -> Color {
  claim result == color_at(tile, self, x, y)

  column = (x + @left) % tile.width
  row = (y + @up) % tile.height
  source_x = if @mirror.flips_x { tile.width - 1 - column } else { column }
  source_y = if @mirror.flips_y { tile.height - 1 - row } else { row }
  tile.rows[source_y][source_x]
}

// Returns the placed tile, repeated to fill the given size.
pub fn Placement.lay(self, tile: Grid, width: Side, height: Side) -> Grid {
  claim result.width == width and result.height == height
  claim every y in 0..height {
    every x in 0..width { result.rows[y][x] == color_at(tile, self, x, y) }
  }

  Grid.filled_by(width, height, (x, y) => @stitch(tile, x, y))
}

pub fn Transformation.turns(self, tile: Grid, other: Grid) -> Bool {
  claim result == turns_into(tile, self, other)

  if tile.width != other.width or tile.height != other.height { return false }
  for a in @colors {
    for b in @colors {
      if (a.from == b.from) != (a.to == b.to) { return false }
    }
  }

  placed = @placement.lay(tile, other.width, other.height)
  every y in 0..other.height {
    every x in 0..other.width {
      @colors.has(Recoloring { from: placed.rows[y][x], to: other.rows[y][x] })
    }
  }
}
