// The ways in which two tiles can differ and still be the same motif.
import ./grid { Color, Grid, Side }

pub table Mirror | flips_x: Bool | flips_y: Bool {
  unmirrored     | false         | false
  left_right     | true          | false
  top_bottom     | false         | true
  both           | true          | true
}

pub type Shift = Int where 0 <= it < grid.max_side

// First the mirror, and then the shift. Stitches that leave by one edge come in at the other.
pub data Placement { mirror: Mirror = :unmirrored, left: Shift = 0, up: Shift = 0 }

pub data Recoloring { from: Color, to: Color }

pub data Transformation { placement: Placement, colors: List<Recoloring> }

// Returns the placed tile, repeated to fill the given size.
pub fn Placement.lay(self, tile: Grid, width: Side, height: Side) -> Grid {
  claim result.width == width and result.height == height
  claim every y in 0..height {
    every x in 0..width { result.rows[y][x] == placed_color(tile, self, x, y) }
  }

  Grid.filled_by(width, height, (x, y) => placed_color(tile, self, x, y))
}

pub fn placed_color(tile: Grid, placement: Placement, x: Size, y: Size) -> Color {
  column = (x + placement.left) % tile.width
  row = (y + placement.up) % tile.height
  tile.rows[if placement.mirror.flips_y { tile.height - 1 - row } else { row }][
    if placement.mirror.flips_x { tile.width - 1 - column } else { column }
  ]
}

// No color is split in two, and no two are merged.
pub fn is_one_to_one(colors: [Recoloring]) -> Bool {
  colors.all(a => { colors.all(b => (a.from == b.from) == (a.to == b.to)) })
}

// This is the test for joining a family.
pub fn Transformation.turns(self, tile: Grid, into: Grid) -> Bool {
  tile.width == into.width
    and tile.height == into.height
    and is_one_to_one(@colors)
    and every y in 0..into.height {
      every x in 0..into.width {
        @colors.has(Recoloring { from: placed_color(tile, @placement, x, y), to: into.rows[y][x] })
      }
    }
}
