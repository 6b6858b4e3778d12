// How tiles and transformations are written in responses.
import json { Json }
import ./grid { Grid }
import ./transformation { Transformation }

pub data TileView is Json { width: Int, height: Int, rows: List<Text> }

pub fn tile_view(tile: Grid, symbols: [Text]) -> TileView {
  TileView { width: tile.width, height: tile.height, rows: tile.lines(symbols) }
}

// The fields are in the order that they're applied.
pub data TransformationView is Json {
  mirror_left_right: Bool,
  mirror_top_bottom: Bool,
  shift_left: Int,
  shift_up: Int,
  colors: Map<Text, Text>,
}

pub fn transformation_view(how: Transformation, from: [Text], to: [Text]) -> TransformationView {
  TransformationView {
    mirror_left_right: how.placement.mirror.flips_x,
    mirror_top_bottom: how.placement.mirror.flips_y,
    shift_left: how.placement.left,
    shift_up: how.placement.up,
    colors: Map.of(how.colors, color => (from[color.from], to[color.to])),
  }
}
