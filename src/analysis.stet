// All that's worked out from a chart's file. It depends on nothing but the file.
import ./chart_text { Drawing }
import ./grid { Grid }
import ./motif
import ./tile { smallest_tile }
import ./transformation { Transformation, turns_into }

// `to_family` turns `tile` into the family's tile.
pub data Analysis { drawing: Drawing, tile: Grid, family_id: Text, to_family: Transformation }

// Also returns the family's tile, which is saved once for the whole family.
pub fn analyze(file: [u8]) -> (Analysis, Grid) uses nothing {
  claim if succeeds { turns_into(result.0.tile, result.0.to_family, result.1) }

  drawing = chart_text.parse(file)
  tile = smallest_tile(drawing.grid)
  motif.Motif { standard_tile, transformation } = motif.identify(tile)
  family_id = motif.family_id(standard_tile)
  (Analysis { drawing, tile, family_id, to_family: transformation }, standard_tile)
}
