// All that's worked out from a chart's file. It depends on nothing but the file.
import ./chart_text { Drawing }
import ./grid { Grid }
import ./motif
import ./tile { smallest_tile }
import ./transformation { Transformation, turns_into }

// `to_family` turns `tile` into the family's tile.
pub data Analysis { drawing: Drawing, tile: Grid, family_id: Text, to_family: Transformation }

// Whether each part was worked out from the one before it, starting with this file.
pub spec fn is_analysis_of(analysis: Analysis, file: [u8]) -> Bool {
  opaque
  chart_text.parse(file) returns drawing
    and analysis.drawing == drawing
    and analysis.tile == smallest_tile(drawing.grid)
    and analysis.to_family == motif.identify(analysis.tile).transformation
    and analysis.family_id == motif.family_id(motif.identify(analysis.tile).standard_tile)
}

// A file and its analysis travel together, so that neither is saved with another's. The family's
// tile is saved once for the whole family.
pub type AnalyzedFile {
  pub readonly bytes: List<u8>,
  pub readonly analysis: Analysis,
  pub readonly family_tile: Grid,
}
  claim is_analysis_of(@analysis, @bytes)

pub fn analyze(file: [u8]) -> AnalyzedFile uses nothing {
  claim succeeds == (chart_text.parse(file) succeeds)
  claim if succeeds { result.bytes == file }
  claim if succeeds {
    turns_into(result.analysis.tile, result.analysis.to_family, result.family_tile)
  }

  drawing = chart_text.parse(file)
  tile = smallest_tile(drawing.grid)
  motif.Motif { standard_tile, transformation } = motif.identify(tile)
  family_id = motif.family_id(standard_tile)
  analysis = Analysis { drawing, tile, family_id, to_family: transformation }
  AnalyzedFile { bytes: file, analysis, family_tile: standard_tile }
}
