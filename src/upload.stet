// What a member sends to add a chart, on its way from the form to the store.
import json
import sha256
import ./analysis { Analysis, analyze, is_analysis_of }
import ./grid { Grid }
import ./repeat_box { RepeatBox }

pub type Title = Text where 1 <= it.char_count() <= 200 and not it.is_blank()
pub type Notes = Text where it.char_count() <= 10_000
pub type FileName = Text where 1 <= it.size <= 255

// The file is kept in its chart's row, so that one change saves both or neither.
pub data Original { file_name: FileName, bytes: List<u8> }

pub data Upload { title: Title, notes: Notes, original: Original, box: RepeatBox? }

// Finds a resend without reading a member's other charts. A match is still compared in full.
pub fn Upload.hash(self) -> [u8; 32] {
  var hash = sha256.Sha256.new()
  hash.add(json.encode((@title[..], @notes[..], @box, @original.file_name[..])))
  hash.digest_with(@original.bytes)
}

// An upload and its analysis travel together, so that neither is saved with another's. The family's
// tile is saved once for the whole family.
pub type AnalyzedUpload {
  pub readonly sent: Upload,
  pub readonly analysis: Analysis,
  pub readonly family_tile: Grid,
}
  claim is_analysis_of(@analysis, @sent.original.bytes) and @analysis.marked?.box == @sent.box

pub fn Upload.analyzed(self) -> AnalyzedUpload {
  claim succeeds == (analyze(@original.bytes, @box) returns _)
  claim if succeeds { result.sent == self }

  (analysis, family_tile) = analyze(@original.bytes, @box)
  AnalyzedUpload { sent: self, analysis, family_tile }
}
