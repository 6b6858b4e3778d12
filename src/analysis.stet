// All that's worked out from a chart's file and its box. It depends on nothing but those.
import ./chart_text { Drawing }
import ./grid { Grid }
import ./motif
import ./pattern { move_for, unmoved }
import ./repeat_box { Edges, RepeatBox, Step }
import ./repeats { is_drawn_from }
import ./tile { is_smallest_tile, smallest_tile, smallest_whole_tile }
import ./transformation { Transformation, turns_into }

// The step is saved so that a list of charts doesn't have to read their stitches.
pub data Marked { box: RepeatBox, step: Step }

// `to_family` turns `tile` into the family's tile.
pub data Analysis {
  drawing: Drawing,
  marked: Marked? = none,
  tile: Grid,
  family_id: Text,
  to_family: Transformation,
}

// For edges, steps and layouts, an unmarked chart's box is all of its whole repeats.
pub fn Analysis.box(self) -> RepeatBox {
  if @marked is some(marked) { return marked.box }
  chart = @drawing.grid
  RepeatBox {
    left: 0,
    top: 0,
    width: chart.width - chart.width % @tile.width,
    height: chart.height - chart.height % @tile.height,
  }
}

pub fn Analysis.edges(self) -> Edges { @box().edges_in(@drawing.grid) }

// An unmarked chart's tile gives its edges too, so they never make its step larger.
pub fn Analysis.step(self) -> Step {
  @marked?.step else Step { across: @tile.width, down: @tile.height }
}

// For families and near matches, a marked box is the whole chart.
pub fn Analysis.compared_grid(self) -> Grid {
  if @marked is some(marked) { marked.box.stitches_in(@drawing.grid) } else { @drawing.grid }
}

// The tile that a chart has if nothing is cut off. `X..X..X` may be meant as one whole repeat.
pub fn Analysis.uncut_tile(self) -> Grid {
  chart = @compared_grid()
  chart.corner(
    if chart.width % @tile.width == 0 { @tile.width } else { chart.width },
    if chart.height % @tile.height == 0 { @tile.height } else { chart.height },
  )
}

pub fn Analysis.is_cut_off(self) -> Bool {
  @marked is none
    and (@drawing.grid.width % @tile.width != 0 or @drawing.grid.height % @tile.height != 0)
}

// Whether each part was worked out from the one before it, starting with this file.
pub spec fn is_analysis_of(analysis: Analysis, file: [u8]) -> Bool {
  opaque
  chart_text.parse(file) returns drawing
    and analysis.drawing == drawing
    and follows_from_grid(analysis)
}

spec fn follows_from_grid(analysis: Analysis) -> Bool {
  is_smallest_tile(analysis.drawing.grid, analysis.tile)
    and motif.identify(analysis.tile) returns _
    and analysis.to_family == motif.identify(analysis.tile).transformation
    and analysis.family_id == motif.family_id(motif.identify(analysis.tile).standard_tile)
}

// A file and its analysis travel together, so that neither is saved with another's. The family's
// tile is saved once for the whole family.
pub type AnalyzedFile {
  pub readonly bytes: List<u8>,
  pub readonly analysis: Analysis,
  pub readonly family_tile: Grid,
}
  claim is_analysis_of(@analysis, @bytes)

pub data BoxOutsideChart {}

pub fn analyze(file: [u8], box: RepeatBox? = none) -> AnalyzedFile uses nothing {
  claim succeeds
    == (chart_text.parse(file) returns drawing and (box?.fits_in(drawing.grid) else true))
  claim if succeeds { result.bytes == file and result.analysis.marked?.box == box }
  claim if succeeds {
    turns_into(result.analysis.tile, result.analysis.to_family, result.family_tile)
  }

  drawing = chart_text.parse(file)
  (marked, tile) = find_repeat(drawing.grid, box)
  motif.Motif { standard_tile, transformation } = motif.identify(tile)
  family_id = motif.family_id(standard_tile)
  analysis = Analysis { drawing, marked, tile, family_id, to_family: transformation }
  AnalyzedFile { bytes: file, analysis, family_tile: standard_tile }
}

fn find_repeat(chart: Grid, sent_box: RepeatBox?) -> (Marked?, Grid) {
  box = sent_box else return (none, smallest_tile(chart))
  if not box.fits_in(chart) { fail BoxOutsideChart {} }
  (Marked { box, step: box.step_in(chart) }, smallest_whole_tile(box.stitches_in(chart)))
}

// The library's main promise. If one chart's repeat can be recolored, mirrored and shifted into
// another's, they're in the same family, however many repeats each of them shows.
pub proof fn copies_share_a_family(
  a: Analysis,
  a_repeat: Grid,
  how: Transformation,
  b: Analysis,
  b_repeat: Grid,
) {
  require follows_from_grid(a), is_drawn_from(a.drawing.grid, a.tile, a_repeat)
  require follows_from_grid(b), is_drawn_from(b.drawing.grid, b.tile, b_repeat)
  require turns_into(a_repeat, how, b_repeat)
  claim a.family_id == b.family_id

  // Each tile gives the same endless pattern as its repeat.
  repeats.tile_keeps_pattern(a.drawing.grid, a.tile, a_repeat)
  repeats.tile_keeps_pattern(b.drawing.grid, b.tile, b_repeat)

  // So do the two repeats, and therefore the two tiles.
  pattern.transformation_keeps_pattern(a_repeat, how, b_repeat)
  move = move_for(how.placement).after(unmoved())
  pattern.same_pattern_carries_on(a.tile, unmoved(), a_repeat, move, b.tile)

  // So they're the same size, and then they have one standard tile.
  pattern.same_pattern_both_ways(a.tile, move, b.tile)
  repeats.tile_is_no_larger(a.tile, move, b.tile, b.drawing.grid)
  repeats.tile_is_no_larger(b.tile, move.undone(), a.tile, a.drawing.grid)
  motif.one_standard_tile(a.tile, motif.identify(a.tile), move, b.tile, motif.identify(b.tile))
}
