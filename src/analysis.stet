// All that's worked out from a chart's file and its box. It depends on nothing but those.
import ./chart_text { Drawing }
import ./grid { Grid, Side }
import ./motif
import ./proofs/pattern { move_for, same_pattern, unmoved }
import ./proofs/tile_periods { has_no_shorter_period, is_drawn_from }
import ./repeat_box { Edges, RepeatBox, Step, is_step_of }
import ./tile {
  is_smallest_tile, is_smallest_whole_tile, is_whole_repeats_of, smallest_tile, smallest_whole_tile,
}
import ./transformation { Transformation, turns_into }

// The step is saved so that a list of charts doesn't have to read their stitches.
pub data Marked { box: RepeatBox, step: Step }

// `to_family` turns `tile` into the family's tile.
pub data Analysis {
  drawing: Drawing,
  marked: Marked? = none,
  tile: Grid,
  family_id: Text,
  to_family: Transformation,
}

// For edges, steps and layouts, an unmarked chart's box is all of its whole repeats.
pub fn Analysis.box(self) -> RepeatBox {
  if @marked is some(marked) { return marked.box }
  chart = @drawing.grid
  RepeatBox {
    left: 0,
    top: 0,
    width: chart.width - chart.width % @tile.width,
    height: chart.height - chart.height % @tile.height,
  }
}

pub fn Analysis.edges(self) -> Edges { @box().edges_in(@drawing.grid) }

// An unmarked chart's tile gives its edges too, so they never make its step larger.
pub fn Analysis.step(self) -> Step {
  @marked?.step else Step { across: @tile.width, down: @tile.height }
}

// For families and near matches, a marked box is the whole chart.
pub fn Analysis.compared_grid(self) -> Grid {
  if @marked is some(marked) { marked.box.stitches_in(@drawing.grid) } else { @drawing.grid }
}

pub fn Analysis.compared_corner(self, width: Side, height: Side) -> Grid {
  @compared_grid().corner(width, height)
}

// Whether each part was worked out from the one before it, starting with this file.
pub spec fn is_analysis_of(analysis: Analysis, file: [u8]) -> Bool {
  opaque
  chart_text.parse(file) returns drawing
    and analysis.drawing == drawing
    and follows_from_grid(analysis)
}

spec fn is_repeat_of(chart: Grid, marked: Marked?, tile: Grid) -> Bool {
  Marked { box, step } = marked else return is_smallest_tile(chart, tile)
  box.fits_in(chart)
    and is_step_of(chart, box, step)
    and is_smallest_whole_tile(box.stitches_in(chart), tile)
}

pub spec fn follows_from_grid(analysis: Analysis) -> Bool {
  is_repeat_of(analysis.drawing.grid, analysis.marked, analysis.tile)
    and motif.identify(analysis.tile) returns _
    and analysis.to_family == motif.identify(analysis.tile).transformation
    and analysis.family_id == motif.family_id(motif.identify(analysis.tile).standard_tile)
}

pub data BoxOutsideChart {}

// Returns the analysis, and the tile of the chart's family.
pub fn analyze(file: [u8], box: RepeatBox? = none) -> (Analysis, Grid) uses nothing {
  claim succeeds
    == (chart_text.parse(file) returns drawing and (box?.fits_in(drawing.grid) else true))
  claim if succeeds {
    is_analysis_of(result.0, file) and result.0.marked?.box == box
  }

  claim if succeeds { turns_into(result.0.tile, result.0.to_family, result.1) }

  drawing = chart_text.parse(file)
  (marked, tile) = find_repeat(drawing.grid, box)
  motif.Motif { standard_tile, transformation } = motif.identify(tile)
  family_id = motif.family_id(standard_tile)
  (Analysis { drawing, marked, tile, family_id, to_family: transformation }, standard_tile)
}

fn find_repeat(chart: Grid, sent_box: RepeatBox?) -> (Marked?, Grid) {
  claim succeeds == (sent_box?.fits_in(chart) else true)
  claim if succeeds {
    result.0?.box == sent_box and is_repeat_of(chart, result.0, result.1)
  }

  box = sent_box else return (none, smallest_tile(chart))
  if not box.fits_in(chart) { fail BoxOutsideChart {} }
  (Marked { box, step: box.step_in(chart) }, smallest_whole_tile(box.stitches_in(chart)))
}

pub proof fn box_is_whole_steps(analysis: Analysis) {
  require follows_from_grid(analysis)
  claim is_step_of(analysis.drawing.grid, analysis.box(), analysis.step())
}

// Whether the chart is `repeat`, over and over. Of a marked chart, only the box has to be.
spec fn shows_repeat(analysis: Analysis, repeat: Grid) -> Bool {
  chart = analysis.drawing.grid
  Marked { box, .. } = analysis.marked else return is_drawn_from(chart, analysis.tile, repeat)
  box.fits_in(chart) and is_whole_repeats_of(box.stitches_in(chart), repeat)
}

// A chart's tile gives the same endless pattern as its repeat, and no smaller tile does.
proof fn tile_stands_for_repeat(analysis: Analysis, repeat: Grid) {
  require follows_from_grid(analysis), shows_repeat(analysis, repeat)
  claim same_pattern(repeat, unmoved(), analysis.tile) and has_no_shorter_period(analysis.tile)

  chart = analysis.drawing.grid
  if analysis.marked is some(marked) {
    tile_periods.whole_tile_keeps_pattern(marked.box.stitches_in(chart), analysis.tile, repeat)
    tile_periods.whole_tile_is_shortest(marked.box.stitches_in(chart), analysis.tile)
  } else {
    tile_periods.tile_keeps_pattern(chart, analysis.tile, repeat)
    tile_periods.tile_is_shortest(chart, analysis.tile)
  }
}

// The library's main promise. If one chart's repeat can be recolored, mirrored and shifted into
// another's, they're in the same family, however many repeats each of them shows, and whatever is
// drawn around a box.
pub proof fn copies_share_a_family(
  a: Analysis,
  a_repeat: Grid,
  how: Transformation,
  b: Analysis,
  b_repeat: Grid,
) {
  require follows_from_grid(a), shows_repeat(a, a_repeat)
  require follows_from_grid(b), shows_repeat(b, b_repeat)
  require turns_into(a_repeat, how, b_repeat)
  claim a.family_id == b.family_id

  // Each tile gives the same endless pattern as its repeat.
  tile_stands_for_repeat(a, a_repeat)
  tile_stands_for_repeat(b, b_repeat)

  // So do the two repeats, and therefore the two tiles.
  pattern.transformation_keeps_pattern(a_repeat, how, b_repeat)
  move = move_for(how.placement).after(unmoved())
  pattern.same_pattern_carries_on(a.tile, unmoved(), a_repeat, move, b.tile)

  // So they're the same size, and then they have one standard tile.
  pattern.same_pattern_both_ways(a.tile, move, b.tile)
  tile_periods.tile_is_no_larger(a.tile, move, b.tile)
  tile_periods.tile_is_no_larger(b.tile, move.undone(), a.tile)
  motif.one_standard_tile(a.tile, motif.identify(a.tile), move, b.tile, motif.identify(b.tile))
}
