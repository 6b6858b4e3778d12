// The parts of responses that several routes share.
import json { Json }
import ./analysis { Analysis }
import ./grid { Grid, standard_symbols }
import ./repeat_box { Edges, RepeatBox, Step }
import ./state { Chart, Credit }
import ./transformation { Transformation }

pub data TileView is Json { width: Int, height: Int, rows: List<Text> }

pub fn tile_view(tile: Grid, symbols: [Text]) -> TileView {
  TileView { width: tile.width, height: tile.height, rows: tile.lines(symbols) }
}

// The fields are in the order that they're applied.
pub data TransformationView is Json {
  mirror_left_right: Bool,
  mirror_top_bottom: Bool,
  shift_left: Int,
  shift_up: Int,
  colors: Map<Text, Text>,
}

pub fn transformation_view(how: Transformation, from: [Text], to: [Text]) -> TransformationView {
  TransformationView {
    mirror_left_right: how.placement.mirror.flips_x,
    mirror_top_bottom: how.placement.mirror.flips_y,
    shift_left: how.placement.left,
    shift_up: how.placement.up,
    colors: Map.of(how.colors, color => (from[color.from], to[color.to])),
  }
}

pub data CreditView is Json { member_id: Text, name: Text }

pub fn credit_view(credit: Credit) -> CreditView {
  CreditView { member_id: credit.member_id, name: credit.name }
}

pub data ChartView {
  id: Text,
  title: Text,
  notes: Text,
  credit: CreditView,
  uploaded_at: Moment,
  file_name: Text,
  width: Int,
  height: Int,
  repeat: RepeatBox?,
  edges: Edges,
  step: Step,
  tile: TileView,
  family_id: Text,
  to_family: TransformationView,
}

pub ChartView is Json { writes_null = true }

pub fn chart_view(id: Str, chart: Chart) -> ChartView {
  Analysis { drawing, marked, tile, family_id, to_family } = chart.analysis
  ChartView {
    id,
    title: chart.title,
    notes: chart.notes,
    credit: credit_view(chart.credit),
    uploaded_at: chart.uploaded_at,
    file_name: chart.original.file_name,
    width: drawing.grid.width,
    height: drawing.grid.height,
    repeat: marked?.box,
    edges: chart.analysis.edges(),
    step: chart.analysis.step(),
    tile: tile_view(tile, drawing.symbols),
    family_id,
    to_family: transformation_view(to_family, drawing.symbols, standard_symbols),
  }
}
