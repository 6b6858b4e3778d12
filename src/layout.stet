// Lays a chart out for a knitter's own count of stitches and rows.
import ./analysis { Analysis }
import ./grid { Color, Side }

pub const max_count = 512

pub type Count = Int where 1 <= it <= max_count
pub type Knit = flat | round
pub type Direction = stitches | rows

// It can be larger than any Grid.
pub data Layout { width: Count, height: Count, rows: List<List<Color>> }

// `below` and `above` are the nearest counts that do fit.
pub data DoesNotFit { direction: Direction, below: Count?, above: Count? }

// A chart's columns, or its rows. The box has `size` of them from `start` on, and `before` and
// `after` are those beside it that are knitted.
data Span { start: Size, size: Side, step: Side, before: Size, after: Size }

fn columns_of(chart: Analysis, knit: Knit) -> Span {
  (box, edges) = (chart.box(), chart.edges())
  (before, after) = match knit {
    :flat => (edges.left, edges.right)
    :round => (0, 0)
  }

  Span { start: box.left, size: box.width, step: chart.step().across, before, after }
}

fn rows_of(chart: Analysis) -> Span {
  (box, edges) = (chart.box(), chart.edges())
  Span {
    start: box.top,
    size: box.height,
    step: chart.step().down,
    before: edges.top,
    after: edges.bottom,
  }
}

fn Span.edges(self) -> Int { @before + @after }

fn Span.fits(self, count: Count) -> Bool { count > @edges() and (count - @edges()) % @step == 0 }

// Returns the count that's wanted, or the chart's own if none is.
fn Span.count_for(self, direction: Direction, wanted: Count?) -> Count {
  count = wanted else return @edges() + @size
  if @fits(count) { return count }

  steps = max(count - @edges(), 0) / @step
  fail DoesNotFit {
    direction,
    below: if steps >= 1 { @edges() + steps * @step } else { none },
    above: Count.of(@edges() + (steps + 1) * @step),
  }
}

// Which of the chart's columns or rows goes at this place in a layout of `count`.
fn Span.source(self, count: Count, at: Size) -> Int {
  steps_end = count - @after
  if at < @before {
    at
  } else if at < steps_end {
    @start + (at - @before) % @step
  } else {
    @start + @size + (at - steps_end)
  }
}

pub fn fits_stitches(chart: Analysis, knit: Knit, stitches: Count) -> Bool {
  columns_of(chart, knit).fits(stitches)
}

pub fn lay_out(chart: Analysis, knit: Knit, stitches: Count?, rows: Count?) -> Layout uses nothing {
  (across, down) = (columns_of(chart, knit), rows_of(chart))
  width = across.count_for(:stitches, stitches)
  height = down.count_for(:rows, rows)
  drawn = chart.drawing.grid.rows
  Layout {
    width,
    height,
    rows: List.filled_by(height, y => {
      List.filled_by(width, x => drawn[down.source(height, y)][across.source(width, x)])
    }),
  }
}

pub fn Layout.lines(self, symbols: [Text]) -> List<Text> {
  @rows.map(row => row.map(color => symbols[color]).join(""))
}
