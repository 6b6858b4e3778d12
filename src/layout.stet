// Lays a chart out for a knitter's own count of stitches and rows.
import ./analysis { Analysis, follows_from_grid }
import ./grid { Color, Grid, Side }
import ./repeat_box { RepeatBox }

pub const max_count = 512

pub type Count = Int where 1 <= it <= max_count
pub type Knit = flat | round
pub type Direction = stitches | rows

// It can be larger than any Grid.
pub data Layout { width: Count, height: Count, rows: List<List<Color>> }

// `below` and `above` are the nearest counts that do fit.
pub data DoesNotFit { direction: Direction, below: Count?, above: Count? }

// A chart's columns, or its rows. The box has `size` of them from `start` on, and `before` and
// `after` are those beside it that are knitted.
data Span { start: Size, size: Side, step: Side, before: Size, after: Size }

fn columns_of(chart: Analysis, knit: Knit) -> Span {
  (box, edges) = (chart.box(), chart.edges())
  (before, after) = match knit {
    :flat => (edges.left, edges.right)
    :round => (0, 0)
  }

  Span { start: box.left, size: box.width, step: chart.step().across, before, after }
}

fn rows_of(chart: Analysis) -> Span {
  (box, edges) = (chart.box(), chart.edges())
  Span {
    start: box.top,
    size: box.height,
    step: chart.step().down,
    before: edges.top,
    after: edges.bottom,
  }
}

fn Span.edges(self) -> Int { @before + @after }

// Whether the count is the edges and one or more whole steps.
spec fn Span.makes(self, count: Int) -> Bool {
  any steps in 1..=count { @before + steps * @step + @after == count }
}

spec fn Span.has_nearest(self, count: Count, below: Count?, above: Count?) -> Bool {
  (if below is some(lower) { lower < count and @makes(lower) })
    and (if above is some(higher) { higher > count and @makes(higher) })
    and every other in (below else 0) + 1..(above else max_count + 1) { not @makes(other) }
}

fn Span.fits(self, count: Count) -> Bool {
  claim result == @makes(count)

  count > @edges() and (count - @edges()) % @step == 0
}

// Returns the count that's wanted, or the chart's own if none is.
fn Span.count_for(self, direction: Direction, wanted: Count?) -> Count {
  claim succeeds == (if wanted is some(count) { @makes(count) })
  claim if succeeds { result == (wanted else @before + @size + @after) }
  claim if fails DoesNotFit(misfit) {
    wanted is some(count)
      and misfit.direction == direction
      and @has_nearest(count, misfit.below, misfit.above)
  }

  count = wanted else return @edges() + @size
  if @fits(count) { return count }

  steps = max(count - @edges(), 0) / @step
  fail DoesNotFit {
    direction,
    below: if steps >= 1 { @edges() + steps * @step } else { none },
    above: Count.of(@edges() + (steps + 1) * @step),
  }
}

// Which of the chart's columns or rows goes at this place in a layout of `count`.
fn Span.source(self, count: Count, at: Size) -> Int {
  steps_end = count - @after
  if at < @before {
    at
  } else if at < steps_end {
    @start + (at - @before) % @step
  } else {
    @start + @size + (at - steps_end)
  }
}

pub fn fits_stitches(chart: Analysis, knit: Knit, stitches: Count) -> Bool {
  claim result == columns_of(chart, knit).makes(stitches)

  columns_of(chart, knit).fits(stitches)
}

pub fn lay_out(chart: Analysis, knit: Knit, stitches: Count?, rows: Count?) -> Layout uses nothing {
  claim succeeds
    == ((if stitches is some(count) { fits_stitches(chart, knit, count) })
      and (if rows is some(count) { rows_of(chart).makes(count) }))
  claim if succeeds {
    (if stitches is some(count) { result.width == count })
      and (if rows is some(count) { result.height == count })
  }

  claim if succeeds {
    result.rows.size == result.height and every row in result.rows { row.size == result.width }
  }

  (across, down) = (columns_of(chart, knit), rows_of(chart))
  width = across.count_for(:stitches, stitches)
  height = down.count_for(:rows, rows)
  drawn = chart.drawing.grid.rows
  Layout {
    width,
    height,
    rows: List.filled_by(height, y => {
      List.filled_by(width, x => drawn[down.source(height, y)][across.source(width, x)])
    }),
  }
}

// Where a place in a layout should come from, said without steps. Each edge is counted from its own
// side of the chart, and between them the box goes round and round.
spec fn origin(chart_size: Side, start: Int, size: Side, knit: Knit, count: Int, at: Int) -> Int {
  if knit is :round {
    start + at % size
  } else if at < start {
    at
  } else if count - at <= chart_size - start - size {
    chart_size - (count - at)
  } else {
    start + (at - start) % size
  }
}

spec fn is_unbroken(laid: Layout, drawn: Grid, box: RepeatBox, knit: Knit) -> Bool {
  every y, row in laid.rows {
    every x, color in row {
      from_x = origin(drawn.width, box.left, box.width, knit, laid.width, x)
      from_y = origin(drawn.height, box.top, box.height, :flat, laid.height, y)
      0 <= from_x < drawn.width
        and 0 <= from_y < drawn.height
        and color == drawn.rows[from_y][from_x]
    }
  }
}

proof fn place_in_step(at: Size, size: Side, step: Side) {
  require size % step == 0
  claim at % size % step == at % step
}

pub proof fn layout_is_unbroken(chart: Analysis, knit: Knit, stitches: Count?, rows: Count?) {
  require follows_from_grid(chart)
  claim if lay_out(chart, knit, stitches, rows) returns laid {
    is_unbroken(laid, chart.drawing.grid, chart.box(), knit)
  }

  analysis.box_is_whole_steps(chart)
  (drawn, box, step) = (chart.drawing.grid, chart.box(), chart.step())
  if lay_out(chart, knit, stitches, rows) returns laid {
    prove every y in 0..laid.height {
      every x in 0..laid.width {
        from_x = origin(drawn.width, box.left, box.width, knit, laid.width, x)
        from_y = origin(drawn.height, box.top, box.height, :flat, laid.height, y)
        laid.rows[y][x] == drawn.rows[from_y][from_x]
      }
    } by {
      (across, down) = (columns_of(chart, knit), rows_of(chart))
      if x >= across.before { place_in_step(x - across.before, box.width, step.across) }
      if y >= down.before { place_in_step(y - down.before, box.height, step.down) }
      (source_x, source_y) = (across.source(laid.width, x), down.source(laid.height, y))
      prove laid.rows[y][x] == drawn.rows[source_y][source_x]
    }
  }
}

pub proof fn own_size_is_the_chart(chart: Analysis, stitches: Count?, rows: Count?) {
  drawn = chart.drawing.grid

  require follows_from_grid(chart)
  require stitches is none or stitches == drawn.width, rows is none or rows == drawn.height

  claim not (lay_out(chart, :flat, stitches, rows) fails)
  claim if lay_out(chart, :flat, stitches, rows) returns laid { laid.rows == drawn.rows }

  analysis.box_is_whole_steps(chart)
  layout_is_unbroken(chart, :flat, stitches, rows)
}
