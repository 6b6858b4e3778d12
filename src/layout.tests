import ./grid { Grid }
import ./samples { Frame, Sample, SampleSide, analysis_for, box_of, grid_of, repeated }

// The model, which shares no code with the program. It cuts a list of rows into its edges and its
// box, and returns all that they can make: the first edge, one or more steps, and the other edge.
fn every_run(
  rows: [List<Color>],
  start: Int,
  size: Int,
  has_edges: Bool,
) -> List<List<List<Color>>> {
  boxed = copy rows[start..start + size]
  var step = copy boxed[..1]
  while step.repeat(size / step.size) != boxed { step.push(boxed[step.size]) }

  (first, last) = if has_edges { (copy rows[..start], copy rows[start + size..]) } else { ([], []) }
  List.filled_by(largest_tried + 1, more => first + step.repeat(1 + more) + last)
}

fn transposed(rows: [List<Color>]) -> List<List<Color>> {
  List.filled_by(rows[0].size, x => rows.map(row => row[x]))
}

fn misfit(direction: Direction, runs: [List<List<Color>>], count: Int) -> DoesNotFit {
  sizes = runs.map(run => run.size)
  DoesNotFit {
    direction,
    below: sizes.last_where(size => size < count).map(size => Count(size)),
    above: sizes.first_where(size => size > count).map(size => Count(size)),
  }
}

const largest_tried = 30
type SmallCount = Int where 1 <= it <= largest_tried

// The frame's sides are plain or busy, so a step may be a tile or the whole box.
fn framed(sample: Sample, frame: Frame, repeats: Int) -> Analysis {
  (chart, box) =
    frame.around(repeated(sample.grid(), repeats * sample.width, repeats * sample.height))
  analysis_for(chart, box)
}

fn expect_as_model(chart: Analysis, knit: Knit, rows: SmallCount) {
  (drawn, box) = (chart.drawing.grid.rows, chart.box())
  across = every_run(transposed(drawn), box.left, box.width, knit is :flat)
  down = every_run(drawn, box.top, box.height, true)
  for stitches in 1..=largest_tried {
    if not across.any(run => run.size == stitches) {
      expect failure_of(chart, knit, stitches, rows) == misfit(:stitches, across, stitches)
    } else if down.first_where(run => run.size == rows) is some(tall) {
      wide = every_run(transposed(tall), box.left, box.width, knit is :flat)
          .first_where(run => run.size == stitches)
        else panic("more rows keep the columns' step")
      expect lay_out(chart, knit, stitches, rows)
        == Layout { width: stitches, height: rows, rows: transposed(wide) }
    } else {
      expect failure_of(chart, knit, stitches, rows) == misfit(:rows, down, rows)
    }
  }
}

fn failure_of(chart: Analysis, knit: Knit, stitches: Count?, rows: Count?) -> DoesNotFit? {
  _ = lay_out(chart, knit, stitches, rows) catch failure { return failure }
  none
}

test "a marked chart is laid out as the model does it" (
  sample: Sample,
  frame: Frame,
  knit: Knit,
  rows: SmallCount,
) {
  chart = framed(sample, frame, each(1, 2))
  expect_as_model(chart, knit, rows)
  expect_as_model(chart, knit, chart.drawing.grid.height + chart.step().down)
}

test "so is an unmarked one, which may be cut off" (
  sample: Sample,
  extra_width: SampleSide,
  extra_height: SampleSide,
  knit: Knit,
  rows: SmallCount,
) {
  (width, height) = (2 * sample.width + extra_width, 2 * sample.height + extra_height)
  chart = analysis_for(repeated(sample.grid(), width, height))
  expect_as_model(chart, knit, rows)
  expect_as_model(chart, knit, height + chart.tile.height)
}

test "between its edges, a layout is whole repeats of the tile" (sample: Sample, frame: Frame) {
  chart = framed(sample, frame, 2)
  (width, height) = (each(1, 3) * chart.step().across, each(1, 3) * chart.step().down)
  laid = lay_out(chart, :flat, frame.left + width + frame.right, frame.top + height + frame.bottom)
  inside = Grid.filled_by(width, height, (x, y) => laid.rows[frame.top + y][frame.left + x])
  expect width % chart.tile.width == 0 and height % chart.tile.height == 0
  expect inside == repeated(chart.tile, width, height)
}

test "with no counts, a flat layout is the chart, and a round one its box's columns" (
  sample: Sample,
  frame: Frame,
) {
  chart = framed(sample, frame, 2)
  drawn = chart.drawing.grid.rows
  expect lay_out(chart, :flat, none, none).rows == drawn
  expect lay_out(chart, :round, none, none).rows
    == drawn.map(row => copy row[frame.left..row.size - frame.right])
}

test "a count that's too large to ask for isn't offered" {
  chart = analysis_for(grid_of("oX..X../oX..X.."), box_of("1,0,6,2"))
  expect failure_of(chart, :flat, 510, none)
    == DoesNotFit { direction: :stitches, below: 508, above: 511 }
  expect failure_of(chart, :flat, 512, none)
    == DoesNotFit { direction: :stitches, below: 511, above: none }
  expect lay_out(chart, :flat, 511, 512).rows.size == 512
}
