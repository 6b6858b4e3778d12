import ./samples { Frame, Sample, SampleSide, analysis_for, repeated }
import ./transformation { Placement }

type Repeats = Int where 1 <= it <= 3

test "a motif keeps its family in any box, whatever is drawn around it" (
  sample: Sample,
  placement: Placement,
  across: Repeats,
  down: Repeats,
  frame: Frame,
) {
  unmarked = analysis_for(repeated(sample.grid(), 2 * sample.width, 2 * sample.height))
  inside = placement.lay(sample.grid(), across * sample.width, down * sample.height)
  (chart, box) = frame.around(inside)
  expect analysis_for(chart, box).family_id == unmarked.family_id
}

test "an unmarked chart has the step that marking its whole repeats would give" (
  sample: Sample,
  width: SampleSide,
  height: SampleSide,
) {
  chart = repeated(sample.grid(), width * each(1, 3), height * each(1, 3))
  unmarked = analysis_for(chart)
  marked = analysis_for(chart, unmarked.box())
  expect unmarked.step() == marked.step() and unmarked.edges() == marked.edges()
}
