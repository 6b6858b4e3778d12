// Tests that a marked chart is compared by its box alone.
import random
import server/scenarios
import ./analysis { Analysis }
import ./comparison { compare }
import ./overlay
import ./repeat_box { RepeatBox }
import ./samples { Frame, Sample, analysis_for, draw_copy, grid_of, repeated }
import ./scenes { settled_queue, sign_up, upload_rows, with_server }

with scenarios

const diamond = "...X..../..X.X.../.X...X../X..X..X./.X...X../..X.X.../...X...."

test "a near match with a marked chart is of its box" {
  with_server(() => {
    flawed_rows = ("X" + diamond[1..]).split('/').map(row => "oo{row}oo")
    border = "oooooooooooo/oooooooooooo"
    anns = upload_rows(sign_up("ann"), diamond)
    beas = upload_rows(sign_up("bea"), "{border}/{flawed_rows.join("/")}/{border}", "2,2,8,7")
    expect anns.text_at("family_id") != beas.text_at("family_id")

    queue = settled_queue()
    expect queue.int_at("items.size") == 1
    expect queue.text_at("items.0.from.chart_id") == anns.text_at("id")
    expect queue.text_at("items.0.to.chart_id") == beas.text_at("id")
    expect queue.json_at("items.0.to.tile")
      == `{"width":8,"height":7,"rows":["X..X....","..X.X...",".X...X..","X..X..X.",`
        + `".X...X..","..X.X...","...X...."]}`
    expect queue.json_at("items.0.transformation.colors") == `{".":".","X":"X"}`
    expect queue.json_at("items.0.differences") == `[{"x":0,"y":0}]`
  })
}

test "a chart isn't near one that's drawn outside its box" {
  with_server(() => {
    ann = sign_up("ann")
    _ = upload_rows(ann, diamond)
    _ = upload_rows(ann, diamond, "0,0,2,1")
    expect settled_queue().int_at("items.size") == 0
  })
}

test "copies with one and a half repeats need boxes to meet" {
  with_server(() => {
    ann = sign_up("ann")
    motif = grid_of("X...O.../XX..OO../.X.X.O../..XX..O.")
    (box, families) = each(("", 2), ("0,0,8,4", 1))
    for (width, height) in [(12, 4), (8, 6)] {
      _ = upload_rows(ann, repeated(motif, width, height).lines(["X", ".", "O"]).join("/"), box)
    }

    expect ann.get("/families").int_at("items.size") == families
    expect settled_queue().int_at("items.size") == 0
  })
}

// The rows that are compared, in the file's symbols, and the stitches that differ.
fn finding(a: Analysis, b: Analysis) -> (List<Text>, List<overlay.Stitch>)? {
  near = try compare("a", a, "b", b)
  target = if near.target_chart_id == "a" { a } else { b }
  compared = target.compared_corner(near.overlay.width, near.overlay.height)
  (compared.lines(target.drawing.symbols), near.overlay.differences)
}

test "what's drawn around a box makes no difference to a near match" (
  sample: Sample,
  frame: Frame,
  seed: u64,
) {
  var rng = random.new(seed)
  inside = repeated(sample.grid(), 3 * sample.width, 3 * sample.height)
  bare =
    analysis_for(inside, RepeatBox { left: 0, top: 0, width: inside.width, height: inside.height })
  (chart, box) = frame.around(inside)
  framed = analysis_for(chart, box)

  // This may be smaller or larger than the box, and may be cut off.
  var flawed = repeated(inside, 1 + rng.below(chart.width), 1 + rng.below(chart.height))
  flawed.rows[rng.below(flawed.height)][rng.below(flawed.width)] = 5
  for other in [flawed, inside, chart].map(grid => analysis_for(grid)) {
    if other.family_id == bare.family_id { continue }
    expect finding(framed, other) == finding(bare, other)
    expect finding(other, framed) == finding(other, bare)
  }
}

test "a marked copy shares a family with an unmarked one, or is a near match" (
  sample: Sample,
  frame: Frame,
  seed: u64,
) {
  var rng = random.new(seed)
  repeat =
    repeated(sample.grid(), 2 * sample.width + rng.below(3), 2 * sample.height + rng.below(3))
  (chart, box) = frame.around(repeat)
  marked = analysis_for(chart, box)
  for _ in 0..8 {
    other = draw_copy(repeat, edit rng)
    expect marked.family_id == other.family_id or compare("a", marked, "b", other) is not none
  }
}
