// Tests of the readings of charts that look cut off.
import json
import random
import server/scenarios
import ./grid { Color }
import ./samples { Sample, draw_copy, grid_of, repeated }
import ./scenes { settled_queue, sign_up, upload, upload_rows, with_server }
import ./tile { repeat_size }

with scenarios

test "a tile that looks like a cut-off repeat is shown to the moderators" {
  with_server(() => {
    ann = sign_up("ann")
    files: [Str; 2] = ["X..X..X", each("XX..X..", "X..X..XX..X..X")]
    first = each(0, 1)
    for file in [files[first], files[1 - first]] { _ = upload(ann, file) }
    queue = settled_queue()
    expect queue.int_at("items.size") == 1 and queue.json_at("items.0.differences") == "[]"
  })
}

test "two shifts of one motif are shown to the moderators, though each looks cut off" {
  with_server(() => {
    ann = sign_up("ann")
    shifted_left = upload(ann, ".X.XX\n.....\n.X.XX\n.....\n.X.XX")
    shifted_up = upload(ann, ".....\nX.X.X\n.....\nX.X.X\nX.X.X")
    expect shifted_left.int_at("tile.height") == 2 and shifted_up.int_at("tile.width") == 2

    queue = settled_queue()
    expect queue.int_at("items.size") == 1 and queue.json_at("items.0.differences") == "[]"
    expect queue.json_at("items.0.from.tile.rows") == `[".X.XX",".....",".X.XX",".....",".X.XX"]`
    expect queue.json_at("items.0.to.tile.rows") == `[".....","X.X.X",".....","X.X.X","X.X.X"]`
  })
}

test "a chart that looks cut off is near its flawed copy, whichever came first" {
  with_server(() => {
    ann = sign_up("ann")
    (a, b) = ("........./X...X...X/.........", "....X..../XX...X.../.........")
    if each(false, true) { _ = upload_rows(ann, b) }
    (from, to) = (upload_rows(ann, a), upload_rows(ann, b))
    expect (from.int_at("tile.width"), from.int_at("tile.height")) == (4, 3)
    expect (to.int_at("tile.width"), to.int_at("tile.height")) == (9, 3)

    queue = settled_queue()
    expect queue.int_at("items.size") == 1
    expect queue.text_at("items.0.from.chart_id") == from.text_at("id")
    expect queue.text_at("items.0.to.chart_id") == to.text_at("id")
    expect queue.json_at("items.0.differences") == `[{"x":4,"y":0}]`
  })
}

test "exact copies that look cut off in different directions are a near match" {
  with_server(() => {
    ann = sign_up("ann")
    dots = grid_of("X..X..X/......./......./X..X..X/......./......./X..X..X")
    long = each(17, 15)
    var copies = [(long, 7, (7, 3)), (7, long, (3, 7))]
    if each(false, true) { copies.reverse() }
    for (width, height, tile_size) in copies {
      chart = upload(ann, repeated(dots, width, height).lines(["X", "."]).join("\n"))
      expect (chart.int_at("tile.width"), chart.int_at("tile.height")) == tile_size
    }

    expect ann.get("/families").int_at("items.size") == 2
    queue = settled_queue()
    expect queue.int_at("items.size") == 1 and queue.json_at("items.0.differences") == "[]"
    for side in ["from", "to"] {
      expect queue.json_at("items.0.{side}.tile.rows") == json.encode(dots.lines(["X", "."]))
    }
  })
}

test "two exact copies always share a family or are a near match" (sample: Sample, seed: u64) {
  var rng = random.new(seed)

  // Most of these look like the sample, cut off.
  (width, height) = (2 * sample.width + rng.below(3), 2 * sample.height + rng.below(3))
  copies = List.filled_by(8, _ => draw_copy(repeated(sample.grid(), width, height), edit rng))
  for a in copies {
    for b in copies {
      expect a.family_id == b.family_id or compare("a", a, "b", b) is not none
    }
  }
}

// The chart's repeat, read as whole repeats across, down, both or neither.
fn readings(chart: Analysis) -> List<Grid> {
  whole = chart.drawing.grid
  [chart.tile.width, repeat_size(whole, :across, :whole)].flat_map(width => {
    [chart.tile.height, repeat_size(whole, :down, :whole)].map(
      height => whole.corner(width, height)
    )
  })
}

test "two charts are a near match if any readings of the same size are near" (
  sample: Sample,
  seed: u64,
) {
  var rng = random.new(seed)
  repeat =
    repeated(sample.grid(), 2 * sample.width + rng.below(3), 2 * sample.height + rng.below(3))
  var flawed = copy repeat
  for _ in 0..8 {
    flawed.rows[rng.below(flawed.height)][rng.below(flawed.width)] = Color(rng.below(4))
    (a, b) = (draw_copy(repeat, edit rng), draw_copy(flawed, edit rng))
    for one in readings(a) {
      for other in readings(b) {
        if (one.width, one.height) != (other.width, other.height) { continue }
        if overlay.find(one, other) is none { continue }
        expect a.family_id == b.family_id or compare("a", a, "b", b) is not none
      }
    }
  }
}
