import json
import random
import tasks
import server/scenarios { Reply, day, kill, move_clock, power_loss, start, wait }
import ./comparison { compare }
import ./overlay
import ./grid { Color, Grid, Side }
import ./repeat_box { RepeatBox }
import ./samples { Frame, Sample, analysis_for, flawed_star, grid_of, repeated, star }
import ./scenes {
  admin, items_of, settled_queue, sign_up, slip_at, upload, upload_rows, with_server,
}
import ./tile { whole_repeat_height, whole_repeat_width }
import ./transformation { Mirror, Placement }

with scenarios

test "a copy with one wrong stitch stays apart, and is shown to the moderators once" {
  with_server(() => {
    ann = sign_up("ann")
    stars = if each(false, true) { [star, flawed_star[..]] } else { [flawed_star[..], star] }
    charts = stars.map(rows => upload_rows(ann, rows))
    for rows in stars { _ = upload_rows(ann, rows.replace("X", "#")) }
    _ = upload(ann, "XX..\nXX..\n..XX\n..XX")
    expect charts[0].text_at("family_id") != charts[1].text_at("family_id")

    queue = settled_queue()
    expect queue.int_at("items.size") == 1
    expect queue.text_at("items.0.from.chart_id") == charts[0].text_at("id")
    expect queue.text_at("items.0.to.chart_id") == charts[1].text_at("id")
    expect queue.json_at("items.0.differences") == `[{"x":3,"y":3}]`
  })
}

test "a near match states its transformation in each chart's own symbols" {
  with_server(() => {
    ann = sign_up("ann")
    _ = upload(ann, "XX.o....\nX..o.o..\n.XXX.o..\noo...XX.")

    // This is mirrored, shifted, recolored and repeated, with one wrong stitch.
    _ = upload(ann, "-#-#--b--#-#--b-\n-#-bbb---#-bbb--\nbb---##-bb--###-\n---#-bb----#-bb-")
    queue = settled_queue()
    expect queue.int_at("items.size") == 1
    expect queue.json_at("items.0.transformation")
      == `{"mirror_left_right":true,"mirror_top_bottom":false,`
        + `"shift_left":1,"shift_up":1,"colors":{".":"-","X":"b","o":"#"}}`
    expect queue.json_at("items.0.differences") == `[{"x":12,"y":2}]`
    expect queue.text_at("items.0.to.tile.rows.2") == "bb---##-bb--###-"
  })
}

test "a tile that looks like a cut-off repeat is shown to the moderators" {
  with_server(() => {
    ann = sign_up("ann")
    files: [Str; 2] = ["X..X..X", each("XX..X..", "X..X..XX..X..X")]
    first = each(0, 1)
    for file in [files[first], files[1 - first]] { _ = upload(ann, file) }
    queue = settled_queue()
    expect queue.int_at("items.size") == 1 and queue.json_at("items.0.differences") == "[]"
  })
}

test "a search goes on past the charts that one job takes" {
  set_time_limit(120s)
  with_server(() => {
    ann = sign_up("ann")

    // The star is the last chart of the first job, or the first of the second.
    for i in 0..max_charts_per_job - each(1, 0) {
      expect upload(ann, "X", title: "Plain {i}").status() == 201
    }

    for rows in [star, flawed_star] { _ = upload_rows(ann, rows) }
    expect settled_queue().int_at("items.size") == 1
  })
}

test "a pair is compared though the clock stepped back between its uploads" {
  with_server(() => {
    ann = sign_up("ann")
    first = upload_rows(ann, star)

    // Once this search is over, only the second chart's can find the pair.
    expect settled_queue().int_at("items.size") == 0

    // The store's time stands still through a short step, and follows a long one.
    step = each(30s, day)
    move_clock(-step)
    match each("running", "killed", "power loss") {
      "running" => {}
      "killed" => {
        kill()
        start([])
      }
      else => {
        power_loss()
        start([])
      }
    }

    second = upload_rows(ann, flawed_star)
    expect step < day or second.text_at("uploaded_at") < first.text_at("uploaded_at")
    expect settled_queue().int_at("items.size") == 1
    expect ann.get("/charts").text_at("items.0.id") == second.text_at("id")
    expect ann.get("/charts").text_at("items.1.id") == first.text_at("id")
  })
}

test "charts that are uploaded at the same time are compared, and suggested once" {
  with_server(() => {
    members = ["ann", "bo", "cai"].map(name => sign_up(name))
    stars: [Str; 3] = [star, flawed_star, flawed_star]
    queue = simulate(only: [], () => {
      replies = tasks.map_index(3, i => upload_rows(members[i], stars[i]))
      expect replies.all(reply => reply.status() == 201)
      settled_queue()
    })

    expect queue.int_at("items.size") == 1
  })
}

test "whatever fails, a saved chart is searched" {
  set_time_limit(120s)
  with_server(() => {
    ann = sign_up("ann")
    _ = upload_rows(ann, star)
    simulate(() => {
      _ = upload_rows(ann, flawed_star)
      wait(2s)
    })

    saved = ann.get("/charts").int_at("items.size")
    expect settled_queue().int_at("items.size") == saved - 1
  })
}

test "an upload adds at most ten near matches to the queue, however many charts it's near" {
  with_server(() => {
    ann = sign_up("ann")
    for stitch in 0..14 {
      before = settled_queue().int_at("items.size")
      _ = upload(ann, slip_at(stitch))
      expect settled_queue().int_at("items.size") - before == min(stitch, 10)
    }
  })
}

// Turns down these near matches, all at once.
fn turn_down(matches: [Reply]) {
  moderator = admin()
  replies = tasks.map(matches, near => {
    moderator.put("/near-matches/{near.text_at("id")}", `{"verdict":"different"}`)
  })

  expect replies.all(reply => reply.status() == 200)
}

type Batch = Int where 5 <= it <= 90

test "moderators who keep deciding are shown every pair in the end" (batch: Batch) {
  set_time_limit(120s)
  with_server(() => {
    ann = sign_up("ann")
    for stitch in 0..14 { _ = upload(ann, slip_at(stitch)) }
    expect ann.delete("/me").status() == 204

    var queue = settled_queue()
    while queue.int_at("items.size") > 0 {
      turn_down(items_of(queue).first_items(batch))
      queue = settled_queue()
    }

    decided = admin().get("/near-matches?verdict=different&limit=200")
    expect decided.int_at("items.size") == 14 * 13 / 2
  })
}

test "two shifts of one motif are shown to the moderators, though each looks cut off" {
  with_server(() => {
    ann = sign_up("ann")
    shifted_left = upload(ann, ".X.XX\n.....\n.X.XX\n.....\n.X.XX")
    shifted_up = upload(ann, ".....\nX.X.X\n.....\nX.X.X\nX.X.X")
    expect shifted_left.int_at("tile.height") == 2 and shifted_up.int_at("tile.width") == 2

    queue = settled_queue()
    expect queue.int_at("items.size") == 1 and queue.json_at("items.0.differences") == "[]"
    expect queue.json_at("items.0.from.tile.rows") == `[".X.XX",".....",".X.XX",".....",".X.XX"]`
    expect queue.json_at("items.0.to.tile.rows") == `[".....","X.X.X",".....","X.X.X","X.X.X"]`
  })
}

// Exactly one repeat, or two and perhaps some more, which the edge may cut off.
fn draw_side(repeat: Side, edit rng: random.Rng) -> Side {
  if rng.below(2) == 0 { repeat } else { 2 * repeat + rng.below(2) * rng.below(2 * repeat) }
}

// A copy of `repeat` that's mirrored, shifted or not, and repeated or not in each direction.
fn draw_copy(repeat: Grid, edit rng: random.Rng) -> Analysis {
  placement = Placement {
    mirror: rng.choice(Mirror.all) else panic("there's a choice"),
    left: rng.below(2) * rng.below(repeat.width),
    up: rng.below(2) * rng.below(repeat.height),
  }

  chart =
    placement.lay(repeat, draw_side(repeat.width, edit rng), draw_side(repeat.height, edit rng))
  analysis_for(chart)
}

test "two exact copies always share a family or are a near match" (sample: Sample, seed: u64) {
  var rng = random.new(seed)

  // Most of these look like the sample, cut off.
  (width, height) = (2 * sample.width + rng.below(3), 2 * sample.height + rng.below(3))
  copies = List.filled_by(8, _ => draw_copy(repeated(sample.grid(), width, height), edit rng))
  for a in copies {
    for b in copies {
      expect a.family_id == b.family_id or compare("a", a, "b", b) is not none
    }
  }
}

// The chart's repeat, read as whole repeats across, down, both or neither.
fn readings(chart: Analysis) -> List<Grid> {
  whole = chart.drawing.grid
  [chart.tile.width, whole_repeat_width(whole)].flat_map(width => {
    [chart.tile.height, whole_repeat_height(whole)].map(height => whole.corner(width, height))
  })
}

test "two charts are a near match if any readings of the same size are near" (
  sample: Sample,
  seed: u64,
) {
  var rng = random.new(seed)
  repeat =
    repeated(sample.grid(), 2 * sample.width + rng.below(3), 2 * sample.height + rng.below(3))
  var flawed = copy repeat
  for _ in 0..8 {
    flawed.rows[rng.below(flawed.height)][rng.below(flawed.width)] = Color(rng.below(4))
    (a, b) = (draw_copy(repeat, edit rng), draw_copy(flawed, edit rng))
    for one in readings(a) {
      for other in readings(b) {
        if (one.width, one.height) != (other.width, other.height) { continue }
        if overlay.find(one, other) is none { continue }
        expect a.family_id == b.family_id or compare("a", a, "b", b) is not none
      }
    }
  }
}

const diamond = "...X..../..X.X.../.X...X../X..X..X./.X...X../..X.X.../...X...."

test "a near match with a marked chart is of its box" {
  with_server(() => {
    flawed_rows = ("X" + diamond[1..]).split('/').map(row => "oo{row}oo")
    border = "oooooooooooo/oooooooooooo"
    anns = upload_rows(sign_up("ann"), diamond)
    beas = upload_rows(sign_up("bea"), "{border}/{flawed_rows.join("/")}/{border}", "2,2,8,7")
    expect anns.text_at("family_id") != beas.text_at("family_id")

    queue = settled_queue()
    expect queue.int_at("items.size") == 1
    expect queue.text_at("items.0.from.chart_id") == anns.text_at("id")
    expect queue.text_at("items.0.to.chart_id") == beas.text_at("id")
    expect queue.json_at("items.0.to.tile")
      == `{"width":8,"height":7,"rows":["X..X....","..X.X...",".X...X..","X..X..X.",`
        + `".X...X..","..X.X...","...X...."]}`
    expect queue.json_at("items.0.transformation.colors") == `{".":".","X":"X"}`
    expect queue.json_at("items.0.differences") == `[{"x":0,"y":0}]`
  })
}

test "a chart isn't near one that's drawn outside its box" {
  with_server(() => {
    ann = sign_up("ann")
    _ = upload_rows(ann, diamond)
    _ = upload_rows(ann, diamond, "0,0,2,1")
    expect settled_queue().int_at("items.size") == 0
  })
}

// The rows that are compared, in the file's symbols, and the stitches that differ.
fn finding(a: Analysis, b: Analysis) -> (List<Text>, List<overlay.Stitch>)? {
  near = try compare("a", a, "b", b)
  target = if near.target_chart_id == "a" { a } else { b }
  compared = target.compared_corner(near.overlay.width, near.overlay.height)
  (compared.lines(target.drawing.symbols), near.overlay.differences)
}

test "what's drawn around a box makes no difference to a near match" (
  sample: Sample,
  frame: Frame,
  seed: u64,
) {
  var rng = random.new(seed)
  inside = repeated(sample.grid(), 3 * sample.width, 3 * sample.height)
  bare =
    analysis_for(inside, RepeatBox { left: 0, top: 0, width: inside.width, height: inside.height })
  (chart, box) = frame.around(inside)
  framed = analysis_for(chart, box)

  // This may be smaller or larger than the box, and may be cut off.
  var flawed = repeated(inside, 1 + rng.below(chart.width), 1 + rng.below(chart.height))
  flawed.rows[rng.below(flawed.height)][rng.below(flawed.width)] = 5
  for other in [flawed, inside, chart].map(grid => analysis_for(grid)) {
    if other.family_id == bare.family_id { continue }
    expect finding(framed, other) == finding(bare, other)
    expect finding(other, framed) == finding(other, bare)
  }
}

test "a marked copy shares a family with an unmarked one, or is a near match" (
  sample: Sample,
  frame: Frame,
  seed: u64,
) {
  var rng = random.new(seed)
  repeat =
    repeated(sample.grid(), 2 * sample.width + rng.below(3), 2 * sample.height + rng.below(3))
  (chart, box) = frame.around(repeat)
  marked = analysis_for(chart, box)
  for _ in 0..8 {
    other = draw_copy(repeat, edit rng)
    expect marked.family_id == other.family_id or compare("a", marked, "b", other) is not none
  }
}

// Two charts on a checked ground, which are one stitch apart once one is mirrored and shifted.
fn checks(side: Side, dots: Int) -> List<Text> {
  var first = Grid.filled_by(side, side, (x, y) => Color((x + y) % 2))
  for i in 0..dots { first.rows[(i * i + 3) % side][7 * i % side] = 2 }

  var second = Placement { mirror: :both, left: side - 7, up: side - 7 }.lay(first, side, side)
  second.rows[0][0] = 1
  [first, second].map(chart => chart.lines([".", "X", "o"]).join("\n"))
}

test "copies on a checked ground are shown one stitch apart" {
  set_time_limit(120s)
  with_server(() => {
    ann = sign_up("ann")
    (side, dots) = each((24, 12), (60, 20), (80, 20), (20, 6), (20, 12))
    (files, first) = (checks(side, dots), each(0, 1))
    for file in [files[first], files[1 - first]] { _ = upload(ann, file) }
    expect ann.get("/families").int_at("items.size") == 2

    queue = settled_queue()
    expect queue.int_at("items.size") == 1 and queue.int_at("items.0.differences.size") == 1
  })
}

test "a chart that looks cut off is near its flawed copy, whichever came first" {
  with_server(() => {
    ann = sign_up("ann")
    (a, b) = ("........./X...X...X/.........", "....X..../XX...X.../.........")
    if each(false, true) { _ = upload_rows(ann, b) }
    (from, to) = (upload_rows(ann, a), upload_rows(ann, b))
    expect (from.int_at("tile.width"), from.int_at("tile.height")) == (4, 3)
    expect (to.int_at("tile.width"), to.int_at("tile.height")) == (9, 3)

    queue = settled_queue()
    expect queue.int_at("items.size") == 1
    expect queue.text_at("items.0.from.chart_id") == from.text_at("id")
    expect queue.text_at("items.0.to.chart_id") == to.text_at("id")
    expect queue.json_at("items.0.differences") == `[{"x":4,"y":0}]`
  })
}

test "exact copies that look cut off in different directions are a near match" {
  with_server(() => {
    ann = sign_up("ann")
    dots = grid_of("X..X..X/......./......./X..X..X/......./......./X..X..X")
    long = each(17, 15)
    var copies = [(long, 7, (7, 3)), (7, long, (3, 7))]
    if each(false, true) { copies.reverse() }
    for (width, height, tile_size) in copies {
      chart = upload(ann, repeated(dots, width, height).lines(["X", "."]).join("\n"))
      expect (chart.int_at("tile.width"), chart.int_at("tile.height")) == tile_size
    }

    expect ann.get("/families").int_at("items.size") == 2
    queue = settled_queue()
    expect queue.int_at("items.size") == 1 and queue.json_at("items.0.differences") == "[]"
    for side in ["from", "to"] {
      expect queue.json_at("items.0.{side}.tile.rows") == json.encode(dots.lines(["X", "."]))
    }
  })
}

test "copies with one and a half repeats need boxes to meet" {
  with_server(() => {
    ann = sign_up("ann")
    motif = grid_of("X...O.../XX..OO../.X.X.O../..XX..O.")
    (box, families) = each(("", 2), ("0,0,8,4", 1))
    for (width, height) in [(12, 4), (8, 6)] {
      _ = upload_rows(ann, repeated(motif, width, height).lines(["X", ".", "O"]).join("/"), box)
    }

    expect ann.get("/families").int_at("items.size") == families
    expect settled_queue().int_at("items.size") == 0
  })
}
