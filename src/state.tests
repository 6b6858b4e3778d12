// These tests break each rule in `State.rules` on purpose. The routes never do, so nothing else
// would notice if a rule were weakened or removed.
import ./analysis { analyze }
import ./samples { grid_of }

fn analyzed(file: Str) -> (Analysis, Grid) {
  analyze(file) catch _ { panic("the file is valid") }
}

fn chart_by(member_id: Str, file_size: Size = 1) -> Chart {
  Chart {
    title: "Star",
    notes: "",
    credit: Credit { member_id, name: member_id },
    uploaded_at: Moment.epoch(),
    original: Original { file_name: "star.txt", bytes: List.filled(file_size, u8('X')) },
    analysis: analyzed("X..").0,
  }
}

// Returns the rule that `user_id` breaks by this edit, or "". At the start, Ann has the chart "a".
fn broken_by(user_id: Str, make_edit: fn(edit State)) -> Text {
  var before = State {}
  before.add_chart("a", chart_by("ann"), analyzed("X..").1)
  var after = copy before, tx = saved_state.fake_tx(user_id, Moment.epoch())
  make_edit(edit after)
  saved_state.run_rules(before, after, edit tx)
  if tx.broken_rule is some(rule) { "{rule.text()}" } else { "" }
}

test "not even its uploader can change or remove a chart" {
  expect broken_by("ann", state => state.charts.remove("a")).contains("never changed")
  expect broken_by("ann", state => state.charts.put("a", chart_by("ann", 2)))
    .contains("never changed")
}

test "a chart is credited to its uploader" {
  expect broken_by("bo", state => state.charts.insert("b", chart_by("bo"))) == ""
  expect broken_by("bo", state => state.charts.insert("b", chart_by("ann"))).contains("credited")
}

fn add_charts(edit state: State, count: Int, file_size: Size) {
  for i in 0..count { state.charts.insert("{i}", chart_by("ann", file_size)) }
}

test "a member's charts are limited in number and in size" {
  expect broken_by("ann", state => add_charts(edit state, 9_999, 1)) == ""
  expect broken_by("ann", state => add_charts(edit state, 10_000, 1)).contains("at most")
  expect broken_by("ann", state => add_charts(edit state, 1, (64 << 20) - 1)) == ""
  expect broken_by("ann", state => add_charts(edit state, 1, 64 << 20)).contains("at most")
}

test "a family is fixed, and named after its tile" {
  id = chart_by("ann").analysis.family_id
  other = Family { tile: grid_of(".XO") }
  expect broken_by("ann", state => state.families.remove(id)).contains("never changed")
  expect broken_by("ann", state => state.families.put(id, other)).contains("never changed")
  expect broken_by("ann", state => state.families.insert("f", other)).contains("named after")
}

test "a chart joins a family only by an exact transformation" {
  var chart = chart_by("ann")
  match each("placement", "tile", "family") {
    "placement" => chart.analysis.to_family.placement.left += 1
    "tile" => chart.analysis.tile = grid_of(".XO")
    else => chart.analysis.family_id = "missing"
  }

  expect broken_by("ann", state => state.charts.insert("b", chart)).contains("turns exactly")
}

test "a member's change can suggest a near match, but can't decide one" {
  overlay = Overlay {
    transformation: chart_by("ann").analysis.to_family,
    width: 3,
    height: 1,
    differences: [],
  }

  near = NearMatch { families: ("f", "g"), tile_chart_id: "a", target_chart_id: "b", overlay }
  review = Review {
    verdict: :variant,
    moderator: chart_by("ann").credit,
    reviewed_at: Moment.epoch(),
  }

  expect broken_by("ann", state => state.near_matches.insert("n", near)) == ""
  expect broken_by("ann", state => state.near_matches.insert("n", NearMatch { ..near, review }))
    .contains("only a moderator")
}

test "only a chart's uploader gives it a photo" {
  photo = Photo { file: attachments.fake_file(), media_type: "image/png" }
  expect broken_by("ann", state => state.photos.insert(("a", "p"), photo)) == ""
  expect broken_by("bo", state => state.photos.insert(("a", "p"), photo)).contains("photos")
  expect broken_by("ann", state => state.photos.insert(("missing", "p"), photo)).contains("photos")
}
