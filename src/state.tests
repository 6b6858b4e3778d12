// These tests break each rule in `State.rules` on purpose. The routes never do, so nothing else
// would notice if a rule were weakened or removed.
import ./analysis { analyze }
import ./samples { analysis_for, grid_of }

fn chart_by(member_id: Str, file_size: Size = 1) -> Chart {
  Chart {
    title: "Star",
    notes: "",
    credit: Credit { member_id, name: member_id },
    uploaded_at: Moment.epoch(),
    original: Original { file_name: "star.txt", bytes: List.filled(file_size, u8('X')) },
    analysis: analysis_for(grid_of("X..")),
  }
}

fn add_anns_chart(edit state: State, id: Str, file: Str) {
  (analysis, tile) = analyze(file) catch _ { panic("the file is valid") }
  state.families.insert(analysis.family_id, Family { tile })
  state.charts.insert(id, Chart { ..chart_by("ann"), analysis })
}

// Returns the rule that `user_id` breaks by this edit, or "".
fn broken_from(before: State, user_id: Str, role: Int, make_edit: fn(edit State)) -> Text {
  var after = copy before, tx = saved_state.fake_tx(user_id, Moment.epoch(), role)
  make_edit(edit after)
  saved_state.run_rules(before, after, edit tx)
  if tx.broken_rule is some(rule) { "{rule.text()}" } else { "" }
}

// At the start, Ann has the chart "a".
fn broken_by(user_id: Str, make_edit: fn(edit State)) -> Text {
  var before = State {}
  add_anns_chart(edit before, "a", "X..")
  broken_from(before, user_id, 0, make_edit)
}

test "a family is fixed, and named after its tile" {
  id = chart_by("ann").analysis.family_id
  other = Family { tile: grid_of(".XO") }
  expect broken_by("ann", state => state.families.remove(id)).contains("never changed")
  expect broken_by("ann", state => state.families.put(id, other)).contains("never changed")
  expect broken_by("ann", state => state.families.insert("f", other)).contains("named after")
}

test "not even its uploader can change or remove a chart" {
  expect broken_by("ann", state => state.charts.remove("a")).contains("never changed")
  expect broken_by("ann", state => state.charts.put("a", chart_by("ann", 2)))
    .contains("never changed")
}

test "a chart is credited to its uploader" {
  expect broken_by("bo", state => state.charts.insert("b", chart_by("bo"))) == ""
  expect broken_by("bo", state => state.charts.insert("b", chart_by("ann"))).contains("credited")
}

test "a new chart is filed after the earlier ones" {
  expect broken_by("ann", state => state.charts.insert("0", chart_by("ann")))
    .contains("sorts after")
}

test "a chart joins a family only by an exact transformation" {
  var chart = chart_by("ann")
  match each("placement", "tile", "family") {
    "placement" => chart.analysis.to_family.placement.left += 1
    "tile" => chart.analysis.tile = grid_of(".XO")
    else => chart.analysis.family_id = "missing"
  }

  expect broken_by("ann", state => state.charts.insert("b", chart)).contains("turns exactly")
}

fn add_charts(edit state: State, count: Int, file_size: Size) {
  for i in 0..count { state.charts.insert("b{i}", chart_by("ann", file_size)) }
}

test "a member's charts are limited in number and in size" {
  expect broken_by("ann", state => add_charts(edit state, 9_999, 1)) == ""
  expect broken_by("ann", state => add_charts(edit state, 10_000, 1)).contains("at most")

  // Each chart's title and file name take 12 bytes, and Ann's first file takes one.
  expect broken_by("ann", state => add_charts(edit state, 1, (64 << 20) - 25)) == ""
  expect broken_by("ann", state => add_charts(edit state, 1, (64 << 20) - 24)).contains("at most")
}

fn broken_by_copies(count: Int, chart: Chart) -> Text {
  broken_by("ann", state => {
    for i in 0..count { state.charts.insert("b{i}", chart) }
  })
}

test "a member's notes count toward their 64 MiB" {
  expect broken_by_copies(1_700, Chart { ..chart_by("ann"), notes: "🧤".repeat(10_000) })
    .contains("at most")
}

type NameLength = Int where 1 <= it <= 127
type NotesLength = Int where 0 <= it <= 10_000

test "the quota is on every byte that a member sends" (
  title: NameLength,
  notes: NotesLength,
  file_name: NameLength,
  is_over: Bool,
) {
  set_time_limit(120s)

  // Ann's first chart has the title "Star", and one byte in "star.txt". An "ä" takes two bytes.
  room = (64 << 20) - 13 - 2 * (title + notes + file_name)
  chart = Chart {
    ..chart_by("ann"),
    title: "ä".repeat(title),
    notes: "ä".repeat(notes),
    original: Original {
      file_name: "ä".repeat(file_name),
      bytes: List.filled(room + Int(is_over), u8('X')),
    },
  }

  expect broken_by_copies(1, chart).contains("at most") == is_over
}

test "a member can keep 10,000 charts of a whole mitten, each with a page of notes" {
  expect broken_by_copies(9_999, Chart { ..chart_by("ann", 61 * 70), notes: "a".repeat(2_000) })
    == ""
}

// Ann has the charts "a", "b" and "c", each in a family of its own.
fn three_families() -> State {
  var state = State {}
  for (id, file) in [("a", "X.."), ("b", "X..."), ("c", "X....")] {
    add_anns_chart(edit state, id, file)
  }

  state
}

fn near_match(tile_chart_id: Str, target_chart_id: Str, review: Review? = none) -> NearMatch {
  families = [tile_chart_id, target_chart_id].filter_map(id => three_families().family_of(id))
  transformation = chart_by("ann").analysis.to_family
  NearMatch {
    families: family_pair(families[0], families[1]),
    tile_chart_id,
    target_chart_id,
    overlay: Overlay { transformation, width: 3, height: 1, differences: [] },
    review,
  }
}

fn review_by(member_id: Str, verdict: Verdict = :variant) -> Review {
  Review { verdict, moderator: Credit { member_id, name: member_id }, reviewed_at: Moment.epoch() }
}

// Returns the rule that Bo breaks by changing a near match from `was` to `now`.
fn broken_by_near_match(role: Int, was: NearMatch?, now: NearMatch?) -> Text {
  var before = three_families()
  if was is some(near) { before.near_matches.insert("n", near) }
  broken_from(before, "bo", role, state => {
    if now is some(near) {
      state.near_matches.put("n", near)
    } else {
      state.near_matches.remove("n")
    }
  })
}

test "a member's change can suggest a near match, but can't decide one" {
  (pending, decided) = (near_match("a", "b"), near_match("a", "b", review_by("bo")))
  expect broken_by_near_match(0, none, pending) == ""
  expect broken_by_near_match(0, none, decided).contains("only a moderator")
  expect broken_by_near_match(0, pending, decided).contains("only a moderator")
  expect broken_by_near_match(0, decided, pending).contains("only a moderator")
}

test "a moderator decides in their own name, and can't erase a decision" {
  (pending, decided) = (near_match("a", "b"), near_match("a", "b", review_by("cai")))
  reversed = near_match("a", "b", review_by("bo", :different))
  expect broken_by_near_match(moderator_role, each(pending, decided), reversed) == ""
  expect broken_by_near_match(moderator_role, pending, decided).contains("own name")
  expect broken_by_near_match(moderator_role, decided, pending).contains("own name")
}

test "nobody removes a near match, or changes what it's about" {
  role = each(0, moderator_role, admin_role)
  was = near_match("a", "b", each(none, some(review_by("bo"))))
  overlay = Overlay { ..was.overlay, width: 2 }
  now = each(
    none,
    some(near_match("a", "c", was.review)),
    some(near_match("b", "a", was.review)),
    some(NearMatch { ..was, overlay }),
  )
  expect broken_by_near_match(role, was, now).contains("only its review changes")
}

test "a near match names two saved charts, and their families" {
  near = near_match("a", "b")
  wrong = each(
    NearMatch { ..near, tile_chart_id: "c" },
    NearMatch { ..near, target_chart_id: "a" },
    NearMatch { ..near, target_chart_id: "missing" },
  )
  expect broken_by_near_match(0, none, near_match("b", "a")) == ""
  expect broken_by_near_match(0, none, wrong).contains("families of its two charts")
}

// Returns the rule that's broken by suggesting `count` earlier charts for the chart "z".
fn broken_by_suggesting(count: Int, decided: Int) -> Text {
  var before = State {}
  for at in 0..count {
    add_anns_chart(edit before, "a{at}", "X" + ".".repeat(at + 2))
  }

  add_anns_chart(edit before, "z", "X.")
  broken_from(before, "bo", moderator_role, state => {
    for at in 0..count {
      (tile_chart_id, target_chart_id) = if at % 2 == 0 { ("a{at}", "z") } else { ("z", "a{at}") }
      families = ["a{at}", "z"].filter_map(id => before.family_of(id))
      state.near_matches.insert("n{at}", NearMatch {
        ..near_match("a", "b", if at < decided { review_by("bo") } else { none }),
        families: family_pair(families[0], families[1]),
        tile_chart_id,
        target_chart_id,
      })
    }
  })
}

test "a chart adds at most ten near matches that aren't decided" {
  expect broken_by_suggesting(10, decided: 0) == "" and broken_by_suggesting(11, decided: 1) == ""
  expect broken_by_suggesting(11, decided: 0).contains("only a few near matches")
}

test "only a chart's uploader gives it a photo" {
  photo = Photo { file: attachments.fake_file(), media_type: "image/png" }
  expect broken_by("ann", state => state.photos.insert(("a", "p"), photo)) == ""
  expect broken_by("bo", state => state.photos.insert(("a", "p"), photo)).contains("photos")
  expect broken_by("ann", state => state.photos.insert(("missing", "p"), photo)).contains("photos")
}
