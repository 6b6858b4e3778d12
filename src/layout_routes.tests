import server/scenarios { Reply, TestClient, anonymous }
import ./samples { Frame, Sample, shown }
import ./scenes { edged_sawtooth, items_of, sign_up, upload_rows, with_server }

with scenarios

fn layout_of(chart: Reply, query: Str) -> Reply {
  anonymous().get("/charts/{chart.text_at("id")}/layout?{query}")
}

// Rows are separated by "/".
fn rows_at(chart: Reply, query: Str) -> Text {
  laid = layout_of(chart, query)
  rows = List.filled_by(laid.int_at("rows.size"), y => laid.text_at("rows.{y}"))
  expect laid.int_at("height") == rows.size
  expect rows.all(row => row.char_count() == laid.int_at("width"))
  rows.join("/")
}

fn refusal_at(chart: Reply, query: Str) -> Text {
  refused = layout_of(chart, query)
  expect refused.status() == 409 and refused.text_at("error") == "does_not_fit"
  refused.text_at("message").trim_prefix("the chart doesn't fit that many ")
}

test "a visitor lays a chart out, with its title and credit" {
  with_server(() => {
    chart = upload_rows(sign_up("bea"), edged_sawtooth, "1,0,8,2")
    saved = anonymous().get("/charts").body
    laid = layout_of(chart, "stitches=14&rows=4")
    expect laid.text_at("title") == "Tähti" and laid.json_at("credit") == chart.json_at("credit")
    expect rows_at(chart, "stitches=14&rows=4")
      == "oX...X...X...o/oXX..XX..XX..o/oX...X...X...o/oXX..XX..XX..o"
    expect rows_at(chart, "stitches=6") == "oX...o/oXX..o"
    expect rows_at(chart, "knit=round") == "X...X.../XX..XX.."
    for query in ["", "knit=flat", "stitches=&rows="] {
      expect rows_at(chart, query) == edged_sawtooth
    }

    expect anonymous().get("/charts").body == saved
    expect anonymous().get("/charts/nothing/layout").status() == 404
  })
}

test "a count that can't be made is refused, with the nearest that can" {
  with_server(() => {
    chart = upload_rows(sign_up("bea"), edged_sawtooth, "1,0,8,2")
    expect refusal_at(chart, "stitches=12") == "stitches. The nearest counts are 10 and 14"
    expect refusal_at(chart, "stitches=2") == "stitches. The nearest count is 6"
    expect refusal_at(chart, "stitches=512") == "stitches. The nearest count is 510"
    expect refusal_at(chart, "rows=3") == "rows. The nearest counts are 2 and 4"
    expect refusal_at(chart, "stitches=12&rows=3") == refusal_at(chart, "stitches=12")
    for bad in [
      "stitches=513", "stitches=0", "stitches=6.5", "rows=0", "rows=513", "knit=tube", "knit=",
    ] {
      expect layout_of(chart, bad).status() == 400
    }
  })
}

test "a layout doesn't break a border, though the family fits" {
  with_server(() => {
    chart = upload_rows(sign_up("ann"), "--=--=/X.X.X./.X.X.X", "0,1,6,2")
    expect anonymous().get("/families?stitches=8").text_at("items.0.id")
      == chart.text_at("family_id")
    expect refusal_at(chart, "stitches=8&knit=round") == "stitches. The nearest counts are 6 and 12"
    expect rows_at(chart, "stitches=12&rows=5")
      == "--=--=--=--=/X.X.X.X.X.X./.X.X.X.X.X.X/X.X.X.X.X.X./.X.X.X.X.X.X"
  })
}

test "an unmarked chart's layout ends with what's cut off" {
  with_server(() => {
    chart = upload_rows(sign_up("ann"), "■□□■□□■")
    expect rows_at(chart, "stitches=10&rows=2") == "■□□■□□■□□■/■□□■□□■□□■"
    expect rows_at(chart, "knit=round") == "■□□■□□"
  })
}

// Reads every page of the list.
fn ids_listed(query: Str) -> List<Text> {
  var ids = List<Text>(), from = ""
  loop {
    page = anonymous().get("/charts?{query}&from={from}")
    ids += items_of(page).map(chart => chart.text_at("id"))
    if page.json_at("next") == "null" { return ids }
    from = page.text_at("next")
  }
}

test "a visitor finds the charts that fit their stitch count" {
  with_server(() => {
    anns = upload_rows(sign_up("ann"), "X.../XX..").text_at("id")
    beas = upload_rows(sign_up("bea"), edged_sawtooth, "1,0,8,2").text_at("id")
    cais = upload_rows(sign_up("cai"), "X..X..X").text_at("id")
    expect ids_listed("stitches=10") == [cais, beas]
    expect ids_listed("stitches=12") == [anns]
    expect ids_listed("stitches=2") == []
    for query in [
      "stitches=12&knit=round", "stitches=12&knit=round&limit=1", "knit=round", "stitches=",
    ] {
      expect ids_listed(query) == [cais, beas, anns]
    }

    for bad in ["stitches=0", "stitches=513", "stitches=many", "stitches=12&knit=tube"] {
      expect anonymous().get("/charts?{bad}").status() == 400
    }
  })
}

// A chart with no frame has no box.
type Library = List<(Sample, Frame?)> where it.size <= 6
type SmallPage = Int where 1 <= it <= 3

test "the charts listed for a stitch count are those that can be laid out at it" (
  library: Library,
  knit: Knit,
  limit: SmallPage,
) {
  set_time_limit(120s)
  with_server(() => {
    ann = sign_up("ann")
    var newest_first = List<Reply>()
    for i, (sample, frame) in library {
      newest_first.insert(0, upload_sample(ann, "Sample {i}", sample, frame))
    }

    for stitches in 1..=12 {
      query = "stitches={stitches}&knit={knit}"
      fitting = newest_first.filter(chart => layout_of(chart, query).status() == 200)
      expect ids_listed("{query}&limit={limit}") == fitting.map(chart => chart.text_at("id"))
    }
  })
}

fn upload_sample(member: TestClient, title: Str, sample: Sample, frame: Frame?) -> Reply {
  border = frame else return upload_rows(member, shown(sample.grid()), title: title)
  (chart, box) = border.around(sample.grid())
  upload_rows(member, shown(chart), "{box.left},{box.top},{box.width},{box.height}", title)
}
