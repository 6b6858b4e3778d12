import tasks
import server/scenarios { TestClient, anonymous }
import ./scenes { items_of, sign_up, upload, with_server }

with scenarios

fn widths_at(path: Str) -> List<Int> {
  items_of(anonymous().get(path)).map(family => family.int_at("tile.width")).sorted()
}

test "a visitor finds the families that fit their stitch count" {
  with_server(() => {
    ann = sign_up("ann")
    for file in ["X.X.X", "X..", "X...X...X", "X....", "XX....."] { _ = upload(ann, file) }
    expect widths_at("/families") == [2, 3, 4, 5, 7]
    expect widths_at("/families?stitches=60") == [2, 3, 4, 5]
    expect widths_at("/families?stitches=2") == [2]
    expect widths_at("/families?stitches=61") == []
    expect anonymous().get("/families?stitches=49").int_at("items.0.repeats") == 7
    for bad in ["0", "-4", "4.5", "many"] {
      expect anonymous().get("/families?stitches={bad}").status() == 400
    }

    next = anonymous().get("/families?stitches=60&limit=3").text_at("next")
    rest = widths_at("/families?stitches=60&from={next}")
    expect (widths_at("/families?stitches=60&limit=3") + rest).sorted() == [2, 3, 4, 5]
  })
}

type Width = Int where 1 <= it <= 12
type Widths = List<Width> where it.size <= 12
type SmallCount = Int where 1 <= it <= 24
type SmallPage = Int where 1 <= it <= 4

// Uploads a motif of this width, which no other `number` gives, and returns its family.
fn add_family(member: TestClient, width: Width, number: Int) -> Text {
  plain_row = "\n" + ".".repeat(width)
  file = "X" + "O".repeat(width - 1) + plain_row.repeat(number + 1)
  upload(member, file).text_at("family_id")
}

test "the pages have every family that fits, once, and no other" (
  widths: Widths,
  stitches: SmallCount,
  limit: SmallPage,
) {
  with_server(() => {
    ann = sign_up("ann")
    var fitting = Map<Text, Int>()
    for number, width in widths {
      id = add_family(ann, width, number)
      for repeats in 1..=stitches {
        if repeats * width == stitches { fitting[id] = repeats }
      }
    }

    var listed = List<(Text, Int)>(), added = Set<Text>(), from = ""
    loop {
      page = anonymous().get("/families?stitches={stitches}&limit={limit}&from={from}")
      listed += items_of(page).map(family => (family.text_at("id"), family.int_at("repeats")))
      if page.json_at("next") == "null" { break }
      expect page.int_at("items.size") == limit
      from = page.text_at("next")

      // A family that's added meanwhile may be listed, but mustn't displace another.
      added.add(add_family(ann, 1, widths.size + added.size))
    }

    expect listed.filter(((id, _)) => not added.has(id))
      == fitting.map((id, repeats) => (id, repeats)).sorted()
    expect Set.of(listed).size == listed.size
  })
}

test "a family lists every copy, with its own credit" {
  with_server(() => {
    id = upload(sign_up("ann"), "X..").text_at("family_id")
    bo = sign_up("bo")
    for file in ["X..", "X.", "aba\naba"] { _ = upload(bo, file) }
    expect anonymous().get("/families/{id}").int_at("chart_count") == 3

    copies = items_of(anonymous().get("/families/{id}/charts"))
    expect copies.map(chart => chart.text_at("credit.name")) == ["ann", "bo", "bo"]
    expect anonymous().get("/families/nothing").status() == 404
    expect anonymous().get("/families/nothing/charts").status() == 404
  })
}

// Three copies of one motif, and a different one.
const mixed_charts = ["XX.\n...", "ooo\n#o#", "abbabb\naaaaaa", "X..\n.X."]

const mixed_families: Text = `[{"id":"0d0c5830674d32719fd901ee037337cd",`
  + `"tile":{"width":3,"height":2,"rows":["..X",".X."]},"chart_count":1},`
  + `{"id":"8625f00ef509c66aabe6e0f465586388",`
  + `"tile":{"width":3,"height":2,"rows":["...","XX."]},"chart_count":3}]`

test "every order of uploads gives the same families" {
  with_server(() => {
    ann = sign_up("ann")
    var waiting = copy mixed_charts[..]
    for count in reverse 1..5 { _ = upload(ann, waiting.remove(each(0..count))) }
    expect anonymous().get("/families").json_at("items") == mixed_families
  })
}

test "members who upload at the same time get those families too" {
  with_server(() => {
    members = ["ann", "bo", "cai", "dee"].map(name => sign_up(name))
    replies = simulate(only: [], () => tasks.map_index(4, i => upload(members[i], mixed_charts[i])))
    expect replies.all(reply => reply.status() == 201)
    expect anonymous().get("/families").json_at("items") == mixed_families
  })
}
