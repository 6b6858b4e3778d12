import tasks
import server/scenarios { anonymous }
import ./scenes { sign_up, upload, with_server }

with scenarios

fn widths_at(path: Str) -> List<Int> {
  page = anonymous().get(path)
  List.filled_by(page.int_at("items.size"), i => page.int_at("items.{i}.tile.width")).sorted()
}

test "a visitor finds the families that fit their stitch count" {
  with_server(() => {
    ann = sign_up("ann")
    for file in ["X.X.X", "X..", "X...X...X", "X....", "XX....."] { _ = upload(ann, file) }
    expect widths_at("/families") == [2, 3, 4, 5, 7]
    expect widths_at("/families?stitches=60") == [2, 3, 4, 5]
    expect widths_at("/families?stitches=2") == [2]
    expect widths_at("/families?stitches=61") == []
    expect anonymous().get("/families?stitches=49").int_at("items.0.repeats") == 7
    for bad in ["0", "-4", "4.5", "many"] {
      expect anonymous().get("/families?stitches={bad}").status() == 400
    }

    next = anonymous().get("/families?stitches=60&limit=3").text_at("next")
    rest = widths_at("/families?stitches=60&from={next}")
    expect (widths_at("/families?stitches=60&limit=3") + rest).sorted() == [2, 3, 4, 5]
  })
}

test "a family lists every copy, with its own credit" {
  with_server(() => {
    id = upload(sign_up("ann"), "X..").text_at("family_id")
    bo = sign_up("bo")
    for file in ["X..", "X.", "aba\naba"] { _ = upload(bo, file) }
    expect anonymous().get("/families/{id}").int_at("chart_count") == 3

    copies = anonymous().get("/families/{id}/charts")
    names =
      List.filled_by(copies.int_at("items.size"), i => copies.text_at("items.{i}.credit.name"))
    expect names == ["ann", "bo", "bo"]
    expect anonymous().get("/families/nothing").status() == 404
    expect anonymous().get("/families/nothing/charts").status() == 404
  })
}

// Three copies of one motif, and a different one.
const mixed_charts = ["XX.\n...", "ooo\n#o#", "abbabb\naaaaaa", "X..\n.X."]

const mixed_families: Text = `[{"id":"0d0c5830674d32719fd901ee037337cd",`
  + `"tile":{"width":3,"height":2,"rows":["..X",".X."]},"chart_count":1},`
  + `{"id":"8625f00ef509c66aabe6e0f465586388",`
  + `"tile":{"width":3,"height":2,"rows":["...","XX."]},"chart_count":3}]`

test "every order of uploads gives the same families" {
  with_server(() => {
    ann = sign_up("ann")
    var waiting = copy mixed_charts[..]
    for count in reverse 1..5 { _ = upload(ann, waiting.remove(each(0..count))) }
    expect anonymous().get("/families").json_at("items") == mixed_families
  })
}

test "members who upload at the same time get those families too" {
  with_server(() => {
    members = ["ann", "bo", "cai", "dee"].map(name => sign_up(name))
    replies = simulate(only: [], () => tasks.map_index(4, i => upload(members[i], mixed_charts[i])))
    expect replies.all(reply => reply.status() == 201)
    expect anonymous().get("/families").json_at("items") == mixed_families
  })
}
