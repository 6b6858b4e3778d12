import tasks
import server/scenarios { Reply, TestClient, anonymous, day, power_loss, start, wait }
import ./scenes {
  Form, cuff, edged_sawtooth, file_of, items_of, picture, post_form, send_form, sign_up, under_key,
  upload, upload_rows, with_server,
}
import ./grid

with scenarios

test "a member's upload is credited to them, and a visitor can't upload" {
  with_server(() => {
    chart = post_form(sign_up("ann"), [
      :field("title", "Kannuksenpyörä"),
      :field("notes", "From my grandmother"),
      :file("chart", "pyörä.txt", "text/plain", "X.\n..\n"),
    ])
    expect chart.status() == 201 and chart.text_at("credit.name") == "ann"
    expect chart.text_at("title") == "Kannuksenpyörä" and chart.text_at("file_name") == "pyörä.txt"
    expect chart.text_at("notes") == "From my grandmother"
    expect upload(anonymous(), "X.\n..\n").status() == 401
  })
}

test "an upload needs a title and a file, each within its limit" {
  with_server(() => {
    ann = sign_up("ann")
    file: multipart.Part = :file("chart", "a.txt", "text/plain", "X.")
    (long_title, long_notes) = ("ä".repeat(201), "ä".repeat(10_001))
    expect post_form(ann, [:field("title", "a")]).status() == 400
    expect post_form(ann, [:field("title", "a"), :file("photo", "a", "text/plain", "X.")]).status()
      == 400
    expect post_form(ann, [file]).text_at("field") == "title"
    expect post_form(ann, [file, :field("title", long_title)]).text_at("field") == "title"
    expect post_form(ann, [file, :field("title", "a"), :field("notes", long_notes)]).status() == 400
    expect upload(ann, "X".repeat(max_file_bytes + 1)).status() == 413
  })
}

test "a file that isn't a grid is refused, with the line that's at fault" {
  with_server(() => {
    ann = sign_up("ann")
    chart = upload(ann, "X..\n...\n")
    expect chart.int_at("width") == 3 and chart.int_at("height") == 2

    refused = upload(ann, "X..\n..\n")
    expect refused.status() == 400 and refused.text_at("error") == "bad_chart"
    expect refused.text_at("message") == "line 2 is 2 stitches wide, but the first row is 3"
  })
}

test "each other fault in a file is named, and nothing is saved" {
  with_server(() => {
    ann = sign_up("ann")
    faults: List<(List<u8>, Str)> = [
      ([0xe4, 'a'], "the chart isn't UTF-8 text"),
      (concat(["\n\n"]), "the chart has no stitches"),
      (concat(["X".repeat(257)]), "a chart can have at most 256 rows of 256 stitches"),
      (concat([grid.standard_alphabet, "#"]), "a chart can have at most 64 colors"),
      (concat(["X.\nX\t"]), "line 2 has a tab, or another character that can't be a stitch"),
      (
        concat(["X  \nXX\u{a0}"]),
        "stitch 3 of line 2 looks like an earlier color, but is typed differently",
      ),
    ]
    for (file, message) in faults {
      refused = upload(ann, file)
      expect refused.status() == 400 and refused.text_at("message") == message
    }

    expect ann.get("/charts").json_at("items") == "[]"
      and ann.get("/families").json_at("items") == "[]"
  })
}

fn original_of(chart: Reply) -> Reply { anonymous().get("/charts/{chart.text_at("id")}/original") }

test "each copy keeps its own bytes and credit, after a power loss and after its member leaves" {
  with_server(() => {
    (ann, bo) = (sign_up("ann"), sign_up("bo"))
    sent = [(ann, "X.\n..\n"), (bo, "X.\n..\n"), (bo, "\u{feff}a\u{308}.\r\n..\r\n\r\n")]
    charts = sent.map(((member, file)) => upload(member, file))
    expect ann.delete("/me").status() == 204
    wait(day)
    power_loss()
    start([])

    for i, (member, file) in sent {
      expect original_of(charts[i]).bytes() == file.bytes
      shown = anonymous().get("/charts/{charts[i].text_at("id")}")
      expect shown.text_at("credit.name") == member.name and shown.body == charts[i].body
    }

    expect original_of(charts[0]).header("content-disposition").contains("t%C3%A4hti.txt")
    expect anonymous().get("/charts/nothing/original").status() == 404
  })
}

test "charts are listed newest first, a page at a time" {
  with_server(() => {
    ann = sign_up("ann")
    ids = ["X.", "X..", "X..."].map(file => upload(ann, file).text_at("id"))
    first = anonymous().get("/charts?limit=2")
    expect first.text_at("items.0.id") == ids[2] and first.text_at("items.1.id") == ids[1]
    second = anonymous().get("/charts?limit=2&from={first.text_at("next")}")
    expect second.text_at("items.0.id") == ids[0] and second.json_at("next") == "null"
  })
}

fn all_originals() -> List<Text> {
  items_of(anonymous().get("/charts")).map(chart => original_of(chart).body)
}

test "whatever fails, an acknowledged chart is kept and a retry doesn't save it twice" {
  with_server(() => {
    ann = sign_up("ann")
    files = ["X..", ".X.", "X."]
    replies = simulate(() => tasks.map_index(3, i => upload(under_key(ann, "key-{i}"), files[i])))
    for i, reply in replies {
      if reply.end is :status(201) { expect original_of(reply).body == files[i] }
    }

    // The server library keeps no response to a form, so it can only say that one was saved.
    saved = all_originals()
    for i, file in files {
      retry = upload(under_key(ann, "key-{i}"), file)
      if saved.has(file) {
        expect retry.status() == 409 and retry.text_at("error") == "already_done"
      } else {
        expect retry.status() == 201
      }
    }

    expect all_originals().sorted() == [".X.", "X.", "X.."]
  })
}

test "a chart shows its tile in its own symbols" {
  with_server(() => {
    chart = upload(sign_up("ann"), "■□□■□□■\n□□□□□□□\n■□□■□□■\n□□□□□□□\n")
    expect chart.json_at("tile") == `{"width":3,"height":2,"rows":["■□□","□□□"]}`
  })
}

test "a chart states how its tile becomes its family's" {
  with_server(() => {
    ann = sign_up("ann")
    first = upload(ann, "....X\n.O.XX\n.O.X.\n")
    other = upload(ann, "w-b--\n----w\nw-b-w\n")
    expect other.text_at("family_id") == first.text_at("family_id")
    expect other.json_at("to_family")
      == `{"mirror_left_right":true,"mirror_top_bottom":false,`
        + `"shift_left":1,"shift_up":1,"colors":{"-":".","w":"X","b":"O"}}`
  })
}

test "a form with a file that wouldn't be kept is refused" {
  with_server(() => {
    ann = sign_up("ann")
    other: multipart.Part = each(
      :file("photo", "mitten.png", "image/png", picture),
      :file("notes", "notes.txt", "text/plain", "From my grandmother"),
      :file("chart", "b.txt", "text/plain", "X.."),
    )
    var parts: List<multipart.Part> = [
      :field("title", "a"),
      :file("chart", "a.txt", "text/plain", "X."),
    ]
    parts.insert(each(1, 2), other)
    expect post_form(ann, parts).status() == 400 and ann.get("/charts").json_at("items") == "[]"
  })
}

test "a browser's file input that was left empty isn't a file" {
  with_server(() => {
    parts = [
      (`name="title"`, "a"),
      (`name="chart"; filename="a.txt"`, "X."),
      (`name="photo"; filename=""`, ""),
    ].map(((name, value)) => "--edge\r\ncontent-disposition: form-data; {name}\r\n\r\n{value}\r\n")

    ann = sign_up("ann").with_header("content-type", "multipart/form-data; boundary=edge")
    expect ann.call_with_bytes("POST", "/charts", parts.join("") + "--edge--\r\n").status() == 201
  })
}

test "a marked chart's tile and family come from its box" {
  with_server(() => {
    anns = upload_rows(sign_up("ann"), "X.../XX..")
    beas = upload_rows(sign_up("bea"), edged_sawtooth, "1,0,8,2")
    expect anns.json_at("repeat") == "null"
    expect beas.json_at("repeat") == `{"left":1,"top":0,"width":8,"height":2}`
    expect beas.json_at("tile.rows") == `["X...","XX.."]`
    expect beas.text_at("family_id") == anns.text_at("family_id")
    expect beas.json_at("to_family") == anns.json_at("to_family")
    expect not beas.json_at("to_family.colors").contains("o")

    power_loss()
    start([])
    expect anonymous().get("/charts/{beas.text_at("id")}").body == beas.body
    expect original_of(beas).body == "oX...X...o\noXX..XX..o"

    families = anonymous().get("/families?stitches=60")
    expect families.int_at("items.size") == 1
    expect families.text_at("items.0.id") == beas.text_at("family_id")
    expect families.int_at("items.0.chart_count") == 2 and families.int_at("items.0.repeats") == 15
  })
}

test "a box is never read as cut off" {
  with_server(() => {
    ann = sign_up("ann")
    marked = upload_rows(ann, ".X.X./X.X.X", "0,0,5,2")
    family = marked.text_at("family_id")
    expect marked.json_at("tile") == `{"width":5,"height":2,"rows":[".X.X.","X.X.X"]}`
    expect upload_rows(ann, ".X.X..X.X./X.X.XX.X.X").text_at("family_id") == family
    expect anonymous().get("/families?stitches=55").text_at("items.0.id") == family
    expect anonymous().get("/families?stitches=56").json_at("items") == "[]"

    unmarked = upload_rows(ann, ".X.X./X.X.X")
    expect unmarked.json_at("tile") == `{"width":2,"height":2,"rows":[".X","X."]}`
    expect unmarked.text_at("family_id") != family
    expect upload_rows(ann, "X..X..X", "0,0,7,1").text_at("family_id")
      == upload_rows(ann, "XX..X..").text_at("family_id")
  })
}

test "a bad box is refused, and nothing is saved" {
  with_server(() => {
    bea = sign_up("bea")
    unmarked = upload_rows(bea, edged_sawtooth, "")
    expect unmarked.status() == 201 and unmarked.json_at("repeat") == "null"
    expect unmarked.int_at("tile.width") == 10

    (charts, families) = (bea.get("/charts").body, bea.get("/families").body)
    var replies = ["1,0,10,2", "1,1,8,2", "1,0,0,2", "-1,0,4,2", "1,0,8", " "].map(
      box => upload_rows(bea, edged_sawtooth, box)
    )
    replies.push(post_form(bea, [
      :field("title", "a"),
      :field("repeat", ""),
      :field("repeat", "0,0,1,1"),
      :file("chart", "a.txt", "text/plain", "X."),
    ]))
    for reply in replies {
      expect reply.status() == 400 and reply.text_at("error") == "bad_repeat"
    }

    expect bea.get("/charts").body == charts and bea.get("/families").body == families
  })
}

test "a chart shows its edges and its step" {
  with_server(() => {
    ann = sign_up("ann")
    edged = upload_rows(ann, edged_sawtooth, "1,0,8,2")
    expect edged.json_at("edges") == `{"left":1,"right":1,"top":0,"bottom":0}`
    expect edged.json_at("step") == `{"across":4,"down":2}`

    bordered = upload_rows(ann, "--=--=/X.X.X./.X.X.X", "0,1,6,2")
    expect bordered.json_at("tile.rows") == `["X.",".X"]`
    expect bordered.json_at("edges") == `{"left":0,"right":0,"top":1,"bottom":0}`
    expect bordered.json_at("step") == `{"across":6,"down":2}`

    cut_off = upload_rows(ann, "X..X..X./......../X..X..X./......../X..X..X.")
    expect cut_off.json_at("edges") == `{"left":0,"right":2,"top":0,"bottom":1}`
    expect cut_off.json_at("step") == `{"across":3,"down":2}`
  })
}

test "a form's faults are reported in a fixed order" {
  with_server(() => {
    ann = sign_up("ann")
    var form = Form { file: file_of("X../.."), title: " ", repeat: "x" }
    misspelled = post_form(ann, [:field("Title", "Cuff")] + form.parts()[1..])
    expect refusal_in(misspelled, "error") == "unknown_field"
    expect refusal_in(send_form(ann, form), "field") == "title"
    form.title = "Cuff"
    expect refusal_in(send_form(ann, form), "error") == "bad_repeat"
    form.repeat = "0,0,4,2"
    expect refusal_in(send_form(ann, form), "error") == "bad_chart"
    form.file = file_of("X../...")
    expect refusal_in(send_form(ann, form), "error") == "bad_repeat"
    form.repeat = "0,0,3,2"
    expect send_form(ann, form).status() == 201
  })
}

fn refusal_in(reply: Reply, path: Str) -> Text {
  expect reply.status() == 400
  reply.text_at(path)
}

test "a title or notes that are sent twice are refused, even if they agree" {
  with_server(() => {
    name = each("title", "notes")
    parts = Form { ..cuff, notes: "Cuff" }.parts() + [:field(name, "Cuff")]
    expect refusal_in(post_form(sign_up("ann"), parts), "field") == name
  })
}

test "a file's name has at most 255 bytes" {
  with_server(() => {
    ann = sign_up("ann")
    for too_long in ["a".repeat(256), "ä".repeat(128)] {
      expect refusal_in(send_form(ann, Form { ..cuff, file_name: too_long }), "field") == "chart"
    }

    expect send_form(ann, Form { ..cuff, file_name: "a".repeat(255) }).status() == 201
  })
}
