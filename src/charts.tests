import tasks
import server/scenarios { Reply, anonymous, day, power_loss, start, wait }
import ./scenes {
  Form, edged_sawtooth, file_of, items_of, send_form, sign_up, under_key, upload, upload_rows,
  with_server,
}

with scenarios

test "a member's upload is credited to them, and a visitor can't upload" {
  with_server(() => {
    chart = send_form(sign_up("ann"), Form {
      file: file_of("X./../"),
      file_name: "pyörä.txt",
      title: "Kannuksenpyörä",
      notes: "From my grandmother",
    })

    expect chart.status() == 201 and chart.text_at("credit.name") == "ann"
    expect chart.text_at("title") == "Kannuksenpyörä" and chart.text_at("file_name") == "pyörä.txt"
    expect chart.text_at("notes") == "From my grandmother"
    expect upload(anonymous(), "X.\n..\n").status() == 401
  })
}

fn original_of(chart: Reply) -> Reply { anonymous().get("/charts/{chart.text_at("id")}/original") }

test "each copy keeps its own bytes and credit, after a power loss and after its member leaves" {
  with_server(() => {
    (ann, bo) = (sign_up("ann"), sign_up("bo"))
    sent = [(ann, "X.\n..\n"), (bo, "X.\n..\n"), (bo, "\u{feff}a\u{308}.\r\n..\r\n\r\n")]
    charts = sent.map(((member, file)) => upload(member, file))
    expect ann.delete("/me").status() == 204
    wait(day)
    power_loss()
    start([])

    for i, (member, file) in sent {
      expect original_of(charts[i]).bytes() == file.bytes
      shown = anonymous().get("/charts/{charts[i].text_at("id")}")
      expect shown.text_at("credit.name") == member.name and shown.body == charts[i].body
    }

    expect original_of(charts[0]).header("content-disposition").contains("t%C3%A4hti.txt")
    expect anonymous().get("/charts/nothing/original").status() == 404
  })
}

test "charts are listed newest first, a page at a time" {
  with_server(() => {
    ann = sign_up("ann")
    ids = ["X.", "X..", "X..."].map(file => upload(ann, file).text_at("id"))
    first = anonymous().get("/charts?limit=2")
    expect first.text_at("items.0.id") == ids[2] and first.text_at("items.1.id") == ids[1]
    second = anonymous().get("/charts?limit=2&from={first.text_at("next")}")
    expect second.text_at("items.0.id") == ids[0] and second.json_at("next") == "null"
  })
}

fn all_originals() -> List<Text> {
  items_of(anonymous().get("/charts")).map(chart => original_of(chart).body)
}

test "whatever fails, an acknowledged chart is kept and a retry doesn't save it twice" {
  with_server(() => {
    ann = sign_up("ann")
    files = ["X..", ".X.", "X."]
    replies = simulate(() => tasks.map_index(3, i => upload(under_key(ann, "key-{i}"), files[i])))
    for i, reply in replies {
      if reply.end is :status(201) { expect original_of(reply).body == files[i] }
    }

    // The server library keeps no response to a form, so it can only say that one was saved.
    saved = all_originals()
    for i, file in files {
      retry = upload(under_key(ann, "key-{i}"), file)
      if saved.has(file) {
        expect retry.status() == 409 and retry.text_at("error") == "already_done"
      } else {
        expect retry.status() == 201
      }
    }

    expect all_originals().sorted() == [".X.", "X.", "X.."]
  })
}

test "a chart shows its tile in its own symbols" {
  with_server(() => {
    chart = upload(sign_up("ann"), "■□□■□□■\n□□□□□□□\n■□□■□□■\n□□□□□□□\n")
    expect chart.json_at("tile") == `{"width":3,"height":2,"rows":["■□□","□□□"]}`
  })
}

test "a chart states how its tile becomes its family's" {
  with_server(() => {
    ann = sign_up("ann")
    first = upload(ann, "....X\n.O.XX\n.O.X.\n")
    other = upload(ann, "w-b--\n----w\nw-b-w\n")
    expect other.text_at("family_id") == first.text_at("family_id")
    expect other.json_at("to_family")
      == `{"mirror_left_right":true,"mirror_top_bottom":false,`
        + `"shift_left":1,"shift_up":1,"colors":{"-":".","w":"X","b":"O"}}`
  })
}

test "a marked chart's tile and family come from its box" {
  with_server(() => {
    anns = upload_rows(sign_up("ann"), "X.../XX..")
    beas = upload_rows(sign_up("bea"), edged_sawtooth, "1,0,8,2")
    expect anns.json_at("repeat") == "null"
    expect beas.json_at("repeat") == `{"left":1,"top":0,"width":8,"height":2}`
    expect beas.json_at("tile.rows") == `["X...","XX.."]`
    expect beas.text_at("family_id") == anns.text_at("family_id")
    expect beas.json_at("to_family") == anns.json_at("to_family")
    expect not beas.json_at("to_family.colors").contains("o")

    power_loss()
    start([])
    expect anonymous().get("/charts/{beas.text_at("id")}").body == beas.body
    expect original_of(beas).body == "oX...X...o\noXX..XX..o"

    families = anonymous().get("/families?stitches=60")
    expect families.int_at("items.size") == 1
    expect families.text_at("items.0.id") == beas.text_at("family_id")
    expect families.int_at("items.0.chart_count") == 2 and families.int_at("items.0.repeats") == 15
  })
}

test "a box is never read as cut off" {
  with_server(() => {
    ann = sign_up("ann")
    marked = upload_rows(ann, ".X.X./X.X.X", "0,0,5,2")
    family = marked.text_at("family_id")
    expect marked.json_at("tile") == `{"width":5,"height":2,"rows":[".X.X.","X.X.X"]}`
    expect upload_rows(ann, ".X.X..X.X./X.X.XX.X.X").text_at("family_id") == family
    expect anonymous().get("/families?stitches=55").text_at("items.0.id") == family
    expect anonymous().get("/families?stitches=56").json_at("items") == "[]"

    unmarked = upload_rows(ann, ".X.X./X.X.X")
    expect unmarked.json_at("tile") == `{"width":2,"height":2,"rows":[".X","X."]}`
    expect unmarked.text_at("family_id") != family
    expect upload_rows(ann, "X..X..X", "0,0,7,1").text_at("family_id")
      == upload_rows(ann, "XX..X..").text_at("family_id")
  })
}

test "a chart shows its edges and its step" {
  with_server(() => {
    ann = sign_up("ann")
    edged = upload_rows(ann, edged_sawtooth, "1,0,8,2")
    expect edged.json_at("edges") == `{"left":1,"right":1,"top":0,"bottom":0}`
    expect edged.json_at("step") == `{"across":4,"down":2}`

    bordered = upload_rows(ann, "--=--=/X.X.X./.X.X.X", "0,1,6,2")
    expect bordered.json_at("tile.rows") == `["X.",".X"]`
    expect bordered.json_at("edges") == `{"left":0,"right":0,"top":1,"bottom":0}`
    expect bordered.json_at("step") == `{"across":6,"down":2}`

    cut_off = upload_rows(ann, "X..X..X./......../X..X..X./......../X..X..X.")
    expect cut_off.json_at("edges") == `{"left":0,"right":2,"top":0,"bottom":1}`
    expect cut_off.json_at("step") == `{"across":3,"down":2}`
  })
}
