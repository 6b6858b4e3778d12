import server/scenarios { Reply }
import ./scenes {
  Form, cuff, edged_sawtooth, file_of, library_size, picture, post_form, send_form, sign_up, upload,
  upload_rows, with_server,
}

with scenarios

fn refusal_in(reply: Reply, path: Str) -> Text {
  expect reply.status() == 400
  reply.text_at(path)
}

test "a form's faults are reported in a fixed order" {
  with_server(() => {
    ann = sign_up("ann")
    var form = Form { file: file_of("X../.."), title: " ", repeat: "x" }
    misspelled = post_form(ann, [:field("Title", "Cuff")] + form.parts()[1..])
    expect refusal_in(misspelled, "error") == "unknown_field"
    expect refusal_in(send_form(ann, form), "field") == "title"
    form.title = "Cuff"
    expect refusal_in(send_form(ann, form), "error") == "bad_repeat"
    form.repeat = "0,0,4,2"
    expect refusal_in(send_form(ann, form), "error") == "bad_chart"
    form.file = file_of("X../...")
    expect refusal_in(send_form(ann, form), "error") == "bad_repeat"
    form.repeat = "0,0,3,2"
    expect send_form(ann, form).status() == 201
  })
}

test "an upload needs a title and a file, each within its limit" {
  with_server(() => {
    ann = sign_up("ann")
    file: multipart.Part = :file("chart", "a.txt", "text/plain", "X.")
    (long_title, long_notes) = ("ä".repeat(201), "ä".repeat(10_001))
    expect post_form(ann, [:field("title", "a")]).status() == 400
    expect post_form(ann, [:field("title", "a"), :file("photo", "a", "text/plain", "X.")]).status()
      == 400
    expect post_form(ann, [file]).text_at("field") == "title"
    expect post_form(ann, [file, :field("title", long_title)]).text_at("field") == "title"
    expect post_form(ann, [file, :field("title", "a"), :field("notes", long_notes)]).status() == 400
    expect upload(ann, "X".repeat(max_file_bytes + 1)).status() == 413
  })
}

test "a title or notes that are sent twice are refused, even if they agree" {
  with_server(() => {
    name = each("title", "notes")
    parts = Form { ..cuff, notes: "Cuff" }.parts() + [:field(name, "Cuff")]
    expect refusal_in(post_form(sign_up("ann"), parts), "field") == name
  })
}

test "a form with an unknown field is refused, and is never a resend" {
  with_server(() => {
    ann = sign_up("ann")
    for (name, value) in [("note", "Blue on white"), ("Repeat", "1,0,8,2"), ("yarn", "")] {
      refused = post_form(ann, Form { ..cuff, repeat: none }.parts() + [:field(name, value)])
      expect refused.status() == 400 and refused.text_at("error") == "unknown_field"
      expect refused.text_at("message").contains("title, notes and repeat")
    }

    expect library_size() == 0
    noted = Form { ..cuff, notes: "Blue on white" }
    chart = send_form(ann, noted)
    expect chart.status() == 201 and chart.text_at("notes") == "Blue on white"
    expect chart.json_at("repeat") == `{"left":1,"top":0,"width":8,"height":2}`

    again = post_form(ann, noted.parts() + [:field("yarn", "")])
    expect again.status() == 400 and again.text_at("error") == "unknown_field"
  })
}

test "a form with a file that wouldn't be kept is refused" {
  with_server(() => {
    ann = sign_up("ann")
    other: multipart.Part = each(
      :file("photo", "mitten.png", "image/png", picture),
      :file("notes", "notes.txt", "text/plain", "From my grandmother"),
      :file("chart", "b.txt", "text/plain", "X.."),
    )
    var parts = Form { file: file_of("X.") }.parts()
    parts.insert(each(1, 2), other)
    expect post_form(ann, parts).status() == 400 and ann.get("/charts").json_at("items") == "[]"
  })
}

test "a browser's file input that was left empty isn't a file" {
  with_server(() => {
    parts = [
      (`name="title"`, "a"),
      (`name="chart"; filename="a.txt"`, "X."),
      (`name="photo"; filename=""`, ""),
    ].map(((name, value)) => "--edge\r\ncontent-disposition: form-data; {name}\r\n\r\n{value}\r\n")

    ann = sign_up("ann").with_header("content-type", "multipart/form-data; boundary=edge")
    expect ann.call_with_bytes("POST", "/charts", parts.join("") + "--edge--\r\n").status() == 201
  })
}

test "a file's name has at most 255 bytes" {
  with_server(() => {
    ann = sign_up("ann")
    for too_long in ["a".repeat(256), "ä".repeat(128)] {
      expect refusal_in(send_form(ann, Form { ..cuff, file_name: too_long }), "field") == "chart"
    }

    expect send_form(ann, Form { ..cuff, file_name: "a".repeat(255) }).status() == 201
  })
}

test "a file that isn't a grid is refused, with the line that's at fault" {
  with_server(() => {
    ann = sign_up("ann")
    chart = upload(ann, "X..\n...\n")
    expect chart.int_at("width") == 3 and chart.int_at("height") == 2

    refused = upload(ann, "X..\n..\n")
    expect refused.status() == 400 and refused.text_at("error") == "bad_chart"
    expect refused.text_at("message") == "line 2 is 2 stitches wide, but the first row is 3"
  })
}

test "each other fault in a file is named, and nothing is saved" {
  with_server(() => {
    ann = sign_up("ann")
    faults: List<(List<u8>, Str)> = [
      ([0xe4, 'a'], "the chart isn't UTF-8 text"),
      (concat(["\n\n"]), "the chart has no stitches"),
      (concat(["X".repeat(257)]), "a chart can have at most 256 rows of 256 stitches"),
      (concat([grid.standard_alphabet, "#"]), "a chart can have at most 64 colors"),
      (concat(["X.\nX\t"]), "line 2 has a tab, or another character that can't be a stitch"),
      (
        concat(["X  \nXX\u{a0}"]),
        "stitch 3 of line 2 looks like an earlier color, but is typed differently",
      ),
    ]
    for (file, message) in faults {
      refused = upload(ann, file)
      expect refused.status() == 400 and refused.text_at("message") == message
    }

    expect ann.get("/charts").json_at("items") == "[]"
      and ann.get("/families").json_at("items") == "[]"
  })
}

test "a bad box is refused, and nothing is saved" {
  with_server(() => {
    bea = sign_up("bea")
    unmarked = upload_rows(bea, edged_sawtooth, "")
    expect unmarked.status() == 201 and unmarked.json_at("repeat") == "null"
    expect unmarked.int_at("tile.width") == 10

    (charts, families) = (bea.get("/charts").body, bea.get("/families").body)
    var replies = ["1,0,10,2", "1,1,8,2", "1,0,0,2", "-1,0,4,2", "1,0,8", " "].map(
      box => upload_rows(bea, edged_sawtooth, box)
    )
    replies.push(post_form(bea, [
      :field("title", "a"),
      :field("repeat", ""),
      :field("repeat", "0,0,1,1"),
      :file("chart", "a.txt", "text/plain", "X."),
    ]))
    for reply in replies {
      expect reply.status() == 400 and reply.text_at("error") == "bad_repeat"
    }

    expect bea.get("/charts").body == charts and bea.get("/families").body == families
  })
}
