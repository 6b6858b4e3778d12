// Tests of uploads that are sent more than once.
import tasks
import server/scenarios { Reply, anonymous, power_loss, send_sigterm, start, stored_rows }
import ./scenes {
  Form, cuff, file_of, gives_back, library_size, photos_path, picture, post_form, send_form,
  settled_queue, sign_up, under_key, with_server,
}

with scenarios

fn family_size(chart: Reply) -> Int {
  anonymous().get("/families/{chart.text_at("family_id")}").int_at("chart_count")
}

test "a resend gets the chart that's already there" {
  with_server(() => {
    ann = sign_up("ann")
    first = send_form(ann, cuff)
    expect first.status() == 201 and gives_back(send_form(ann, cuff), first)
    expect anonymous().get("/charts/{first.text_at("id")}").body == first.body
    expect anonymous().get("/charts?stitches=14").int_at("items.size") == 1
    expect family_size(first) == 1
  })
}

test "a resend is known after a restart, and its chart keeps its photo" {
  with_server(() => {
    ann = sign_up("ann")
    first = send_form(ann, cuff)
    photo_id = ann.call_with_bytes("POST", photos_path(first), picture).text_at("id")
    send_sigterm()
    start([])

    expect gives_back(send_form(ann, Form { ..cuff, notes: "" }), first)
    expect anonymous().get("{photos_path(first)}/{photo_id}").bytes() == picture
  })
}

test "another title, other notes or another box make a new chart" {
  with_server(() => {
    ann = sign_up("ann")
    forms = [
      cuff,
      Form { ..cuff, title: "cuff" },
      Form { ..cuff, notes: "Blue on white" },
      Form { ..cuff, repeat: "1,0,4,2" },
      Form { ..cuff, repeat: none },
    ]
    charts = forms.map(form => send_form(ann, form))
    expect charts.all(chart => chart.status() == 201) and library_size() == 5
    expect gives_back(send_form(ann, Form { ..cuff, repeat: "" }), charts[4])
    for i, form in forms { expect gives_back(send_form(ann, form), charts[i]) }

    // A box is compared by its numbers, and one around the whole chart isn't the lack of one.
    expect gives_back(send_form(ann, Form { ..cuff, repeat: "01,0,8,2" }), charts[0])
    expect send_form(ann, Form { ..cuff, repeat: "0,0,10,2" }).status() == 201
  })
}

test "other symbols or another edge stitch make a new chart in the family" {
  with_server(() => {
    ann = sign_up("ann")
    first = send_form(ann, cuff)
    for rows in ["o#...#...o/o##..##..o", ".X...X...o/oXX..XX..o"] {
      expect send_form(ann, Form { ..cuff, file: file_of(rows) }).status() == 201
    }

    expect family_size(first) == 3
  })
}

test "another member's copy keeps its own credit, even under a name that was freed" {
  with_server(() => {
    ann = sign_up("ann")
    anns = send_form(ann, cuff)
    name = each("bea", "ann")
    if name == "ann" { expect ann.delete("/me").status() == 204 }

    other = sign_up(name)
    others = send_form(other, cuff)
    expect others.status() == 201 and others.text_at("credit.name") == name
    expect others.text_at("credit.member_id") != anns.text_at("credit.member_id")
    expect gives_back(send_form(other, cuff), others) and library_size() == 2
  })
}

test "the same stitches in another file still download as they were sent" {
  with_server(() => {
    ann = sign_up("ann")
    forms = [
      cuff,
      Form { ..cuff, file_name: "wrist.txt" },
      Form { ..cuff, file: file_of("oX...X...o\r\noXX..XX..o") },
      Form { ..cuff, file: file_of("oX...X...o\noXX..XX..o\n") },
      Form { ..cuff, file: file_of("\u{feff}oX...X...o\noXX..XX..o") },
      Form { ..cuff, file: file_of("öX...X...o\noXX..XX..o") },
      Form { ..cuff, file: file_of("o\u{308}X...X...o\noXX..XX..o") },
    ]
    for form in forms {
      chart = send_form(ann, form)
      expect chart.status() == 201 and gives_back(send_form(ann, form), chart)
      download = anonymous().get("/charts/{chart.text_at("id")}/original")
      expect download.bytes() == form.file
      expect download.header("content-disposition").contains(form.file_name)
    }
  })
}

test "a bad form is refused, though its chart is in the library" {
  with_server(() => {
    ann = sign_up("ann")
    expect send_form(ann, cuff).status() == 201
    var parts = cuff.parts()
    parts.push(each(:field("repeat", "1,0,8,2"), :file("photo", "cuff.png", "image/png", picture)))
    expect post_form(ann, parts).status() == 400
    expect send_form(anonymous(), cuff).status() == 401
  })
}

test "a resend writes nothing, so it starts no search" {
  with_server(() => {
    ann = sign_up("ann")
    first = send_form(ann, cuff)
    _ = settled_queue()
    rows = stored_rows()
    expect gives_back(send_form(each(ann, under_key(ann, "new")), cuff), first)
    expect stored_rows() == rows
  })
}

test "eight tries at once save one chart" {
  with_server(() => {
    ann = sign_up("ann")
    replies = simulate(only: [], () => tasks.map_index(8, _ => send_form(ann, cuff)))
    expect replies.count(reply => reply.status() == 201) == 1
    expect replies.count(reply => reply.status() == 200) == 7
    expect replies.all(reply => reply.body == replies[0].body) and library_size() == 1
  })
}

test "whatever fails, a try that's acknowledged names the one chart that's kept" {
  with_server(() => {
    ann = sign_up("ann")
    replies = simulate(() => tasks.map_index(3, _ => send_form(ann, cuff)))
    power_loss()
    start([])

    kept = send_form(ann, cuff)
    expect library_size() == 1
    for reply in replies {
      if reply.end is :status(200 | 201) { expect gives_back(kept, reply) }
    }
  })
}
