// Tests of uploads that are sent more than once.
import tasks
import server/scenarios {
  Reply, TestClient, anonymous, power_loss, send_sigterm, start, stored_rows,
}
import ./scenes {
  Form, cuff, file_of, library_size, photos_path, picture, post_form, send_form, settled_queue,
  sign_up, under_key, with_server,
}

with scenarios

// Whether the reply is a 200 with the chart that `first` had.
fn gives_back(reply: Reply, first: Reply) -> Bool {
  reply.status() == 200 and reply.body == first.body
}

fn family_size(chart: Reply) -> Int {
  anonymous().get("/families/{chart.text_at("family_id")}").int_at("chart_count")
}

test "a resend gets the chart that's already there" {
  with_server(() => {
    ann = sign_up("ann")
    first = send_form(ann, cuff)
    expect first.status() == 201 and gives_back(send_form(ann, cuff), first)
    expect anonymous().get("/charts/{first.text_at("id")}").body == first.body
    expect anonymous().get("/charts?stitches=14").int_at("items.size") == 1
    expect family_size(first) == 1
  })
}

test "a resend is known after a restart, and its chart keeps its photo" {
  with_server(() => {
    ann = sign_up("ann")
    first = send_form(ann, cuff)
    photo_id = ann.call_with_bytes("POST", photos_path(first), picture).text_at("id")
    send_sigterm()
    start([])

    expect gives_back(send_form(ann, Form { ..cuff, notes: "" }), first)
    expect anonymous().get("{photos_path(first)}/{photo_id}").bytes() == picture
  })
}

test "another title, other notes or another box make a new chart" {
  with_server(() => {
    ann = sign_up("ann")
    forms = [
      cuff,
      Form { ..cuff, title: "cuff" },
      Form { ..cuff, notes: "Blue on white" },
      Form { ..cuff, repeat: "1,0,4,2" },
      Form { ..cuff, repeat: none },
    ]
    charts = forms.map(form => send_form(ann, form))
    expect charts.all(chart => chart.status() == 201) and library_size() == 5
    expect gives_back(send_form(ann, Form { ..cuff, repeat: "" }), charts[4])
    for i, form in forms { expect gives_back(send_form(ann, form), charts[i]) }

    // A box is compared by its numbers, and one around the whole chart isn't the lack of one.
    expect gives_back(send_form(ann, Form { ..cuff, repeat: "01,0,8,2" }), charts[0])
    expect send_form(ann, Form { ..cuff, repeat: "0,0,10,2" }).status() == 201
  })
}

test "other symbols or another edge stitch make a new chart in the family" {
  with_server(() => {
    ann = sign_up("ann")
    first = send_form(ann, cuff)
    for rows in ["o#...#...o/o##..##..o", ".X...X...o/oXX..XX..o"] {
      expect send_form(ann, Form { ..cuff, file: file_of(rows) }).status() == 201
    }

    expect family_size(first) == 3
  })
}

test "another member's copy keeps its own credit, even under a name that was freed" {
  with_server(() => {
    ann = sign_up("ann")
    anns = send_form(ann, cuff)
    name = each("bea", "ann")
    if name == "ann" { expect ann.delete("/me").status() == 204 }

    other = sign_up(name)
    others = send_form(other, cuff)
    expect others.status() == 201 and others.text_at("credit.name") == name
    expect others.text_at("credit.member_id") != anns.text_at("credit.member_id")
    expect gives_back(send_form(other, cuff), others) and library_size() == 2
  })
}

test "the same stitches in another file still download as they were sent" {
  with_server(() => {
    ann = sign_up("ann")
    forms = [
      cuff,
      Form { ..cuff, file_name: "wrist.txt" },
      Form { ..cuff, file: file_of("oX...X...o\r\noXX..XX..o") },
      Form { ..cuff, file: file_of("oX...X...o\noXX..XX..o\n") },
      Form { ..cuff, file: file_of("\u{feff}oX...X...o\noXX..XX..o") },
      Form { ..cuff, file: file_of("öX...X...o\noXX..XX..o") },
      Form { ..cuff, file: file_of("o\u{308}X...X...o\noXX..XX..o") },
    ]
    for form in forms {
      chart = send_form(ann, form)
      expect chart.status() == 201 and gives_back(send_form(ann, form), chart)
      download = anonymous().get("/charts/{chart.text_at("id")}/original")
      expect download.bytes() == form.file
      expect download.header("content-disposition").contains(form.file_name)
    }
  })
}

test "a bad form is refused, though its chart is in the library" {
  with_server(() => {
    ann = sign_up("ann")
    expect send_form(ann, cuff).status() == 201
    var parts = cuff.parts()
    parts.push(each(:field("repeat", "1,0,8,2"), :file("photo", "cuff.png", "image/png", picture)))
    expect post_form(ann, parts).status() == 400
    expect send_form(anonymous(), cuff).status() == 401
  })
}

test "a resend gets 409 only under a key that saved something" {
  with_server(() => {
    ann = sign_up("ann")
    first = send_form(under_key(ann, "first"), cuff)
    again = send_form(under_key(ann, "first"), cuff)
    expect first.status() == 201
    expect again.status() == 409 and again.text_at("error") == "already_done"
    for _ in 0..2 {
      expect gives_back(send_form(under_key(ann, "new"), cuff), first)
    }

    expect library_size() == 1

    expect send_form(under_key(ann, "other"), Form { ..cuff, title: "Wrist" }).status() == 201
    expect send_form(under_key(ann, "other"), cuff).status() == 409
  })
}

test "a resend writes nothing, so it starts no search" {
  with_server(() => {
    ann = sign_up("ann")
    first = send_form(ann, cuff)
    _ = settled_queue()
    rows = stored_rows()
    expect gives_back(send_form(each(ann, under_key(ann, "new")), cuff), first)
    expect stored_rows() == rows
  })
}

test "eight tries at once save one chart" {
  with_server(() => {
    ann = sign_up("ann")
    replies = simulate(only: [], () => tasks.map_index(8, _ => send_form(ann, cuff)))
    expect replies.count(reply => reply.status() == 201) == 1
    expect replies.count(reply => reply.status() == 200) == 7
    expect replies.all(reply => reply.body == replies[0].body) and library_size() == 1
  })
}

test "whatever fails, a try that's acknowledged names the one chart that's kept" {
  with_server(() => {
    ann = sign_up("ann")
    replies = simulate(() => tasks.map_index(3, _ => send_form(ann, cuff)))
    power_loss()
    start([])

    kept = send_form(ann, cuff)
    expect library_size() == 1
    for reply in replies {
      if reply.end is :status(200 | 201) { expect gives_back(kept, reply) }
    }
  })
}

test "a form with an unknown field is refused, and is never a resend" {
  with_server(() => {
    ann = sign_up("ann")
    for (name, value) in [("note", "Blue on white"), ("Repeat", "1,0,8,2"), ("yarn", "")] {
      refused = post_form(ann, Form { ..cuff, repeat: none }.parts() + [:field(name, value)])
      expect refused.status() == 400 and refused.text_at("error") == "unknown_field"
      expect refused.text_at("message").contains("title, notes and repeat")
    }

    expect library_size() == 0
    noted = Form { ..cuff, notes: "Blue on white" }
    chart = send_form(ann, noted)
    expect chart.status() == 201 and chart.text_at("notes") == "Blue on white"
    expect chart.json_at("repeat") == `{"left":1,"top":0,"width":8,"height":2}`

    again = post_form(ann, noted.parts() + [:field("yarn", "")])
    expect again.status() == 400 and again.text_at("error") == "unknown_field"
  })
}

test "a form that was refused can be corrected under the same key" {
  with_server(() => {
    ann = under_key(sign_up("ann"), "cuff")
    expect post_form(ann, cuff.parts() + [:field("note", "Blue on white")]).status() == 400
    expect send_form(ann, Form { ..cuff, notes: "Blue on white" }).status() == 201
  })
}

fn conflict_in(reply: Reply) -> Text {
  expect reply.status() == 409 and reply.header("x-key-conflict") == reply.text_at("error")
  reply.text_at("error")
}

test "under a used key, only a resend is already done" {
  with_server(() => {
    member = sign_up("ann")
    ann = under_key(member, "cuff")
    unmarked = Form { ..cuff, repeat: none }
    checked = Form { ..unmarked, file: file_of("X./.X"), title: "Check" }
    expect send_form(ann, unmarked).status() == 201
    if each(false, true) {
      send_sigterm()
      start([])
    }

    expect conflict_in(send_form(ann, checked)) == "key_reused"
    expect conflict_in(send_form(ann, Form { ..unmarked, notes: "Blue on white" })) == "key_reused"
    expect conflict_in(send_form(ann, unmarked)) == "already_done"
    expect library_size() == 1
    expect send_form(under_key(member, "check"), checked).status() == 201
  })
}

type Change = unchanged | file_name | file | title | notes | repeat

table cuff_with(change: Change) -> Form {
  :unchanged => cuff
  :file_name => Form { ..cuff, file_name: "wrist.txt" }
  :file      => Form { ..cuff, file: file_of("oX...X...o\r\noXX..XX..o") }
  :title     => Form { ..cuff, title: "Wrist" }
  :notes     => Form { ..cuff, notes: "Blue on white" }
  :repeat    => Form { ..cuff, repeat: none }
}

type OneOfTwo = Int where 0 <= it <= 1
data Attempt { member: OneOfTwo, key: OneOfTwo, change: Change }

test "an upload is called saved or done only if its member has saved all of it" (
  attempts: [Attempt; 10],
) {
  with_server(() => {
    members = ["ann", "bea"].map(name => sign_up(name))
    var saved = List<Attempt>()
    for attempt in attempts {
      Attempt { member, key, change } = attempt
      is_saved = saved.any(earlier => earlier.member == member and earlier.change == change)
      reply = send_form(under_key(members[member], "key-{key}"), cuff_with(change))
      if saved.any(earlier => earlier.member == member and earlier.key == key) {
        expect conflict_in(reply) == if is_saved { "already_done" } else { "key_reused" }
      } else {
        expect reply.status() == if is_saved { 200 } else { 201 }
        if not is_saved { saved.push(attempt) }
      }
    }

    expect library_size() == saved.size
  })
}

// Sends two different uploads, twice each, all at once and under one key.
fn race_for_key(member: TestClient) -> List<Reply> {
  keyed = under_key(member, "cuff")
  tasks.map_index(4, i => send_form(keyed, Form { ..cuff, title: "Cuff {i % 2}" }))
}

test "of uploads that race for a key, only the winner's twin is already done" {
  with_server(() => {
    ann = sign_up("ann")
    replies = simulate(only: [], () => race_for_key(ann))
    winner = replies.find_where(reply => reply.status() == 201) else panic("one is saved")
    for i, reply in replies {
      if i == winner { continue }
      expect conflict_in(reply) == if i % 2 == winner % 2 { "already_done" } else { "key_reused" }
    }

    expect library_size() == 1
  })
}

test "whatever fails, an upload that's called done is kept" {
  with_server(() => {
    ann = sign_up("ann")
    replies = simulate(() => race_for_key(ann))
    power_loss()
    start([])

    expect library_size() <= 1
    for i, reply in replies {
      if reply.end is :status(201)
          or (reply.end is :status(409) and reply.contains("already_done")) {
        expect anonymous().get("/charts").text_at("items.0.title") == "Cuff {i % 2}"
      }
    }
  })
}

test "a key that a photo has used is used for its member's charts, and nobody else's" {
  with_server(() => {
    (ann, checked) = (sign_up("ann"), Form { file: file_of("X./.X"), title: "Check" })
    path = photos_path(send_form(ann, checked))
    expect under_key(ann, "photo").call_with_bytes("POST", path, picture).status() == 201
    expect conflict_in(send_form(under_key(ann, "photo"), checked)) == "key_reused"
    expect send_form(ann, checked).status() == 200
    expect send_form(under_key(sign_up("bea"), "photo"), checked).status() == 201
  })
}
