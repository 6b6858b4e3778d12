// Tests of uploads that have an idempotency key.
import tasks
import server/scenarios { Reply, TestClient, anonymous, power_loss, send_sigterm, start }
import ./scenes {
  Form, cuff, file_of, gives_back, library_size, photos_path, picture, post_form, send_form,
  sign_up, under_key, with_server,
}

with scenarios

fn conflict_in(reply: Reply) -> Text {
  expect reply.status() == 409 and reply.header("x-key-conflict") == reply.text_at("error")
  reply.text_at("error")
}

test "a resend gets 409 only under a key that saved something" {
  with_server(() => {
    ann = sign_up("ann")
    first = send_form(under_key(ann, "first"), cuff)
    again = send_form(under_key(ann, "first"), cuff)
    expect first.status() == 201
    expect again.status() == 409 and again.text_at("error") == "already_done"
    for _ in 0..2 {
      expect gives_back(send_form(under_key(ann, "new"), cuff), first)
    }

    expect library_size() == 1

    expect send_form(under_key(ann, "other"), Form { ..cuff, title: "Wrist" }).status() == 201
    expect send_form(under_key(ann, "other"), cuff).status() == 409
  })
}

test "a form that was refused can be corrected under the same key" {
  with_server(() => {
    ann = under_key(sign_up("ann"), "cuff")
    expect post_form(ann, cuff.parts() + [:field("note", "Blue on white")]).status() == 400
    expect send_form(ann, Form { ..cuff, notes: "Blue on white" }).status() == 201
  })
}

test "under a used key, only a resend is already done" {
  with_server(() => {
    member = sign_up("ann")
    ann = under_key(member, "cuff")
    unmarked = Form { ..cuff, repeat: none }
    checked = Form { ..unmarked, file: file_of("X./.X"), title: "Check" }
    expect send_form(ann, unmarked).status() == 201
    if each(false, true) {
      send_sigterm()
      start([])
    }

    expect conflict_in(send_form(ann, checked)) == "key_reused"
    expect conflict_in(send_form(ann, Form { ..unmarked, notes: "Blue on white" })) == "key_reused"
    expect conflict_in(send_form(ann, unmarked)) == "already_done"
    expect library_size() == 1
    expect send_form(under_key(member, "check"), checked).status() == 201
  })
}

test "a key that a photo has used is used for its member's charts, and nobody else's" {
  with_server(() => {
    (ann, checked) = (sign_up("ann"), Form { file: file_of("X./.X"), title: "Check" })
    path = photos_path(send_form(ann, checked))
    expect under_key(ann, "photo").call_with_bytes("POST", path, picture).status() == 201
    expect conflict_in(send_form(under_key(ann, "photo"), checked)) == "key_reused"
    expect send_form(ann, checked).status() == 200
    expect send_form(under_key(sign_up("bea"), "photo"), checked).status() == 201
  })
}

type Change = unchanged | file_name | file | title | notes | repeat

table cuff_with(change: Change) -> Form {
  :unchanged => cuff
  :file_name => Form { ..cuff, file_name: "wrist.txt" }
  :file      => Form { ..cuff, file: file_of("oX...X...o\r\noXX..XX..o") }
  :title     => Form { ..cuff, title: "Wrist" }
  :notes     => Form { ..cuff, notes: "Blue on white" }
  :repeat    => Form { ..cuff, repeat: none }
}

type OneOfTwo = Int where 0 <= it <= 1
data Attempt { member: OneOfTwo, key: OneOfTwo, change: Change }

test "an upload is called saved or done only if its member has saved all of it" (
  attempts: [Attempt; 10],
) {
  with_server(() => {
    members = ["ann", "bea"].map(name => sign_up(name))
    var saved = List<Attempt>()
    for attempt in attempts {
      Attempt { member, key, change } = attempt
      is_saved = saved.any(earlier => earlier.member == member and earlier.change == change)
      reply = send_form(under_key(members[member], "key-{key}"), cuff_with(change))
      if saved.any(earlier => earlier.member == member and earlier.key == key) {
        expect conflict_in(reply) == if is_saved { "already_done" } else { "key_reused" }
      } else {
        expect reply.status() == if is_saved { 200 } else { 201 }
        if not is_saved { saved.push(attempt) }
      }
    }

    expect library_size() == saved.size
  })
}

// Sends two different uploads, twice each, all at once and under one key.
fn race_for_key(member: TestClient) -> List<Reply> {
  keyed = under_key(member, "cuff")
  tasks.map_index(4, i => send_form(keyed, Form { ..cuff, title: "Cuff {i % 2}" }))
}

test "of uploads that race for a key, only the winner's twin is already done" {
  with_server(() => {
    ann = sign_up("ann")
    replies = simulate(only: [], () => race_for_key(ann))
    winner = replies.find_where(reply => reply.status() == 201) else panic("one is saved")
    for i, reply in replies {
      if i == winner { continue }
      expect conflict_in(reply) == if i % 2 == winner % 2 { "already_done" } else { "key_reused" }
    }

    expect library_size() == 1
  })
}

test "whatever fails, an upload that's called done is kept" {
  with_server(() => {
    ann = sign_up("ann")
    replies = simulate(() => race_for_key(ann))
    power_loss()
    start([])

    expect library_size() <= 1
    for i, reply in replies {
      if reply.end is :status(201)
          or (reply.end is :status(409) and reply.contains("already_done")) {
        expect anonymous().get("/charts").text_at("items.0.title") == "Cuff {i % 2}"
      }
    }
  })
}
