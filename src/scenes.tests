// Helpers for the tests that run the real server on a simulated network, disk and clock.
import multipart
import server/scenarios { Reply, TestClient, anonymous, as_user, becomes_true }
import ./main
import ./pictures/png_parts

pub fn with_server(scene: fn()) {
  scenarios.run(main.main, settings: ["ADMIN_NAME=aino", "ADMIN_PASSWORD=aino password"], scene)
}

pub fn admin() -> TestClient { log_in("aino") }

pub fn sign_up(name: Str) -> TestClient { enter("/join", name) }

pub fn log_in(name: Str) -> TestClient { enter("/login", name) }

fn enter(path: Str, name: Str) -> TestClient {
  as_user(name).with_login(anonymous().post(path, "name={name}&password={name}+password", :form))
}

pub fn post_form(client: TestClient, parts: [multipart.Part]) -> Reply {
  form = multipart.encode(parts) catch _ { panic("the test's form is valid") }
  client.with_header("content-type", form.content_type)
    .call_with_bytes("POST", "/charts", form.body)
}

// The fields of an upload. One that's none is left out.
pub data Form {
  file: List<u8>,
  file_name: Text = "tähti.txt",
  title: Text = "Tähti",
  notes: Text? = none,
  repeat: Text? = none,
}

pub fn Form.parts(self) -> List<multipart.Part> {
  var parts: List<multipart.Part> = [
    :field("title", @title),
    :file("chart", @file_name, "text/plain", @file),
  ]
  if @notes is some(notes) { parts.push(:field("notes", notes)) }
  if @repeat is some(box) { parts.push(:field("repeat", box)) }
  parts
}

pub fn send_form(client: TestClient, form: Form) -> Reply { post_form(client, form.parts()) }

pub fn upload(client: TestClient, file: [u8], title: Str = "Tähti") -> Reply {
  send_form(client, Form { file, title })
}

// Rows are separated by "/".
pub fn file_of(rows: Str) -> List<u8> { rows.replace("/", "\n").into_bytes() }

pub fn upload_rows(
  client: TestClient,
  rows: Str,
  repeat: Text? = none,
  title: Str = "Tähti",
) -> Reply {
  send_form(client, Form { file: file_of(rows), title, repeat })
}

// Whether the reply is a 200 with the chart that `first` had.
pub fn gives_back(reply: Reply, first: Reply) -> Bool {
  reply.status() == 200 and reply.body == first.body
}

pub fn under_key(client: TestClient, key: Str) -> TestClient {
  client.with_header("idempotency-key", key)
}

// Returns each item on a list's page, as a reply of its own.
pub fn items_of(page: Reply) -> List<Reply> {
  List.filled_by(page.int_at("items.size"), i => Reply { ..page, body: page.json_at("items.{i}") })
}

pub fn library_size() -> Int { anonymous().get("/charts").int_at("items.size") }

// Two repeats of `X.../XX..`, with an edge stitch on each side.
pub const edged_sawtooth = "oX...X...o/oXX..XX..o"

pub const cuff = Form {
  file: file_of(edged_sawtooth),
  file_name: "cuff.txt",
  title: "Cuff",
  repeat: "1,0,8,2",
}

// Returns the moderators' queue, once every chart has been searched.
pub fn settled_queue() -> Reply {
  moderator = admin()
  expect becomes_true(30m, () => moderator.get("/near-matches").int_at("charts_waiting") == 0)
  moderator.get("/near-matches?limit=200")
}

// A PNG with nothing to remove.
pub const picture: List<u8> = concat([png_parts.start, png_parts.one_pixel, png_parts.end])

pub fn photos_path(chart: Reply) -> Text { "/charts/{chart.text_at("id")}/photos" }
