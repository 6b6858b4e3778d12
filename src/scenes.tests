// Helpers for the tests that run the real server on a simulated network, disk and clock.
import multipart
import server/scenarios { Reply, TestClient, anonymous, as_user, becomes_true }
import ./grid { Grid }
import ./main
import ./pictures/png_parts
import ./samples

pub fn with_server(scene: fn()) {
  scenarios.run(main.main, settings: ["ADMIN_NAME=aino", "ADMIN_PASSWORD=aino password"], scene)
}

pub fn admin() -> TestClient { log_in("aino") }

pub fn sign_up(name: Str) -> TestClient { enter("/join", name) }

pub fn log_in(name: Str) -> TestClient { enter("/login", name) }

fn enter(path: Str, name: Str) -> TestClient {
  as_user(name).with_login(anonymous().post(path, "name={name}&password={name}+password", :form))
}

pub fn post_form(client: TestClient, parts: [multipart.Part]) -> Reply {
  form = multipart.encode(parts) catch _ { panic("the test's form is valid") }
  client.with_header("content-type", form.content_type)
    .call_with_bytes("POST", "/charts", form.body)
}

pub fn upload(client: TestClient, file: [u8], title: Str = "Tähti") -> Reply {
  post_form(client, [:field("title", title), :file("chart", "tähti.txt", "text/plain", file)])
}

// Rows are separated by "/".
pub fn upload_rows(
  client: TestClient,
  rows: Str,
  repeat: Str? = none,
  title: Str = "Tähti",
) -> Reply {
  var parts: List<multipart.Part> = [
    :field("title", title),
    :file("chart", "tähti.txt", "text/plain", rows.replace("/", "\n")),
  ]
  if repeat is some(box) { parts.push(:field("repeat", box)) }
  post_form(client, parts)
}

// Two repeats of `X.../XX..`, with an edge stitch on each side.
pub const edged_sawtooth = "oX...X...o/oXX..XX..o"

pub const star = "...X....\n..XXX...\n.XX.XX..\nXX...XX.\n.XX.XX..\n..XXX...\n...X....\n........\n"
pub const flawed_star: Text = star.replace("XX...XX.", "XX.X.XX.")

// A motif with no symmetry, and one stitch in a third color. Any two of these are a near match.
pub fn slip_at(stitch: Int) -> Text {
  exact = samples.random_grid(8, 8, 2, 1)
  slipped = Grid.filled_by(8, 8, (x, y) => if 8 * y + x == stitch { 2 } else { exact.rows[y][x] })
  slipped.standard_lines().join("\n")
}

// Returns the moderators' queue, once every chart has been searched.
pub fn settled_queue() -> Reply {
  moderator = admin()
  expect becomes_true(30m, () => moderator.get("/near-matches").int_at("charts_waiting") == 0)
  moderator.get("/near-matches?limit=200")
}

// A PNG with nothing to remove.
pub const picture: List<u8> = concat([png_parts.start, png_parts.one_pixel, png_parts.end])

pub fn photos_path(chart: Reply) -> Text { "/charts/{chart.text_at("id")}/photos" }
