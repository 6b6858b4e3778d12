// Helpers for the tests that run the real server on a simulated network, disk and clock.
import multipart
import server/scenarios { Reply, TestClient, anonymous, as_user }
import ./main

pub fn with_server(scene: fn()) { scenarios.run(main.main, scene) }

pub fn sign_up(name: Str) -> TestClient { enter("/join", name) }

pub fn log_in(name: Str) -> TestClient { enter("/login", name) }

fn enter(path: Str, name: Str) -> TestClient {
  as_user(name).with_login(anonymous().post(path, "name={name}&password={name}+password", :form))
}

pub fn post_form(client: TestClient, parts: [multipart.Part]) -> Reply {
  form = multipart.encode(parts) catch _ { panic("the test's form is valid") }
  client.with_header("content-type", form.content_type)
    .call_with_bytes("POST", "/charts", form.body)
}

pub fn upload(client: TestClient, file: [u8]) -> Reply {
  post_form(client, [:field("title", "Tähti"), :file("chart", "tähti.txt", "text/plain", file)])
}
