// Tests of every route at once.
import server/access_test { Customer }
import server/request_search
import server/scenarios
import ./samples { flawed_star, star }
import ./scenes {
  admin, log_in, photos_path, picture, settled_queue, sign_up, upload_rows, with_server,
}

// Anyone may read the whole library.
const public_routes: List<access_test.Exception> = [
  :shared("GET /charts/*"),
  :shared("GET /families/*"),
]

fn set_up_member(name: Str) -> Customer {
  (member, spare) = (sign_up(name), log_in(name))
  for rows in [star, flawed_star[..]] {
    expect member.call_with_bytes("POST", photos_path(upload_rows(member, rows)), picture).status()
      == 201
  }

  id = member.get("/charts").text_at("items.0.credit.member_id")
  expect admin().delete("/moderators/{id}").status() == 204
  near_match = settled_queue().text_at("items.0.id")
  expect admin().put("/near-matches/{near_match}", `{"verdict":"pending"}`).status() == 200
  Customer {
    people: [member],
    staff: [admin()],
    staff_only: ["/near-matches/*", "/moderators/*"],
    leavers: [(spare, spare.new_request("POST", "/logout", ""))],
  }
}

test "no member can change what's another's" with scenarios {
  set_time_limit(5m)
  access_test.run(with_server, set_up_member, public_routes)
}

test "no sequence of requests breaks a rule" (seed: request_search.Seed) with scenarios {
  set_time_limit(120s)
  request_search.run(with_server, seed, set_up_member)
}
