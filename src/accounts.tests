import tasks
import server/scenarios { TestClient, day, send_sigterm, start, wait }
import ./scenes { admin, sign_up, upload, with_server }

with scenarios

test "an old session needs the password to delete the account" {
  with_server(() => {
    ann = sign_up("ann")
    wait(day)
    expect ann.delete("/me").status() == 403
    expect ann.call("DELETE", "/me", `{"password":"ann password"}`).status() == 204
  })
}

test "only the session that has just logged in can leave without the right password" {
  with_server(() => {
    earlier = sign_up("ann")
    wait(1m)
    later = scenes.log_in("ann")
    wait(9m + 30s)
    for body in ["", `{"password":"bo password"}`] {
      expect earlier.call("DELETE", "/me", body).text_at("error") == "bad_password"
    }

    expect later.delete("/me").status() == 204
  })
}

fn id_of(member: TestClient) -> Text { upload(member, "X").text_at("credit.member_id") }

test "only an admin appoints and dismisses moderators" {
  with_server(() => {
    (ann, bo) = (sign_up("ann@example.fi"), sign_up("bo"))
    (ann_id, bo_id, admin_id) = (id_of(ann), id_of(bo), id_of(admin()))
    expect ann.put("/moderators/{ann_id}", "").status() == 403
    expect admin().put("/moderators/{ann_id}", "").status() == 204
    expect ann.get("/near-matches").status() == 200
    expect ann.put("/moderators/{bo_id}", "").status() == 403
      and bo.get("/near-matches").status() == 403

    expect admin().delete("/moderators/{ann_id}").status() == 204
    expect ann.get("/near-matches").status() == 403
    expect admin().delete("/moderators/{admin_id}").status() == 403
    expect admin().put("/moderators/nobody", "").status() == 404
  })
}

test "the only admin can't leave, and can still appoint a moderator" {
  with_server(() => {
    (aino, ann_id) = (admin(), id_of(sign_up("ann")))
    refusal = aino.delete("/me")
    expect refusal.status() == 409 and refusal.text_at("message").contains("last admin")
    expect aino.put("/moderators/{ann_id}", "").status() == 204

    // A moderator can't take an admin's place.
    expect aino.delete("/me").status() == 409
  })
}

// This is how README.md says to make another admin.
fn add_admin(name: Str) -> TestClient {
  send_sigterm()
  start(["ADMIN_NAME={name}", "ADMIN_PASSWORD={name} password"])
  scenes.log_in(name)
}

test "when two admins leave at once, one of them stays" {
  with_server(() => {
    admins = [admin(), add_admin("eero")]
    statuses = simulate(only: [], () => tasks.map_index(2, i => admins[i].delete("/me").status()))
    expect statuses.sorted() == [204, 409]
    for i, status in statuses {
      expect admins[i].get("/near-matches").status() == if status == 409 { 200 } else { 401 }
    }
  })
}

// The first two are admins.
type Person = Int where 0 <= it < 3
type Step = leave(Person) | appoint(by: Person, whom: Person) | dismiss(by: Person, whom: Person)

test "whoever leaves or changes a role, someone can still appoint a moderator" (steps: [Step; 6]) {
  set_time_limit(120s)
  with_server(() => {
    people = [admin(), add_admin("eero"), sign_up("ann")]
    ids = people.map(person => id_of(person))
    candidate = "/moderators/{id_of(sign_up("bo"))}"
    everyone_leaves: List<Step> = [:leave(0), :leave(1), :leave(2)]
    for step in steps[..] + everyone_leaves {
      _ = match step {
        :leave(who) => people[who].delete("/me")
        :appoint(by, whom) => people[by].put("/moderators/{ids[whom]}", "")
        :dismiss(by, whom) => people[by].delete("/moderators/{ids[whom]}")
      }

      expect people.any(person => person.put(candidate, "").status() == 204)
    }

    // Nobody else was kept from leaving.
    expect people.map(person => person.put(candidate, "").status()).sorted() == [204, 401, 401]
  })
}
