import server/scenarios { TestClient, day, wait }
import ./scenes { admin, sign_up, upload, with_server }

with scenarios

test "an old session needs the password to delete the account" {
  with_server(() => {
    ann = sign_up("ann")
    wait(day)
    expect ann.delete("/me").status() == 403
    expect ann.call("DELETE", "/me", `{"password":"ann password"}`).status() == 204
  })
}

fn id_of(member: TestClient) -> Text { upload(member, "X").text_at("credit.member_id") }

test "only an admin appoints and dismisses moderators" {
  with_server(() => {
    (ann, bo) = (sign_up("ann@example.fi"), sign_up("bo"))
    (ann_id, bo_id, admin_id) = (id_of(ann), id_of(bo), id_of(admin()))
    expect ann.put("/moderators/{ann_id}", "").status() == 403
    expect admin().put("/moderators/{ann_id}", "").status() == 204
    expect ann.get("/near-matches").status() == 200
    expect ann.put("/moderators/{bo_id}", "").status() == 403
      and bo.get("/near-matches").status() == 403

    expect admin().delete("/moderators/{ann_id}").status() == 204
    expect ann.get("/near-matches").status() == 403
    expect admin().delete("/moderators/{admin_id}").status() == 403
    expect admin().put("/moderators/nobody", "").status() == 404
  })
}

test "the only admin can't leave, and can still appoint a moderator" {
  with_server(() => {
    (aino, ann_id) = (admin(), id_of(sign_up("ann")))
    refusal = aino.delete("/me")
    expect refusal.status() == 409 and refusal.text_at("message").contains("last admin")
    expect aino.put("/moderators/{ann_id}", "").status() == 204

    // A moderator can't take an admin's place.
    expect aino.delete("/me").status() == 409
  })
}
