import server/scenarios { day, wait }
import ./scenes { admin, sign_up, with_server }

with scenarios

test "an old session needs the password to delete the account" {
  with_server(() => {
    ann = sign_up("ann")
    wait(day)
    expect ann.delete("/me").status() == 403
    expect ann.call("DELETE", "/me", `{"password":"ann password"}`).status() == 204
  })
}

test "only an admin appoints and dismisses moderators" {
  with_server(() => {
    (ann, bo) = (sign_up("ann"), sign_up("bo"))
    expect ann.put("/moderators/ann", "").status() == 403
    expect admin().put("/moderators/ann", "").status() == 204
    expect ann.get("/near-matches").status() == 200
    expect ann.put("/moderators/bo", "").status() == 403 and bo.get("/near-matches").status() == 403

    expect admin().delete("/moderators/ann").status() == 204
    expect ann.get("/near-matches").status() == 403
    expect admin().delete("/moderators/aino").status() == 403
    expect admin().put("/moderators/nobody", "").status() == 404
  })
}
