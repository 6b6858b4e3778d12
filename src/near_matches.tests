import tasks
import server/scenarios { Reply, TestClient, anonymous }
import ./samples { flawed_star, star }
import ./scenes { admin, items_of, settled_queue, sign_up, upload_rows, with_server }

with scenarios

// Two families, and the near match between them.
data Suggestion { id: Text, family: Text, other_family: Text }

fn suggest(member: TestClient) -> Suggestion {
  family = upload_rows(member, star).text_at("family_id")
  other_family = upload_rows(member, flawed_star).text_at("family_id")
  Suggestion { id: settled_queue().text_at("items.0.id"), family, other_family }
}

fn Suggestion.decide(self, client: TestClient, verdict: Str) -> Reply {
  client.put("/near-matches/{@id}", json.object().put("verdict", verdict).finish())
}

fn variants_of(family: Str) -> List<Text> {
  items_of(anonymous().get("/families/{family}/variants")).map(variant => variant.text_at("id"))
}

test "a moderator links two families as variants, and can take that back" {
  with_server(() => {
    near = suggest(sign_up("ann"))
    (families, charts) = (anonymous().get("/families").body, anonymous().get("/charts").body)
    expect variants_of(near.family) == []

    expect near.decide(admin(), "variant").text_at("reviewed_by") == "aino"
    expect variants_of(near.family) == [near.other_family]
    expect variants_of(near.other_family) == [near.family]
    expect settled_queue().int_at("items.size") == 0
    expect anonymous().get("/families").body == families
      and anonymous().get("/charts").body == charts

    expect near.decide(admin(), "different").status() == 200
    expect variants_of(near.family) == [] and variants_of(near.other_family) == []
    expect admin().get("/near-matches?verdict=different").text_at("items.0.id") == near.id
  })
}

test "another copy doesn't bring back a pair that was turned down" {
  with_server(() => {
    ann = sign_up("ann")
    expect suggest(ann).decide(admin(), "different").status() == 200
    expect upload_rows(ann, flawed_star, title: "Another star").status() == 201
    expect settled_queue().int_at("items.size") == 0
  })
}

test "only a moderator sees or decides a near match" {
  with_server(() => {
    ann = sign_up("ann")
    near = suggest(ann)
    expect ann.get("/near-matches").status() == 403 and near.decide(ann, "variant").status() == 403
    expect near.decide(anonymous(), "variant").status() == 401
    expect near.decide(admin(), "merge").status() == 400
    expect Suggestion { ..near, id: "nothing" }.decide(admin(), "variant").status() == 404
    expect variants_of(near.family) == []
  })
}

test "a moderator who is dismissed as they decide either decides or is refused" {
  with_server(() => {
    (ann, aino) = (sign_up("ann"), admin())
    near = suggest(ann)
    path = "/moderators/{ann.get("/charts").text_at("items.0.credit.member_id")}"
    expect aino.put(path, "").status() == 204
    replies = simulate(only: [], () => {
      tasks.map_index(2, i => if i == 0 { aino.delete(path) } else { near.decide(ann, "variant") })
    })

    expect replies[0].status() == 204
    expect replies[1].status() == if variants_of(near.family) == [] { 403 } else { 200 }
  })
}

test "of two decisions at once, one stands everywhere" {
  with_server(() => {
    (near, moderator) = (suggest(sign_up("ann")), admin())
    verdicts = ["variant", "different"]
    replies = simulate(only: [], () => tasks.map_index(2, i => near.decide(moderator, verdicts[i])))
    expect replies.all(reply => reply.status() == 200)

    counts =
      verdicts.map(verdict => moderator.get("/near-matches?verdict={verdict}").int_at("items.size"))
    expect counts.sum() == 1 and variants_of(near.family).size == counts[0]
  })
}
