import tasks
import server/scenarios { Reply, TestClient, anonymous }
import ./grid { Color, Side }
import ./samples { flawed_star, star }
import ./scenes { admin, items_of, settled_queue, sign_up, upload, upload_rows, with_server }

with scenarios

test "a copy with one wrong stitch stays apart, and is shown to the moderators once" {
  with_server(() => {
    ann = sign_up("ann")
    stars = if each(false, true) { [star, flawed_star[..]] } else { [flawed_star[..], star] }
    charts = stars.map(rows => upload_rows(ann, rows))
    for rows in stars { _ = upload_rows(ann, rows.replace("X", "#")) }
    _ = upload(ann, "XX..\nXX..\n..XX\n..XX")
    expect charts[0].text_at("family_id") != charts[1].text_at("family_id")

    queue = settled_queue()
    expect queue.int_at("items.size") == 1
    expect queue.text_at("items.0.from.chart_id") == charts[0].text_at("id")
    expect queue.text_at("items.0.to.chart_id") == charts[1].text_at("id")
    expect queue.json_at("items.0.differences") == `[{"x":3,"y":3}]`
  })
}

test "a near match states its transformation in each chart's own symbols" {
  with_server(() => {
    ann = sign_up("ann")
    _ = upload(ann, "XX.o....\nX..o.o..\n.XXX.o..\noo...XX.")

    // This is mirrored, shifted, recolored and repeated, with one wrong stitch.
    _ = upload(ann, "-#-#--b--#-#--b-\n-#-bbb---#-bbb--\nbb---##-bb--###-\n---#-bb----#-bb-")
    queue = settled_queue()
    expect queue.int_at("items.size") == 1
    expect queue.json_at("items.0.transformation")
      == `{"mirror_left_right":true,"mirror_top_bottom":false,`
        + `"shift_left":1,"shift_up":1,"colors":{".":"-","X":"b","o":"#"}}`
    expect queue.json_at("items.0.differences") == `[{"x":12,"y":2}]`
    expect queue.text_at("items.0.to.tile.rows.2") == "bb---##-bb--###-"
  })
}

// Two families, and the near match between them.
data Suggestion { id: Text, family: Text, other_family: Text }

fn suggest(member: TestClient) -> Suggestion {
  family = upload_rows(member, star).text_at("family_id")
  other_family = upload_rows(member, flawed_star).text_at("family_id")
  Suggestion { id: settled_queue().text_at("items.0.id"), family, other_family }
}

fn Suggestion.decide(self, client: TestClient, verdict: Str) -> Reply {
  client.put("/near-matches/{@id}", json.object().put("verdict", verdict).finish())
}

fn variants_of(family: Str) -> List<Text> {
  items_of(anonymous().get("/families/{family}/variants")).map(variant => variant.text_at("id"))
}

test "a moderator links two families as variants, and can take that back" {
  with_server(() => {
    near = suggest(sign_up("ann"))
    (families, charts) = (anonymous().get("/families").body, anonymous().get("/charts").body)
    expect variants_of(near.family) == []

    expect near.decide(admin(), "variant").text_at("reviewed_by") == "aino"
    expect variants_of(near.family) == [near.other_family]
    expect variants_of(near.other_family) == [near.family]
    expect settled_queue().int_at("items.size") == 0
    expect anonymous().get("/families").body == families
      and anonymous().get("/charts").body == charts

    expect near.decide(admin(), "different").status() == 200
    expect variants_of(near.family) == [] and variants_of(near.other_family) == []
    expect admin().get("/near-matches?verdict=different").text_at("items.0.id") == near.id
  })
}

test "another copy doesn't bring back a pair that was turned down" {
  with_server(() => {
    ann = sign_up("ann")
    expect suggest(ann).decide(admin(), "different").status() == 200
    expect upload_rows(ann, flawed_star, title: "Another star").status() == 201
    expect settled_queue().int_at("items.size") == 0
  })
}

test "only a moderator sees or decides a near match" {
  with_server(() => {
    ann = sign_up("ann")
    near = suggest(ann)
    expect ann.get("/near-matches").status() == 403 and near.decide(ann, "variant").status() == 403
    expect near.decide(anonymous(), "variant").status() == 401
    expect near.decide(admin(), "merge").status() == 400
    expect Suggestion { ..near, id: "nothing" }.decide(admin(), "variant").status() == 404
    expect variants_of(near.family) == []
  })
}

test "a moderator who is dismissed as they decide either decides or is refused" {
  with_server(() => {
    (ann, aino) = (sign_up("ann"), admin())
    near = suggest(ann)
    path = "/moderators/{ann.get("/charts").text_at("items.0.credit.member_id")}"
    expect aino.put(path, "").status() == 204
    replies = simulate(only: [], () => {
      tasks.map_index(2, i => if i == 0 { aino.delete(path) } else { near.decide(ann, "variant") })
    })

    expect replies[0].status() == 204
    expect replies[1].status() == if variants_of(near.family) == [] { 403 } else { 200 }
  })
}

test "of two decisions at once, one stands everywhere" {
  with_server(() => {
    (near, moderator) = (suggest(sign_up("ann")), admin())
    verdicts = ["variant", "different"]
    replies = simulate(only: [], () => tasks.map_index(2, i => near.decide(moderator, verdicts[i])))
    expect replies.all(reply => reply.status() == 200)

    counts =
      verdicts.map(verdict => moderator.get("/near-matches?verdict={verdict}").int_at("items.size"))
    expect counts.sum() == 1 and variants_of(near.family).size == counts[0]
  })
}

// A check that's 16 stitches wide, with some dots in a third color.
fn dotted_check(height: Side, is_dot: fn(Size, Size) -> Bool) -> Text {
  chart = Grid.filled_by(16, height, (x, y) => if is_dot(x, y) { 2 } else { Color((x + y) % 2) })
  chart.lines([".", "X", "o"]).join("/")
}

// Tall's tile covers Square with 6 differences, and Square's covers Tall with 12.
fn upload_tall_and_square(member: TestClient, is_tall_first: Bool) -> (Reply, Reply) {
  tall = dotted_check(32, (x, y) => x == 0 and y % 4 == 0)
  square = dotted_check(16, (x, y) => y == 0 and x % 4 == 0)
  if not is_tall_first { _ = upload_rows(member, square) }
  (upload_rows(member, tall), upload_rows(member, square))
}

test "if each chart can cover the other, the way with fewer differences is shown" {
  with_server(() => {
    (tall, square) = upload_tall_and_square(sign_up("ann"), is_tall_first: each(false, true))
    expect (tall.int_at("tile.width"), tall.int_at("tile.height")) == (16, 4)
    expect (square.int_at("tile.width"), square.int_at("tile.height")) == (4, 16)

    [near] = items_of(settled_queue()) else panic("there's one near match")
    expect near.text_at("from.chart_id") == tall.text_at("id")
    expect near.text_at("to.chart_id") == square.text_at("id")
    expect near.json_at("from.tile") == tall.json_at("tile")
    expect (near.int_at("to.tile.width"), near.int_at("to.tile.height")) == (16, 16)
    expect near.int_at("differences.size") == 6
  })
}

test "a near match that's set to pending again keeps its moderator's name" {
  with_server(() => {
    (tall, square) = upload_tall_and_square(sign_up("ann"), is_tall_first: true)
    near = Suggestion {
      id: settled_queue().text_at("items.0.id"),
      family: tall.text_at("family_id"),
      other_family: square.text_at("family_id"),
    }

    expect near.decide(admin(), "variant").status() == 200
    expect variants_of(near.family) == [near.other_family]
    expect variants_of(near.other_family) == [near.family]

    expect near.decide(admin(), "pending").status() == 200
    expect variants_of(near.family) == [] and variants_of(near.other_family) == []
    [pending] = items_of(settled_queue()) else panic("there's one near match")
    expect pending.text_at("id") == near.id and pending.text_at("reviewed_by") == "aino"
  })
}
