// Tests of the limit of ten undecided near matches for each chart.
import tasks
import server/scenarios { Reply }
import ./grid { Grid }
import ./samples
import ./scenes { admin, items_of, settled_queue, sign_up, upload, with_server }

with scenarios

// A motif with no symmetry, and one stitch in a third color. Any two of these are a near match.
fn slip_at(stitch: Int) -> Text {
  exact = samples.random_grid(8, 8, 2, 1)
  slipped = Grid.filled_by(8, 8, (x, y) => if 8 * y + x == stitch { 2 } else { exact.rows[y][x] })
  slipped.standard_lines().join("\n")
}

test "an upload adds at most ten near matches to the queue, however many charts it's near" {
  with_server(() => {
    ann = sign_up("ann")
    for stitch in 0..14 {
      before = settled_queue().int_at("items.size")
      _ = upload(ann, slip_at(stitch))
      expect settled_queue().int_at("items.size") - before == min(stitch, 10)
    }
  })
}

// Turns down these near matches, all at once.
fn turn_down(matches: [Reply]) {
  moderator = admin()
  replies = tasks.map(matches, near => {
    moderator.put("/near-matches/{near.text_at("id")}", `{"verdict":"different"}`)
  })

  expect replies.all(reply => reply.status() == 200)
}

type Batch = Int where 5 <= it <= 90

test "moderators who keep deciding are shown every pair in the end" (batch: Batch) {
  set_time_limit(120s)
  with_server(() => {
    ann = sign_up("ann")
    for stitch in 0..14 { _ = upload(ann, slip_at(stitch)) }
    expect ann.delete("/me").status() == 204

    var queue = settled_queue()
    while queue.int_at("items.size") > 0 {
      turn_down(items_of(queue).first_items(batch))
      queue = settled_queue()
    }

    decided = admin().get("/near-matches?verdict=different&limit=200")
    expect decided.int_at("items.size") == 14 * 13 / 2
  })
}
