// Tests that the background jobs compare every pair.
import tasks
import server/scenarios { day, kill, move_clock, power_loss, start, wait }
import ./samples { flawed_star, star }
import ./scenes { settled_queue, sign_up, upload, upload_rows, with_server }

with scenarios

test "a search goes on past the charts that one job takes" {
  set_time_limit(120s)
  with_server(() => {
    ann = sign_up("ann")

    // The star is the last chart of the first job, or the first of the second.
    for i in 0..max_charts_per_job - each(1, 0) {
      expect upload(ann, "X", title: "Plain {i}").status() == 201
    }

    for rows in [star, flawed_star] { _ = upload_rows(ann, rows) }
    expect settled_queue().int_at("items.size") == 1
  })
}

test "a pair is compared though the clock stepped back between its uploads" {
  with_server(() => {
    ann = sign_up("ann")
    first = upload_rows(ann, star)

    // Once this search is over, only the second chart's can find the pair.
    expect settled_queue().int_at("items.size") == 0

    // The store's time stands still through a short step, and follows a long one.
    step = each(30s, day)
    move_clock(-step)
    match each("running", "killed", "power loss") {
      "running" => {}
      "killed" => {
        kill()
        start([])
      }
      else => {
        power_loss()
        start([])
      }
    }

    second = upload_rows(ann, flawed_star)
    expect step < day or second.text_at("uploaded_at") < first.text_at("uploaded_at")
    expect settled_queue().int_at("items.size") == 1
    expect ann.get("/charts").text_at("items.0.id") == second.text_at("id")
    expect ann.get("/charts").text_at("items.1.id") == first.text_at("id")
  })
}

test "charts that are uploaded at the same time are compared, and suggested once" {
  with_server(() => {
    members = ["ann", "bo", "cai"].map(name => sign_up(name))
    stars: [Str; 3] = [star, flawed_star, flawed_star]
    queue = simulate(only: [], () => {
      replies = tasks.map_index(3, i => upload_rows(members[i], stars[i]))
      expect replies.all(reply => reply.status() == 201)
      settled_queue()
    })

    expect queue.int_at("items.size") == 1
  })
}

test "whatever fails, a saved chart is searched" {
  set_time_limit(120s)
  with_server(() => {
    ann = sign_up("ann")
    _ = upload_rows(ann, star)
    simulate(() => {
      _ = upload_rows(ann, flawed_star)
      wait(2s)
    })

    saved = ann.get("/charts").int_at("items.size")
    expect settled_queue().int_at("items.size") == saved - 1
  })
}
