// Saves an upload once, however often and under whichever idempotency key it's sent.
import error
import server/http { Created, Request, Response, SignedIn }
import ./near_search
import ./state { database }
import ./upload { AnalyzedUpload }
import ./views { chart_view }

pub fn save_once(caller: SignedIn<Text>, request: Request, upload: AnalyzedUpload) -> Response {
  save_unless_resent(caller, request, upload) catch e {
    // The server library keeps nothing of a form, so under a key that one has used, it calls any
    // other done too. A chart is never removed, so it's safe to look for it after the write.
    if e.server_kind() is :response_not_kept
        and database.read(request, state => state.first_saved_as(caller.id, upload.sent)) is none {
      fail key_reused()
    }

    fail e
  }
}

fn save_unless_resent(
  caller: SignedIn<Text>,
  request: Request,
  upload: AnalyzedUpload,
) -> Response {
  database.write(request, caller, (state, tx) => {
    // The check is in the same change as the save, so two tries at once can't both be the first.
    if state.first_saved_as(tx.user_id, upload.sent) is some(first_id) {
      tx.rollback()  // Otherwise the request's idempotency key would be saved.
      first = state.charts.get(first_id) else panic("the chart was just found")
      return http.json_of(200, chart_view(first_id, first))
    }

    id = tx.new_id()
    chart = state.add_chart(tx, id, upload)
    near_search.schedule(state, edit tx, id)
    Created(chart_view(id, chart)).respond()
  })
}

// This matches the server library's own refusal, which a photo gets.
fn key_reused() -> error.Error {
  reason: error.Sentence = "this key was already used for a different request"
  error.with_server_kind(
    error.new_with_cause(409, reason, :key_conflict, "key_reused"),
    :key_reused,
  )
}
