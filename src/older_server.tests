// A stand-in for earlier builds, which saved any file that started as a picture does.
import system
import server/attachments
import server/http { Request, SignedIn }
import server/members
import server/rules
import server/saved_state
import server/scenarios { send_sigterm, start }
import server/verbs { Verbs }
import ./main
import ./state { Photo, database }

pub fn or_current() -> u8 {
  if Env.get("BUILD") != "older" { return main.main() }
  serve() catch _ { return 1 }
  0
}

pub fn switch_to(build: Str) {
  send_sigterm()
  start(["BUILD={build}"])
}

fn serve() {
  with saved_state.Store = database.open() {
    http.serve(
      "127.0.0.1",
      scenarios.port,
      http.Config {},
      request => members.identify_caller(request, database.members()),
      http.coded_errors,
      add_routes,
      store: database.upkeep(),
    )
  }
}

fn add_routes(edit router: http.Router<Text>) {
  router.write_stream("POST /charts/:id/photos", add_jpeg)
}

// Responds with the photo's id.
fn add_jpeg(caller: SignedIn<Text>, edit out: http.Stream, request: Request, id: Str) {
  attachments.receive(
    request,
    rules.caller(caller),
    database.upload_folder(),
    1 << 20,
    edit out,
    database,
    (_, tx) => tx.user_id,
    (state, tx, file) => {
      photo_id = tx.new_id()
      state.photos.insert((id, photo_id), Photo { file, media_type: "image/jpeg" })
      http.text(201, photo_id)
    },
  )
}
