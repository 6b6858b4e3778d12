// The routes for a chart's photos.
import error
import json { Json }
import server/attachments
import server/http { Anyone, Created, Request, Response, SignedIn }
import server/rules
import server/saved_state { Tx }
import server/verbs { Verbs }
import ./paging { Listing, Paging, listing }
import ./shown_photo
import ./state { Photo, State, database, moderator_role }

const max_photo_bytes = 20 << 20
pub const max_bytes_per_member = 1 << 30

// A photo with millions of parts can take over the usual 250 ms, on a slow machine or build.
const max_cpu_per_photo = 2s

pub fn add_routes(edit router: http.Router<Text>) {
  router.read("GET /charts/:id/photos", list_photos)
  router.write("DELETE /charts/:id/photos/:photo_id", remove_photo)
  router.with(http.Options { cpu: max_cpu_per_photo }, group => {
    group.stream("GET /charts/:id/photos/:photo_id", show_photo)
  })

  router.with(http.Options { max_body: max_photo_bytes, cpu: max_cpu_per_photo }, group => {
    group.write_stream("POST /charts/:id/photos", add_photo)
  })
}

data PhotoView is Json { id: Text, media_type: Text, bytes: Int }

fn photo_view(id: Str, photo: Photo) -> PhotoView {
  PhotoView { id, media_type: photo.media_type, bytes: photo.file.blob.size }
}

fn list_photos(_: Anyone, request: Request, id: Str, paging: Paging) -> Listing<PhotoView> {
  database.read(request, state => {
    if not state.charts.has(id) { fail error.not_found() }
    photos = state.photos.all().under(id)
    listing(photos.page(paging.from, paging.limit, (key, photo) => photo_view(key.1, photo)))
  })
}

fn show_photo(_: Anyone, edit out: http.Stream, request: Request, id: Str, photo_id: Str) {
  photo = database.read(request, state => error.found(state.photos.get((id, photo_id))))
  shown_photo.send(request, photo_id, photo, edit out)
}

fn check_is_uploader(state: State, tx: Tx, chart_id: Str) {
  if error.found(state.uploader_of(chart_id)) != tx.user_id {
    fail error.forbidden("this is another member's chart")
  }
}

fn add_photo(
  caller: SignedIn<Text>,
  edit out: http.Stream,
  request: Request,
  id: Str,
  body: http.Body,
) {
  can_show = shown_photo.can_show(request, body.bytes)
  attachments.receive_only(
    [:jpeg, :png, :webp, :gif],
    request,
    rules.caller(caller),
    database.upload_folder(),
    max_photo_bytes,
    edit out,
    database,
    (state, tx) => {
      check_is_uploader(state, tx, id)
      tx.user_id
    },
    (state, tx, file, file_type) => {
      // This waits until here so that another member's chart gets 403, and another kind of
      // file 415.
      if not can_show {
        fail error.bad_request("the photo is cut short or damaged", code: "bad_photo")
      }

      (photo_id, photo) = (tx.new_id(), Photo { file, media_type: file_type.media_type })
      state.photos.insert((id, photo_id), photo)
      Created(photo_view(photo_id, photo)).respond()
    },
  )
}

fn remove_photo(caller: SignedIn<Text>, request: Request, id: Str, photo_id: Str) -> Response {
  database.write(request, caller, (state, tx) => {
    if not state.photos.has((id, photo_id)) { fail error.not_found() }
    if tx.role < moderator_role { check_is_uploader(state, tx, id) }
    state.photos.remove((id, photo_id))
    http.empty(204)
  })
}
