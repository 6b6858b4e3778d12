import bytes { Bytes }
import sim
import tasks
import server/scenarios {
  TestClient, anonymous, count_files_containing, day, power_loss, start, wait,
}
import ./main
import ./older_server
import ./pictures/gif_parts { Gif }
import ./pictures/jpeg_parts { Jpeg }
import ./pictures/parts { CameraExif, Sample, home }
import ./pictures/png_parts { Png }
import ./pictures/webp_parts { Frame, Webp }
import ./scenes { admin, picture, photos_path, sign_up, under_key, upload, with_server }

with scenarios

test "a chart's photo is shown to anyone, even after its member leaves and the power fails" {
  with_server(() => {
    ann = sign_up("ann")
    (path, other_path) = (photos_path(upload(ann, "X.")), photos_path(upload(ann, "X..")))
    id = ann.call_with_bytes("POST", path, picture).text_at("id")
    expect ann.delete("/me").status() == 204
    wait(day)
    power_loss()
    start([])

    expect anonymous().get(path).text_at("items.0.id") == id
    shown = anonymous().get("{path}/{id}")
    expect shown.bytes() == picture and shown.header("content-type") == "image/png"
    expect anonymous().get(other_path).int_at("items.size") == 0
    expect anonymous().get("{other_path}/{id}").status() == 404
  })
}

test "only a chart's uploader adds a photo, and it has to be a picture" {
  with_server(() => {
    ann = sign_up("ann")
    path = photos_path(upload(ann, "X."))
    expect sign_up("bo").call_with_bytes("POST", path, picture).status() == 403
    expect admin().call_with_bytes("POST", path, picture).status() == 403
    expect ann.call_with_bytes("POST", path, "<svg><script></script></svg>").status() == 415
    expect ann.call_with_bytes("POST", "/charts/nothing/photos", picture).status() == 404
    expect ann.get(path).int_at("items.size") == 0
  })
}

test "its uploader or a moderator can remove a photo" {
  with_server(() => {
    ann = sign_up("ann")
    path = photos_path(upload(ann, "X."))
    photo = "{path}/{ann.call_with_bytes("POST", path, picture).text_at("id")}"
    expect sign_up("bo").delete(photo).status() == 403

    remover = if each(false, true) { admin() } else { ann }
    expect remover.delete(photo).status() == 204
    expect anonymous().get(photo).status() == 404 and remover.delete(photo).status() == 404
  })
}

fn serve_with_room_for_three() -> u8 {
  main.serve(photo_quota: 3 * picture.size) catch _ { return 1 }
  0
}

// test/largest.py does the same at full size.
test "a member's photos share one quota, over all of their charts" {
  scenarios.run(serve_with_room_for_three, () => {
    (ann, bea) = (sign_up("ann"), sign_up("bea"))
    paths = [photos_path(upload(bea, "X.")), photos_path(upload(bea, "X.."))]
    for i in 0..3 {
      expect bea.call_with_bytes("POST", paths[i % 2], picture).status() == 201
    }

    for path in paths {
      refusal = bea.call_with_bytes("POST", path, picture)
      expect refusal.status() == 403 and refusal.text_at("error") == "over_quota"
    }

    expect ann.call_with_bytes("POST", photos_path(upload(ann, "X.")), picture).status() == 201
    expect bea.delete("{paths[0]}/{bea.get(paths[0]).text_at("items.0.id")}").status() == 204
    expect bea.call_with_bytes("POST", paths[1], picture).status() == 201
    expect bea.call_with_bytes("POST", paths[0], picture).status() == 403
  })
}

// Returns the path of the new photo.
fn post_photo(member: TestClient, file: [u8]) -> Text {
  path = photos_path(upload(member, "X."))
  reply = member.call_with_bytes("POST", path, file)
  expect reply.status() == 201 and reply.int_at("bytes") == file.size
  "{path}/{reply.text_at("id")}"
}

const from_phone = Jpeg { camera: CameraExif { orientation: 6 } }.sample()

test "a visitor sees which way up a photo is, and not where it was taken" {
  with_server(() => {
    seen = anonymous().get(post_photo(sign_up("ann"), from_phone.sent)).bytes()
    expect from_phone.sent.contains(home) and not seen.contains(home)
    expect seen == from_phone.shown
  })
}

type AnyPhoto = jpeg(Jpeg) | png(Png) | webp(Webp) | gif(Gif)
AnyPhoto is Bytes

fn AnyPhoto.sample(self) -> Sample {
  match self {
    :jpeg(jpeg) => jpeg.sample()
    :png(png) => png.sample()
    :webp(webp) => webp.sample()
    :gif(gif) => gif.sample()
  }
}

fn check_shown(photo: AnyPhoto) {
  with_server(() => {
    sample = photo.sample()
    seen = anonymous().get(post_photo(sign_up("ann"), sample.sent)).bytes()
    expect seen == sample.shown

    // The generator may copy the position into image data or a profile, which are shown unchanged.
    expect not seen.contains(home) or bytes.encode(photo).contains(home)
  })
}

test "image data is shown unchanged, even if it spells out a position" {
  camera = CameraExif { orientation: none }
  check_shown(:jpeg(Jpeg { camera, first: [:scan(home.bytes)] }))

  // A position in a record doesn't get the same exception.
  expect not bytes.encode(AnyPhoto.jpeg(Jpeg { camera, first: [:known_records] })).contains(home)
}

test "a visitor gets all that displays a photo, and nothing else" (photo: AnyPhoto) {
  check_shown(photo)
}

test "a progressive JPEG, a transparent PNG and two animations lose just their records" {
  camera = CameraExif { orientation: none }
  photos: List<AnyPhoto> = [
    :jpeg(Jpeg {
      camera,
      is_progressive: true,
      first: [:profile([1, 2]), :known_records],
      later: [:record(0xfe, []), :scan([3, 4])],
      trailer: from_phone.sent,
    }),
    :png(Png { camera, first: [:transparency, :text] }),
    :webp(Webp {
      camera,
      first: Frame { image: [1] },
      later: [Frame { image: [2], duration: 40 }],
    }),
    :gif(Gif { first: [:looping(0), :comment([1])], later: [:xmp, :frame(40, true, [2])] }),
  ]

  check_shown(photos[each(0..4)])
}

test "a photo that's cut short is refused, and isn't kept" {
  with_server(() => {
    ann = sign_up("ann")
    path = post_photo(ann, picture).cut_last('/').0
    listed = ann.get(path).body
    refusal = ann.call_with_bytes("POST", path, from_phone.sent[..100])
    expect refusal.status() == 400 and refusal.text_at("error") == "bad_photo"
    expect ann.get(path).body == listed and count_files_containing("Kamera1") == 0
  })
}

test "photos that an older server saved are shown in the same way, or else can be removed" {
  scenarios.run(older_server.or_current, () => {
    ann = sign_up("ann")
    path = photos_path(upload(ann, "X."))
    older_server.switch_to("older")
    files = [from_phone.sent[..], from_phone.sent[..100]]
    ids = files.map(file => ann.call_with_bytes("POST", path, file).body)
    older_server.switch_to("current")

    expect anonymous().get("{path}/{ids[0]}").bytes() == from_phone.shown
    expect anonymous().get("{path}/{ids[1]}").status() == 404
    expect anonymous().get(path).text_at("items.1.id") == ids[1]
    expect ann.delete("{path}/{ids[1]}").status() == 204
  })
}

test "a photo that's sent again under its key is saved once" {
  with_server(() => {
    ann = sign_up("ann")
    (path, retrying) = (photos_path(upload(ann, "X.")), under_key(ann, "once"))
    id = retrying.call_with_bytes("POST", path, from_phone.sent).text_at("id")
    expect retrying.call_with_bytes("POST", path, from_phone.sent).text_at("id") == id
    expect retrying.call_with_bytes("POST", path, picture).text_at("error") == "key_reused"
    expect ann.get(path).int_at("items.size") == 1
  })
}

test "a browser can check its copy and resume a download, however many pieces a photo has" {
  later = List.filled_by(each(2, 3_000), i => {
    if i % 2 == 0 { jpeg_parts.Part.record(0xfe, []) } else { :scan([1]) }
  })

  sample = Jpeg { camera: CameraExif { orientation: 6 }, later }.sample()
  with_server(() => {
    ann = sign_up("ann")
    path = post_photo(ann, sample.sent)
    whole = anonymous().get(path)
    expect whole.bytes() == sample.shown and whole.header("content-type") == "image/jpeg"
    expect whole.header("cache-control") == "no-cache" and whole.header("accept-ranges") == "bytes"

    resuming = anonymous().with_header("if-range", whole.header("etag"))
    rest = resuming.with_header("range", "bytes=30-").get(path)
    expect rest.status() == 206 and rest.bytes() == sample.shown[30..]
    expect resuming.with_header("range", "bytes={sample.shown.size}-").get(path).status() == 416
    expect anonymous().with_header("if-match", `"another"`).get(path).status() == 412

    returning = anonymous().with_header("if-none-match", whole.header("etag"))
    expect returning.get(path).status() == 304
    expect ann.delete(path).status() == 204 and returning.get(path).status() == 404
  })
}

test "a dozen visitors at once each get the photo that they asked for" {
  with_server(() => {
    ann = sign_up("ann")
    paths = [post_photo(ann, from_phone.sent), post_photo(ann, picture)]
    replies = simulate(only: [], () => tasks.map_index(12, i => anonymous().get(paths[i % 2])))
    for i, reply in replies {
      expect reply.bytes() == if i % 2 == 0 { from_phone.shown } else { picture }
    }
  })
}
